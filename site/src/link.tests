expect write_link([:win, :draw], :skipped) == "WD&draws=skipped"
expect write_link([:win, :loss], :adds) == "WL"
expect read_link("LDLW") == Link { record_text: "LDLW", rule: none }

expect open_link("LDLW", :adds)
  == Opened { text: "LDLW", record: [:loss, :draw, :loss, :win], rule: :ends }

expect open_link("DX&draws=skipped", :adds) == Opened { text: "DX", record: [], rule: :skipped }

test "a link reads back as its record, and as its rule if it has draws" (
  record: List<Outcome>,
  rule: DrawRule,
) {
  link = read_link(write_link(record, rule))
  expect link.record_text == write_record(record)
  expect link.rule == if record.has(:draw) { some(rule) } else { none }
}
