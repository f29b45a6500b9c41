test "a tab's memory is saved in the form that tabs already hold" {
  text = each(
    `{"text":"","earlier":[],"threshold":"usual","draw_rule":"ends"}`,
    `{"text":"WDL","earlier":["won","lost"],"threshold":"strict","draw_rule":"adds"}`,
    `{"text":"WDL","earlier":["won"],"threshold":"usual","typed_threshold":{"hundredths":25},"draw_rule":"skipped"}`,
  )
  expect json.encode(Memory(json.decode<Saved>(text)).to_saved()) == text
}
