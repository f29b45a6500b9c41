// What a link holds after its #. That's a record's letters, and then the rule for any draws in it.
import ./notation { read_record, write_record }
import ./record { DrawRule, Outcome, has_draws }

const rule_marker = "&draws="

pub data Link { record_text: Text, rule: DrawRule? = none }

pub fn write_link(record: [Outcome], rule: DrawRule) -> Text {
  letters = write_record(record)
  if has_draws(record) { "{letters}{rule_marker}{rule.name}" } else { letters }
}

// An unknown rule is left in the text, so that it's refused like any other mistake.
pub fn read_link(fragment: Str) -> Link {
  for rule in DrawRule.all {
    if fragment.strip_suffix("{rule_marker}{rule.name}") is some(record_text) {
      return Link { record_text, rule }
    }
  }

  Link { record_text: fragment }
}

// What a tab gets from a link: a text for the field, its record, and the tab's choice for draws. If
// the text is refused, the record is empty.
pub data Opened { text: Text, record: List<Outcome>, rule: DrawRule }

// `last` is the choice that the tab had.
pub fn open_link(fragment: Str, last: DrawRule) -> Opened {
  claim result.text == read_link(fragment).record_text
  claim if read_record(result.text) returns record { result.record == record }
  claim if read_record(result.text) fails _ { result.record.is_empty() }

  // The choice that a link ends in is never lost, unless its record is sound and has no draws.
  claim every rule: DrawRule {
    if fragment.strip_suffix("&draws={rule.name}") is some(text) {
      result.rule == if is_read_with(text, draws: false) { last } else { rule }
    }
  }

  // Nor is the tab's, to a link that ends in none, unless that's a sound record with draws.
  claim if every rule: DrawRule { not fragment.ends_with("&draws={rule.name}") } {
    result.rule == if is_read_with(fragment, draws: true) { DrawRule.ends } else { last }
  }

  link = read_link(fragment)
  text = link.record_text
  record = read_record(text) catch _ {
    return Opened { text, record: [], rule: link.rule else last }
  }

  rule = if has_draws(record) { link.rule else :ends } else { last }
  Opened { text, record, rule }
}

spec fn is_read_with(text: Str, draws: Bool) -> Bool {
  record = read_record(text) catch _ { return false }
  record.has(:draw) == draws
}

// A link opens with its record's letters, and with the same rule if there are draws.
pub proof fn link_reads_back(record: [Outcome], rule: DrawRule) {
  spec link = read_link(write_link(record, rule))
  claim link.record_text == write_record(record)
  claim if has_draws(record) { link.rule == rule }
}
