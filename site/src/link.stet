// What a link holds after its #. That's a record's letters, and then the rule for any draws in it.
import ./notation { write_record }
import ./record { DrawRule, Outcome, has_draws }

const rule_marker = "&draws="

pub data Link { record_text: Text, rule: DrawRule = :ends }

pub fn write_link(record: [Outcome], rule: DrawRule) -> Text {
  letters = write_record(record)
  if has_draws(record) { "{letters}{rule_marker}{rule.name}" } else { letters }
}

// An unknown rule is left in the text, so that it's refused like any other mistake.
pub fn read_link(fragment: Str) -> Link {
  for rule in DrawRule.all {
    if fragment.strip_suffix("{rule_marker}{rule.name}") is some(record_text) {
      return Link { record_text, rule }
    }
  }

  Link { record_text: fragment }
}

// A link opens with its record's letters, and with the same rule if there are draws.
pub proof fn link_reads_back(record: [Outcome], rule: DrawRule) {
  spec link = read_link(write_link(record, rule))
  claim link.record_text == write_record(record)
  claim if has_draws(record) { link.rule == rule }
}
