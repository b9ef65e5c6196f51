// What a model has to remember while it's closed, and the text that it's saved as.
//
// The first line gives the format's version. The others are JSON: the rules' names, a summary, and
// then one line for each violation.

import json { Json }
import ./ledger { Violation }

internal data History {
  rules: List<Text>,  // Sorted, so that the order in which they were added doesn't show.
  edit_count: Int,
  highest_number: Int,
  is_strict: Bool,
  violations: List<Violation>,  // Oldest first.
}

data RulesLine { rules: List<Text> }

// The count of violations shows whether a text has lost or gained a line.
data SummaryLine { edit_count: Int, highest_number: Int, is_strict: Bool, violation_count: Int }

RulesLine is Json { is_saved = true }
SummaryLine is Json { is_saved = true }

const heading = "standing history, version "
const version = 1

internal fn History.text(self) -> Text {
  var text = "{heading}{version}\n"
  add_line(edit text, RulesLine { rules: @rules })
  add_line(edit text, SummaryLine {
    edit_count: @edit_count,
    highest_number: @highest_number,
    is_strict: @is_strict,
    violation_count: @violations.size,
  })

  for violation in @violations { add_line(edit text, violation) }
  text
}

fn add_line<T: Json>(edit text: Text, value: T) {
  json.encode_to(value, edit text)
  text.push('\n')
}
