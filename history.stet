// What a model has to remember while it's closed, and the text that it's saved as.
//
// The first line gives the format's version. The others are JSON: the rules' names, a summary, and
// then one line for each violation, which history/blame.stet writes and reads.

part history/blame

import json { Json }
import ./ledger { Breach, Edit, Violation, agree_on_label }

internal data History {
  rules: List<Text>,  // Sorted, so that the order in which they were added doesn't show.
  edit_count: Int,
  highest_number: Int,
  is_strict: Bool,
  violations: List<Violation>,  // Oldest first.
}

data RulesLine { rules: List<Text> }

// The count of violations shows whether a text has lost or gained a line.
data SummaryLine { edit_count: Int, highest_number: Int, is_strict: Bool, violation_count: Int }

RulesLine is Json { is_saved = true }
SummaryLine is Json { is_saved = true }

const heading = "standing history, version "
const version = 1
const first_line = "{heading}{version}"
const header_lines = 3

// No model gets this far by editing, and one that starts here has room to go on counting.
internal const max_count = 1_000_000_000_000_000_000

// Why a text can't be reopened. Lines are numbered from 1.
pub type BadHistory =
  | not_a_history
  | unknown_version(Int)
  | cut_short
  | unreadable_line(line: Int, reason: Text)
  | wrong_line_count(expected: Int, found: Int)
  | impossible_count(Int)
  | number_out_of_range(number: Int, highest: Int)
  | edit_out_of_range(number: Int, edit_number: Int, edit_count: Int)
  | repeated_number(Int)
  | repeated_violation(Breach)
  | two_labels(edit_number: Int, first: Text, second: Text)
  | unlisted_rule(number: Int, rule: Text)

BadHistory is Shown {
  fn text(self) -> Text {
    match self {
      :not_a_history => "this isn't a history, which would begin \"{first_line}\""
      :unknown_version(found) =>
        "the history is of version {found}, and this program only reads version {version}"
      :cut_short => "the history is cut short, or has lost one of its first {header_lines} lines"
      :unreadable_line(line, reason) => "line {line} of the history can't be read: {reason}"
      :wrong_line_count(expected, found) => {
        harm = if found < expected {
          "is cut short or has lost a line"
        } else {
          "has gained a line"
        }

        "the history {harm}: its violation_count is {expected}, but it lists {found}"
      }
      :impossible_count(count) => "the history has a count of {count}, outside 0 to {max_count}"
      :number_out_of_range(number, highest) =>
        "the history lists #{number}, but its numbers go from 1 to {highest}"
      :edit_out_of_range(number, edit_number, edit_count) => "the history blames #{number} on edit {edit_number}, but its edits go from 1 to {edit_count}"
      :repeated_number(number) => "the history lists #{number} twice"
      :repeated_violation(breach) => "the history lists {breach} twice"
      :two_labels(edit_number, first, second) =>
        "the history labels edit {edit_number} both \"{first}\" and \"{second}\""
      :unlisted_rule(number, rule) =>
        "the history has #{number} under \"{rule}\", which isn't one of its rules"
    }
  }
}

internal fn History.text(self) -> Text {
  claim @is_written_in(result.bytes.line_list())

  var text = "{first_line}\n"
  proof adding_a_line([], first_line)
  add_line(edit text, RulesLine { rules: @rules })
  add_line(edit text, @summary())
  for done, violation in @violations {
    spec lines = text.bytes.line_list()

    invariant is_whole_lines(text), lines.size == header_lines + done

    add_violation(edit text, violation)
  }

  text
}

fn History.summary(self) -> SummaryLine {
  SummaryLine {
    edit_count: @edit_count,
    highest_number: @highest_number,
    is_strict: @is_strict,
    violation_count: @violations.size,
  }
}

fn add_line<T: Json>(edit text: Text, value: T) {
  proved require is_whole_lines(text)
  claim is_whole_lines(text)
  claim text.bytes.line_list().last() is some(line)
    and json.spells(line, value)
    and text.bytes.line_list() == (old text).bytes.line_list() + [line]

  json.encode_to(value, edit text)
  spec written = text.bytes[old text.size..]
  proof adding_a_line(old text, written)
  text.push('\n')
}

// Reads a text, and refuses it if it's damaged or contradicts itself.
internal fn History.parse(text: Str) -> History fails BadHistory {
  claim never panics
  claim if succeeds { result.is_consistent() }
  claim every written: History {
    if written.is_consistent() and written.is_written_in(text.bytes.line_list()) {
      succeeds and result == written
    }
  }

  lines = text.lines()
  found = lines.first()?.strip_prefix(heading)?.to_int() else fail :not_a_history
  if found != version { fail :unknown_version(found) }
  if lines.size < header_lines { fail :cut_short }

  RulesLine { rules } = read_line<RulesLine>(lines, 1)
  summary = read_line<SummaryLine>(lines, 2)
  var violations = List<Violation>()
  for at in header_lines..lines.size { violations.push(read_violation(lines, at)) }

  SummaryLine { edit_count, highest_number, is_strict, violation_count } = summary
  history = History { rules, edit_count, highest_number, is_strict, violations }

  // This comes before the count, since it can say which line is there twice.
  history.check()
  if history.violations.size != violation_count {
    fail :wrong_line_count(violation_count, history.violations.size)
  }

  history
}

// It's strict so that a misspelled name is refused, and not skipped.
fn read_line<T: Json + Owned>(lines: [Str], at: Int) -> T fails BadHistory {
  proved require 0 <= at < lines.size
  claim every value: T {
    if json.spells(lines[at], value) { succeeds and json.is_copy(result, value) }
  }

  json.decode_strict<T>(lines[at]) catch e {
    // The decoder only saw this line, so its own line number would mislead.
    fail :unreadable_line(at + 1, "{e}".trim_prefix("line 1: "))
  }
}

fn History.check(self) fails BadHistory {
  claim succeeds == @is_consistent()

  if not 0 <= @edit_count <= max_count { fail :impossible_count(@edit_count) }
  if not 0 <= @highest_number <= max_count { fail :impossible_count(@highest_number) }

  rules = Set.of(@rules)
  var numbers = Set<Int>(), breaches = Set<Breach>(), labels = Map<Int, Text>()
  for done, violation in @violations {
    invariant every seen in @violations[..done] { @has_room_for(seen) }
    invariant every i in 0..done {
      every j in 0..i { can_coexist(@violations[i], @violations[j]) }
    }

    invariant every n: Int {
      numbers.has(n) == any seen in @violations[..done] { seen.number == n }
    }

    invariant every b: Breach {
      breaches.has(b) == any seen in @violations[..done] { seen.breach == b }
    }

    invariant every seen in @violations[..done] {
      if seen.introduced_by is some(known) { labels.get(known.number) == known.label }
    }

    invariant every n, text in labels {
      any seen in @violations[..done] { seen.introduced_by == Edit { number: n, label: text } }
    }

    Violation { number, breach, introduced_by } = violation
    if not 1 <= number <= @highest_number { fail :number_out_of_range(number, @highest_number) }
    if not numbers.add(number) { fail :repeated_number(number) }
    if not breaches.add(breach) { fail :repeated_violation(breach) }
    if not rules.has(breach.rule) { fail :unlisted_rule(number, breach.rule) }

    cause = introduced_by else continue
    if not 1 <= cause.number <= @edit_count {
      fail :edit_out_of_range(number, cause.number, @edit_count)
    }

    label = labels.get_or_insert(cause.number, cause.label)
    if label != cause.label { fail :two_labels(cause.number, label, cause.label) }
  }
}

// Whether it doesn't contradict itself, and its counts aren't absurd.
internal spec fn History.is_consistent(self) -> Bool {
  0 <= @edit_count <= max_count
    and 0 <= @highest_number <= max_count
    and (every violation in @violations { @has_room_for(violation) })
    and every i in 0..@violations.size {
      every j in 0..i { can_coexist(@violations[i], @violations[j]) }
    }
}

spec fn History.has_room_for(self, violation: Violation) -> Bool {
  1 <= violation.number <= @highest_number
    and @rules.has(violation.breach.rule)
    and if violation.introduced_by is some(cause) { 1 <= cause.number <= @edit_count } else { true }
}

spec fn can_coexist(a: Violation, b: Violation) -> Bool {
  a.number != b.number and a.breach != b.breach and agree_on_label(a, b)
}

// Whether these lines say just this.
internal spec fn History.is_written_in(self, lines: [List<u8>]) -> Bool {
  lines.size == header_lines + @violations.size
    and @has_header_in(lines)
    and every i, violation in @violations { is_line_for(violation, lines[header_lines + i]) }
}

spec fn History.has_header_in(self, lines: [List<u8>]) -> Bool {
  lines.size >= header_lines
    and lines[0] == first_line.bytes
    and json.spells(lines[1], RulesLine { rules: @rules })
    and json.spells(lines[2], @summary())
}

spec fn is_whole_lines(text: [u8]) -> Bool { text.is_empty() or text.last() == '\n' }

proof fn adding_a_line(text: [u8], line: [u8]) {
  require is_whole_lines(text), not line.has('\n'), not line.has('\r')
  decreases text.size
  claim (text + line + ['\n']).line_list() == text.line_list() + [line]

  if not text.is_empty() { adding_a_line(text[text.find_or_end('\n') + 1..], line) }
}
