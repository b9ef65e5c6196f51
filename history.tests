import ./records { RecordId }

const saved: Str = embed "tests/rota.history"

fn refusal(text: Str) -> Text {
  _ = History.parse(text) catch e { return "{e}" }
  "accepted"
}

fn changed(from: Str, to: Str) -> Text {
  expect saved.count(from) == 1
  saved.replace(from, to)
}

fn joined(lines: [Str]) -> Text { lines.join("\n") + "\n" }

test "a history reads the same with either line end, and without its last one" {
  text = saved.replace("\n", each("\n", "\r\n"))
  for same in [text[..], text[..text.size - 1], text.trim_end()] {
    expect History.parse(same).text() == saved
  }

  expect History.parse("\u{feff}{text}").text() == saved
}

test "names, ids and labels read back, whatever they hold" (
  rule: Text,
  records: List<RecordId>,
  label: Text,
  is_strict: Bool,
) {
  breach = Breach { rule, records }
  violation = Violation { number: 2, breach, introduced_by: Edit { number: 1, label } }
  history = History {
    rules: [rule],
    edit_count: 1,
    highest_number: 2,
    is_strict,
    violations: [violation],
  }

  text = history.text()
  expect text.count("\n") == 4 and not text.has('\r')
  expect History.parse(text) == history and History.parse(text.replace("\n", "\r\n")) == history
}

test "a text that isn't a history of this version is refused" {
  expect refusal(each("", "hello", "\n" + saved))
    == `this isn't a history, which would begin "standing history, version 1"`
  expect refusal(changed("version 1", "version 2"))
    == "the history is of version 2, and this program only reads version 1"
}

test "each beginning of a history is refused, if it lacks more than its last line end" {
  text = saved.replace("\n", each("\n", "\r\n"))
  for size in 0..text.trim_end().size { expect History.parse(text[..size]) fails _ }
}

test "a history that has lost or gained any line is refused" {
  lines = saved.lines()
  for at in 0..lines.size {
    expect History.parse(joined(lines[..at] + lines[at + 1..])) fails _
  }

  another = `{"number":4,"breach":{"rule":"has guests","records":[]},"introduced_by":null}`
  for gained in lines + ["", "<<<<<<< ours", another] {
    for at in 0..=lines.size {
      expect History.parse(joined(lines[..at] + [gained] + lines[at..])) fails _
    }
  }

  expect refusal(joined(lines + [another]))
    == "the history has gained a line: its violation_count is 3, but it lists 4"
}

// The JSON, with each member of each of its objects left out in turn.
fn with_one_member_lost(whole: json.Tree) -> List<json.Tree> {
  var damaged = List<json.Tree>()
  if whole is :list(items) {
    for i, item in items {
      for part in with_one_member_lost(item) {
        damaged.push(:list(items[..i] + [part] + items[i + 1..]))
      }
    }
  } else if whole is :object(fields) {
    for i, name in fields.names {
      damaged.push(whole)
      _ = damaged[damaged.size - 1].remove(name)
      for part in with_one_member_lost(fields.values[i]) {
        damaged.push(whole)
        _ = damaged[damaged.size - 1].put(name, part)
      }
    }
  }

  damaged
}

test "a line that has lost any member is refused by its number" (
  breach: Breach,
  label: Text?,
  is_strict: Bool,
) {
  introduced_by = label.map(text => Edit { number: 1, label: text })
  violations: List<Violation> = [Violation { number: 1, breach, introduced_by }]
  text =
    History { rules: [breach.rule], edit_count: 1, highest_number: 1, is_strict, violations }.text()

  lines = text.lines()
  for at in 1..lines.size {
    for damaged in with_one_member_lost(json.parse(lines[at]).tree()) {
      line = damaged.json()
      expect refusal(joined(lines[..at] + [line[..]] + lines[at + 1..]))
        .starts_with("line {at + 1} of the history can't be read: ")
    }
  }
}

test "whatever is cut out of a line, its violation doesn't become inherited" {
  start = saved.size - saved.lines()[5].size - 1
  for from in start..saved.size {
    for to in from..saved.size {
      history = History.parse(saved[..from] + saved[to..]) catch _ { continue }
      expect history.violations[2].introduced_by is not none
    }
  }
}

test "a line may say that it's inherited with any spacing, and in any place" {
  line = saved.lines()[3]
  rest = line.trim_prefix("\{").trim_suffix(`,"introduced_by":null}`)
  rearranged = each("\{{rest}, \"introduced_by\": null }", "\{\"introduced_by\":null,{rest}}")
  expect History.parse(changed(line, rearranged)).text() == saved
}

test "a refusal says which line is wrong, or how many are missing" {
  lines = saved.lines()
  expect refusal(joined(lines[..2]))
    == "the history is cut short, or has lost one of its first 3 lines"
  expect refusal(joined(lines[..4] + lines[5..]))
    == "the history is cut short or has lost a line: its violation_count is 3, but it lists 2"
  expect refusal(joined(lines[..5] + lines[4..])) == "the history lists #2 twice"
  expect refusal(joined(lines[..4] + ["<<<<<<< ours"] + lines[4..]))
    == "line 5 of the history can't be read: must be JSON, but has a syntax error at byte 0"
  expect refusal(changed(`"introduced_by":{`, `"introduced":{`))
    .starts_with("line 6 of the history can't be read: introduced isn't allowed here")
  expect refusal(changed(`"edit_count":3,`, ""))
    == `line 3 of the history can't be read: "edit_count": is needed`
}

test "a history that contradicts itself is refused" {
  for number in [5, 0, -1] {
    expect refusal(changed(`"number":3`, "\"number\":{number}"))
      == "the history lists #{number}, but its numbers go from 1 to 4"
  }

  for edit_number in [4, 0, -1] {
    expect refusal(changed(`"number":1,"label"`, "\"number\":{edit_number},\"label\""))
      == "the history blames #3 on edit {edit_number}, but its edits go from 1 to 3"
  }

  expect refusal(changed(`"number":3`, `"number":2`)) == "the history lists #2 twice"
  expect refusal(changed(`"yoga"`, `"choir"`))
    == "the history lists room exists (bookings/choir) twice"
  expect refusal(saved.replace("null", `{"number":1,"label":"book"}`))
    == `the history labels edit 1 both "book" and "book yoga"`
  expect refusal(changed(`"has guests","room exists"`, `"room exists"`))
    == `the history has #2 under "has guests", which isn't one of its rules`
}

test "a history that's changed by hand is believed if it doesn't contradict itself" {
  expect refusal(changed(`"number":3`, `"number":4`)) == "accepted"
  expect refusal(changed(`"number":1,"breach"`, `"number":4,"breach"`)) == "accepted"
  expect refusal(changed(`"number":1,"label"`, `"number":3,"label"`)) == "accepted"
  expect refusal(saved.replace("null", `{"number":1,"label":"book yoga"}`)) == "accepted"
  expect refusal(changed(`["has guests"`, `["has guests","has guests"`)) == "accepted"
}

test "a count that's negative or absurdly large is refused" {
  (field, value) = each(("edit_count", 3), ("highest_number", 4))
  written = "\"{field}\":{value}"
  for count in [-1, 1_000_000_000_000_000_001, Int.max_value(), Int.min_value()] {
    expect refusal(changed(written, "\"{field}\":{count}"))
      == "the history has a count of {count}, outside 0 to 1000000000000000000"
  }

  expect refusal(changed(written, "\"{field}\":1000000000000000000")) == "accepted"
  expect History.parse(changed(written, written + "0".repeat(30))) fails :unreadable_line(3, _)
}
