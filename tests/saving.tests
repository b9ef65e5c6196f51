// Saving a model's history, and reopening it.

import standing { BadHistory, Change, DuplicateRule, Model, NamedRule, Report, constant }
import ./rota { both_rules, choir, drama, rota, yoga }
import ./venue { Record, Room, book, bookings, guests, has_guests, has_room, rooms, shown }

// The rota, once a fourth violation has come and gone.
fn after_the_quiz() -> Model<Record> {
  var model = rota()
  model.apply("book quiz", [book("quiz", "hall", 0)])
  model.apply("fill quiz", [book("quiz", "hall", 6)])
  model
}

// Apps have stored texts of this version, so it has to go on opening.
const saved: Str = embed "rota.history"

test "a history has its version, the rules' names, the counts and a line for each violation" {
  expect after_the_quiz().history() == saved
}

test "a preview or a refusal doesn't show in the history, and strict mode does" {
  var model = after_the_quiz()
  _ = model.preview([rooms.remove("hall"), bookings.remove("choir")])
  expect model.history() == saved

  model.is_strict = true
  expect model.apply("demolish", [rooms.remove("hall")]) fails _
  expect model.history() == saved.replace(`"is_strict":false`, `"is_strict":true`)
}

test "the order in which rules were added doesn't show in the history" {
  var first = Model<Record>.new(), second = Model<Record>.new()
  for name in ["a", "b", ""] { first.add_rule(name, has_room()) }
  for name in ["b", "", "a"] { second.add_rule(name, has_room()) }
  expect first.history() == second.history()
}

// Reopens a history with the rota's records, after these changes were made to them outside.
fn reopen(
  history: Str,
  outside: [Change<Record>] = [],
  rules: [NamedRule<Record>] = both_rules(),
) -> (Model<Record>, Report) {
  records: List<Change<Record>> = [
    book("quiz", "hall", 6),
    book("yoga", "gym", 8),
    book("drama", "hall", 0),
    book("choir", "attic", 5),
    rooms.put("hall", Room { seats: 50 }),
  ]

  Model.reopen(records + outside, rules, history, "import")
}

test "with the same records and rules, in any order, a model goes on where it left off" {
  var (model, report) = reopen(saved, rules: both_rules().reversed())
  expect report.opened == [] and report.closed == [] and model.edit_count == 3
  expect shown(model.violations()) == [choir, drama, yoga]
  expect shown(model.violations_since(0)) == [yoga]
  expect not model.is_strict and model.history() == saved

  _ = model.preview([book("quiz", "hall", 0)])
  expect model.history() == saved
  expect shown(model.apply("empty quiz", [book("quiz", "hall", 0)]).opened)
    == ["#5 has guests (bookings/quiz), from edit 4: empty quiz"]
}

test "what broke outside is blamed on one edit, and isn't refused even in strict mode" {
  var strict = after_the_quiz()
  strict.is_strict = true
  var (model, report) = reopen(strict.history(), [
    rooms.put("attic", Room { seats: 4 }),
    book("yoga", "gym", 0),
    book("bingo", "cellar", 2),
  ])

  opened: List<Text> = [
    "#5 has guests (bookings/yoga), from edit 4: import",
    "#6 room exists (bookings/bingo), from edit 4: import",
  ]

  expect shown(report.closed) == [choir] and shown(report.opened) == opened
  expect shown(model.violations()) == [drama, yoga] + opened and model.edit_count == 4

  model.apply("demolish", [rooms.remove("hall")]) catch e {
    expect "{e}" == "the edit would break room exists (bookings/drama); room exists (bookings/quiz)"
    return
  }

  expect false
}

test "a reopening that only closes counts no edit, and a violation that comes back is new" {
  (fixed, first) = reopen(saved, [rooms.put("gym", Room { seats: 9 })])
  expect shown(first.closed) == [yoga] and first.opened == [] and fixed.edit_count == 3

  (_, second) = reopen(fixed.history())
  expect shown(second.opened) == ["#5 room exists (bookings/yoga), from edit 4: import"]
  expect second.closed == []
}

test "a rule that isn't given is forgotten, and a new one finds inherited violations" {
  at_most_7 = bookings.for_all(booking => booking.field(guests).at_most(constant(7)))
  var (model, report) = reopen(
    saved,
    [book("bingo", "cellar", 2)],
    [("at most 7", at_most_7), ("room exists", has_room())],
  )

  bingo = "#5 room exists (bookings/bingo), from edit 4: import"
  expect shown(report.closed) == [drama] and shown(report.opened) == [bingo]
  expect shown(model.violations())
    == [choir, yoga, bingo, "#6 at most 7 (bookings/yoga), inherited"]
  expect not model.history().contains("has guests")
  expect shown(model.add_rule("has guests", has_guests()))
    == ["#7 has guests (bookings/drama), inherited"]
}

test "what a changed condition newly finds is blamed on the outside edit" {
  (model, report) =
    reopen(saved, rules: [("room exists", has_room()), ("has guests", has_guests(6))])
  too_few = "#5 has guests (bookings/choir), from edit 4: import"
  expect shown(report.opened) == [too_few] and report.closed == []
  expect shown(model.violations()) == [choir, drama, yoga, too_few]
}

test "a saved rule that had no violations is still a saved rule" {
  var clean = Model<Record>.new()
  clean.add_rule("has guests", has_guests())
  (_, report) = reopen(clean.history())
  expect shown(report.opened) == ["#1 has guests (bookings/drama), from edit 1: import"]
}

test "what closed is reported by rule and then by records, and not by number" {
  (model, report) = reopen(saved, rules: [])
  expect shown(report.closed) == [drama, choir, yoga] and model.violations() == []
}

test "an empty name and awkward characters are saved, with either line end" {
  awkward = "\",/\\\t\r\né"
  has_crowd = bookings.exists(booking => booking.field(guests).more_than(constant(100)))
  var model = after_the_quiz()
  expect shown(model.add_rule("", has_crowd)) == ["#5 , inherited"]
  expect model.apply(awkward, [book(awkward, "hall", 0)]).opened.map(found => found.number) == [6]

  history = model.history()
  expect history.lines().size == 3 + 5
  (reopened, report) = reopen(
    history.replace("\n", each("\n", "\r\n")),
    [book(awkward, "hall", 0)],
    both_rules() + [("", has_crowd)],
  )

  expect report.opened == [] and report.closed == []
  expect reopened.violations() == model.violations() and reopened.history() == history
}

// history.tests has the other ways to be damaged, and the wording of each reason.
test "a damaged history gives no model" {
  lines = saved.lines()
  expect reopen(each("", "hello")) fails BadHistory.not_a_history
  for size in 0..saved.size - 1 { expect reopen(saved[..size]) fails BadHistory }
  expect reopen(saved.replace("{lines[4]}\n", "")) fails BadHistory.wrong_line_count(3, 2)
  expect reopen(saved.replace(lines[4], "{lines[4]}\n{lines[4]}")) fails BadHistory.repeated_number(
    2
  )
  expect reopen(
    saved.replace(lines[4], "<<<<<<< ours\n{lines[4]}")
  ) fails BadHistory.unreadable_line(5, _)
  expect reopen(saved.replace(`"number":3`, `"number":5`)) fails BadHistory.number_out_of_range(
    5,
    4,
  )
  expect reopen(saved.replace(`"number":3`, `"number":2`)) fails BadHistory.repeated_number(2)
  expect reopen(saved.replace(`1,"label"`, `4,"label"`)) fails BadHistory.edit_out_of_range(3, 4, 3)
}

test "a history may list violations that its rules could never have" {
  other = each(
    "",
    `{"collection":"nowhere","id":"drama"}`,
    `{"collection":"bookings","id":"drama"},{"collection":"bookings","id":"drama"}`,
  )

  var (model, report) = reopen(saved.replace(`{"collection":"bookings","id":"drama"}`, other))
  expect report.closed.map(violation => violation.number) == [2]
  expect shown(model.violations())
    == [choir, yoga, "#5 has guests (bookings/drama), from edit 4: import"]
  expect model.apply("cancel", [bookings.remove("drama")]).closed == report.opened
}

test "two rules with one name give no model, whether or not it was saved" {
  name = each("has guests", "new")
  rules: List<NamedRule<Record>> = [
    (name, has_guests()),
    ("room exists", has_room()),
    (name, has_guests()),
  ]
  expect reopen(saved, rules: rules) fails DuplicateRule { name: name }
}

test "a model can go on from the largest counts that a history may have" {
  most = 1_000_000_000_000_000_000
  history = saved.replace(`3,"highest_number":4`, "{most},\"highest_number\":{most}")
  var (model, report) = reopen(history, [book("bingo", "cellar", 2)])
  expect shown(report.opened)
    == ["#{most + 1} room exists (bookings/bingo), from edit {most + 1}: import"]
  expect shown(model.apply("empty quiz", [book("quiz", "hall", 0)]).opened)
    == ["#{most + 2} has guests (bookings/quiz), from edit {most + 2}: empty quiz"]
}

test "a line that has lost its blame is refused, and doesn't reopen as inherited" {
  var model = Model.new([book("drama", "hall", 0)])
  model.add_rule("has guests", has_guests())
  model.apply("book quiz", [book("quiz", "hall", 0)])
  records = [book("drama", "hall", 0), book("quiz", "hall", 0)]
  rules: List<NamedRule<Record>> = [("has guests", has_guests())]

  expect shown(Model.reopen(records, rules, model.history(), "import").0.violations()) == [
    "#1 has guests (bookings/drama), inherited",
    "#2 has guests (bookings/quiz), from edit 1: book quiz",
  ]

  (blame, line) =
    each((`,"introduced_by":{"number":1,"label":"book quiz"}`, 5), (`,"introduced_by":null`, 4))
  _ = Model.reopen(records, rules, model.history().replace(blame, ""), "import") catch e {
    expect "{e}" == "line {line} of the history can't be read: \"introduced_by\": is needed"
    return
  }

  expect false
}
