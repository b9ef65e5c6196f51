// Answers that follow from the rules, but that a user may not expect. The README warns of most.

import standing { BadHistory, Change, Condition, DuplicateRule, Model, NamedRule, constant }
import ./models { watching }
import ./venue { Booking, Record, book, bookings, guests, has_guests, room_of, rooms, shown }

fn empty(id: Str) -> Change<Record> { book(id, "hall", 0) }

fn with_empty(ids: [Str], rule: Condition<Record> = has_guests()) -> Model<Record> {
  watching(rule, ids.map(id => empty(id)))
}

// What an edit opens and closes, or why it's refused.
fn outcome(edit model: Model<Record>, changes: [Change<Record>]) -> Text {
  report = model.apply("try", changes) catch e { return "{e}" }
  "opened {shown(report.opened).join("; ")}, closed {shown(report.closed).join("; ")}"
}

const no_difference = "opened , closed "

test "the order of an `or` decides whether an old offender hides a new one" {
  has_yard = rooms.exists(room => room.id().equals(constant("yard")))
  var model = with_empty(["drama"], has_guests().or(has_yard))
  model.is_strict = true
  expect shown(model.violations()) == ["#1 rule, inherited"]
  expect outcome(edit model, [empty("quiz")]) == no_difference

  var swapped = with_empty(["drama"], has_yard.or(has_guests()))
  swapped.is_strict = true
  expect shown(swapped.violations()) == ["#1 rule (bookings/drama), inherited"]
  expect outcome(edit swapped, [empty("quiz")]) == "the edit would break rule (bookings/quiz)"
}

test "an old problem under a new id is a new violation" {
  var model = with_empty(["drama"])
  rename = [bookings.remove("drama"), empty("theatre")]
  model.is_strict = true
  expect outcome(edit model, rename) == "the edit would break rule (bookings/theatre)"

  model.is_strict = false
  report = model.apply("rename", rename)
  expect shown(report.closed) == ["#1 rule (bookings/drama), inherited"]
  expect shown(report.opened) == ["#2 rule (bookings/theatre), from edit 1: rename"]
}

fn share(booking: Booking) -> F64 { F64(booking.guests) / F64(booking.guests) }

test "NaN passes a lower limit, and breaks an upper one" {
  at_least_half = bookings.for_all(booking => booking.field(share).at_least(constant(0.5)))
  expect with_empty(["drama"], at_least_half).violations() == []

  at_most_all = bookings.for_all(booking => booking.field(share).at_most(constant(1.0)))
  expect shown(with_empty(["drama"], at_most_all).violations())
    == ["#1 rule (bookings/drama), inherited"]
}

fn guests_and_code(booking: Booking) -> (Int, Text?) { (booking.guests, booking.code) }

test "a pair with a none in it is a key like any other" {
  expect shown(with_empty(["drama", "quiz"], bookings.unique(guests_and_code)).violations())
    == ["#1 rule (bookings/drama, bookings/quiz), inherited"]
}

test "two records may trade one part of a rule for another" {
  rule = bookings.unique(room_of).and(bookings.unique(guests))
  var model = watching(rule, [book("a", "x", 1), book("b", "x", 2)])
  clash = "#1 rule (bookings/a, bookings/b), inherited"
  expect shown(model.violations()) == [clash]

  model.is_strict = true
  expect outcome(edit model, [book("b", "y", 1)]) == no_difference
  expect shown(model.violations()) == [clash]
}

fn one_rule() -> List<NamedRule<Record>> { [("rule", has_guests())] }

fn refusal(history: Str) -> Text {
  _ = Model.reopen([], one_rule(), history, "import") catch e { return "{e}" }
  "accepted"
}

test "two branches' histories can't be merged as text, but either one reopens" {
  (bingo, quiz) = (book("bingo", "hall", 5), book("quiz", "hall", 5))
  var ours = with_empty(["bingo", "drama", "quiz"]), theirs = copy ours
  ours.apply("fill bingo", [bingo])
  theirs.apply("fill quiz", [quiz])

  // Each branch has deleted one line, and both have made the same change to the counts.
  (our_history, their_history) = (ours.history(), theirs.history())
  merged = our_history.lines().filter(line => their_history.lines().has(line))
  expect refusal(merged.join("\n"))
    == "the history is cut short or has lost a line: its violation_count is 2, but it lists 1"

  (model, report) = Model.reopen([bingo, empty("drama"), quiz], one_rule(), our_history, "merge")
  expect shown(report.closed) == ["#3 rule (bookings/quiz), inherited"] and report.opened == []
  expect shown(model.violations()) == ["#2 rule (bookings/drama), inherited"]
  expect model.edit_count == 1
}

test "a bad history is reported before two rules with one name" {
  rules = one_rule() + one_rule()
  expect Model.reopen([], rules, "hello", "import") fails BadHistory.not_a_history
  expect Model.reopen([], rules, with_empty([]).history(), "import") fails DuplicateRule
}

test "what a model saves past the highest number won't reopen" {
  history = with_empty(["drama"])
    .history()
    .replace(`"highest_number":1`, `"highest_number":1000000000000000000`)
  var (model, _) = Model.reopen([empty("drama")], one_rule(), history, "import")
  expect shown(model.apply("book quiz", [empty("quiz")]).opened)
    == ["#1000000000000000001 rule (bookings/quiz), from edit 1: book quiz"]
  expect refusal(model.history())
    == "the history has a count of 1000000000000000001, outside 0 to 1000000000000000000"
}
