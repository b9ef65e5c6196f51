// Undoing the latest edit.

import standing { Edit, Model, NothingToUndo, Refused, constant }
import ./rota { both_rules, choir, drama, first_records, rota, yoga }
import ./venue { Booking, Room, book, bookings, guests, has_guests, rooms, shown }

test "an undo brings a violation back with its number and blame, even in strict mode" {
  var model = rota()
  model.is_strict = true
  expect shown(model.apply("drop yoga", [bookings.remove("yoga")]).closed) == [yoga]
  expect model.edit_to_undo() == Edit { number: 2, label: "drop yoga" }

  report = model.undo()
  expect shown(report.opened) == [yoga] and report.closed == []
  expect model.get(bookings, "yoga") == Booking { room: "gym", guests: 8 }
  expect model.edit_count == 2 and model.is_strict
  expect shown(model.violations_since(0)) == [yoga] and model.violations_since(1) == []
}

test "an undo removes what its edit created, and there's only one step" {
  var model = rota()
  report = model.undo()
  expect shown(report.closed) == [yoga] and report.opened == []
  expect model.get(bookings, "yoga") is none
  expect shown(model.violations()) == [choir, drama] and model.edit_count == 1

  history = model.history()
  expect model.edit_to_undo() is none
  expect model.undo() fails NothingToUndo
  expect model.history() == history and model.ids(bookings) == ["choir", "drama"]
}

test "an undo takes back all of an edit's changes, and reports by rule and then by records" {
  var model = rota()
  edited = model.apply("reshuffle", [
    rooms.put("attic", Room { seats: 9 }),
    book("drama", "hall", 4),
    book("drama", "cellar", 6),
    rooms.remove("nowhere"),
  ])

  cellar = "#4 room exists (bookings/drama), from edit 2: reshuffle"
  expect shown(edited.closed) == [drama, choir] and shown(edited.opened) == [cellar]

  undone = model.undo()
  expect shown(undone.opened) == [drama, choir] and shown(undone.closed) == [cellar]
  expect model.get(bookings, "drama") == Booking { room: "hall", guests: 0 }
  expect model.ids(rooms) == ["hall"] and shown(model.violations()) == [choir, drama, yoga]
}

test "the edit after an undo has the next number, and can be undone too" {
  var model = rota()
  model.apply("four", [book("drama", "hall", 4)])
  model.undo()

  expect shown(model.apply("nine", [book("drama", "hall", 9)]).closed) == [drama]
  expect model.edit_to_undo() == Edit { number: 3, label: "nine" }
  model.undo()
  expect model.get(bookings, "drama")?.guests == 0
  expect shown(model.violations()) == [choir, drama, yoga]
}

test "an edit with no changes is the one that's undone" {
  var model = rota()
  model.apply("nothing", [])
  report = model.undo()
  expect report.opened == [] and report.closed == []
  expect model.undo() fails NothingToUndo
  expect model.get(bookings, "yoga") is not none
}

test "a reopened model has nothing to undo, even if the reopening counted an edit" {
  records = first_records() + [book("yoga", "gym", 8), book("bingo", "cellar", 2)]
  var (model, report) = Model.reopen(records, both_rules(), rota().history(), "import")
  bingo = "#4 room exists (bookings/bingo), from edit 2: import"
  expect shown(report.opened) == [bingo] and model.edit_to_undo() is none

  expect model.undo() fails NothingToUndo
  expect model.get(bookings, "bingo") is not none
  expect shown(model.violations()) == [choir, drama, yoga, bingo]
}

test "a new model has nothing to undo, and says so" {
  var model = Model.new(first_records())
  expect model.edit_to_undo() is none
  model.undo() catch e {
    expect "{e}"
      == "there's nothing to undo: the model has had no edit since it was made, reopened or last undone"
    expect model.ids(bookings) == ["choir", "drama"]
    return
  }

  expect false
}

test "what breaks when an ordinary edit puts a record back is new" {
  var model = rota()
  model.apply("drop yoga", [bookings.remove("yoga")])
  expect shown(model.apply("rebook", [book("yoga", "gym", 8)]).opened)
    == ["#4 room exists (bookings/yoga), from edit 3: rebook"]
}

test "the numbers that an undone edit used aren't used again, even after a reopening" {
  var model = rota()
  model.undo()
  if each(false, true) {
    model = Model.reopen(first_records(), both_rules(), model.history(), "import").0
  }

  expect shown(model.apply("rebook", [book("yoga", "gym", 8)]).opened)
    == ["#4 room exists (bookings/yoga), from edit 2: rebook"]
}

test "a preview, a refusal or saving leaves the edit to undo as it is" {
  var model = rota()
  model.apply("drop yoga", [bookings.remove("yoga")])
  _ = model.preview([bookings.remove("choir")])
  _ = model.history()
  model.is_strict = true
  expect model.apply("rebook", [book("yoga", "gym", 3)]) fails Refused

  expect model.edit_to_undo() == Edit { number: 2, label: "drop yoga" }
  expect shown(model.undo().opened) == [yoga] and model.is_strict
  expect model.get(bookings, "yoga")?.guests == 8
}

test "what a rule that's newer than the edit finds after the undo is inherited" {
  var model = rota()
  model.apply("swap", [book("drama", "hall", 7), bookings.remove("yoga")])
  is_small = bookings.for_all(booking => booking.field(guests).at_most(constant(4)))
  large_choir = "#4 is small (bookings/choir), inherited"
  large_drama = "#5 is small (bookings/drama), inherited"
  expect shown(model.add_rule("is small", is_small)) == [large_choir, large_drama]

  model.is_strict = each(false, true)
  report = model.undo()
  large_yoga = "#6 is small (bookings/yoga), inherited"
  expect shown(report.opened) == [drama, large_yoga, yoga] and shown(report.closed) == [large_drama]
  expect shown(model.violations()) == [choir, drama, yoga, large_choir, large_yoga]
}

test "strict mode doesn't refuse an undo for what a newer rule finds" {
  var model = Model.new([book("drama", "hall", 0)])
  model.is_strict = true
  model.apply("drop drama", [bookings.remove("drama")])
  expect model.add_rule("has guests", has_guests()) == []
  expect shown(model.undo().opened) == ["#1 has guests (bookings/drama), inherited"]
}
