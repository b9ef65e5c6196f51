// Saving a model's history, and reopening it.

import standing { Change, Condition, Model, constant }
import ./venue { Booking, Record, Room, bookings, guests, has_room, rooms }

fn book(id: Str, room: Str, party: Int) -> Change<Record> {
  bookings.put(id, Booking { room, guests: party })
}

fn has_guests(least: Int = 1) -> Condition<Record> {
  bookings.for_all(booking => booking.field(guests).at_least(constant(least)))
}

// It has two inherited violations and one of its own, and a fourth has come and gone.
fn rota() -> Model<Record> {
  var model = Model.new([
    rooms.put("hall", Room { seats: 50 }),
    book("choir", "attic", 5),
    book("drama", "hall", 0),
  ])

  model.add_rule("room exists", has_room())
  model.add_rule("has guests", has_guests())
  model.apply("book yoga", [book("yoga", "gym", 8)])
  model.apply("book quiz", [book("quiz", "hall", 0)])
  model.apply("fill quiz", [book("quiz", "hall", 6)])
  model
}

// Apps have stored texts of this version, so it has to go on opening.
const saved: Str = embed "rota.history"

test "a history has its version, the rules' names, the counts and a line for each violation" {
  expect rota().history() == saved
}

test "a preview or a refusal doesn't show in the history, and strict mode does" {
  var model = rota()
  _ = model.preview([rooms.remove("hall"), bookings.remove("choir")])
  expect model.history() == saved

  model.is_strict = true
  expect model.apply("demolish", [rooms.remove("hall")]) fails _
  expect model.history() == saved.replace(`"is_strict":false`, `"is_strict":true`)
}

test "the order in which rules were added doesn't show in the history" {
  var first = Model<Record>.new(), second = Model<Record>.new()
  for name in ["a", "b", ""] { first.add_rule(name, has_room()) }
  for name in ["b", "", "a"] { second.add_rule(name, has_room()) }
  expect first.history() == second.history()
}
