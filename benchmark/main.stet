// Runs a large model, checks its answers and prints how long each part takes. An argument sets the
// number of bookings.

import standing { Change, Model, constant }
import ./harness { WrongAnswer, size_argument, timed }
import ./venue { Booking, Record, Room, bookings, guests, room_exists, room_of, rooms, seats }

fn code(booking: Booking) -> Text { booking.code }
fn room_and_hour(booking: Booking) -> (Text, Int) { (booking.room, booking.start) }

fn add_rules(edit model: Model<Record>) {
  model.add_rule("has room", room_exists())
  model.add_rule("fits", bookings.for_all(booking => rooms.for_all(room => {
    is_booked = room.id().equals(booking.field(room_of))
    is_booked.implies(booking.field(guests).at_most(room.field(seats)))
  })))

  model.add_rule("ten a day", rooms.for_all(room => {
    bookings.count(booking => booking.field(room_of).equals(room.id())).at_most(constant(10))
  }))

  model.add_rule("own code", bookings.unique(code))
  model.add_rule("own hour", bookings.unique_per_record(room_and_hour))
}

// Each room has ten bookings.
fn book(n: Int, party: Int) -> Change<Record> {
  bookings.put("b{n}", Booking { room: "r{n / 10}", guests: party, start: n % 10, code: "c{n}" })
}

// Each part goes on from the model that the last one left, so it's only tried once.
fn run_part(part: Str, is_right: fn() -> Bool) {
  if not timed(part, is_right, tries: 1) { fail WrongAnswer { part } }
}

fn main() {
  size = size_argument(100_000)
  room_count = size / 10
  var model = Model<Record>.new()

  run_part("load {size} bookings and add five rules", () => {
    var initial = List.filled_by(room_count, n => rooms.put("r{n}", Room { seats: 8 }))
    for n in 0..size {
      initial.push(book(n, if n % 100 == 0 { 9 } else { 4 }))
    }

    model = Model.new(initial)
    add_rules(edit model) catch _ { return false }
    model.violation_count() == size / 100
  })

  // These visit bookings all over the model, and none of those that are too large.
  scattered = List.filled_by(10_000, n => n * 7919 % room_count * 10 + 1)
  run_part("10,000 edits", () => scattered.all(n => {
    party = 5 + model.edit_count / room_count % 3  // It differs from the last time around.
    report = model.apply("resize", [book(n, party)]) catch _ { return false }
    report.opened.is_empty() and report.checks <= 2
  }))

  run_part("10,000 previews", () => scattered.all(n => {
    model.preview([rooms.remove("r{n / 10}")]).opens.size == 10
  }))

  run_part("10,000 refusals", () => scattered.all(n => {
    model.is_strict = true
    clash = Booking { room: "r{n / 10}", guests: 1, start: 1, code: "c{n}" }
    model.apply("clash", [bookings.put("new", clash)]) catch e { return e.opens.size == 4 }
    false
  }))

  run_part("one edit that removes every room", () => {
    model.is_strict = false
    removals = List.filled_by(room_count, n => rooms.remove("r{n}"))
    report = model.apply("demolish", removals) catch _ { return false }
    report.opened.size == size and report.closed.size == size / 100
  })
}
