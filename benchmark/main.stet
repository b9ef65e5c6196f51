// Runs a large model, checks its answers and prints how long each part takes. An argument sets the
// number of bookings.

import standing { Change, Collection, Model, constant }

data Room { seats: Int }
data Booking { room: Text, guests: Int, hour: Int, code: Text }
type Record = room(Room) | booking(Booking)

fn from_room(room: Room) -> Record { :room(room) }
fn from_booking(booking: Booking) -> Record { :booking(booking) }

fn as_room(record: Record) -> read Room? {
  if record is :room(room) { room } else { none }
}

fn as_booking(record: Record) -> read Booking? {
  if record is :booking(booking) { booking } else { none }
}

const rooms = Collection.new("rooms", from_room, as_room)
const bookings = Collection.new("bookings", from_booking, as_booking)

fn seats(room: Room) -> Int { room.seats }
fn room_of(booking: Booking) -> Text { booking.room }
fn guests(booking: Booking) -> Int { booking.guests }
fn code(booking: Booking) -> Text { booking.code }
fn room_and_hour(booking: Booking) -> (Text, Int) { (booking.room, booking.hour) }

fn add_rules(edit model: Model<Record>) {
  model.add_rule("has room", bookings.for_all(booking => {
    rooms.exists(room => room.id().equals(booking.field(room_of)))
  }))

  model.add_rule("fits", bookings.for_all(booking => rooms.for_all(room => {
    is_booked = room.id().equals(booking.field(room_of))
    is_booked.implies(booking.field(guests).at_most(room.field(seats)))
  })))

  model.add_rule("ten a day", rooms.for_all(room => {
    bookings.count(booking => booking.field(room_of).equals(room.id())).at_most(constant(10))
  }))

  model.add_rule("own code", bookings.unique(code))
  model.add_rule("own hour", bookings.unique_per_record(room_and_hour))
}

// Each room has ten bookings.
fn book(n: Int, party: Int) -> Change<Record> {
  bookings.put("b{n}", Booking { room: "r{n / 10}", guests: party, hour: n % 10, code: "c{n}" })
}

data WrongAnswer { part: Text }

fn timed(part: Str, is_right: fn() -> Bool) {
  start = Clock.monotonic()
  if not is_right() { fail WrongAnswer { part } }
  Console.print("{part}: {(Clock.monotonic() - start).ms()} ms")
}

fn main() {
  size = if Env.args().first() is some(arg) {
    arg.to_int() else panic("expected a number")
  } else {
    100_000
  }

  room_count = size / 10
  var model = Model<Record>.new()

  timed("load {size} bookings and add five rules", () => {
    var initial = List.filled_by(room_count, n => rooms.put("r{n}", Room { seats: 8 }))
    for n in 0..size {
      initial.push(book(n, if n % 100 == 0 { 9 } else { 4 }))
    }

    model = Model.new(initial)
    add_rules(edit model) catch _ { return false }
    model.violation_count() == size / 100
  })

  // These visit bookings all over the model, and none of those that are too large.
  scattered = List.filled_by(10_000, n => n * 7919 % room_count * 10 + 1)
  timed("10,000 edits", () => scattered.all(n => {
    party = 5 + model.edit_count / room_count % 3  // It differs from the last time around.
    report = model.apply("resize", [book(n, party)]) catch _ { return false }
    report.opened.is_empty() and report.checks <= 2
  }))

  timed("10,000 previews", () => scattered.all(n => {
    model.preview([rooms.remove("r{n / 10}")]).opens.size == 10
  }))

  timed("10,000 refusals", () => scattered.all(n => {
    model.is_strict = true
    clash = Booking { room: "r{n / 10}", guests: 1, hour: 1, code: "c{n}" }
    model.apply("clash", [bookings.put("new", clash)]) catch e { return e.opens.size == 4 }
    false
  }))

  timed("one edit that removes every room", () => {
    model.is_strict = false
    removals = List.filled_by(room_count, n => rooms.remove("r{n}"))
    report = model.apply("demolish", removals) catch _ { return false }
    report.opened.size == size and report.closed.size == size / 100
  })
}
