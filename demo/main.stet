// A day in a booking editor: an inherited problem, a new one, a preview and a refusal.

import standing { Collection, Model, Report, constant }

data Room { seats: Int }
data Booking { room: Text, guests: Int, start: Int, end: Int, code: Text? = none }

// A model holds one variant, with a case for each collection.
type Record = room(Room) | booking(Booking)

fn from_room(room: Room) -> Record { :room(room) }

fn as_room(record: Record) -> read Room? {
  if record is :room(room) { room } else { none }
}

const rooms = Collection.new("rooms", from_room, as_room)

fn from_booking(booking: Booking) -> Record { :booking(booking) }

fn as_booking(record: Record) -> read Booking? {
  if record is :booking(booking) { booking } else { none }
}

const bookings = Collection.new("bookings", from_booking, as_booking)

// Rules read records through named functions.
fn seats(room: Room) -> Int { room.seats }
fn room_of(booking: Booking) -> Text { booking.room }
fn guests(booking: Booking) -> Int { booking.guests }
fn code(booking: Booking) -> Text? { booking.code }
fn hours(booking: Booking) -> (Int, Int) { (booking.start, booking.end) }
fn are_apart(a: (Int, Int), b: (Int, Int)) -> Bool { a.1 <= b.0 or b.1 <= a.0 }

fn add_rules(edit model: Model<Record>) {
  model.add_rule("the room exists", bookings.for_all(booking => {
    rooms.exists(room => room.id().equals(booking.field(room_of)))
  }))

  model.add_rule("everyone has a seat", bookings.for_all(booking => rooms.for_all(room => {
    is_booked = room.id().equals(booking.field(room_of))
    is_booked.implies(booking.field(guests).at_most(room.field(seats)))
  })))

  model.add_rule("no double booking", bookings.for_all_pairs((a, b) => {
    share_a_room = a.field(room_of).equals(b.field(room_of))
    share_a_room.implies(a.field(hours).relates_to(b.field(hours), are_apart))
  }))

  model.add_rule("at most three bookings", rooms.for_all(room => {
    bookings.count(booking => booking.field(room_of).equals(room.id())).at_most(constant(3))
  }))

  model.add_rule("door codes differ", bookings.unique(code))
}

fn print_report(report: Report) {
  for violation in report.opened { Console.print("  opened {violation}") }
  for violation in report.closed { Console.print("  closed {violation}") }
}

fn main() {
  var model = Model.new([
    rooms.put("attic", Room { seats: 4 }),
    rooms.put("hall", Room { seats: 50 }),
    bookings.put("choir", Booking { room: "attic", guests: 12, start: 18, end: 20 }),
    bookings.put("yoga", Booking { room: "hall", guests: 20, start: 17, end: 19, code: "1234" }),
  ])

  add_rules(edit model)
  Console.print("At the start:")
  for violation in model.violations() { Console.print("  {violation}") }

  Console.print("Book chess:")
  chess = Booking { room: "attic", guests: 2, start: 9, end: 11, code: "1234" }
  print_report(model.apply("book chess", [bookings.put("chess", chess)]))

  Console.print("What if the choir moved to the hall?")
  moved = bookings.put("choir", Booking { room: "hall", guests: 12, start: 18, end: 20 })
  preview = model.preview([moved])
  for breach in preview.opens { Console.print("  would open {breach}") }
  for breach in preview.closes { Console.print("  would close {breach}") }

  Console.print("Move it, in strict mode:")
  model.is_strict = true
  model.apply("move the choir", [moved]) catch e { Console.print("  refused: {e}") }

  Console.print("Move it, and start an hour later:")
  later = bookings.put("choir", Booking { room: "hall", guests: 12, start: 19, end: 21 })
  print_report(model.apply("move the choir", [later]))

  Console.print("New since the start:")
  for violation in model.violations_since(0) { Console.print("  {violation}") }
}
