// The records and rules that the example tests share.

import standing { Change, Collection, Condition, Model, Violation, constant }
import ./models { watching }

pub data Room { seats: Int, is_closed: Bool = false }
pub data Booking { room: Text, guests: Int = 1, start: Int = 0, end: Int = 1, code: Text? = none }
pub type Record = room(Room) | booking(Booking)

fn from_room(room: Room) -> Record { :room(room) }
fn from_booking(booking: Booking) -> Record { :booking(booking) }

fn as_room(record: Record) -> read Room? {
  if record is :room(room) { room } else { none }
}

fn as_booking(record: Record) -> read Booking? {
  if record is :booking(booking) { booking } else { none }
}

pub const rooms = Collection.new("rooms", from_room, as_room)
pub const bookings = Collection.new("bookings", from_booking, as_booking)

pub fn seats(room: Room) -> Int { room.seats }
pub fn room_of(booking: Booking) -> Text { booking.room }
pub fn guests(booking: Booking) -> Int { booking.guests }
pub fn start(booking: Booking) -> Int { booking.start }

pub fn book(id: Str, room: Str, party: Int) -> Change<Record> {
  bookings.put(id, Booking { room, guests: party })
}

pub fn has_guests(least: Int = 1) -> Condition<Record> {
  bookings.for_all(booking => booking.field(guests).at_least(constant(least)))
}

pub fn has_room() -> Condition<Record> {
  bookings.for_all(booking => rooms.exists(room => room.id().equals(booking.field(room_of))))
}

pub fn fits() -> Condition<Record> {
  bookings.for_all(booking => rooms.for_all(room => {
    is_booked = room.id().equals(booking.field(room_of))
    is_booked.implies(booking.field(guests).at_most(room.field(seats)))
  }))
}

// A model of this many rooms, with three bookings each.
pub fn venue_of(room_count: Int, rule: Condition<Record>) -> Model<Record> {
  var initial = List.filled_by(room_count, n => rooms.put("{n}", Room { seats: 4 }))
  for n in 0..3 * room_count {
    initial.push(bookings.put("{n}", Booking { room: "{n / 3}" }))
  }

  watching(rule, initial)
}

pub fn shown(violations: [Violation]) -> List<Text> { violations.map(violation => "{violation}") }
