// Records that refer to each other by number, for the benchmarks.

import standing { Collection }

pub data Room { number: Int, code: Int = -1, cleaning_day: Int = 0 }
pub data Booking { room: Int, spare_room: Int = 0, day: Int = 0, start: Int = 0 }
pub type Record = room(Room) | booking(Booking)

fn from_room(room: Room) -> Record { :room(room) }
fn from_booking(booking: Booking) -> Record { :booking(booking) }

fn as_room(record: Record) -> read Room? {
  if record is :room(room) { room } else { none }
}

fn as_booking(record: Record) -> read Booking? {
  if record is :booking(booking) { booking } else { none }
}

pub const rooms = Collection.new("rooms", from_room, as_room)
pub const bookings = Collection.new("bookings", from_booking, as_booking)

pub fn number(room: Room) -> Int { room.number }
pub fn room_of(booking: Booking) -> Int { booking.room }
