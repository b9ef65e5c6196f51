// Records that refer to each other by number, for the benchmarks.

import standing { Collection }

pub data Room { number: Int, code: Int = -1, cleaning_day: Int = 0, seats: Int = 0 }
pub data Booking { room: Int, spare_room: Int = 0, day: Int = 0, start: Int = 0, guests: Int = 0 }
pub data Person { number: Int, limit: Int }
pub data Shift { person: Int, day: Int }
pub type Record = room(Room) | booking(Booking) | person(Person) | shift(Shift)

fn from_room(room: Room) -> Record { :room(room) }
fn from_booking(booking: Booking) -> Record { :booking(booking) }
fn from_person(person: Person) -> Record { :person(person) }
fn from_shift(shift: Shift) -> Record { :shift(shift) }

fn as_room(record: Record) -> read Room? {
  if record is :room(room) { room } else { none }
}

fn as_booking(record: Record) -> read Booking? {
  if record is :booking(booking) { booking } else { none }
}

fn as_person(record: Record) -> read Person? {
  if record is :person(person) { person } else { none }
}

fn as_shift(record: Record) -> read Shift? {
  if record is :shift(shift) { shift } else { none }
}

pub const rooms = Collection.new("rooms", from_room, as_room)
pub const bookings = Collection.new("bookings", from_booking, as_booking)
pub const people = Collection.new("people", from_person, as_person)
pub const shifts = Collection.new("shifts", from_shift, as_shift)

pub fn number(room: Room) -> Int { room.number }
pub fn room_of(booking: Booking) -> Int { booking.room }
