// The records that all the benchmarks use. Each sets only the fields that its rules read.

import standing { Change, Collection, Condition }

pub data Room { number: Int = 0, code: Int = -1, cleaning_day: Int = 0, seats: Int = 0 }

// Some rules find a booking's room by its id, and others by its number.
pub data Booking {
  room: Text = "",
  room_number: Int = 0,
  spare_room_number: Int = 0,
  day: Int = 0,
  start: Int = 0,
  guests: Int = 0,
  code: Text = "",
}

pub data Person { number: Int, limit: Int }
pub data Shift { person: Int, day: Int }
pub type Record = room(Room) | booking(Booking) | person(Person) | shift(Shift)

fn from_room(room: Room) -> Record { :room(room) }
fn from_booking(booking: Booking) -> Record { :booking(booking) }
fn from_person(person: Person) -> Record { :person(person) }
fn from_shift(shift: Shift) -> Record { :shift(shift) }

fn as_room(record: Record) -> read Room? {
  if record is :room(room) { room } else { none }
}

fn as_booking(record: Record) -> read Booking? {
  if record is :booking(booking) { booking } else { none }
}

fn as_person(record: Record) -> read Person? {
  if record is :person(person) { person } else { none }
}

fn as_shift(record: Record) -> read Shift? {
  if record is :shift(shift) { shift } else { none }
}

pub const rooms = Collection.new("rooms", from_room, as_room)
pub const bookings = Collection.new("bookings", from_booking, as_booking)
pub const people = Collection.new("people", from_person, as_person)
pub const shifts = Collection.new("shifts", from_shift, as_shift)

pub fn number(room: Room) -> Int { room.number }
pub fn seats(room: Room) -> Int { room.seats }
pub fn room_of(booking: Booking) -> Text { booking.room }
pub fn room_number(booking: Booking) -> Int { booking.room_number }
pub fn guests(booking: Booking) -> Int { booking.guests }

pub fn room_exists() -> Condition<Record> {
  bookings.for_all(booking => rooms.exists(room => room.id().equals(booking.field(room_of))))
}

// Bookings that all break that rule, in a model with no rooms.
pub fn book_all(prefix: Str, size: Int) -> List<Change<Record>> {
  List.filled_by(size, n => bookings.put("{prefix}{n}", Booking { room: "r{n}" }))
}
