// What two benchmarks share: bookings that all break one rule, and a timer.

import standing { Change, Collection, Condition }

pub data Room { seats: Int }
pub data Booking { room: Text }
pub type Record = room(Room) | booking(Booking)

fn from_room(room: Room) -> Record { :room(room) }
fn from_booking(booking: Booking) -> Record { :booking(booking) }

fn as_room(record: Record) -> read Room? {
  if record is :room(room) { room } else { none }
}

fn as_booking(record: Record) -> read Booking? {
  if record is :booking(booking) { booking } else { none }
}

const rooms = Collection.new("rooms", from_room, as_room)
pub const bookings = Collection.new("bookings", from_booking, as_booking)

fn room_of(booking: Booking) -> Text { booking.room }

pub fn room_exists() -> Condition<Record> {
  bookings.for_all(booking => rooms.exists(room => room.id().equals(booking.field(room_of))))
}

// None of their rooms exists.
pub fn book_all(prefix: Str, size: Int) -> List<Change<Record>> {
  List.filled_by(size, n => bookings.put("{prefix}{n}", Booking { room: "r{n}" }))
}

pub data WrongAnswer { part: Text }

// Prints the best of three times, since a script compares them on a machine that may be busy.
pub fn timed<T: Owned, E>(part: Str, run: fn() -> T fails E) -> T fails E {
  var best = 24h, tries = 0
  loop {
    start = Clock.monotonic()
    answer = run()
    best = min(best, Clock.monotonic() - start)
    tries += 1
    if tries == 3 {
      Console.print("{part}: {best.ms()} ms")
      return answer
    }
  }
}
