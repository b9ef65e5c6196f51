// Saves and reopens a model in which every booking breaks a rule, checks the answers and prints how
// long each part takes. An argument sets the number of bookings.

import standing { Change, Collection, Condition, Model }

data Room { seats: Int }
data Booking { room: Text }
type Record = room(Room) | booking(Booking)

fn from_room(room: Room) -> Record { :room(room) }
fn from_booking(booking: Booking) -> Record { :booking(booking) }

fn as_room(record: Record) -> read Room? {
  if record is :room(room) { room } else { none }
}

fn as_booking(record: Record) -> read Booking? {
  if record is :booking(booking) { booking } else { none }
}

const rooms = Collection.new("rooms", from_room, as_room)
const bookings = Collection.new("bookings", from_booking, as_booking)

fn room_of(booking: Booking) -> Text { booking.room }

fn room_exists() -> Condition<Record> {
  bookings.for_all(booking => rooms.exists(room => room.id().equals(booking.field(room_of))))
}

// None of their rooms exists.
fn book_all(prefix: Str, size: Int) -> List<Change<Record>> {
  List.filled_by(size, n => bookings.put("{prefix}{n}", Booking { room: "r{n}" }))
}

data WrongAnswer { part: Text }

// Prints the best of three times, since a script compares them on a machine that may be busy.
fn timed<T: Owned, E>(part: Str, run: fn() -> T fails E) -> T fails E {
  var best = 24h, tries = 0
  loop {
    start = Clock.monotonic()
    answer = run()
    best = min(best, Clock.monotonic() - start)
    tries += 1
    if tries == 3 {
      Console.print("{part}: {best.ms()} ms")
      return answer
    }
  }
}

fn main() {
  size = if Env.args().first() is some(arg) {
    arg.to_int() else panic("expected a number")
  } else {
    100_000
  }

  records = book_all("b", size)
  model = timed("load", () => {
    var fresh = Model.new(records)
    fresh.add_rule("room exists", room_exists())
    fresh
  })

  history = timed("save", () => model.history())
  rules: List<(Text, Condition<Record>)> = [("room exists", room_exists())]
  (same, nothing) = timed("reopen", () => Model.reopen(records, rules, history, "import"))
  if nothing.opened != [] or nothing.closed != [] or same.violations() != model.violations() {
    fail WrongAnswer { part: "reopen" }
  }

  others = book_all("other", size)
  (_, report) =
    timed("reopen with other records", () => { Model.reopen(others, rules, history, "import") })

  if report.opened.size != size or report.closed.size != size {
    fail WrongAnswer { part: "reopen with other records" }
  }
}
