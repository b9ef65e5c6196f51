import standing { Change, Model }
import ./models { watching }
import ./venue { Booking, Record, Room, bookings, rooms, shown, start }

fn code(booking: Booking) -> Text? { booking.code }
fn end(booking: Booking) -> Int { booking.end }
fn room_and_start(booking: Booking) -> (Text, Int) { (booking.room, booking.start) }

fn coded(id: Str, given: Text?) -> Change<Record> {
  bookings.put(id, Booking { room: "hall", code: given })
}

fn breaches(model: Model<Record>) -> List<Text> {
  model.violations().map(violation => violation.breach.records.map(record => record.id).join("+"))
}

test "each pair of duplicates is a violation, so removing one of three opens nothing" {
  var model = watching(bookings.unique(code), [coded("c", "X"), coded("a", "X"), coded("b", "X")])
  expect breaches(model) == ["a+b", "a+c", "b+c"]

  model.is_strict = true
  expect model.apply("add a fourth", [coded("d", "X")]) fails _
  model.apply("remove one", [bookings.remove("a")])
  expect shown(model.violations()) == ["#3 rule (bookings/b, bookings/c), inherited"]
}

test "duplicates that move to another key together are the same violation" {
  var model = watching(bookings.unique(code), [coded("a", "X"), coded("b", "X")])
  report = model.apply("recode", [coded("a", "Y"), coded("b", "Y")])
  expect report.opened == [] and report.closed == []
}

test "two records can swap keys in strict mode" {
  var model = watching(bookings.unique(code), [coded("a", "X"), coded("b", "Y")])
  model.is_strict = true
  expect model.apply("swap", [coded("a", "Y"), coded("b", "X")]) succeeds
}

test "records with no key never clash, but those with an empty one do" {
  initial = [coded("a", none), coded("b", none), coded("c", ""), coded("d", "")]
  expect breaches(watching(bookings.unique(code), initial)) == ["c+d"]
  expect breaches(watching(bookings.unique_per_record(code), initial)) == ["c", "d"]
}

test "a key may have two parts" {
  model = watching(bookings.unique(room_and_start), [
    bookings.put("a", Booking { room: "hall", start: 9 }),
    bookings.put("b", Booking { room: "hall", start: 10 }),
    bookings.put("c", Booking { room: "attic", start: 9 }),
    bookings.put("d", Booking { room: "hall", start: 9 }),
  ])

  expect breaches(model) == ["a+d"]
}

test "one more of many duplicates takes little work, if they're counted per record" {
  var model =
    watching(bookings.unique_per_record(code), List.filled_by(500, n => coded("{n}", "X")))
  report = model.apply("add", [coded("new", "X")])
  expect report.opened.size == 1 and report.checks == 2 and model.violation_count() == 501
}

test "a condition on pairs is tried both ways round" {
  rule = bookings.for_all_pairs((a, b) => {
    a.field(start).at_most(b.field(start)).implies(a.field(end).at_most(b.field(start)))
  })

  model = watching(rule, [
    bookings.put("a", Booking { room: "hall", start: 10, end: 12 }),
    bookings.put("b", Booking { room: "hall", start: 9, end: 11 }),
    bookings.put("c", Booking { room: "hall", start: 11, end: 13 }),
  ])

  expect breaches(model) == ["a+b", "a+c"]
}

test "an optional field can be compared with an id" {
  rule = bookings.for_all(booking => {
    rooms.exists(room => room.id().optional().equals(booking.field(code)))
  })

  initial = [rooms.put("X", Room { seats: 1 }), coded("a", "X"), coded("b", "Y"), coded("c", none)]
  expect breaches(watching(rule, initial)) == ["b", "c"]
}
