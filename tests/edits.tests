import standing { Breach, Change, DuplicateRule, Model, constant }
import ./venue {
  Booking, Record, Room, bookings, fits, guests, has_room, room_of, rooms, seats, shown,
}

// Booking 1 is too large for its room from the start.
fn crowded() -> Model<Record> {
  var model = Model.new([
    rooms.put("attic", Room { seats: 4 }),
    rooms.put("hall", Room { seats: 50 }),
    bookings.put("1", Booking { room: "attic", guests: 6 }),
  ])

  model.add_rule("has room", has_room())
  model.add_rule("fits", fits())
  model
}

test "what a rule finds at first is inherited, and the rest is blamed on its edit" {
  var model = crowded()
  report = model.apply("book", [bookings.put("2", Booking { room: "cellar" })])
  expect shown(report.opened) == ["#2 has room (bookings/2), from edit 1: book"]
  expect report.closed == []

  expect shown(model.violations()) == [
    "#1 fits (bookings/1, rooms/attic), inherited",
    "#2 has room (bookings/2), from edit 1: book",
  ]

  expect model.violations_since(0) == report.opened and model.violations_since(1) == []
}

test "a violation stays the same while its records change and still break the rule" {
  var model = crowded()
  before = model.violations()
  model.apply("grow", [bookings.put("1", Booking { room: "attic", guests: 9 })])
  model.apply("rebuild", [rooms.remove("attic"), rooms.put("attic", Room { seats: 5 })])
  expect model.violations() == before

  records = [bookings.record_id("1"), rooms.record_id("attic")]
  expect model.violation(Breach { rule: "fits", records: copy records }) == before[0]
}

test "other records that break the same rule are another violation" {
  var model = crowded()
  report = model.apply("move", [bookings.put("1", Booking { room: "hall", guests: 60 })])
  expect shown(report.closed) == ["#1 fits (bookings/1, rooms/attic), inherited"]
  expect shown(report.opened) == ["#2 fits (bookings/1, rooms/hall), from edit 1: move"]
}

test "only the end of an edit is judged" {
  var model = crowded()
  report = model.apply("book a new room", [
    bookings.put("2", Booking { room: "cellar" }),
    rooms.put("cellar", Room { seats: 0 }),
    rooms.put("cellar", Room { seats: 2 }),
    rooms.remove("never built"),
  ])

  expect report.opened == [] and report.closed == [] and model.violation_count() == 1
}

test "a rule that doesn't begin with a for-all is broken by no records in particular" {
  var model = Model<Record>.new()
  found =
    model.add_rule("has a hall", rooms.exists(room => room.field(seats).at_least(constant(50))))
  expect shown(found) == ["#1 has a hall, inherited"]
  expect model.apply("build", [rooms.put("hall", Room { seats: 50 })]).closed == found
}

test "a count may be compared with a field" {
  var model = crowded()
  model.add_rule("a seat each", rooms.for_all(room => {
    bookings.count(booking => booking.field(room_of).equals(room.id())).at_most(room.field(seats))
  }))

  report = model.apply("clear out", [rooms.put("attic", Room { seats: 0 })])
  expect shown(report.opened) == ["#2 a seat each (rooms/attic), from edit 1: clear out"]
  expect model.apply("cancel", [bookings.remove("1")]).closed.size == 2
}

test "records that break both halves of a rule are one violation" {
  var model = crowded()
  model.add_rule("modest", bookings.for_all(booking => {
    is_small = booking.field(guests).at_most(constant(2))
    is_small.and(booking.field(room_of).equals(constant("hall")))
  }))

  expect model.violation_count() == 2
  expect model.apply("move", [bookings.put("1", Booking { room: "hall", guests: 6 })]).closed.size
    == 1
  report = model.apply("shrink", [bookings.put("1", Booking { room: "hall" })])
  expect shown(report.closed) == ["#2 modest (bookings/1), inherited"]
}

test "two rules can't have one name" {
  var model = crowded()
  expect model.add_rule("fits", has_room()) fails DuplicateRule { name: "fits" }
  expect model.violations() == crowded().violations()
}

test "a preview tells what an edit would do, and keeps nothing" {
  var model = crowded()
  preview = model.preview([rooms.remove("attic")])
  expect "{preview.opens[0]}" == "has room (bookings/1)" and preview.opens.size == 1
  expect "{preview.closes[0]}" == "fits (bookings/1, rooms/attic)" and preview.closes.size == 1

  expect model.get(rooms, "attic") == Room { seats: 4 }
  expect model.violations() == crowded().violations() and model.edit_count == 0
  report = model.apply("demolish", [rooms.remove("attic")])
  expect shown(report.opened) == ["#2 has room (bookings/1), from edit 1: demolish"]
}

// Why strict mode refuses an edit, or none if it doesn't.
fn refusal(edit model: Model<Record>, changes: [Change<Record>]) -> Text? {
  model.is_strict = true
  model.apply("try", changes) catch e { return "{e}" }
  none
}

test "strict mode lets old problems stand, get worse and be fixed" {
  var model = crowded()
  expect refusal(edit model, [bookings.put("2", Booking { room: "hall" })]) is none
  expect refusal(edit model, [bookings.put("1", Booking { room: "attic", guests: 9 })]) is none
  expect refusal(edit model, [bookings.remove("1")]) is none
  expect model.violations() == [] and model.edit_count == 3
}

test "strict mode refuses a fix that makes another problem, and keeps none of it" {
  var model = crowded()
  changes = [bookings.put("2", Booking { room: "hall" }), rooms.remove("attic")]
  expect refusal(edit model, changes) == "the edit would break has room (bookings/1)"
  expect model.ids(rooms) == ["attic", "hall"] and model.ids(bookings) == ["1"]
  expect model.violations() == crowded().violations() and model.edit_count == 0
}

test "strict mode refuses to bring back a problem that was fixed" {
  var model = crowded()
  model.apply("extend", [rooms.put("attic", Room { seats: 6 })])
  expect refusal(edit model, [rooms.put("attic", Room { seats: 4 })]) is not none
}

test "strict mode accepts a rule that's already broken" {
  var model = crowded()
  model.is_strict = true
  expect shown(model.add_rule("again", fits())) == ["#2 again (bookings/1, rooms/attic), inherited"]
}

fn rank(room: Room, sizes: Set<Int>) -> Int? { sizes.keys().find(room.seats) }
fn seats_per(room: Room, area: F64) -> F64 { F64(room.seats) / area }

test "two fields aren't mixed up because their functions compare equal" {
  var model = Model.new([rooms.put("attic", Room { seats: 4 })])
  model.add_rule("same rank", rooms.for_all(room => {
    room.field(rank(_, Set.of([4, 50]))).equals(room.field(rank(_, Set.of([50, 4]))))
  }))

  model.add_rule("same density", rooms.for_all(room => {
    room.field(seats_per(_, 0.0)).equals(room.field(seats_per(_, -0.0)))
  }))

  expect model.violation_count() == 2
}

fn divide(a: F64, b: F64) -> F64 { a / b }
fn debt(room: Room) -> F64 { -F64(room.seats) }

test "a function is given the field's own value, even if that's -0.0" {
  var model = Model.new([rooms.put("attic", Room { seats: 0 })])
  model.add_rule("not negative", rooms.for_all(room => {
    constant<Record, F64>(1.0).combine(room.field(debt), divide).at_least(constant(0.0))
  }))

  expect divide(1.0, debt(Room { seats: 0 })) < 0.0
  expect shown(model.violations()) == ["#1 not negative (rooms/attic), inherited"]
}
