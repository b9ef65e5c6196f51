// An edit should cost the same in a large model as in a small one.

import standing { Change, Condition, Model, constant }
import ./models { watching }
import ./venue {
  Booking, Record, Room, bookings, fits, guests, has_room, room_of, rooms, seats, start, venue_of,
}

fn checks_among(room_count: Int, rule: Condition<Record>, changes: [Change<Record>]) -> Int {
  var model = venue_of(room_count, rule)
  model.apply("edit", changes).checks
}

fn checks(rule: Condition<Record>, change: Change<Record>) -> Int {
  few = checks_among(5, rule, [change])
  expect checks_among(200, rule, [change]) == few
  few
}

test "a new booking is checked, along with its own room" {
  expect checks(has_room(), bookings.put("new", Booking { room: "2" })) == 1
  expect checks(fits(), bookings.put("new", Booking { room: "2", guests: 9 })) == 2
}

test "a room that shrinks or goes is checked against its own bookings" {
  expect checks(fits(), rooms.put("2", Room { seats: 0 })) == 3
  expect checks(has_room(), rooms.remove("2")) == 1 + 3
}

test "a change to a field that the rule doesn't read checks nothing" {
  expect checks(has_room(), rooms.put("2", Room { seats: 0 })) == 0
  expect checks(fits(), bookings.put("6", Booking { room: "2", end: 5 })) == 0
}

test "a count that stays on one side of its limit doesn't recheck those who read it" {
  rule = bookings.for_all(booking => {
    larger = rooms.count(room => room.field(seats).at_least(booking.field(guests)))
    larger.at_least(constant(2))
  })

  expect checks(rule, rooms.put("new", Room { seats: 4 })) == 1
}

test "a join is used even if it's written inside a later quantifier" {
  rule = rooms.for_all(room => bookings.for_all(first => bookings.for_all(second => {
    are_here = first.field(room_of).equals(room.id()).and(second.field(room_of).equals(room.id()))
    are_here.implies(first.field(guests).at_least(second.field(guests)))
  })))

  // The new booking is checked against the room, and on each side of a pair with those in it.
  expect checks(rule, bookings.put("new", Booking { room: "2" })) == 1 + 4 + 3
}

test "a condition on pairs keeps its join when it's only part of a rule" {
  are_alike = bookings.for_all_pairs((a, b) => {
    a.field(room_of).equals(b.field(room_of)).implies(a.field(guests).equals(b.field(guests)))
  })

  rule = are_alike.implies(has_room())
  expect checks(rule, bookings.put("new", Booking { room: "2" })) == 1 + 2 * (1 + 4 + 3)
}

test "a pair is looked up by index if only one of the two is joined to an enclosing record" {
  rule = rooms.for_all(room => bookings.for_all_pairs((a, b) => {
    are_here = a.field(room_of).equals(room.id()).and(b.field(room_of).equals(a.field(room_of)))
    are_here.implies(a.field(guests).equals(b.field(guests)))
  }))

  expect checks(rule, bookings.put("new", Booking { room: "2" })) == 2 * (1 + 4 + 3)
}

test "a pair is looked up by all its joins, if each of the two has one to an enclosing record" {
  is_room_first = each(true, false)
  rule = rooms.for_all(room => bookings.for_all_pairs((a, b) => {
    are_here = a.field(room_of).equals(room.id()).and(b.field(room_of).equals(a.field(room_of)))
    fill_it = b.field(guests).equals(a.field(guests)).and(b.field(guests).equals(room.field(seats)))
    are_rivals = if is_room_first { are_here.and(fill_it) } else { fill_it.and(are_here) }
    are_rivals.implies(a.field(start).differs_from(b.field(start)))
  }))

  // Every room has four seats, but the booking is only checked in its own.
  expect checks(rule, bookings.put("new", Booking { room: "2", guests: 4 })) == 2 * (1 + 1)
}

test "a pair is looked up from the record whose join to an enclosing record is written first" {
  rule = rooms.for_all(room => bookings.for_all_pairs((a, b) => {
    is_here = a.field(room_of).equals(room.id())
    would_fill_it = b.field(guests).equals(room.field(seats))
    is_here.and(would_fill_it).implies(a.field(start).differs_from(b.field(start)))
  }))

  later = Booking { room: "2", guests: 4, start: 9 }
  expect checks(rule, bookings.put("new", later)) == 2 * (1 + 1)
}

test "each part of a for-all keeps its own join when the for-all is only part of a rule" {
  rule = rooms.for_all(room => {
    is_sensible = bookings.for_all(booking => {
      is_here = booking.field(room_of).equals(room.id())
      has_seats = booking.field(guests).at_most(room.field(seats))
      is_here.implies(has_seats).and(is_here.implies(booking.field(guests).at_least(constant(1))))
    })

    is_sensible.or(room.id().equals(constant("yard")))
  })

  expect checks(rule, bookings.put("new", Booking { room: "2" })) == 1
}

test "each part of a prohibition keeps its own join" {
  rule = rooms.for_all(
    room => bookings
      .exists(booking => {
        is_here = booking.field(room_of).equals(room.id())
        is_crowded = is_here.and(booking.field(guests).more_than(room.field(seats)))
        is_crowded.or(is_here.and(booking.field(guests).equals(constant(0))))
      })
      .negated()
  )

  expect checks(rule, bookings.put("new", Booking { room: "2" })) == 1
  expect checks(rule, rooms.put("2", Room { seats: 0 })) == 1 + 3
}

test "the parts of a prohibition that have no join or for-all are one check" {
  rule = bookings.exists(booking => {
    is_large = booking.field(guests).more_than(constant(8))
    is_in_yard = booking.field(room_of).equals(constant("yard"))
    is_large.or(is_in_yard).or(rooms.exists(room => room.id().equals(booking.id())))
  })

  // The other check is the booking's, for the last part.
  large = bookings.put("new", Booking { room: "yard", guests: 9 })
  expect checks(rule.negated(), large) == 1 + 1
}

test "a list of forbidden values is one check, even beside a part with a join of its own" {
  is_beside_a_join = each(false, true)
  rule = bookings.for_all(booking => rooms.for_all(room => {
    var is_allowed = room.field(seats).differs_from(constant(100))
    for n in 101..200 {
      is_allowed = is_allowed.and(room.field(seats).differs_from(constant(n)))
    }

    if is_beside_a_join {
      is_allowed = is_allowed.and(room.field(seats).differs_from(booking.field(guests)))
    }

    room.id().equals(booking.field(room_of)).implies(is_allowed)
  }))

  expect checks(rule, bookings.put("new", Booking { room: "2" })) == 1 + Int(is_beside_a_join)
}

fn starting(count: Int, is_staggered: Bool) -> List<Change<Record>> {
  List.filled_by(count, n => {
    bookings.put("{n}", Booking { room: "hall", start: if is_staggered { n } else { 0 } })
  })
}

test "an edit that lifts a rule doesn't check what it brings in under that rule" {
  has_seats = rooms.exists(room => room.field(seats).more_than(constant(0)))
  var model = Model.new([rooms.put("hall", Room { seats: 4 })] + starting(100, true))
  model.add_rule("own start", has_seats.implies(bookings.unique(start)))

  report = model.apply("close", [rooms.put("hall", Room { seats: 0 })] + starting(100, false))
  expect report.opened == [] and report.checks == 2
}

test "records that leave aren't checked against those that arrive in the same edit" {
  var model = Model.new(List.filled_by(100, n => rooms.put("{n}", Room { seats: 1 })))
  model.add_rule("never full", rooms.for_all(room => bookings.for_all(booking => {
    booking.field(guests).differs_from(room.field(seats))
  })))

  extensions = List.filled_by(100, n => rooms.put("{n}", Room { seats: 2 }))
  report = model.apply("extend and book", extensions + starting(100, true))
  expect report.opened == [] and report.checks == 100
}

fn could_be_seated() -> Condition<Record> {
  bookings.for_all(booking => {
    rooms.exists(room => room.field(seats).at_least(booking.field(guests)))
  })
}

// Twenty rooms, and 100 bookings that each have a different number of guests.
fn seating() -> Model<Record> {
  var records = List.filled_by(20, n => rooms.put("{n}", Room { seats: 100 * n }))
  for n in 0..100 {
    records.push(bookings.put("{n}", Booking { room: "", guests: n }))
  }

  watching(could_be_seated(), records)
}

fn new_rooms(count: Int) -> List<Change<Record>> {
  List.filled_by(count, n => rooms.put("new {n}", Room { seats: n }))
}

test "new rooms aren't checked against the bookings that the same edit removes" {
  var model = seating()
  removals = List.filled_by(100, n => bookings.remove("{n}"))
  report = model.apply("start over", removals + new_rooms(each(1, 2, 10, 20, 21)))
  expect report.opened == [] and report.closed == [] and report.checks == 0
}

test "a batch keeps the partial results that it's still going to need" {
  two_more = [
    bookings.put("a", Booking { room: "2", start: -1 }),
    bookings.put("b", Booking { room: "2", start: -2 }),
  ]

  // The guard holds before and after, but for different reasons.
  is_open = rooms
    .exists(room => room.id().equals(constant("0")))
    .or(rooms.exists(room => room.id().equals(constant("1"))))
  guarded = is_open.implies(has_room())

  // That's the guard and its two halves, the room with its three bookings, and the new ones.
  expect checks_among(each(5, 200), guarded, [rooms.remove("0")] + two_more) == 3 + 4 + 2

  // The limit changes, and what it limits is counted on from where it was.
  limited = rooms.for_all(room => {
    count = bookings.count(booking => booking.field(guests).at_least(constant(1)))
    room.id().equals(constant("0")).implies(count.at_most(room.field(seats)))
  })

  raise = rooms.put("0", Room { seats: 999 })
  expect checks_among(each(5, 200), limited, [raise] + two_more) == 1 + 2
}

test "a record that takes the place of another goes on from the other's counts" {
  var model = seating()
  var changes = List.filled_by(100, n => bookings.remove("{n}"))
  changes.push(bookings.put("renamed", Booking { room: "", guests: 7 }))

  // That's the booking, and each new room for it. The twenty old rooms aren't counted again.
  expect model.apply("rename", changes + new_rooms(2)).checks == 1 + 2
}

test "a count is begun again if most of what it counted is leaving" {
  var model = seating()
  var changes = List.filled_by(100, n => bookings.remove("{n}"))
  changes.push(bookings.put("renamed", Booking { room: "", guests: 7 }))
  for n in 1..20 { changes.push(rooms.remove("{n}")) }
  expect model.apply("rename", changes).checks == 1 + 1
}

// Only the party's booking reads the count of those that have more than two guests.
fn with_party(room_count: Int) -> Model<Record> {
  rule = rooms.for_all(room => bookings.for_all(booking => {
    is_here = booking.field(room_of).equals(room.id())
    larger = bookings.count(other => other.field(guests).more_than(booking.field(guests)))
    is_here.implies(larger.less_than(room.field(seats)))
  }))

  var model = venue_of(room_count, rule)
  model.apply("party", [bookings.put("party", Booking { room: "2", guests: 2 })])
  model
}

test "a count is kept for the new records further out that are going to read it" {
  var model = with_party(each(5, 200))

  // That's the room, its four bookings, and the new one for each of the two numbers of guests.
  changes = [rooms.put("2", Room { seats: 5 }), bookings.put("new", Booking { room: "yard" })]
  expect model.apply("extend and book", changes).checks == 1 + 4 + 2
}

test "a count is kept for a record that moves under a new one" {
  var model = with_party(each(5, 200))

  // That's the room, its booking, and the new one for each of the two numbers of guests.
  changes = [
    rooms.put("attic", Room { seats: 5 }),
    bookings.put("party", Booking { room: "attic", guests: 2 }),
    bookings.put("new", Booking { room: "yard" }),
  ]

  expect model.apply("move and book", changes).checks == 1 + 1 + 2
}
