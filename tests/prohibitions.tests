// A rule that forbids something names each offender.

import standing { Breach, Condition, Model, Refused, Variable, constant }
import ./venue { Booking, Record, Room, bookings, guests, room_of, rooms, shown }

fn is_closed(room: Room) -> Bool { room.is_closed }

fn is_empty(booking: Variable<Record, Booking>) -> Condition<Record> {
  booking.field(guests).equals(constant(0))
}

fn is_in(booking: Variable<Record, Booking>, room: Variable<Record, Room>) -> Condition<Record> {
  booking.field(room_of).equals(room.id())
}

fn is_in_closed_room(booking: Variable<Record, Booking>) -> Condition<Record> {
  rooms.exists(room => is_in(booking, room).and(room.satisfies(is_closed)))
}

fn strictly(rule: Condition<Record>) -> Model<Record> {
  var model = Model.new([
    rooms.put("attic", Room { seats: 9, is_closed: true }),
    rooms.put("hall", Room { seats: 9 }),
    bookings.put("choir", Booking { room: "attic", guests: 0 }),
    bookings.put("drama", Booking { room: "hall", guests: 0 }),
    bookings.put("yoga", Booking { room: "hall", guests: 8 }),
  ])

  found = model.add_rule("rule", rule)
  expect found == model.violations()
  model.is_strict = true
  model
}

fn found_by(rule: Condition<Record>) -> List<Text> {
  strictly(rule).violations().map(violation => "{violation.breach}")
}

test "each record that mustn't exist is a violation of its own" {
  var model = strictly(bookings.exists(is_empty).negated())
  expect shown(model.violations())
    == ["#1 rule (bookings/choir), inherited", "#2 rule (bookings/drama), inherited"]

  report = model.apply("invite", [bookings.put("choir", Booking { room: "attic", guests: 4 })])
  expect shown(report.closed) == ["#1 rule (bookings/choir), inherited"] and report.opened == []
  expect shown(model.violations()) == ["#2 rule (bookings/drama), inherited"]
}

test "strict mode refuses a new such record, whether an old one stays or goes" {
  var model = strictly(bookings.exists(is_empty).negated())
  quiz = bookings.put("quiz", Booking { room: "hall", guests: 0 })
  opens: List<Breach> = [Breach { rule: "rule", records: [bookings.record_id("quiz")] }]

  expect model.apply("add", [quiz]) fails Refused { opens: opens }
  preview = model.preview([quiz])
  expect preview.opens == opens and preview.closes == []
  expect model.apply("trade", [bookings.remove("drama"), quiz]) fails Refused { opens: opens }
}

test "a prohibition inside a for-all names both records" {
  var model = strictly(rooms.for_all(room => {
    room.satisfies(is_closed).implies(bookings.exists(booking => is_in(booking, room)).negated())
  }))

  expect shown(model.violations()) == ["#1 rule (rooms/attic, bookings/choir), inherited"]

  move = bookings.put("yoga", Booking { room: "attic", guests: 8 })
  records = [rooms.record_id("attic"), bookings.record_id("yoga")]
  opens: List<Breach> = [Breach { rule: "rule", records: copy records }]
  expect model.apply("move", [move]) fails Refused { opens: opens }
}

test "a negated `and` goes on through its right side alone" {
  room_last = bookings.exists(booking => is_empty(booking).and(is_in_closed_room(booking)))
  expect found_by(room_last.negated()) == ["rule (bookings/choir, rooms/attic)"]

  room_first = bookings.exists(booking => is_in_closed_room(booking).and(is_empty(booking)))
  expect found_by(room_first.negated()) == ["rule (bookings/choir)"]
}

test "a negated `or` goes on through both sides" {
  is_untidy = rooms.exists(room => room.satisfies(is_closed)).or(bookings.exists(is_empty))
  expect shown(strictly(is_untidy.negated()).violations()) == [
    "#1 rule (bookings/choir), inherited",
    "#2 rule (bookings/drama), inherited",
    "#3 rule (rooms/attic), inherited",
  ]
}

test "a negated `implies` goes on through both sides" {
  are_open = rooms.for_all(room => room.satisfies(is_closed).negated())
  expect found_by(are_open.implies(bookings.exists(is_empty)).negated())
    == ["rule (bookings/choir)", "rule (bookings/drama)", "rule (rooms/attic)"]
}

test "two negations cancel" {
  expect found_by(bookings.unique(room_of).negated().negated())
    == ["rule (bookings/drama, bookings/yoga)"]
}

test "an exists, a count and any other negation name no records" {
  expect found_by(
    each(
      bookings.exists(booking => booking.field(guests).more_than(constant(100))),
      bookings.for_all(booking => booking.field(guests).at_most(constant(100))).negated(),
      bookings.count(is_empty).equals(constant(0)),
      bookings.count(is_empty).more_than(constant(0)).negated(),
      bookings.for_all_pairs((a, b) => a.id().differs_from(b.id())).negated(),
      rooms.unique(is_closed).negated(),
      rooms.unique_per_record(is_closed).negated(),
    )
  ) == ["rule"]
}
