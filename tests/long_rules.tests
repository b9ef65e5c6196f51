// A rule may be made from a table, with a part for each of its rows.

import standing { Condition, Model, Term, constant }
import ./venue { Booking, Record, Room, bookings, guests, room_of, rooms, seats, shown }

const part_count = 20_000

test "a rule may allow any of thousands of values" {
  var model =
    Model.new([rooms.put("attic", Room { seats: 4 }), rooms.put("pit", Room { seats: -1 })])
  found = model.add_rule("listed", rooms.for_all(room => {
    var is_listed = room.field(seats).equals(constant(0))
    for n in 1..part_count {
      is_listed = is_listed.or(room.field(seats).equals(constant(n)))
    }

    is_listed
  }))

  expect shown(found) == ["#1 listed (rooms/pit), inherited"]
}

type Joiner = every_part | some_part
type Placing = alone | negated_twice | in_a_guard

fn joined(
  joiner: Joiner,
  take a: Condition<Record>,
  take b: Condition<Record>,
) -> Condition<Record> {
  if joiner == :every_part { a.and(b) } else { a.or(b) }
}

test "thousands of parts may be joined either way, at either end, anywhere in a rule" {
  set_time_limit(120s)
  joiner = each(Joiner.all)
  is_added_last = each(true, false)
  placing = each(Placing.all)

  is_allowed = rooms.for_all(room => {
    var whole = room.id().equals(constant("attic"))
    for n in 1..part_count {
      is_n = room.field(seats).equals(constant(n))
      part = if joiner == :every_part { is_n.negated() } else { is_n }
      whole = if is_added_last { joined(joiner, whole, part) } else { joined(joiner, part, whole) }
    }

    whole
  })

  var model = Model.new([rooms.put("attic", Room { seats: 0 })])
  model.add_rule("allowed", match placing {
    :alone => is_allowed
    :negated_twice => is_allowed.negated().negated()
    :in_a_guard => is_allowed.or(rooms.exists(room => room.id().equals(constant("yard"))))
  })

  expect model.violation_count() == 0

  last = Room { seats: part_count - 1 }
  expect model.preview([rooms.put("attic", last)]).opens.size == Int(joiner == :every_part)
  expect model.preview([rooms.put("pit", Room { seats: -1 })]).opens.size == 1
}

fn is_listed_number(number: Term<Record, Int>) -> Condition<Record> {
  var whole = number.equals(constant(0))
  for n in 1..part_count { whole = whole.or(number.equals(constant(n))) }
  whole
}

test "a prohibition may have two long lists, and still name what one part of them finds" {
  var model = Model.new([
    rooms.put("attic", Room { seats: 4 }),
    bookings.put("choir", Booking { room: "attic", guests: part_count }),
    bookings.put("yoga", Booking { room: "hall", guests: part_count - 1 }),
  ])

  found = model.add_rule(
    "banned",
    rooms
      .exists(room => {
        is_booked = bookings.exists(booking => booking.field(room_of).equals(room.id()))
        is_listed_number(room.field(seats)).and(is_listed_number(room.field(seats)).or(is_booked))
      })
      .negated(),
  )

  expect shown(found)
    == ["#1 banned (rooms/attic), inherited", "#2 banned (rooms/attic, bookings/choir), inherited"]

  is_banned = bookings.exists(booking => is_listed_number(booking.field(guests)))
  expect shown(model.add_rule("listed", is_banned.negated()))
    == ["#3 listed (bookings/yoga), inherited"]
}

test "a negated `and` of thousands of parts names the records of its last" {
  var model = Model.new([
    rooms.put("pit", Room { seats: -1 }),
    bookings.put("choir", Booking { room: "pit" }),
  ])
  found = model.add_rule(
    "unlisted",
    rooms
      .exists(room => {
        var whole = room.field(seats).differs_from(constant(0))
        for n in 1..part_count {
          whole = whole.and(room.field(seats).differs_from(constant(n)))
        }

        whole.and(bookings.exists(booking => booking.field(room_of).equals(room.id())))
      })
      .negated(),
  )

  expect shown(found) == ["#1 unlisted (rooms/pit, bookings/choir), inherited"]
}

type Nesting = implications | decisions

test "a negated rule may be a long ladder with an exists at the bottom" {
  set_time_limit(120s)
  (nesting, depth) = each((Nesting.implications, 5_000), (Nesting.decisions, 500))
  is_banned = rooms.exists(room => {
    var whole = bookings.exists(booking => booking.field(room_of).equals(room.id()))
    for n in 0..depth {
      is_small = room.field(seats).less_than(constant(n))
      is_other = room.field(seats).differs_from(constant(n))
      whole = match nesting {
        :implications => is_other.implies(whole)
        :decisions => is_small.or(is_other.and(whole))
      }
    }

    whole
  })

  var model = Model.new([rooms.put("hall", Room { seats: depth })])
  expect model.add_rule("banned", is_banned.negated()) == []
  expect shown(model.apply("book", [bookings.put("yoga", Booking { room: "hall" })]).opened)
    == ["#1 banned (rooms/hall, bookings/yoga), from edit 1: book"]
  expect shown(model.apply("shrink", [rooms.put("hall", Room { seats: 0 })]).opened)
    == ["#2 banned (rooms/hall), from edit 2: shrink"]
}
