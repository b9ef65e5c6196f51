// Adds a list of forbidden values in two wordings, checks the answers and prints how long each
// takes.

import standing { Condition, Model, RecordId, Term, Violation, constant }
import ./harness { WrongAnswer, timed }
import ./venue { Booking, Record, Room, bookings, number, room_number, rooms }

fn code(room: Room) -> Int { room.code }
fn spare_room_number(booking: Booking) -> Int { booking.spare_room_number }

type Wording = none_of | not_any_of

fn is_unlisted(term: Term<Record, Int>, size: Int, wording: Wording) -> Condition<Record> {
  if wording == :none_of {
    var is_none = term.differs_from(constant(0))
    for n in 1..size { is_none = is_none.and(term.differs_from(constant(n))) }
    return is_none
  }

  var is_any = term.equals(constant(0))
  for n in 1..size { is_any = is_any.or(term.equals(constant(n))) }
  is_any.negated()
}

// Whether they name the ten bookings that are 10,000 apart from this one on, each with room 7.
fn are_about_room_7(violations: [Violation], first: Int) -> Bool {
  expected: List<List<RecordId>> = List.filled_by(10, n => {
    [bookings.record_id("{first + n * 10_000}"), rooms.record_id("7")]
  })

  violations.map(violation => violation.breach.records) == expected.sorted()
}

fn add_list(loaded: Model<Record>, size: Int, wording: Wording) {
  part = "{size} values, {wording.name}"
  var model = timed(part, () => {
    var fresh = copy loaded
    fresh.add_rule("unlisted", bookings.for_all(booking => rooms.for_all(room => {
      is_booked = room.field(number).equals(booking.field(room_number))
      is_booked.implies(is_unlisted(room.field(code), size, wording))
    })))

    fresh
  })

  if model.violation_count() != 0 { fail WrongAnswer { part } }
  opened = model.apply("recode", [rooms.put("7", Room { number: 7, code: 99 })]).opened
  if not are_about_room_7(opened, 7) or model.undo().closed != opened { fail WrongAnswer { part } }
}

// The parts of this rule have different joins, so they mustn't be put together as a list's are.
fn add_two_joins(take model: Model<Record>) {
  found = model.add_rule("two joins", bookings.for_all(booking => rooms.for_all(room => {
    is_booked = room.field(number).equals(booking.field(room_number))
    is_spare = room.field(number).equals(booking.field(spare_room_number))
    is_booked.implies(room.field(code).differs_from(constant(0)))
      .and(is_spare.implies(room.field(code).differs_from(constant(1))))
  })))

  report = model.apply("recode", [rooms.put("7", Room { number: 7, code: 1 })])
  if found != [] or not are_about_room_7(report.opened, 6) or report.checks > 10 {
    fail WrongAnswer { part: "two joins" }
  }
}

fn main() {
  var records = List.filled_by(10_000, n => rooms.put("{n}", Room { number: n }))
  for n in 0..100_000 {
    records.push(bookings.put("{n}", Booking {
      room_number: n % 10_000,
      spare_room_number: (n + 1) % 10_000,
    }))
  }

  loaded = Model.new(records)
  for size in [100, 200] {
    for wording in Wording.all { add_list(loaded, size, wording) }
  }

  add_two_joins(loaded)
}
