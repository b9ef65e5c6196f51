// Makes edits that change two collections at once, checks the answers and prints how long they
// take. An argument sets the number of people.

import standing { Change, Condition, Model, constant }
import ./harness { Stopwatch, WrongAnswer, size_argument, timed, usual_tries }
import ./venue {
  Booking, Person, Record, Room, Shift, bookings, guests, people, rooms, seats, shifts,
}

fn number(person: Person) -> Int { person.number }
fn limit(person: Person) -> Int { person.limit }
fn person_of(shift: Shift) -> Int { shift.person }
fn day(shift: Shift) -> Int { shift.day }
fn plus(a: Int, b: Int) -> Int { a + b }

fn within_limit() -> Condition<Record> {
  people.for_all(person => {
    var total = constant<Record, Int>(0)
    for n in 0..365 {
      on_day = shifts.count(shift => {
        shift.field(person_of)
          .equals(person.field(number))
          .and(shift.field(day).equals(constant(n)))
      })

      total = total.combine(on_day, plus)
    }

    total.at_most(person.field(limit))
  })
}

fn set_limit(n: Int, most: Int) -> Change<Record> {
  people.put("{n}", Person { number: n, limit: most })
}

// The time leaves out the undos between tries.
fn lower_limits(edit model: Model<Record>, size: Int, shift_count: Int) {
  var changes = List.filled_by(size, n => set_limit(n, 240))
  for n in 0..shift_count {
    changes.push(shifts.put("new {n}", Shift { person: n, day: max(n, 1) }))
  }

  var stopwatch = Stopwatch.new()
  for attempt in 0..usual_tries {
    if attempt > 0 { model.undo() }
    report = stopwatch.time(() => model.apply("lower", changes))
    if report.opened != [] or report.closed != [] { fail WrongAnswer { part: "lower" } }
  }

  stopwatch.print("{shift_count} new")
}

fn change_limits(size: Int) {
  var records = List.filled_by(size, n => set_limit(n, 250))
  for n in 0..size { records.push(shifts.put("{n}", Shift { person: n, day: 0 })) }

  var model = Model.new(records)
  model.add_rule("within limit", within_limit())
  for shift_count in [365, 1] {
    lower_limits(edit model, size, shift_count)
    model.undo()
  }

  lower_limits(edit model, size, 2)
  opened = model.apply("cut", [set_limit(0, 1), set_limit(2, 1)]).opened
  if opened.map(violation => violation.breach.records) != [[people.record_id("0")]] {
    fail WrongAnswer { part: "cut" }
  }
}

fn start_over() {
  var records = List.filled_by(2_000, n => rooms.put("{n}", Room { number: n, seats: 100 * n }))
  for n in 0..100_000 { records.push(bookings.put("{n}", Booking { guests: n })) }

  var loaded = Model.new(records)
  loaded.add_rule("could be seated", bookings.for_all(booking => {
    rooms.exists(room => room.field(seats).at_least(booking.field(guests)))
  }))

  for room_count in [1, 1_000, 2_000, 2_001] {
    var model = copy loaded, changes = List.filled_by(100_000, n => bookings.remove("{n}"))
    for n in 0..room_count {
      changes.push(rooms.put("new {n}", Room { number: n, seats: n }))
    }

    part = "start over with {room_count}"
    report = timed(part, () => model.apply("start over", changes), tries: 1)
    if report.opened != [] or report.closed != [] or report.checks != 0 {
      fail WrongAnswer { part }
    }
  }
}

fn main() {
  size = size_argument(2_000)
  change_limits(size)
  start_over()
}
