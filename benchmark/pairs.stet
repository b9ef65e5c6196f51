// Adds a rule on pairs in several wordings, checks the answers and prints how long each takes.

import standing { Condition, Model }
import ./harness { WrongAnswer, timed }
import ./venue { Booking, Record, Room, bookings, number, room_number, rooms }

fn cleaning_day(room: Room) -> Int { room.cleaning_day }
fn day(booking: Booking) -> Int { booking.day }
fn start(booking: Booking) -> Int { booking.start }

// Whose day has to be the cleaning day, and whether that's said before the rooms are compared.
type Wording = day_of_a | day_of_b | day_of_b_first

fn starts_differ(wording: Wording) -> Condition<Record> {
  rooms.for_all(room => bookings.for_all_pairs((a, b) => {
    are_here = a.field(room_number)
      .equals(room.field(number))
      .and(b.field(room_number).equals(a.field(room_number)))
    one_day = if wording == :day_of_a { a.field(day) } else { b.field(day) }
    are_then = b.field(day).equals(a.field(day)).and(one_day.equals(room.field(cleaning_day)))
    meet = if wording == :day_of_b_first { are_then.and(are_here) } else { are_here.and(are_then) }
    meet.implies(a.field(start).differs_from(b.field(start)))
  }))
}

fn main() {
  var records =
    List.filled_by(3_000, n => rooms.put("{n}", Room { number: n, cleaning_day: n % 7 }))
  for n in 0..30_000 {
    records.push(bookings.put("{n}", Booking { room_number: n / 10, day: n % 7, start: n }))
  }

  loaded = Model.new(records)
  clash = [rooms.record_id("0"), bookings.record_id("7"), bookings.record_id("new")]
  for wording in Wording.all {
    var model = timed(wording.name, () => {
      var fresh = copy loaded
      fresh.add_rule("starts differ", starts_differ(wording))
      fresh
    })

    report =
      model.apply("book", [bookings.put("new", Booking { room_number: 0, day: 0, start: 7 })])
    if model.violations() != report.opened
        or report.opened.map(violation => violation.breach.records) != [copy clash]
        or report.checks > 8 {
      fail WrongAnswer { part: wording.name }
    }
  }
}
