// Removes bookings that break a rule and undoes that, checks the answers and prints how long each
// part takes. An argument sets the number of bookings.

import standing { Model }
import ./harness { WrongAnswer, size_argument, timed }
import ./venue { book_all, bookings, room_exists }

fn main() {
  size = size_argument(100_000)
  var model = Model.new(book_all("b", size))
  at_first = model.add_rule("room exists", room_exists())

  scattered = List.filled_by(10_000, n => bookings.remove("b{n * 7919 % size}"))
  _ = timed("previews", () => scattered.count(removal => model.preview([removal]).closes.size == 1))
  brought_back = timed("edits and undos", () => {
    var count = 0
    for removal in scattered {
      model.apply("cancel", [removal])
      count += model.undo().opened.size
    }

    count
  })

  if brought_back != scattered.size or model.violations() != at_first {
    fail WrongAnswer { part: "edits and undos" }
  }

  everything = List.filled_by(size, n => bookings.remove("b{n}"))
  _ = timed("preview removing all", () => model.preview(everything))
  report = timed("remove all and undo", () => {
    model.apply("cancel all", everything)
    model.undo()
  })

  if report.opened != at_first or model.violations() != at_first {
    fail WrongAnswer { part: "remove all and undo" }
  }
}
