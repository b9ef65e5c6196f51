// Saves and reopens a model in which every booking breaks a rule, checks the answers and prints how
// long each part takes. An argument sets the number of bookings.

import standing { Condition, Model }
import ./harness { WrongAnswer, size_argument, timed }
import ./venue { Record, book_all, room_exists }

fn main() {
  size = size_argument(100_000)
  records = book_all("b", size)
  model = timed("load", () => {
    var fresh = Model.new(records)
    fresh.add_rule("room exists", room_exists())
    fresh
  })

  history = timed("save", () => model.history())
  rules: List<(Text, Condition<Record>)> = [("room exists", room_exists())]
  (same, nothing) = timed("reopen", () => Model.reopen(records, rules, history, "import"))
  if nothing.opened != [] or nothing.closed != [] or same.violations() != model.violations() {
    fail WrongAnswer { part: "reopen" }
  }

  others = book_all("other", size)
  (_, report) =
    timed("reopen with other records", () => { Model.reopen(others, rules, history, "import") })

  if report.opened.size != size or report.closed.size != size {
    fail WrongAnswer { part: "reopen with other records" }
  }
}
