# standing
Keeps a live list of the cross-record rules that a model breaks. After each edit it rechecks only the
combinations of records that the edit touches, reports the violations that opened and closed, and
remembers which edit introduced each. It can preview an edit, refuse one that makes a new problem, and
undo the latest. It can save that history, and say what broke while the model was closed.

Add it to your program with `stet add PATH_TO_THIS_FOLDER local/standing`.

```stet
import local/standing { Collection, Model }

data Room { seats: Int }
data Booking { room: Text }

// A model holds one variant of yours. A collection says how to get in and out of its case.
type Record = room(Room) | booking(Booking)

fn from_room(room: Room) -> Record { :room(room) }
fn as_room(r: Record) -> read Room? { if r is :room(room) { room } else { none } }
const rooms = Collection.new("rooms", from_room, as_room)

fn from_booking(booking: Booking) -> Record { :booking(booking) }
fn as_booking(r: Record) -> read Booking? { if r is :booking(booking) { booking } else { none } }
const bookings = Collection.new("bookings", from_booking, as_booking)

fn room_of(booking: Booking) -> Text { booking.room }

fn main() {
  var model = Model.new([bookings.put("choir", Booking { room: "attic" })])
  model.add_rule("the room exists", bookings.for_all(booking => {
    rooms.exists(room => room.id().equals(booking.field(room_of)))
  }))

  model.apply("book yoga", [bookings.put("yoga", Booking { room: "hall" })])
  for violation in model.violations() { Console.print("{violation}") }
  // #1 the room exists (bookings/choir), inherited
  // #2 the room exists (bookings/yoga), from edit 1: book yoga

  model.is_strict = true
  report = model.apply("build", [rooms.put("hall", Room { seats: 50 })])
  Console.print("{report.closed.size} closed")  // 1 closed

  model.apply("demolish", [rooms.remove("hall")]) catch e { Console.print("{e}") }
  // the edit would break the room exists (bookings/yoga)
}
```

[demo/main.stet](demo/main.stet) is a longer program, with each kind of rule.

## The model
| Call | What it does |
|-|-|
| `Model.new(changes)` | Starts with some records, and no rules. |
| `add_rule(name, condition)` | Watches a rule. What it finds now is *inherited*. It fails if the name is taken. |
| `apply(label, changes)` | Makes one edit from a list of `collection.put(id, record)` and `collection.remove(id)`, and reports what `opened` and `closed`. Only the final state is judged. |
| `preview(changes)` | Says what that edit `opens` and `closes`, and keeps nothing. |
| `undo()` | Takes back the latest edit, and reports what `opened` and `closed`. It fails with `NothingToUndo` if there's none. |
| `edit_to_undo()` | That edit's `number` and `label`, or none. |
| `is_strict = true` | Makes `apply` fail with `Refused`, and keep nothing, if the edit would open a violation. |
| `violations()`, `violation_count()`, `violation(breach)` | The live violations. Each has a `number`, a `breach` (its rule and records) and the edit that it was `introduced_by`, or none if it's inherited. |
| `violations_since(n)` | Those that came after edit n. Pass 0 for all that aren't inherited, or an earlier `edit_count`. |
| `get(collection, id)`, `ids(collection)` | The records. |
| `history()` | The violations, their blame and the numbering, as a text to save. |
| `Model.reopen(changes, rules, history, label)` | Goes on from a saved history. It returns a model, and a report of what `opened` and `closed` since the save. |

## Rules
| On | Write |
|-|-|
| A collection | `for_all`, `exists`, `count`, `for_all_pairs`, `unique(key)`, `unique_per_record(key)` |
| A quantifier's record | `id()`, `field(function)`, `satisfies(function)` |
| A term: a field, a count or `constant(value)` | `equals`, `differs_from`, `less_than`, `at_most`, `more_than`, `at_least`, `optional()`, `combine(other, function)`, `relates_to(other, function)` |
| A condition | `and`, `or`, `implies`, `negated()` |

A field may be an Int, F64, Text or Bool, or a list, pair or optional of those. Only Int, F64 and
Text have an order. For a narrower type, such as Size, have your function return the Int or Text.

Your functions may be called on records that another part of the rule excludes, so they mustn't
panic on any: "has seats implies guests / seats" still divides by zero. If one does panic, the model
is left half updated.

**A violation is a rule and the records of the for-alls that it begins with.** That chain goes on
through both sides of an `and`, and the right side of an `implies` or an `or`. The rule above names
a booking, `for_all_pairs` and `unique` name two records, and a rule that begins with `exists` or a
count names none.

**A negation on that chain is read as moved inward,** as far as it will go. "There is no empty
booking", or `bookings.exists(is_empty).negated()`, is read as "for all bookings, it isn't empty", so
it names each empty booking. Two negations cancel. "Not (A or B)" is read as "not A, and not B",
"not (A and B)" as "A implies not B", and "not (A implies B)" as "A, and not B". So in a negated
`and`, only the last part can name more records. Negating a for-all, a rule on pairs, a uniqueness
rule, a comparison or a test names no more records, and nor does a count that's compared with zero.

So choose the for-alls by what should count as a new problem. "For all rooms, at most three
bookings" is one violation for each room, and strict mode lets a fifth booking into a room that has
four. "For all bookings, at most three share its room" refuses it.

Records that break several parts of one rule are one violation. To tell a shared email from a shared
phone, add `unique(email)` and `unique(phone)` as two rules, and don't join them with `and`.

## Undoing an edit
`undo()` puts the records back as they were before the latest edit. The violations that the edit
opened are closed, and those that it closed come back with their old numbers and blame. They aren't
new, so strict mode lets them in.

```stet
import local/standing { Collection, Model, constant }

data Booking { guests: Int }

fn to_record(booking: Booking) -> Booking { booking }
fn as_booking(record: Booking) -> read Booking? { record }
const bookings = Collection.new("bookings", to_record, as_booking)

fn guests(booking: Booking) -> Int { booking.guests }

fn main() {
  var model = Model.new([bookings.put("drama", Booking { guests: 0 })])
  model.add_rule("has guests", bookings.for_all(booking => {
    booking.field(guests).at_least(constant(1))
  }))

  model.is_strict = true
  model.apply("drop drama", [bookings.remove("drama")])
  if model.edit_to_undo() is some(latest) { Console.print("Undo {latest.label}") }
  // Undo drop drama

  report = model.undo()
  for violation in report.opened { Console.print("{violation}") }
  // #1 has guests (bookings/drama), inherited

  model.undo() catch e { Console.print("{e}") }
  // there's nothing to undo: the model has had no edit since it was made, reopened or last undone
}
```

- There's one step, and no redo. A new or reopened model has nothing to undo.
- An undo isn't an edit, and leaves `edit_count` as it is.
- A rule that was added after the edit stays. What it finds in the restored records is inherited,
  even in strict mode.
- Undoing a removal may cost what putting those records back would.
- If you put records back with `apply` instead, what that breaks is new.

## Saving and reopening
Store `model.history()` beside your records. To reopen it, give the records as they are now, and your
rules with their names.

```stet
import local/standing { Collection, Condition, Model, constant }

data Booking { guests: Int }

fn to_record(booking: Booking) -> Booking { booking }
fn as_booking(record: Booking) -> read Booking? { record }
const bookings = Collection.new("bookings", to_record, as_booking)

fn guests(booking: Booking) -> Int { booking.guests }

fn has_guests() -> Condition<Booking> {
  bookings.for_all(booking => booking.field(guests).at_least(constant(1)))
}

fn main() {
  var model = Model.new([bookings.put("drama", Booking { guests: 0 })])
  model.add_rule("has guests", has_guests())
  model.apply("book quiz", [bookings.put("quiz", Booking { guests: 0 })])
  history = model.history()

  // While the editor is closed, an import fills the drama and adds an empty bingo.
  records = [
    bookings.put("drama", Booking { guests: 9 }),
    bookings.put("quiz", Booking { guests: 0 }),
    bookings.put("bingo", Booking { guests: 0 }),
  ]

  (reopened, report) = Model.reopen(records, [("has guests", has_guests())], history, "import")
  for violation in report.closed { Console.print("closed {violation}") }
  // closed #1 has guests (bookings/drama), inherited

  for violation in reopened.violations() { Console.print("{violation}") }
  // #2 has guests (bookings/quiz), from edit 1: book quiz
  // #3 has guests (bookings/bingo), from edit 2: import
}
```

- A saved violation keeps its number and blame if the same records still break the rule of that name.
  If they don't, or you don't give that rule, it's reported as closed. A rule that you don't give is
  forgotten.
- Any other violation of a saved rule is reported as opened, and blamed on one new edit with your
  label. If there are none, no edit is counted.
- The rules that weren't saved are then added, in your order. What they find is inherited, and isn't
  in the report.
- The model is strict if it was saved so, but reopening is never refused for what it opens.

**Rules are matched by name alone.** A history holds no conditions, so if you change a rule's
condition, what it newly finds is blamed on the outside edit. Rename a rule when you change it. Its
old violations then close, and all that it finds is inherited.

`reopen` fails with `DuplicateRule` if two rules have one name. It fails with `BadHistory`, whose text
says what's wrong, if the text isn't a history, is of an unknown version, is cut short, has lost or
gained a line, or contradicts itself. It also fails, and names the line, if a violation's line says
neither which edit introduced it nor that none did.

The text suits version control. It begins with its format's version, the rules' sorted names and the
counts, and then has a line of JSON for each violation, oldest first. The same history always gives
the same text, and its line ends may become CR LF. It has records' ids, but not their contents.
[tests/rota.history](tests/rota.history) is a sample.

## Speed
A quantifier looks records up by index if its condition says that one of their fields `equals` a
field of an enclosing record, joined to the rest by `and`, or on the left of a for-all's `implies`.
An edit then checks only the records that match. With no such equality, it may check the changed
record against the whole of the other collection. `Report.checks` shows what an edit took.

In a pair, either record or both may be joined to an enclosing record. The one whose join is written
first is looked up first, and also by the joins that it has through the other: if b's day equals both
a's day and the room's, a is looked up by the room's day. For that, read b's day with the same
function both times.

`exists(is_bad).negated()` takes the same checks as a for-all of `is_bad.negated()`. On a rule's
chain, each part of a negated `or` that has a join or an `exists` is checked separately, with its own
index and its own copy of the conditions in front of it. The other parts are checked as one
condition. So are the parts of an `and` that have no join or quantifier and read the same records,
or that forbid values of one count. A long list of forbidden values is therefore cheap, whether it's
worded "isn't 0, and isn't 1" or "not (is 0, or is 1)".

An edit never checks the records that it brings in against those that it takes away, however many
there are of each.

`unique` makes a violation for each pair of duplicates. If thousands of records may share a key, use
`unique_per_record`.

With five rules ([benchmark/main.stet](benchmark/main.stet)), on one core:

| Records | Load and first check | An edit | A preview that opens ten violations | Peak memory |
|-:|-:|-:|-:|-:|
| 110,000 | 0.8 s | 13 µs | 38 µs | 0.6 GB |
| 1,100,000 | 9 s | 13 µs | 35 µs | 5.6 GB |

With 100,000 violations of one rule ([benchmark/saving.stet](benchmark/saving.stet)), saving takes
0.03 s. Reopening takes 0.2 s, about as long as loading the records and adding the rule afresh, or
0.3 s if every violation closes and as many open.

In that model ([benchmark/undo.stet](benchmark/undo.stet)), removing a booking and undoing it takes
8 µs, and previewing the removal takes 7 µs. Until the next edit or undo, a model keeps the records
that its latest edit replaced and the violations that it closed.

## What's proved, and what's tested
The proofs start from a rule as the package holds it, which is a tree of for-alls, counts, comparisons
and logic. Turning what you wrote into that tree is only tested. They cover every rule and every
sequence of calls, as long as no call panics. They're made for sample types of record: an Int and, for
most of them, the demo's and the benchmarks'. They need a rule's for-alls to have distinct variables,
which `add_rule` checks on every call.

Proved of the list:
- **The list of violations is exactly what a complete recheck finds,** after an edit, a new rule, a
  preview, a refusal, an undo or a reopening, whatever the history says. [meaning.stet](meaning.stet)
  is that recheck, in about a hundred lines. It includes reading a negation as moved inward.
- A rule has a violation exactly when it's false.
- Under the rule "there is no such record", each such record has a violation that names it first. So
  an old offender can't hide a new one.
- A violation that's listed before and after an edit or a new rule keeps its number and its blame.
  A model never gives one number to two violations.
- `violations()` lists each live violation once, oldest first, and `violation_count()` is how many.
  `violations_since(n)` lists those that are blamed on an edit after n, in the same way.
- No report, preview or refusal names a violation twice.

Proved of edits, previews and new rules:
- An edit that's kept leaves each record as its last change says, and the others alone.
- An edit's report has exactly the violations that joined and left the list. Those that joined are
  blamed on that edit.
- Strict mode refuses an edit exactly when it would open a violation, and names exactly those that it
  would open.
- A preview names exactly the violations that the edit would open and close.
- A preview or a refused edit leaves the records, the rules, the list and the numbering as they were,
  and makes no difference to what a later edit opens and closes.
- What a new rule finds is inherited. Adding it changes no record, and leaves strict mode as it is.

Proved of an undo:
- After an edit and its undo, every record is as it was. So are the violations, with their numbers and
  blame, except that a rule added since the edit may have some, which are inherited.
- An undo's report has exactly the violations that joined and left the list. The rules, the count of
  edits and strict mode stay as they are.
- An edit that's kept is the edit to undo, and a preview, a refusal or a new rule doesn't change that.
  A model that's new, reopened or just undone has none. An undo fails exactly when there's none, and
  then changes nothing.

Proved of reopening a history just as a model gave it:
- It always reopens, unless you give two rules one name, or the model had counted more than 10^18
  edits or violations. That an inherited violation's line says so is checked on every save.
- The reopened model has just the records and rules that you give it.
- Each saved violation keeps its number and blame if it still stands. The report closes exactly those
  that don't. No number that was used before the save is given to another violation.
- The report opens exactly the saved rules' new violations. Those are blamed on one new edit, which is
  counted only if there are any. What other rules find is inherited.
- With the same records and rules, the report is empty, and the violations, numbers, blame, count of
  edits and strict mode are the same. The next edit is refused by both models or by neither, and
  leaves the same records breaking the same rules in both.

Proved of any other text that's given as a history:
- Reading it never panics.
- It's refused if it lists a number or a violation twice, has a number or an edit outside its own
  counts, gives one edit two labels, or has a violation of a rule that it doesn't list.

A value that was changed inside a line may go unnoticed. The right violations are still listed, but
their numbers and blame may be wrong.

These are only tested:
- **That the tree says what you wrote.** That covers the methods in the table under Rules, such as
  `exists`, `unique` and `at_most`, calling your functions, and turning a field's value into the
  package's own form. Random rules, edits, previews and refusals are compared after each step with a
  second recheck that shares nothing with the package. The rules compare and join on ids, Ints,
  floats, texts, Bools, optionals, lists and pairs. Random negated rules are also compared with the
  wordings that they're read as.
- **That the package doesn't panic or loop forever by itself.** Its lookups are guarded at run time.
- **That an edit rechecks only what it touches.** With random rules whose quantifiers all have a
  join, no edit, preview, refusal or undo reads, filters or compares a record that no join leads to.
  Examples count the fields read, the filters and the comparisons exactly, including those for taking
  a change back. An edit that replaces all the records takes no more checks than checking the old
  model twice and the new one once. A script times edits, previews and refusals in a small model and
  a large one. Random rules take the same checks as "there is no such record" and as "for all
  records, it isn't such".
- **That an edit never checks what it brings in against what it takes away.** Every comparison is
  watched in random edits, previews and undos under random rules. Under a rule with many counts, an
  edit's comparisons grow only with the size of the rule. A script runs both kinds at full size.
- That a list of forbidden values takes the same checks in either wording, wherever it stands in a
  random rule. So does a rule on pairs, whichever of the two records each equality names. Scripts
  time both.
- That a rule of 20,000 parts, negated or not, is added in good time to a model of a few records. Some
  much shorter rules take minutes or gigabytes, as [REVIEWS.md](REVIEWS.md) shows.
- The order of a report or a preview, and so the order in which one edit's violations are numbered.
  Random models that are reopened again and again number theirs just like ones that stayed open.
- The order of an undo's report, and its cost. Random undos, among edits, previews, refusals, new
  rules and reopenings, are compared with the second recheck. A script times undoing the removal of
  one record. Undoing a large removal can cost far more than the edit did.
- The order in which a reopening numbers what it finds. Random reopenings, with records and rules
  that were added, changed and dropped, are compared with the second recheck.
- That a history that's cut short, has lost or gained a line, has lost its blame or any other member
  from a line, or is of another version is refused, and with what reason. That CR LF reads the same,
  and that the same history gives the same text. A script times saving and reopening.
- Naming a record by its collection and id, and reading it back with `get` and `ids`.
