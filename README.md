# standing
This package is for an editor whose records have rules between them, such as "every booking's room
exists". Large models are rarely free of errors, so the editor needs to know whether a change makes
things worse.

You give it your records and rules, and it keeps a live list of the *violations*, each of which is a
rule and the records that break it. After an edit it rechecks only what the edit touches, reports the
violations that opened and closed, and remembers which edit introduced each. It can also preview an
edit, refuse one that makes a new problem, undo the latest, and save its history.

## Getting started
Add it to your program with `stet add PATH_TO_THIS_FOLDER local/standing`. Then declare a
collection for each type of record, add your rules to a model, and make every edit through that model.
The comments in this example show what it prints.

```stet
import local/standing { Collection, Model }

data Room { seats: Int }
data Booking { room: Text }

// A model holds one variant of yours. A collection says how to get in and out of its case.
type Record = room(Room) | booking(Booking)

fn from_room(room: Room) -> Record { :room(room) }
fn as_room(r: Record) -> read Room? { if r is :room(room) { room } else { none } }
const rooms = Collection.new("rooms", from_room, as_room)

fn from_booking(booking: Booking) -> Record { :booking(booking) }
fn as_booking(r: Record) -> read Booking? { if r is :booking(booking) { booking } else { none } }
const bookings = Collection.new("bookings", from_booking, as_booking)

fn room_of(booking: Booking) -> Text { booking.room }

fn main() {
  var model = Model.new([bookings.put("choir", Booking { room: "attic" })])
  model.add_rule("the room exists", bookings.for_all(booking => {
    rooms.exists(room => room.id().equals(booking.field(room_of)))
  }))

  model.apply("book yoga", [bookings.put("yoga", Booking { room: "hall" })])
  for violation in model.violations() { Console.print("{violation}") }
  // #1 the room exists (bookings/choir), inherited
  // #2 the room exists (bookings/yoga), from edit 1: book yoga

  model.is_strict = true
  report = model.apply("build", [rooms.put("hall", Room { seats: 50 })])
  Console.print("{report.closed.size} closed")  // 1 closed

  model.apply("demolish", [rooms.remove("hall")]) catch e { Console.print("{e}") }
  // the edit would break the room exists (bookings/yoga)
}
```

[demo/main.stet](demo/main.stet) is a longer program, with each kind of rule. Read
[the warnings](#warnings-for-a-rules-author) before you write rules of your own.

## The model
| Call | What it does |
|-|-|
| `Model.new(changes)` | It makes a model with some records, and no rules. |
| `add_rule(name, condition)` | It starts to watch a rule. What the rule finds now is *inherited*, which means that no edit is blamed for it. It fails if the name is taken. |
| `apply(label, changes)` | It makes one edit from a list of `collection.put(id, record)` and `collection.remove(id)`, and reports what `opened` and `closed`. Only the final state is judged. |
| `preview(changes)` | It says what that edit `opens` and `closes`, and keeps nothing. |
| `undo()` | It takes back the latest edit, and reports what `opened` and `closed`. It fails with `NothingToUndo` if there's none. |
| `edit_to_undo()` | It returns that edit's `number` and `label`, or none. |
| `is_strict = true` | In this *strict mode*, `apply` fails with `Refused`, and keeps nothing, if the edit would open a violation. |
| `violations()`, `violation_count()`, `violation(breach)` | They list, count and look up the live violations. Each has a `number`, a `breach` (its rule and records) and the edit that it was `introduced_by`, or none if it's inherited. |
| `violations_since(n)` | It lists those that came after edit n. Pass 0 for all that aren't inherited, or an earlier `edit_count`. |
| `get(collection, id)`, `ids(collection)` | They read the records. |
| `history()` | It returns the violations, their blame and the numbering, as a text to save. |
| `Model.reopen(changes, rules, history, label)` | It goes on from a saved history. It returns a model, and a report of what `opened` and `closed` since the save. |

## Rules
A rule is a condition that you build with these methods.

| On | Write |
|-|-|
| A collection | `for_all`, `exists`, `count`, `for_all_pairs`, `unique(key)`, `unique_per_record(key)` |
| A quantifier's record | `id()`, `field(function)`, `satisfies(function)` |
| A term: a field, a count or `constant(value)` | `equals`, `differs_from`, `less_than`, `at_most`, `more_than`, `at_least`, `optional()`, `combine(other, function)`, `relates_to(other, function)` |
| A condition | `and`, `or`, `implies`, `negated()` |

A field may be an Int, F64, Text or Bool, or a list, pair or optional of those. Only Int, F64 and
Text have an order. For a narrower type, such as Size, have your function return the Int or Text.

**A violation is a rule and the records of the for-alls that it begins with.** That chain goes on
through both sides of an `and`, and the right side of an `implies` or an `or`. The example's rule
names a booking, `for_all_pairs` and `unique` name two records, and a rule that begins with `exists`
or a count names none.

**A negation on that chain is read as moved inward,** as far as it will go. "There is no empty
booking", or `bookings.exists(is_empty).negated()`, is read as "for all bookings, it isn't empty", so
it names each empty booking. Two negations cancel. "Not (A or B)" is read as "not A, and not B",
"not (A and B)" as "A implies not B", and "not (A implies B)" as "A, and not B". So in a negated
`and`, only the last part can name more records. Negating a for-all, a rule on pairs, a uniqueness
rule, a comparison or a test names no more records, and nor does a count that's compared with zero.

## Warnings for a rule's author
### What strict mode counts as new
- **An old violation may get worse.** "For all rooms, at most three bookings" is one violation for
  each room, so strict mode lets a fifth booking into a room that has four. "For all bookings, at most
  three share its room" refuses it. Choose the for-alls by what should count as a new problem.
- **The order of an `or` matters.** "Each booking has guests, or there's a yard" names no records, so
  once one booking is empty, strict mode lets in another. "There's a yard, or each booking has guests"
  names each empty booking, and refuses a new one. Put the for-all last.
- **Records that break several parts of one rule are one violation.** Under
  `unique(email).and(unique(phone))`, two records may trade a shared email for a shared phone. To tell
  those apart, add two rules.
- **A record with a new id is a new record.** If an edit removes a record that breaks a rule, and puts
  it back under another id, its violation closes and a new one is blamed on that edit. So strict mode
  refuses the edit.

### Functions and values
- **Your functions mustn't panic on any record,** even one that another part of the rule excludes.
  "Has seats implies guests / seats" still divides by zero. If one does panic, the model is left half
  updated.
- **NaN is more than every number.** A share of 0.0 / 0.0 passes "at least 0.5", and breaks "at most
  1.0". Give a float an upper limit if NaN should be a violation.
- **A key of none never breaks a uniqueness rule, but a pair that holds a none can.** Two records with
  the key `(0, none)` are duplicates. Return none for the whole key if they shouldn't be.
- **Give each collection its own name.** Two with one name are one collection, and reading a record of
  the wrong type from it panics.

### Saved histories
- **Rules are matched by name alone.** If you change a rule's condition, what it newly finds is blamed
  on the edit that reopening counts. Rename a rule when you change it. Its old violations then close,
  and all that it finds is inherited.
- **Don't merge two branches' histories as text.** If each branch fixed a different violation, the
  merged text has the wrong count, and is refused as having lost a line. Take one branch's history
  whole, and reopen it with the merged records. The report then has what the other branch opened and
  closed.
- **A value that was changed inside a line may go unnoticed.** The right violations are still listed,
  but their numbers and blame may be wrong.

### Time and memory
- **A quantifier needs a [join](#speed) to be fast.** Without one, an edit may check the changed record
  against the whole of the other collection.
- **A join with few different keys is slow.** "Another booking has the same room" takes 29 s to add
  for 50,000 bookings in five rooms. As a count of the bookings with that room, it takes under 0.1 s.
- **Start from the record that links two others.** "For each student and course, if an enrolment links
  them" takes 6.4 GB for 10,000 students and 1,000 courses. Starting from the enrolment, it takes
  0.1 GB.
- **`unique` makes a violation for each pair of duplicates.** If thousands of records may share a key,
  use `unique_per_record`.
- **Building a rule doubles in time with each nested quantifier.** It takes 3 s with 20 of them, and
  39 s with 24.
- **A long rule is only cheap if it's flat.** An "else if" ladder of 1,500 rows takes 1.8 GB. A rule of
  8,000 rows that alternates `or` and `and` takes 9 GB, and such a rule has panicked at 1,000 rows in
  Wasm and at 2,000 in JavaScript.
- **Undoing a large removal can cost far more than the edit did.** It may cost what putting those
  records back would.

## Undoing an edit
`undo()` puts the records back as they were before the latest edit. The violations that the edit
opened are closed, and those that it closed come back with their old numbers and blame. They aren't
new, so strict mode lets them in.

```stet
import local/standing { Collection, Model, constant }

data Booking { guests: Int }

fn to_record(booking: Booking) -> Booking { booking }
fn as_booking(record: Booking) -> read Booking? { record }
const bookings = Collection.new("bookings", to_record, as_booking)

fn guests(booking: Booking) -> Int { booking.guests }

fn main() {
  var model = Model.new([bookings.put("drama", Booking { guests: 0 })])
  model.add_rule("has guests", bookings.for_all(booking => {
    booking.field(guests).at_least(constant(1))
  }))

  model.is_strict = true
  model.apply("drop drama", [bookings.remove("drama")])
  if model.edit_to_undo() is some(latest) { Console.print("Undo {latest.label}") }
  // Undo drop drama

  report = model.undo()
  for violation in report.opened { Console.print("{violation}") }
  // #1 has guests (bookings/drama), inherited

  model.undo() catch e { Console.print("{e}") }
  // there's nothing to undo: the model has had no edit since it was made, reopened or last undone
}
```

- There's one step, and no redo. A new or reopened model has nothing to undo.
- An undo isn't an edit, and leaves `edit_count` as it is.
- A rule that was added after the edit stays. What it finds in the restored records is inherited,
  even in strict mode.
- If you put records back with `apply` instead, what that breaks is new.

## Saving and reopening
Store `model.history()` beside your records. To reopen it, give the records as they are now, and your
rules with their names.

```stet
import local/standing { Collection, Condition, Model, constant }

data Booking { guests: Int }

fn to_record(booking: Booking) -> Booking { booking }
fn as_booking(record: Booking) -> read Booking? { record }
const bookings = Collection.new("bookings", to_record, as_booking)

fn guests(booking: Booking) -> Int { booking.guests }

fn has_guests() -> Condition<Booking> {
  bookings.for_all(booking => booking.field(guests).at_least(constant(1)))
}

fn main() {
  var model = Model.new([bookings.put("drama", Booking { guests: 0 })])
  model.add_rule("has guests", has_guests())
  model.apply("book quiz", [bookings.put("quiz", Booking { guests: 0 })])
  history = model.history()

  // While the editor is closed, an import fills the drama and adds an empty bingo.
  records = [
    bookings.put("drama", Booking { guests: 9 }),
    bookings.put("quiz", Booking { guests: 0 }),
    bookings.put("bingo", Booking { guests: 0 }),
  ]

  (reopened, report) = Model.reopen(records, [("has guests", has_guests())], history, "import")
  for violation in report.closed { Console.print("closed {violation}") }
  // closed #1 has guests (bookings/drama), inherited

  for violation in reopened.violations() { Console.print("{violation}") }
  // #2 has guests (bookings/quiz), from edit 1: book quiz
  // #3 has guests (bookings/bingo), from edit 2: import
}
```

- A saved violation keeps its number and blame if the same records still break the rule of that name.
  If they don't, or you don't give that rule, it's reported as closed. A rule that you don't give is
  forgotten.
- Any other violation of a saved rule is reported as opened, and blamed on one new edit with your
  label. If there are none, no edit is counted.
- The rules that weren't saved are then added, in your order. What they find is inherited, and isn't
  in the report.
- The model is strict if it was saved so, but reopening is never refused for what it opens.

`reopen` fails with `DuplicateRule` if two rules have one name. It fails with `BadHistory`, whose text
says what's wrong, if the text isn't a history, is of an unknown version, is cut short, has lost or
gained a line, or contradicts itself. It also fails, and names the line, if a violation's line says
neither which edit introduced it nor that none did.

The text can be kept in version control, though [not merged there](#saved-histories). It begins with
its format's version, the rules' sorted names and the counts, and then has a line of JSON for each
violation, oldest first. The same history always gives the same text, and its line ends may become
CR LF. It has records' ids, but not their contents or the rules' conditions.
[tests/rota.history](tests/rota.history) is a sample.

## Speed
A quantifier looks records up by index if its condition says that one of their fields `equals` a
field of an enclosing record, in a part of an `and` or on the left of a for-all's `implies`.
Such an equality is a *join*, and with one an edit checks only the records that match.
`Report.checks` shows what an edit took.

In a pair, either record or both may be joined to an enclosing record. The one whose join is written
first is looked up first, and also by the joins that it has through the other: if b's day equals both
a's day and the room's, a is looked up by the room's day. For that, read b's day with the same
function both times.

`exists(is_bad).negated()` takes the same checks as a for-all of `is_bad.negated()`. On a rule's
chain, each part of a negated `or` that has a join or an `exists` is checked separately, with its own
index and its own copy of the conditions in front of it. The other parts are checked as one
condition. So are the parts of an `and` that have no join or quantifier and read the same records,
or that forbid values of one count. A long list of forbidden values is therefore cheap, whether it's
worded "isn't 0, and isn't 1" or "not (is 0, or is 1)".

An edit never checks the records that it brings in against those that it takes away, however many
there are of each.

These times are for five rules ([benchmark/main.stet](benchmark/main.stet)), on one core.

| Records | Load and first check | An edit | A preview that opens ten violations | Peak memory |
|-:|-:|-:|-:|-:|
| 110,000 | 0.8 s | 13 µs | 38 µs | 0.6 GB |
| 1,100,000 | 9 s | 13 µs | 35 µs | 5.6 GB |

With 100,000 violations of one rule ([benchmark/saving.stet](benchmark/saving.stet)), saving takes
0.03 s. Reopening takes 0.2 s, about as long as loading the records and adding the rule afresh, or
0.3 s if every violation closes and as many open.

In that model ([benchmark/undo.stet](benchmark/undo.stet)), removing a booking and undoing it takes
8 µs, and previewing the removal takes 7 µs. Until the next edit or undo, a model keeps the records
that its latest edit replaced and the violations that it closed.

## What's proved, and what's tested
In short, it's proved that the list is right, that each violation keeps its number and blame, and
that strict mode refuses just the edits that would add one. Speed is only tested, and so is turning
the rule that you wrote into the tree that the package holds.

The proofs start from that tree, and hold for every rule and every sequence of calls, as long as no
call panics. They're made for sample types of record: an Int and, for most of them, the demo's and
the benchmarks'. They need a rule's for-alls to have distinct variables, which `add_rule` checks on
every call.

### Proved
**The list** is always exactly what a complete recheck finds, whatever history it was reopened from.
[meaning.stet](meaning.stet) is that recheck, and includes reading a negation as moved inward.
- A rule has a violation exactly when it's false. Under "there is no such record", each such record
  has a violation that names it first, so an old offender can't hide a new one.
- A violation that outlives an edit or a new rule keeps its number and blame, and a model never gives
  one number to two violations.
- `violations()` lists the live violations oldest first, and `violation_count()` counts them.
  `violations_since(n)` lists those that are blamed on an edit after n, in the same order.
- No list, report, preview or refusal names a violation twice.

**An edit** leaves each record as its last change says, and the others alone.
- Its report has exactly the violations that joined and left the list, and so does its preview. Those
  that joined are blamed on it.
- Strict mode refuses it exactly when it would open a violation, and names exactly those.
- A preview or a refusal changes no record, rule, violation or numbering, and makes no difference to
  what a later edit opens and closes.
- A new rule changes no record and leaves strict mode as it is, and what it finds is inherited.

**An undo** gives back every record and violation as it was, with its number and blame. Only a rule
that was added since the edit may have other violations, which are inherited.
- Its report has exactly the violations that joined and left the list. The rules, the count of edits
  and strict mode stay as they are.
- It takes back the latest edit that was kept, even after a preview, a refusal or a new rule. It fails
  exactly when the model has had no edit since it was made, reopened or undone, and then changes
  nothing.

**A model's own history** always reopens, with just the records and rules that you give, unless two
rules have one name or a count has passed 10^18. This rests on a check, on every save, that an
inherited violation's line says so.
- A saved violation keeps its number and blame if it still stands, and the report closes exactly
  those that don't. No number that was used before the save is given to another violation.
- The report opens exactly the saved rules' new violations. They're blamed on one new edit, which is
  counted only if there are any. What other rules find is inherited.
- With the same records and rules, the report is empty, and the violations, numbers, blame, count of
  edits and strict mode are the same. The next edit is refused by both models or by neither, and
  leaves the same records breaking the same rules in both.

**Any other text** is read without a panic. It's refused if it lists a number or a violation twice,
has a number or an edit outside its own counts, gives one edit two labels, or has a violation of a
rule that it doesn't list.

### Only tested
| What's tested | How |
|-|-|
| The tree says what you wrote. That covers the methods under [Rules](#rules), calling your functions and converting their values. | Random rules, with every kind of field, are compared after each call with a second recheck that shares nothing with the package. Negated rules are also compared with their other wordings. |
| Reports and previews are in order, and so are the numbers that an edit, an undo or a reopening gives. Records are named, and read back by `get` and `ids`, as they should be. | The same recheck is used. Models that are reopened again and again are also compared with ones that stayed open. |
| The package doesn't panic or loop forever by itself. | Its lookups are guarded at run time, in all the other tests. |
| If each quantifier has a join, no edit, preview, refusal or undo reads, filters or compares a record that no join leads to. | Each of those is watched under random rules, and counted exactly in examples. |
| No edit, preview or undo checks what it brings in against what it takes away. | Every comparison is watched under random rules, and a script runs a large case. |
| Replacing all the records takes no more checks than checking the old model twice and the new one once. An edit's comparisons grow only with the size of a rule that has many counts. | Random edits are counted. |
| The wordings that [Speed](#speed) calls alike take the same checks, for a prohibition, a list of forbidden values and a pair. | Random rules are run in both wordings. |
| Edits, previews, refusals, undoing one removal, saving and reopening are fast in a large model. A flat rule of 20,000 parts is added in good time to a small one. | The scripts in test/ time those calls, and tests/long_rules.tests adds such rules. |
| A history is refused, with the right reason, if it's cut short, has lost or gained a line, has lost a member of a line, or is of another version. CR LF reads the same, and the same history gives the same text. | Sample and random histories are written, damaged and read. |
