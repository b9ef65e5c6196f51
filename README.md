# standing
Keeps a live list of the cross-record rules that a model breaks. After each edit it rechecks only the
combinations of records that the edit touches, reports the violations that opened and closed, and
remembers which edit introduced each. It can preview an edit, or refuse one that makes a new problem.

Add it to your program with `stet add PATH_TO_THIS_FOLDER local/standing`.

```stet
import local/standing { Collection, Model }

data Room { seats: Int }
data Booking { room: Text }

// A model holds one variant of yours. A collection says how to get in and out of its case.
type Record = room(Room) | booking(Booking)

fn from_room(room: Room) -> Record { :room(room) }
fn as_room(r: Record) -> read Room? { if r is :room(room) { room } else { none } }
const rooms = Collection.new("rooms", from_room, as_room)

fn from_booking(booking: Booking) -> Record { :booking(booking) }
fn as_booking(r: Record) -> read Booking? { if r is :booking(booking) { booking } else { none } }
const bookings = Collection.new("bookings", from_booking, as_booking)

fn room_of(booking: Booking) -> Text { booking.room }

fn main() {
  var model = Model.new([bookings.put("choir", Booking { room: "attic" })])
  model.add_rule("the room exists", bookings.for_all(booking => {
    rooms.exists(room => room.id().equals(booking.field(room_of)))
  }))

  model.apply("book yoga", [bookings.put("yoga", Booking { room: "hall" })])
  for violation in model.violations() { Console.print("{violation}") }
  // #1 the room exists (bookings/choir), inherited
  // #2 the room exists (bookings/yoga), from edit 1: book yoga

  model.is_strict = true
  report = model.apply("build", [rooms.put("hall", Room { seats: 50 })])
  Console.print("{report.closed.size} closed")  // 1 closed

  model.apply("demolish", [rooms.remove("hall")]) catch e { Console.print("{e}") }
  // the edit would break the room exists (bookings/yoga)
}
```

[demo/main.stet](demo/main.stet) is a longer program, with each kind of rule.

## The model
| Call | What it does |
|-|-|
| `Model.new(changes)` | Starts with some records, and no rules. |
| `add_rule(name, condition)` | Watches a rule. What it finds now is *inherited*. It fails if the name is taken. |
| `apply(label, changes)` | Makes one edit from a list of `collection.put(id, record)` and `collection.remove(id)`, and reports what `opened` and `closed`. Only the final state is judged. |
| `preview(changes)` | Says what that edit `opens` and `closes`, and keeps nothing. |
| `is_strict = true` | Makes `apply` fail with `Refused`, and keep nothing, if the edit would open a violation. |
| `violations()`, `violation_count()`, `violation(breach)` | The live violations. Each has a `number`, a `breach` (its rule and records) and the edit that it was `introduced_by`, or none if it's inherited. |
| `violations_since(n)` | Those that came after edit n. Pass 0 for all that aren't inherited, or an earlier `edit_count`. |
| `get(collection, id)`, `ids(collection)` | The records. |

## Rules
| On | Write |
|-|-|
| A collection | `for_all`, `exists`, `count`, `for_all_pairs`, `unique(key)`, `unique_per_record(key)` |
| A quantifier's record | `id()`, `field(function)`, `satisfies(function)` |
| A term: a field, a count or `constant(value)` | `equals`, `differs_from`, `less_than`, `at_most`, `more_than`, `at_least`, `optional()`, `combine(other, function)`, `relates_to(other, function)` |
| A condition | `and`, `or`, `implies`, `negated()` |

A field may be an Int, F64, Text or Bool, or a list, pair or optional of those. Only Int, F64 and
Text have an order. Your functions may be called on records that another part of the rule excludes,
so they mustn't panic on any. If one does, the model is left half updated.

**A violation is a rule and the records of the for-alls that it begins with.** That chain goes on
through both sides of an `and`, and the right side of an `implies` or an `or`. The rule above names
a booking, `for_all_pairs` and `unique` name two records, and a rule that begins with `exists` or a
count names none.

So choose the for-alls by what should count as a new problem. "For all rooms, at most three
bookings" is one violation for each room, and strict mode lets a fifth booking into a room that has
four. "For all bookings, at most three share its room" refuses it.

## Speed
A quantifier looks records up by index if its condition says that one of their fields `equals` a
field of an enclosing record, joined to the rest by `and`, or on the left of a for-all's `implies`.
An edit then checks only the records that match. With no such equality, it may check the changed
record against the whole of the other collection. `Report.checks` shows what an edit took.

`unique` makes a violation for each pair of duplicates. If thousands of records may share a key, use
`unique_per_record`.

With five rules ([benchmark/main.stet](benchmark/main.stet)), on one core:

| Records | Load and first check | An edit | A preview that opens ten violations | Peak memory |
|-:|-:|-:|-:|-:|
| 110,000 | 0.8 s | 13 µs | 38 µs | 0.6 GB |
| 1,100,000 | 9 s | 13 µs | 35 µs | 5.3 GB |

## What's proved, and what's tested
These are proved, for models of a sample type of record, and for calls that don't panic:
- A violation that's listed before and after an edit or a new rule keeps its number and its blame.
  No two violations ever have one number.
- An edit's report has exactly the violations that joined and left the list. Those that joined are
  blamed on that edit, and those that a new rule finds are blamed on none.
- Strict mode refuses exactly the edits that would otherwise have added a violation to the list.
- A preview names exactly the violations that the same edit, made instead, would open and close.
- A preview or a refused edit leaves the records, the list and the numbering as they were.

**Finding the violations is only tested.** Random rules, edits, previews and refusals are compared
after each step with a complete recheck that shares no logic with the package. That's also the only
check that a preview or a refusal restores the partial results which later edits rely on. Examples
test that an edit takes the same number of checks in a large model as in a small one. Copying the
list out, as `violations()` and `violations_since` do, is only tested too.
