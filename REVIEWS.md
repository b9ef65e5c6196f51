# Reviews

## 2027-01-07, at 6945f6d
No wrong answer, lost record or panic of the package's own was found. The five bugs are about time and
memory.

### What was tried
All of it was in optimized builds. Times are from single runs.
- The README's first example, in an app that added the package with `stet add`.
- 10,000 random models, with 300,000 new rules, edits, previews, refusals, undos and reopenings. A
  recheck in Python agreed on every record, violation, number, blame and order.
- A history with every Unicode character in its names, ids and label, with another history inside it,
  and with CR LF. Histories that were cut at each byte, doubled, nested a million deep or given huge
  numbers, and 500,000 with random damage. Those of the last that reopened were edited, undone and
  saved again.
- A million rounds of preview, edit and undo, over which memory didn't grow.
- About 30 shapes of rule, timed, and the slow ones against other wordings. Each gap that the README or
  the notes name and that could hurt a user.

### Bugs, worst first
The first three use two lists. `none_of(t, n)` and `any_of(t, n).negated()` have the same violations.
All fields are Ints.

```
fn any_of(t: Term<Record, Int>, n: Int) -> Condition<Record> {
  var whole = t.equals(constant(0))
  for i in 1..n { whole = whole.or(t.equals(constant(i))) }
  whole
}

fn none_of(t: Term<Record, Int>, n: Int) -> Condition<Record> {
  var whole = t.differs_from(constant(0))
  for i in 1..n { whole = whole.and(t.differs_from(constant(i))) }
  whole
}
```

1. **A list of 100 forbidden values behind a join takes 7 GB.**
   - Input: 10,000 rooms, where room i has number i and code -1, and 100,000 bookings, where booking i
     is in room i % 10,000. Add "no booking is in a room with a forbidden code":
     ```
     bookings.for_all(b => rooms.for_all(r => {
       r.field(number).equals(b.field(room)).implies(none_of(r.field(code), 100))
     }))
     ```
   - Right: no violations, in about 0.2 s and 0.1 GB. The same rule takes that with
     `any_of(…).negated()`, for 100 values or for 200.
   - Seen: no violations, after 19 s and 7.3 GB. With 200 values it was stopped, unfinished, at 11 GB.

2. **A list that implies another list takes minutes.**
   - Input: 100,000 bookings, where booking i has kind i % 1,000 and code -1. Add
     `bookings.for_all(b => any_of(b.field(kind), 200).implies(none_of(b.field(code), 200)))`.
   - Right: no violations, in about 0.7 s, as with `any_of(…).negated()` on the right.
   - Seen: 92 s. With two lists of 4,000 and just one record, it took 27 s and 7.7 GB, against 0.1 s
     and 13 MB.

3. **A long rule about ten rooms takes minutes because of bookings, which it never mentions.**
   - Input: 10 rooms with negative codes, and 1,000,000 bookings. Add
     `rooms.for_all(r => none_of(r.field(code), 10_000))`. Then change 100,000 bookings in one edit.
   - Right: each takes well under a second. Adding the rule takes 0.03 s without the bookings. With
     them and `any_of(…).negated()`, adding takes 0.06 s and the edit 0.04 s.
   - Seen: adding took 152 s. The edit took 9 s and reported 0 checks, and so did its undo.

4. **An undo can cost 60 times what its edit did.**
   - Input: 2,000 rooms, where room i has 100 × i seats, and 100,000 bookings, where booking i has i
     guests. Add `bookings.for_all(b => rooms.exists(r => r.field(seats).at_least(b.field(guests))))`.
     Remove all the bookings in one edit, and undo it.
   - Right: the undo's ticket says that "an undo costs about what its edit did", and neither the README
     nor the notes make an exception.
   - Seen: the edit took 0.08 s and 0 checks. The undo took 4.6 s and 200,100,000 checks.

5. **A long "if, else if" rule takes minutes to build.**
   - Input: one room. Inside `rooms.for_all`, start with `rest = r.field(seats).equals(constant(1))`.
     For each i below 1,500, with `is_i = r.field(code).equals(constant(i))`, set `rest` to
     `is_i.implies(r.field(seats).at_most(constant(i))).and(is_i.negated().implies(rest))`. Add it.
   - Right: a few seconds at most, for a table of 1,500 rows.
   - Seen: 137 s, of which `add_rule` took 2 s. With 400 rows it took 2 s in all.

### Gaps for the owner to decide
Each was seen, and agrees with the README or the notes, but could hurt a user.
- **A guard doesn't protect a function.** "Has seats implies guests / seats is at most 1" ended the
  program on a record with no seats. An editor would lose its unsaved work.
- **An undo gets a new violation past strict mode.** Remove an empty booking, add "has guests", and
  undo. The booking's violation opens as inherited. This is the open question in NOTES.md.
- **Strict mode lets an old problem get worse.** Under "at most one booking" with two, it accepted a
  third. Under `unique(a).and(unique(b))`, it let two records trade a shared a for a shared b.
- **Damage inside a history's line can go unnoticed.** With `"introduced_by":{…}` deleted from a line,
  that violation reopened as inherited, and nothing said so. With `highest_number` lowered, as a bad
  merge might do, a closed violation's number was given to another.
- **Reopening can lose or misplace blame.** Leave a rule out once, and its violations are inherited
  when it's added again. Tighten a rule under its old name, and what it newly finds is blamed on the
  import.
- **NaN passes any lower limit.** "Guests / seats is at least 0.5" found nothing wrong with 0.0 / 0.0.
- **A none inside a pair is a key like any other.** Two records with the key `(0, none)` broke `unique`,
  though "a key of none never breaks a uniqueness rule". SQL would allow them.
- **Two collections with one name overwrite each other's records,** with no warning.
- **A join with few different keys is slow.** "For each booking, another with a different id has the
  same room" took 98 s to add, for 100,000 bookings in 5 rooms. As "the count of those with the same
  room is at least 2", it took 0.07 s.
