# Reviews

## 2027-01-07, at 6945f6d
No wrong answer, lost record or panic of the package's own was found. The five bugs are about time and
memory.

### What was tried
All of it was in optimized builds. Times are from single runs.
- The README's first example, in an app that added the package with `stet add`.
- 10,000 random models, with 300,000 new rules, edits, previews, refusals, undos and reopenings. A
  recheck in Python agreed on every record, violation, number, blame and order.
- A history with every Unicode character in its names, ids and label, with another history inside it,
  and with CR LF. Histories that were cut at each byte, doubled, nested a million deep or given huge
  numbers, and 500,000 with random damage. Those of the last that reopened were edited, undone and
  saved again.
- A million rounds of preview, edit and undo, over which memory didn't grow.
- About 30 shapes of rule, timed, and the slow ones against other wordings. Each gap that the README or
  the notes name and that could hurt a user.

### Bugs, worst first
The first three use two lists. `none_of(t, n)` and `any_of(t, n).negated()` have the same violations.
All fields are Ints.

```
fn any_of(t: Term<Record, Int>, n: Int) -> Condition<Record> {
  var whole = t.equals(constant(0))
  for i in 1..n { whole = whole.or(t.equals(constant(i))) }
  whole
}

fn none_of(t: Term<Record, Int>, n: Int) -> Condition<Record> {
  var whole = t.differs_from(constant(0))
  for i in 1..n { whole = whole.and(t.differs_from(constant(i))) }
  whole
}
```

1. **A list of 100 forbidden values behind a join takes 7 GB.**
   - Input: 10,000 rooms, where room i has number i and code -1, and 100,000 bookings, where booking i
     is in room i % 10,000. Add "no booking is in a room with a forbidden code":
     ```
     bookings.for_all(b => rooms.for_all(r => {
       r.field(number).equals(b.field(room)).implies(none_of(r.field(code), 100))
     }))
     ```
   - Right: no violations, in about 0.2 s and 0.1 GB. The same rule takes that with
     `any_of(…).negated()`, for 100 values or for 200.
   - Seen: no violations, after 19 s and 7.3 GB. With 200 values it was stopped, unfinished, at 11 GB.

2. **A list that implies another list takes minutes.**
   - Input: 100,000 bookings, where booking i has kind i % 1,000 and code -1. Add
     `bookings.for_all(b => any_of(b.field(kind), 200).implies(none_of(b.field(code), 200)))`.
   - Right: no violations, in about 0.7 s, as with `any_of(…).negated()` on the right.
   - Seen: 92 s. With two lists of 4,000 and just one record, it took 27 s and 7.7 GB, against 0.1 s
     and 13 MB.

3. **A long rule about ten rooms takes minutes because of bookings, which it never mentions.**
   - Input: 10 rooms with negative codes, and 1,000,000 bookings. Add
     `rooms.for_all(r => none_of(r.field(code), 10_000))`. Then change 100,000 bookings in one edit.
   - Right: each takes well under a second. Adding the rule takes 0.03 s without the bookings. With
     them and `any_of(…).negated()`, adding takes 0.06 s and the edit 0.04 s.
   - Seen: adding took 152 s. The edit took 9 s and reported 0 checks, and so did its undo.

4. **An undo can cost 60 times what its edit did.**
   - Input: 2,000 rooms, where room i has 100 × i seats, and 100,000 bookings, where booking i has i
     guests. Add `bookings.for_all(b => rooms.exists(r => r.field(seats).at_least(b.field(guests))))`.
     Remove all the bookings in one edit, and undo it.
   - Right: the undo's ticket says that "an undo costs about what its edit did", and neither the README
     nor the notes make an exception.
   - Seen: the edit took 0.08 s and 0 checks. The undo took 4.6 s and 200,100,000 checks.

5. **A long "if, else if" rule takes minutes to build.**
   - Input: one room. Inside `rooms.for_all`, start with `rest = r.field(seats).equals(constant(1))`.
     For each i below 1,500, with `is_i = r.field(code).equals(constant(i))`, set `rest` to
     `is_i.implies(r.field(seats).at_most(constant(i))).and(is_i.negated().implies(rest))`. Add it.
   - Right: a few seconds at most, for a table of 1,500 rows.
   - Seen: 137 s, of which `add_rule` took 2 s. With 400 rows it took 2 s in all.

### Gaps for the owner to decide
Each was seen, and agrees with the README or the notes, but could hurt a user.
- **A guard doesn't protect a function.** "Has seats implies guests / seats is at most 1" ended the
  program on a record with no seats. An editor would lose its unsaved work.
- **An undo gets a new violation past strict mode.** Remove an empty booking, add "has guests", and
  undo. The booking's violation opens as inherited. This is the open question in NOTES.md.
- **Strict mode lets an old problem get worse.** Under "at most one booking" with two, it accepted a
  third. Under `unique(a).and(unique(b))`, it let two records trade a shared a for a shared b.
- **Damage inside a history's line can go unnoticed.** With `"introduced_by":{…}` deleted from a line,
  that violation reopened as inherited, and nothing said so. With `highest_number` lowered, as a bad
  merge might do, a closed violation's number was given to another.
- **Reopening can lose or misplace blame.** Leave a rule out once, and its violations are inherited
  when it's added again. Tighten a rule under its old name, and what it newly finds is blamed on the
  import.
- **NaN passes any lower limit.** "Guests / seats is at least 0.5" found nothing wrong with 0.0 / 0.0.
- **A none inside a pair is a key like any other.** Two records with the key `(0, none)` broke `unique`,
  though "a key of none never breaks a uniqueness rule". SQL would allow them.
- **Two collections with one name overwrite each other's records,** with no warning.
- **A join with few different keys is slow.** "For each booking, another with a different id has the
  same room" took 98 s to add, for 100,000 bookings in 5 rooms. As "the count of those with the same
  room is at least 2", it took 0.07 s.

## 2027-01-07, at 396f784
A second review of the same code, which looked where the first didn't. It found no wrong answer or lost
record. It found five more bugs of time and memory, one of which is a panic in JavaScript and Wasm.

### What was tried
Times are from single runs of an optimized native build.
- A solved sudoku, whose keys were optional pairs, lists of floats and texts. Four tasks each made
  10,000 edits to a copy of one model, with previews, refusals, undos and reopenings. A direct search
  for clashes agreed at each step.
- Rules over the largest and smallest Ints, Ints near 2^53, tiny floats, NUL and text beyond U+FFFF.
- The same rules, and one task's edits, built as JavaScript and as Wasm. The answers were the same.
- `stet release` and `stet prove deps` in an app whose records hold Sets, Maps, floats and Frozens.
  Both passed.
- 300,000 keys that might hash badly, such as whole floats, multiples of 2^40 and `(i, i)`. None was
  slow.
- Deeply nested quantifiers, joins over three records, sums of counts, long lists as fields, and edits
  that change two collections at once, timed against other wordings or against smaller edits.

### Bugs, worst first
All fields are Ints.

1. **A short rule on pairs takes 10 GB for 33,000 records.**
   - Input: 3,000 rooms, where room i has number i and cleaning day i % 7, and 30,000 bookings, where
     booking i has room i / 10, day i % 7 and start i. Add "on a room's cleaning day, no two of its
     bookings start together":
     ```
     rooms.for_all(r => bookings.for_all_pairs((a, b) => {
       a.field(room).equals(r.field(number))
         .and(b.field(room).equals(a.field(room)))
         .and(b.field(day).equals(a.field(day)))
         .and(b.field(day).equals(r.field(cleaning_day)))
         .implies(a.field(start).differs_from(b.field(start)))
     }))
     ```
   - Right: no violations, in about 0.09 s and 0.1 GB. It takes that with `a` for `b` in the fourth
     equality, which means the same. The README says that either record of a pair may be the one
     that's joined to an enclosing record, and that an edit then checks only the records that match.
   - Seen: no violations, after 21 s and 10.6 GB. One more booking then took 432 checks, against 4.
     With a third of the records, it took 1.2 GB and 146 checks.

2. **A limit on how deeply folders nest takes minutes to build.**
   - Input: 100 folders, where folder i has number i and parent i - 1. Build and add
     `folders.for_all(f => near_root(f, 26))`, with:
     ```
     fn near_root(f: Variable<Record, Folder>, steps: Int) -> Condition<Record> {
       is_root = f.field(parent).equals(constant(-1))
       if steps == 0 { return is_root }
       is_root.or(folders.exists(p => {
         p.field(number).equals(f.field(parent)).and(near_root(p, steps - 1))
       }))
     }
     ```
   - Right: well under a second, for a rule of 53 comparisons. Neither the README nor the notes limit
     nesting.
   - Seen: 140 s to build the condition, and 2 ms to add it. A limit of 20 took 2.4 s, and 24 took
     36 s. At that rate, 32 would take over two hours.

3. **One more change makes an edit 90 times slower.**
   - Input: 10,000 people, where person i has number i and limit 250, and 10,000 shifts, where shift i
     has person i and day 0. Add this, where `plus` adds two Ints:
     ```
     people.for_all(p => {
       var total: Term<Record, Int> = constant(0)
       for d in 0..365 {
         on_day = shifts.count(s => {
           s.field(person).equals(p.field(number)).and(s.field(day).equals(constant(d)))
         })
         total = total.combine(on_day, plus)
       }
       total.at_most(p.field(limit))
     })
     ```
     In one edit, set every limit to 240, and add a shift on day 1 for each of persons 0 and 1.
   - Right: about 0.9 s, which the same edit takes with just one of the two shifts.
   - Seen: 87 s. The report doesn't show it, with 10,002 checks against 10,001.

4. **An edit checks what it brings in against what it takes away.**
   - Input: the model and rule of the first review's bug 4. In one edit, remove all 100,000 bookings
     and put 2,000 new rooms, where new room i has i seats.
   - Right: no new room is checked against a removed booking, by rule 6 of NOTES.md. As two edits, the
     changes take 0 checks and 0.1 s. So does one edit with 2,001 new rooms.
   - Seen: 200,000,000 checks, one for each such pair, and 5.1 s.

5. **A list of "allow" and "deny" rows takes gigabytes for one record, or panics.** This may be
   related to the first review's bugs 2 and 5.
   - Input: one booking, with code -1 and kind 0. Inside `bookings.for_all`, start with
     `allowed = b.field(code).equals(constant(0))`. For each i from 1 to 7,999, set `allowed` to
     `allowed.or(b.field(code).equals(constant(i)))` if i is even, and to
     `allowed.and(b.field(kind).differs_from(constant(i)))` if it's odd. Add it.
   - Right: one violation, in about 0.01 s and 0.02 GB, as when all the `or` rows come first.
   - Seen: one violation, after 5.7 s and 9.4 GB. With 20,000 rows it was stopped, unfinished, at 12 GB.
     Under node, such a list on one field panicked with `stopped: Depth`, at 1,000 rows in Wasm and
     2,000 in JavaScript. A plain `or` or `and` of 20,000 worked in both.

### Gaps for the owner to decide
Each was seen, and agrees with the README or the notes, but could hurt a user.
- **The order of an `or` decides whether strict mode lets a new offender in.** With one old offender,
  `is_off.or(all_are_valid)` refused another, and `all_are_valid.or(is_off)` accepted it and reported
  nothing. The two orders of a negated `and` differ in the same way.
- **Strict mode won't let a record with an old problem change its id.** Removing it and putting it
  under a new id, in one edit, was refused.
- **A rule over a many-to-many link can take memory for every pair.** "For each student and course, if
  an enrolment links them, the student's year is high enough" took 9.5 s and 6.7 GB, for 10,000
  students, 1,000 courses and 50,000 enrolments. As "for each enrolment, student and course", it took
  0.1 s and 0.1 GB. The README warns of the checks, but not of the memory.
