# Notes

## Open questions about the spec
None.

## What must always hold
1. The list of violations is exactly what checking every rule from scratch would find.
2. A violation keeps its number, and the edit that it's blamed on, for as long as the same records
   break the same rule. No other violation ever gets that number. One that an undo brings back is the
   same violation.
3. An edit's report lists exactly the violations that it opened and closed, and those that it opened
   are blamed on it.
4. In strict mode, an edit is refused exactly when it would open a violation. Old problems never block
   an edit, and fixing one doesn't pay for making another.
5. A refused edit or a trial leaves no trace, and a trial tells what the real edit would do.
6. An edit or its undo rechecks only the combinations of records that it touches, and never checks
   what it brings in against what it takes away.
7. After any edits, a negation on a rule's chain of for-alls has exactly the violations of the wording
   on the right. Any other negation names no more records, and nor does a count.

   | Written | Names its records as |
   |-|-|
   | not (exists x: A) | for all x: not A |
   | not (not A) | A |
   | not (A or B) | (not A) and (not B) |
   | not (A and B) | A implies (not B) |
   | not (A implies B) | A and (not B) |
8. Under "there is no such record", strict mode refuses a new such record even while an old one is left.
9. An edit takes no more checks under "there is no such record" than under "for all records, it isn't
   such", where "it isn't such" is the negation of the same condition.
10. With the same records and rules, a reopened model goes on as if it had stayed open: it lists,
    opens, closes and refuses the same violations, with the same numbers and blame. But it has
    nothing to undo.
11. Whatever history it's given, a reopened model lists exactly what a complete recheck finds.
12. No number that the saved model ever used is given to another violation.
13. Saving changes nothing, and the same history always gives the same text.
14. No text given as a history crashes the program, then or later.
15. After an edit and its undo, every record is as it was, and each violation that was listed before
    the edit is listed with the same number and blame.
16. An undo that fails changes nothing.
17. A violation never reopens as inherited merely because its line has lost its blame.

## Other rules
- A violation that gets worse isn't a new one. If a room may have three bookings and has four, strict
  mode accepts a fifth.
- `unique` names each pair that shares a key, so removing one of three duplicates opens nothing.
- What a new rule finds is inherited. No edit is blamed for it, and strict mode never refuses a rule.
- The parts of one rule aren't rules of their own. Records that break several parts are one violation,
  so under `unique(email).and(unique(phone))`, two records may trade a shared email for a shared phone.
- A guard doesn't protect the app's functions. Each field is read of every record, so "has seats
  implies guests / seats" panics on a room with none.
- It's up to the app to give each collection its own name. Two with one name are one collection, and
  reading a record of the wrong type from it panics.
- Removing a record that doesn't exist does nothing. An edit that changes nothing still gets a number,
  and one that's refused gets none.
- A record is known by its collection's name and its id. If one edit removes it and puts it back, it's
  the same record.
- A violation that closes and comes back by an edit is a new one, so strict mode refuses an edit that
  reverses a fix. Only an undo brings the old one back.
- An edit that changes nothing is still the one to undo. A preview, a refused edit, saving, a new rule
  or a change of strict mode leaves the edit to undo as it is.
- The numbers of an edit that was undone, and of the violations that it opened, aren't used again.
- A negated `or` of many `exists` may cost what its for-all wording costs.
- `violations()` is oldest first. Reports and previews are sorted by rule name and then by records,
  and the violations of one edit are numbered in that order.
- A pair is named with its lower id first. Ids and other texts are compared byte by byte.
- A key of none never breaks a uniqueness rule. Elsewhere, none equals none.
- In a comparison or a key, 0.0 equals -0.0, and NaN equals itself and is more than every number. The
  app's functions get a float as it is, except that one NaN may come as another.
- A history's last line end may be missing, and a byte order mark at its start is ignored. A blank
  line counts as a line that it has gained.
- A history has no checksum. One that was changed by hand is believed unless it contradicts itself,
  even if its violations are out of order or it names a rule twice.
- A history whose count of edits or highest number is negative or above 10^18 is refused. So a
  model that's reopened near that limit can go on, but what it saves past the limit won't reopen.
- If a history is bad and two rules also have one name, the failure is about the history.
- The `checks` of a reopening's report are those that the saved rules took.
