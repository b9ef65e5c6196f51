# Notes

## Open questions about the spec
None.

## What must always hold
1. The list of violations is exactly what checking every rule from scratch would find. That goes for a
   reopened model too, whatever history it's given.
2. A violation keeps its number, and the edit that it's blamed on, for as long as the same records
   break the same rule. No other violation ever gets that number, even after a reopening.
3. An edit's report lists exactly the violations that it opened and closed, and those that it opened
   are blamed on it.
4. In strict mode, an edit is refused exactly when it would open a violation. Old problems never block
   an edit, and fixing one doesn't pay for making another.
5. A preview tells what the real edit would do. A preview, a refused edit, an undo that fails and
   saving all leave no trace.
6. An edit or its undo rechecks only the combinations of records that it touches, and never checks
   what it brings in against what it takes away. It takes no more checks under "there is no such
   record" than under "for all records, it isn't such".
7. A negation on a rule's chain of for-alls has exactly the violations of the wording on the right. So
   under "there is no such record", strict mode refuses a new such record even while an old one is
   left. Any other negation names no more records, and nor does a count.

   | Written | Names its records as |
   |-|-|
   | not (exists x: A) | for all x: not A |
   | not (not A) | A |
   | not (A or B) | (not A) and (not B) |
   | not (A and B) | A implies (not B) |
   | not (A implies B) | A and (not B) |
8. After an edit and its undo, every record is as it was, and each violation that was listed before
   the edit is listed with the same number and blame.
9. With the same records and rules, a reopened model goes on as if it had stayed open: it lists,
   opens, closes and refuses the same violations, with the same numbers and blame. But it has
   nothing to undo.
10. The same history always gives the same text.
11. No text given as a history crashes the program, then or later, and a violation never reopens as
    inherited merely because its line has lost its blame.

## Other rules
- Strict mode never refuses a new rule.
- Removing a record that doesn't exist does nothing. If one edit removes a record and puts it back,
  it's the same record.
- An edit that changes nothing still gets a number, and is the one to undo. An undone edit's number
  isn't used again.
- A change of strict mode leaves the edit to undo as it is.
- A violation that closes and comes back by an edit is a new one, so strict mode refuses an edit that
  reverses a fix.
- Reports and previews are sorted by rule name and then by records, and the violations of one edit
  are numbered in that order.
- A pair is named with its lower id first. Ids and other texts are compared byte by byte.
- In a comparison, none equals none. In a comparison or a key, 0.0 equals -0.0, and NaN equals itself.
  The app's functions get a float as it is, except that one NaN may come as another.
- A history's last line end may be missing, and a byte order mark at its start is ignored. A blank
  line counts as a line that it has gained.
- A history has no checksum. One that was changed by hand is believed unless it contradicts itself,
  even if its violations are out of order or it names a rule twice.
- A history whose count of edits or highest number is negative or above 10^18 is refused. So a
  model that's reopened near that limit can go on, but what it saves past the limit won't reopen.
- If a history is bad and two rules also have one name, the failure is about the history.
- The `checks` of a reopening's report are those that the saved rules took.
