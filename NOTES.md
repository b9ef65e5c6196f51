# Notes

## Open questions about the spec
- **Is a violation that gets worse a new one?** No. If a room may have three bookings and has four, a
  fifth leaves the same record breaking the same rule, so strict mode accepts it.
- **Which records break a uniqueness rule?** Each pair that shares a key. If the whole group were one
  violation, removing one of three duplicates would open a new one, and strict mode would refuse it.
- **What is inherited?** Whatever a rule finds when it's added. No edit is blamed for it, and strict
  mode never refuses a rule.
- **Should "there is no bad record" name the bad records?** It doesn't. `exists(bad).negated()` is one
  violation, so while one bad record is left, strict mode lets in any number more. The alternative is
  to read it as `for_all(not bad)`, which has a violation for each.
- **Is each part of a rule a rule of its own?** No. Records that break several parts are one violation,
  so under `unique(email).and(unique(phone))`, strict mode lets two records trade a shared email for a
  shared phone. The alternative is to name the part in the violation.
- **Should a guard protect the app's functions?** It doesn't. Each field is read of every record, so
  "has seats implies guests / seats" panics on a room with none. The alternative is to read a field
  only when a check reaches it, which the indexes would have to allow for.

## What must always hold
1. The list of violations is exactly what checking every rule from scratch would find.
2. A violation keeps its number, and the edit that it's blamed on, for as long as the same records
   break the same rule. No other violation ever gets that number.
3. An edit's report lists exactly the violations that it opened and closed, and those that it opened
   are blamed on it.
4. In strict mode, an edit is refused exactly when it would open a violation. Old problems never block
   an edit, and fixing one doesn't pay for making another.
5. A refused edit or a trial leaves no trace, and a trial tells what the real edit would do.
6. An edit rechecks only the combinations of records that it touches, and doesn't check what it brings
   in against what it takes away.

## Other rules
- Removing a record that doesn't exist does nothing. An edit that changes nothing still gets a number,
  and one that's refused gets none.
- A record is known by its collection's name and its id. If one edit removes it and puts it back, it's
  the same record. Two collections with one name are one collection, and reading a record of the wrong
  type from it panics.
- A violation that closes and comes back is a new one, so strict mode refuses to undo a fix.
- `violations()` is oldest first. Reports and previews are sorted by rule name and then by records,
  and the violations of one edit are numbered in that order.
- A pair is named with its lower id first. Ids and other texts are compared byte by byte.
- A key of none never breaks a uniqueness rule. Elsewhere, none equals none.
- In a comparison or a key, 0.0 equals -0.0, and NaN equals itself and is more than every number. The
  app's functions get a float as it is, except that one NaN may come as another.
