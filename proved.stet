// Laws that follow from the calls' claims. This file is only here for its proofs, and can't be
// imported.

import ./standing { Breach, Change, Model, NamedRule, Violation, break_alike, judge_alike }

// Strict mode lets no new violation in, and never refuses an edit for an old one. This follows from
// `apply`'s claims, but doesn't use their `would_open`, so a slip in that would show here.
pub fn strict_mode_stops_only_new_violations(
  model: Model<Int>,
  changes: [Change<Int>],
  breach: Breach,
) -> Bool {
  claim result

  var edited = copy model
  edited.apply("", changes) catch e {
    return model.is_strict
      and not e.opens.is_empty()
      and (not e.opens.has(breach) or edited.violation(breach) is none)
  }

  not model.is_strict or edited.violation(breach) is none or model.violation(breach) is not none
}

// Strict mode refuses exactly the edits that would otherwise have opened a violation.
pub fn refusal_matches_lenient_edit(model: Model<Int>, changes: [Change<Int>]) -> Bool {
  claim result

  var strict = copy model, lenient = copy model
  strict.is_strict = true
  lenient.is_strict = false
  report = lenient.apply("", changes) catch _ { return false }
  prove report.opened.is_empty() or strict.would_open(changes, report.opened[0].breach)
  prove every breach: Breach {
    if strict.would_open(changes, breach) {
      lenient.violation(breach) is some(found) and report.opened.has(found)
    }
  }

  strict.apply("", changes) catch _ { return not report.opened.is_empty() }
  report.opened.is_empty()
}

// A preview lists exactly the breaches that the edit opens and closes.
pub fn preview_matches_edit(model: Model<Int>, changes: [Change<Int>], breach: Breach) -> Bool {
  claim result

  var tried = copy model, edited = copy model
  preview = tried.preview(changes)
  edited.apply("", changes) catch e { return e.opens == preview.opens }
  stood = model.violation(breach) is not none
  stands = edited.violation(breach) is not none
  preview.opens.has(breach) == (stands and not stood)
    and preview.closes.has(breach) == (stood and not stands)
}

// Right after an edit, the violations since the one before it are those that it opened.
pub fn since_matches_report(
  model: Model<Int>,
  changes: [Change<Int>],
  violation: Violation,
) -> Bool {
  claim result

  var edited = copy model
  report = edited.apply("", changes) catch _ { return true }
  edited.violations_since(model.edit_count).has(violation) == report.opened.has(violation)
}

// A preview, or an edit that's refused, makes no difference to what a later edit opens and closes.
pub fn trials_leave_no_trace(
  model: Model<Int>,
  tried: [Change<Int>],
  is_preview: Bool,
  changes: [Change<Int>],
  breach: Breach,
) -> Bool {
  claim result

  var disturbed = copy model, left_alone = copy model
  if is_preview {
    _ = disturbed.preview(tried)
  } else if is_kept(edit disturbed, tried) {
    return true
  }

  proof judge_alike(disturbed, left_alone, changes)
  is_kept(edit disturbed, changes) == is_kept(edit left_alone, changes)
    and (disturbed.violation(breach) is none) == (left_alone.violation(breach) is none)
}

// With the same records and rules, reopening reports nothing and gives a model with the same list,
// numbering and strictness.
pub fn reopening_changes_nothing(
  model: Model<Int>,
  records: [Change<Int>],
  rules: [NamedRule<Int>],
  label: Str,
) -> ProofOnly<Bool> {
  proved require model.is_made_of(records, rules), model.has_modest_counts()
  claim succeeds and result

  (reopened, report) = Model.reopen(records, rules, model.history(), label)
  proof break_alike(reopened, model)
  prove every other: Breach { reopened.violation(other) == model.violation(other) }
  prove report.opened.is_empty() or report.opened.has(report.opened[0])
  prove report.closed.is_empty() or report.closed.has(report.closed[0])
  prove report.opened.is_empty() and report.closed.is_empty()
  proof_only(
    report.opened.is_empty()
      and report.closed.is_empty()
      and reopened.is_same_apart_from_undo(model)
  )
}

// Models that are the same apart from their undo, as those two are, refuse the same edits and list
// the same breaches after one.
pub fn matching_models_go_on_alike(
  take first: Model<Int>,
  take second: Model<Int>,
  changes: [Change<Int>],
  breach: Breach,
) -> Bool {
  proved require first.is_same_apart_from_undo(second)
  claim result

  proof judge_alike(first, second, changes)
  is_kept(edit first, changes) == is_kept(edit second, changes)
    and (first.violation(breach) is none) == (second.violation(breach) is none)
}

// Whatever became of the records and rules, a model's own history reopens, no blame is lost or
// moved, and no number that the model used is given to another violation.
pub fn reopening_keeps_identities(
  model: Model<Int>,
  records: [Change<Int>],
  rules: [NamedRule<Int>],
  label: Str,
  breach: Breach,
) -> ProofOnly<Bool> {
  proved require rules.all_distinct(rule => rule.0), model.has_modest_counts()
  claim succeeds and result

  (reopened, report) = Model.reopen(records, rules, model.history(), label)
  proof_only(
    reopened.highest_number() >= model.highest_number()
      and match (model.violation(breach), reopened.violation(breach)) {
        (some(before), some(after)) => after == before
        (some(before), none) => report.closed.has(before)
        (none, some(after)) => after.number > model.highest_number()
        (none, none) => true
      }
  )
}

// An edit that's kept can be undone. That gives back the records and the list exactly, and reports
// the opposite of what the edit did.
pub fn undo_reverses_edit(
  model: Model<Int>,
  changes: [Change<Int>],
  violation: Violation,
) -> ProofOnly<Bool> {
  claim succeeds and result

  var changed = copy model
  edited = changed.apply("", changes) catch _ { return proof_only(true) }
  undone = changed.undo()
  proof_only(
    changed.has_same_records(model)
      and changed.violation(violation.breach) == model.violation(violation.breach)
      and undone.opened.has(violation) == edited.closed.has(violation)
      and undone.closed.has(violation) == edited.opened.has(violation)
  )
}

// Strict mode, a new rule, a preview and a refusal may all come between an edit and its undo, and
// still no record is lost, and no old problem gets a new number or new blame.
pub fn undo_outlasts_other_calls(
  model: Model<Int>,
  changes: [Change<Int>],
  rule: NamedRule<Int>,
  tried: [Change<Int>],
  breach: Breach,
) -> ProofOnly<Bool> {
  claim succeeds and result

  var changed = copy model
  if not is_kept(edit changed, changes) { return proof_only(true) }
  changed.is_strict = true
  _ = changed.add_rule(rule.0, rule.1) catch _ {}
  _ = changed.preview(tried)
  if is_kept(edit changed, tried) { return proof_only(true) }

  changed.undo()
  proof_only(
    changed.has_same_records(model)
      and (model.violation(breach) is none or changed.violation(breach) == model.violation(breach))
  )
}

fn is_kept(edit model: Model<Int>, changes: [Change<Int>]) -> Bool {
  model.apply("", changes) catch _ { return false }
  true
}
