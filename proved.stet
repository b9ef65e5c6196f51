// Laws that compare two calls. This file is only here for its proofs, and can't be imported.

import ./standing { Breach, Change, Model, Violation, judge_alike }

// Strict mode refuses exactly the edits that would otherwise have opened a violation.
pub fn refusal_matches_lenient_edit(model: Model<Int>, changes: [Change<Int>]) -> Bool {
  claim result

  var strict = copy model, lenient = copy model
  strict.is_strict = true
  lenient.is_strict = false
  report = lenient.apply("", changes) catch _ { return false }
  prove report.opened.is_empty() or strict.would_open(changes, report.opened[0].breach)
  prove every breach: Breach {
    if strict.would_open(changes, breach) {
      lenient.violation(breach) is some(found) and report.opened.has(found)
    }
  }

  strict.apply("", changes) catch _ { return not report.opened.is_empty() }
  report.opened.is_empty()
}

// A preview lists exactly the breaches that the edit opens and closes.
pub fn preview_matches_edit(model: Model<Int>, changes: [Change<Int>], breach: Breach) -> Bool {
  claim result

  var tried = copy model, edited = copy model
  preview = tried.preview(changes)
  edited.apply("", changes) catch e { return e.opens == preview.opens }
  stood = model.violation(breach) is not none
  stands = edited.violation(breach) is not none
  preview.opens.has(breach) == (stands and not stood)
    and preview.closes.has(breach) == (stood and not stands)
}

// Right after an edit, the violations since the one before it are those that it opened.
pub fn since_matches_report(
  model: Model<Int>,
  changes: [Change<Int>],
  violation: Violation,
) -> Bool {
  claim result

  var edited = copy model
  report = edited.apply("", changes) catch _ { return true }
  edited.violations_since(model.edit_count).has(violation) == report.opened.has(violation)
}

// A preview, or an edit that's refused, makes no difference to what a later edit opens and closes.
pub fn trials_leave_no_trace(
  model: Model<Int>,
  tried: [Change<Int>],
  is_preview: Bool,
  changes: [Change<Int>],
  breach: Breach,
) -> Bool {
  claim result

  var disturbed = copy model, left_alone = copy model
  if is_preview {
    _ = disturbed.preview(tried)
  } else if is_kept(edit disturbed, tried) {
    return true
  }

  proof judge_alike(disturbed, left_alone, changes)
  is_kept(edit disturbed, changes) == is_kept(edit left_alone, changes)
    and (disturbed.violation(breach) is none) == (left_alone.violation(breach) is none)
}

fn is_kept(edit model: Model<Int>, changes: [Change<Int>]) -> Bool {
  model.apply("", changes) catch _ { return false }
  true
}
