// Keeps a live list of the rules that a model's records break.
//
// This is the interface, and each call's claims say what it promises. collection.stet and
// terms.stet have the methods that rules are built with. `stet doc standing.stet --code` leaves the
// claims out.

pub module

part standing/trials, standing/reopening, proofs/model

import ./checker { Checker, Recheck }
import ./collection
import ./history { History, max_count }
import ./ledger { Ledger, agree_on_label, is_oldest_first, only_in }
import ./records { Earlier, Store, restores }
import ./syntax { order_is_ignored }
import ./terms
import ./values

pub type Collection<R: Owned + Copy, T: Owned> = collection.Collection<R, T>
pub type Change<R: Owned> = records.Change<R>
pub type RecordId = records.RecordId

pub trait Scalar = values.Scalar
pub trait Sortable = values.Sortable
pub type Term<R: Owned + Copy, V: Scalar> = terms.Term<R, V>
pub type Condition<R: Owned + Copy> = terms.Condition<R>
pub type Variable<R: Owned + Copy, T: Owned> = collection.Variable<R, T>

pub type Breach = ledger.Breach
pub type Edit = ledger.Edit
pub type Violation = ledger.Violation
pub type Preview = ledger.Preview
pub type BadHistory = history.BadHistory

// A fixed value, for use in a rule.
pub fn constant<R: Owned + Copy, V: Scalar>(value: V) -> Term<R, V> { terms.constant(value) }

// Records in typed collections, the rules about them, and the live violations of those. R is the
// app's variant of all its types of record.
pub type Model<R: Owned + Copy> {
  store: Store<R>,
  checker: Checker<R>,
  ledger: Ledger,
  undoable: Undoable<R>? = none,
  pub readonly edit_count: Int,  // Also the number of the latest edit.
  pub is_strict: Bool = false,   // Whether `apply` refuses an edit that would open a violation.
}
  // The list of violations is exactly what checking every rule from scratch would find.
  claim lists_exactly(@ledger, @checker, @store)

  // The partial results are right for the records, after a preview or a refusal too.
  claim @checker.is_current(@store)

  // No violation is blamed on an edit that's still to come.
  claim every breach: Breach {
    if @ledger.get(breach)?.introduced_by is some(cause) { 1 <= cause.number <= @edit_count }
  }

  claim @edit_count >= 0

  // An edit has one label, whichever violation gives it.
  claim every a: Breach {
    every b: Breach {
      if @ledger.get(a) is some(first) and @ledger.get(b) is some(second) {
        agree_on_label(first, second)
      }
    }
  }

  // The edit to undo is the latest, and can be taken back whatever has been called since.
  claim if @undoable is some(undoable) {
    undoable.latest.number == @edit_count and undoable.leads_back_from(@store, @checker, @ledger)
  }

  // Numbers only go up, so one that has been used is never used again.
  claim every pub method { @ledger.highest_number >= old @ledger.highest_number }

// What an edit or an undo did, with each list sorted by rule and then by records.
pub data Report {
  opened: List<Violation>,
  closed: List<Violation>,
  checks: Int,  // How many combinations of records the indexes left to be checked.
}

// Strict mode's answer to an edit that would have opened these violations.
pub data Refused { opens: List<Breach> }

Refused is Shown {
  fn text(self) -> Text {
    "the edit would break {@opens.map(breach => "{breach}").join("; ")}"
  }
}

pub data DuplicateRule { name: Text }

DuplicateRule is Shown {
  fn text(self) -> Text { "there's already a rule named \"{@name}\"" }
}

pub data NothingToUndo {}

NothingToUndo is Shown {
  fn text(self) -> Text {
    "there's nothing to undo: the model has had no edit since it was made, reopened or last undone"
  }
}

// Starts with the records that these changes put.
pub fn Model.new(initial: [Change<R>] = []) -> Model<R> {
  claim identical(result.store, Store<R>.new().after(initial)), result.edit_count == 0
  claim not result.is_strict, result.edit_to_undo() is none
  claim every name: Text { result.checker.rule(name) is none }

  var store = Store<R>.new()
  _ = store.apply(initial)
  Model { store, checker: Checker.new(), ledger: Ledger.new(), edit_count: 0 }
}

pub fn Model.get<R: Owned + Copy, T: Owned>(self, source: Collection<R, T>, id: Str) -> read T? {
  source.open(try @store.get(source.record_id(id)))
}

// The ids of a collection's records, sorted.
pub fn Model.ids<R: Owned + Copy, T: Owned>(self, source: Collection<R, T>) -> List<Text> {
  @store.ids_in(source.name)
}

// Starts to watch a rule, and returns the violations that it finds, which count as inherited.
pub fn Model.add_rule(edit self, name: Str, condition: Condition<R>) -> ignorable List<Violation>
    fails DuplicateRule {
  claim fails == (old @checker).has_rule(name)
  claim if fails { @is_same_including_undo(old self) }

  // The rule is watched as it was given, and the records and the other rules stay as they are.
  claim if succeeds { identical(@checker.rule(name), condition.node) }
  claim every other: Text {
    other == name or identical(@checker.rule(other), (old @checker).rule(other))
  }

  claim identical(@store, old @store), @edit_count == old @edit_count, @is_strict == old @is_strict
  claim identical(@undoable, old @undoable)

  claim if succeeds {
    every violation: Violation {
      result.has(violation) == only_in(@ledger, old @ledger, violation)
    }
  }

  claim if succeeds { is_oldest_first(result) }

  // Older violations are left alone, and no edit is blamed for the new ones.
  claim every breach: Breach {
    if (old self).violation(breach) is some(before) {
      @violation(breach) == before
    } else if @violation(breach) is some(found) {
      found.introduced_by is none and found.number > old @ledger.highest_number
    }
  }

  if @checker.has_rule(name) { fail DuplicateRule { name } }
  recheck = @checker.add_rule(name, condition.node, @store)
  @ledger.open(@ledger.compare(recheck.findings).opens, none)
}

// Makes the changes, in order, as one edit. Only the state after the last of them is judged. If
// it's refused, none of them is kept.
pub fn Model.apply(edit self, label: Str, changes: [Change<R>]) -> ignorable Report fails Refused {
  claim if succeeds { identical(@store, (old @store).after(changes)) }
  claim @checker.has_same_rules(old @checker)

  // It's refused exactly if it's strict and something would be broken that isn't now.
  claim fails == (@is_strict and any breach: Breach { (old self).would_open(changes, breach) })
  claim if fails Refused { opens } {
    every breach: Breach { opens.has(breach) == (old self).would_open(changes, breach) }
  }

  // A violation that outlives the edit keeps its number and its blame.
  claim every breach: Breach {
    if (old self).violation(breach) is some(before) and @violation(breach) is some(after) {
      after == before
    }
  }

  // The report lists just what came and went.
  claim if succeeds {
    every violation: Violation {
      result.opened.has(violation) == only_in(@ledger, old @ledger, violation)
        and result.closed.has(violation) == only_in(old @ledger, @ledger, violation)
    }
  }

  // Nothing is listed twice.
  claim if succeeds {
    is_oldest_first(result.opened) and result.closed.all_distinct(gone => gone)
  }

  claim if fails Refused { opens } { opens.all_distinct(breach => breach) }

  // What came has a new number, and is blamed on this edit.
  claim if succeeds { @edit_count == old @edit_count + 1 }
  claim if succeeds {
    every violation in result.opened {
      violation.number > old @ledger.highest_number
        and violation.introduced_by is some(cause)
        and cause.number == @edit_count
        and cause.label == label
    }
  }

  // It's now the edit to undo, and an undo leads back to the model as it was.
  claim if succeeds { @edit_to_undo() == Edit { number: @edit_count, label } }
  claim if succeeds {
    @undoable is some(undoable)
      and identical(undoable.store_before, old @store)
      and identical(undoable.checker_before, old @checker)
      and identical(undoable.ledger_before, old @ledger)
  }

  claim @is_strict == old @is_strict
  claim if fails { @is_same_including_undo(old self) }

  trial = try_out(changes, edit @store, edit @checker, @ledger)
  if @is_strict and not trial.effect.opens.is_empty() {
    prove (old self).would_open(changes, trial.effect.opens[0])
    _ = take_back(trial.earlier, edit @store, edit @checker)
    proof order_is_ignored(@store, old @store)
    fail Refused { opens: trial.effect.opens }
  }

  @edit_count += 1
  latest = Edit { number: @edit_count, label }
  closed = @ledger.close(trial.effect.closes)
  opened = @ledger.open(trial.effect.opens, latest)
  @undoable = Undoable {
    latest,
    earlier: trial.earlier,
    closed,
    store_before: proof_only(old @store),
    checker_before: proof_only(old @checker),
    ledger_before: proof_only(old @ledger),
  }

  Report { opened, closed, checks: trial.checks }
}

// The edit that `undo` would take back, if there is one.
pub fn Model.edit_to_undo(self) -> Edit? { @undoable?.latest }

// Takes back the latest edit. The violations that it closed come back as they were, and are
// reported as opened. An undo isn't an edit, so it isn't counted, refused or undone in turn.
pub fn Model.undo(edit self) -> ignorable Report fails NothingToUndo {
  claim fails == ((old self).edit_to_undo() is none)
  claim if fails { identical(self, old self) }
  claim @edit_to_undo() is none, @edit_count == old @edit_count, @is_strict == old @is_strict
  claim @checker.has_same_rules(old @checker)

  // The records and violations are those from before the edit. Any other violation is inherited,
  // and is of a rule that was added since.
  claim if old @undoable is some(undone) { @store.has_same_records(undone.store_before) }
  claim if old @undoable is some(undone) {
    every breach: Breach {
      if undone.checker_before.rule(breach.rule) is not none {
        @ledger.get(breach) == undone.ledger_before.get(breach)
      } else {
        @ledger.get(breach)?.introduced_by is none
      }
    }
  }

  // A violation that outlives the undo stays as it is, and one that neither did that nor came back
  // has a new number.
  claim if old @undoable is some(undone) {
    every breach: Breach {
      if @ledger.get(breach) is some(after) {
        if (old @ledger).get(breach) is some(before) {
          after == before
        } else {
          undone.ledger_before.get(breach) == after or after.number > old @ledger.highest_number
        }
      }
    }
  }

  // The report lists just what came and went, and nothing twice.
  claim if succeeds {
    every violation: Violation {
      result.opened.has(violation) == only_in(@ledger, old @ledger, violation)
        and result.closed.has(violation) == only_in(old @ledger, @ledger, violation)
    }
  }

  claim if succeeds {
    result.opened.all_distinct(back => back) and result.closed.all_distinct(gone => gone)
  }

  undoable = @undoable.take() else fail NothingToUndo {}
  recheck = take_back(undoable.earlier, edit @store, edit @checker)
  proof order_is_ignored(@store, undoable.store_before)
  @ledger.bring_back(undoable.closed, undoable.ledger_before)
  effect = @ledger.compare(recheck.findings)
  closed = @ledger.close(effect.closes)

  // Only a rule that was added since the edit can find anything else, which is inherited.
  var opened = @ledger.open(effect.opens, none)
  opened.append(undoable.closed)
  opened.sort_with((a, b) => a.breach < b.breach)
  Report { opened, closed, checks: recheck.checks }
}

// Says what `apply` would open and close, and leaves the model as it was. It takes `edit self`
// because it makes the changes and then takes them back.
pub fn Model.preview(edit self, changes: [Change<R>]) -> Preview {
  claim every breach: Breach {
    result.opens.has(breach) == (old self).would_open(changes, breach)
      and result.closes.has(breach) == (old self).would_close(changes, breach)
  }

  claim result.has_no_repeats(), @is_same_including_undo(old self)

  trial = try_out(changes, edit @store, edit @checker, @ledger)
  _ = take_back(trial.earlier, edit @store, edit @checker)
  proof order_is_ignored(@store, old @store)
  trial.effect
}

// The live violations, oldest first.
pub fn Model.violations(self) -> List<Violation> {
  claim every listed: Violation { result.has(listed) == (@violation(listed.breach) == listed) }
  claim is_oldest_first(result)

  @ledger.oldest_first(_ => true)
}

pub fn Model.violation_count(self) -> Size {
  claim result == @violations().size

  @ledger.size()
}

// The live violation of this rule by these records, if there is one.
pub fn Model.violation(self, breach: Breach) -> read Violation? {
  from self
  claim (result is not none) == @is_broken(breach)
  claim if result is some(found) { found.breach == breach }

  @ledger.get(breach)
}

// The live violations that came with a later edit than this one, oldest first. Pass 0 for all that
// weren't inherited, or an earlier `edit_count` for those that are new since then.
pub fn Model.violations_since(self, edit_number: Int) -> List<Violation> {
  claim every listed: Violation {
    result.has(listed)
      == (@violation(listed.breach) == listed
        and listed.introduced_by is some(cause)
        and cause.number > edit_number)
  }

  claim is_oldest_first(result)

  @ledger.oldest_first(
    violation => violation.introduced_by is some(cause) and cause.number > edit_number
  )
}

// The rules' names, the live violations and the numbering, as a text to store beside the records.
pub fn Model.history(self) -> Text { @to_history().text() }

// A rule's name and its condition.
pub type NamedRule<R: Owned + Copy> = (Text, Condition<R>)

// Goes on from a saved history, with the records and rules as they are now, and reports what opened
// and closed in between. What opened is blamed on one new edit with this label. Rules are matched
// by name, and one that wasn't saved is added afterward, as if by `add_rule`. Its claims are
// on `resume`, in standing/reopening.stet.
pub fn Model.reopen(
  initial: [Change<R>],
  rules: [NamedRule<R>],
  saved: Str,
  label: Str,
) -> (Model<R>, Report) fails BadHistory | DuplicateRule {
  Model.resume(initial, rules, History.parse(saved), label)
}
