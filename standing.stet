// Keeps a live list of the rules that a model's records break.

pub module

import ./checker { Checker, Recheck }
import ./collection
import ./history { History, max_count }
import ./ledger { Ledger, agree_on_label, is_oldest_first, only_in }
import ./records { Earlier, Store, restores }
import ./syntax { order_is_ignored }
import ./terms
import ./values

pub type Collection<R: Owned + Copy, T: Owned> = collection.Collection<R, T>
pub type Change<R: Owned> = records.Change<R>
pub type RecordId = records.RecordId

pub trait Scalar = values.Scalar
pub trait Sortable = values.Sortable
pub type Term<R: Owned + Copy, V: Scalar> = terms.Term<R, V>
pub type Condition<R: Owned + Copy> = terms.Condition<R>
pub type Variable<R: Owned + Copy, T: Owned> = collection.Variable<R, T>

pub type Breach = ledger.Breach
pub type Edit = ledger.Edit
pub type Violation = ledger.Violation
pub type Preview = ledger.Preview
pub type BadHistory = history.BadHistory

// A fixed value, for use in a rule.
pub fn constant<R: Owned + Copy, V: Scalar>(value: V) -> Term<R, V> { terms.constant(value) }

// Records in typed collections, the rules about them, and the live violations of those. R is the
// app's variant of all its types of record.
pub type Model<R: Owned + Copy> {
  store: Store<R>,
  checker: Checker<R>,
  ledger: Ledger,
  undoable: Undoable<R>? = none,
  pub readonly edit_count: Int,  // Also the number of the latest edit.
  pub is_strict: Bool = false,   // Whether `apply` refuses an edit that would open a violation.
}
  // The list of violations is exactly what checking every rule from scratch would find.
  claim lists_exactly(@ledger, @checker, @store)

  // The partial results are right for the records, after a preview or a refusal too.
  claim @checker.is_current(@store)

  // No violation is blamed on an edit that's still to come.
  claim every breach: Breach {
    if @ledger.get(breach)?.introduced_by is some(cause) { 1 <= cause.number <= @edit_count }
  }

  claim @edit_count >= 0

  // An edit has one label, whichever violation gives it.
  claim every a: Breach {
    every b: Breach {
      if @ledger.get(a) is some(first) and @ledger.get(b) is some(second) {
        agree_on_label(first, second)
      }
    }
  }

  // The edit to undo is the latest, and can be taken back whatever has been called since.
  claim if @undoable is some(undoable) {
    undoable.latest.number == @edit_count and undoable.leads_back_from(@store, @checker, @ledger)
  }

  // Numbers only go up, so one that has been used is never used again.
  claim every pub method { @ledger.highest_number >= old @ledger.highest_number }

// The latest edit, and what it replaced.
type Undoable<R: Owned + Copy> {
  latest: Edit,
  earlier: Earlier<R>,
  closed: List<Violation>,

  // The model as it was before the edit. Only proofs have these, so nothing is copied.
  store_before: ProofOnly<Store<R>>,
  checker_before: ProofOnly<Checker<R>>,
  ledger_before: ProofOnly<Ledger>,
}

// What an edit or an undo did, with each list sorted by rule and then by records.
pub data Report {
  opened: List<Violation>,
  closed: List<Violation>,
  checks: Int,  // How many combinations of records the indexes left to be checked.
}

// Strict mode's answer to an edit that would have opened these violations.
pub data Refused { opens: List<Breach> }

Refused is Shown {
  fn text(self) -> Text {
    "the edit would break {@opens.map(breach => "{breach}").join("; ")}"
  }
}

pub data DuplicateRule { name: Text }

DuplicateRule is Shown {
  fn text(self) -> Text { "there's already a rule named \"{@name}\"" }
}

pub data NothingToUndo {}

NothingToUndo is Shown {
  fn text(self) -> Text {
    "there's nothing to undo: the model has had no edit since it was made, reopened or last undone"
  }
}

// Starts with the records that these changes put.
pub fn Model.new(initial: [Change<R>] = []) -> Model<R> {
  claim identical(result.store, Store<R>.new().after(initial)), result.edit_count == 0
  claim not result.is_strict, result.edit_to_undo() is none
  claim every name: Text { result.checker.rule(name) is none }

  var store = Store<R>.new()
  _ = store.apply(initial)
  Model { store, checker: Checker.new(), ledger: Ledger.new(), edit_count: 0 }
}

pub fn Model.get<R: Owned + Copy, T: Owned>(self, source: Collection<R, T>, id: Str) -> read T? {
  source.open(try @store.get(source.record_id(id)))
}

// The ids of a collection's records, sorted.
pub fn Model.ids<R: Owned + Copy, T: Owned>(self, source: Collection<R, T>) -> List<Text> {
  @store.ids_in(source.name)
}

// Starts to watch a rule, and returns the violations that it finds, which count as inherited.
pub fn Model.add_rule(edit self, name: Str, condition: Condition<R>) -> ignorable List<Violation>
    fails DuplicateRule {
  claim fails == (old @checker).has_rule(name)
  claim if fails { @is_same_including_undo(old self) }

  // The rule is watched as it was given, and the records and the other rules stay as they are.
  claim if succeeds { identical(@checker.rule(name), condition.node) }
  claim every other: Text {
    other == name or identical(@checker.rule(other), (old @checker).rule(other))
  }

  claim identical(@store, old @store), @edit_count == old @edit_count, @is_strict == old @is_strict
  claim identical(@undoable, old @undoable)

  claim if succeeds {
    every violation: Violation {
      result.has(violation) == only_in(@ledger, old @ledger, violation)
    }
  }

  claim if succeeds { is_oldest_first(result) }

  // Older violations are left alone, and no edit is blamed for the new ones.
  claim every breach: Breach {
    if (old self).violation(breach) is some(before) {
      @violation(breach) == before
    } else if @violation(breach) is some(found) {
      found.introduced_by is none and found.number > old @ledger.highest_number
    }
  }

  if @checker.has_rule(name) { fail DuplicateRule { name } }
  recheck = @checker.add_rule(name, condition.node, @store)
  @ledger.open(@ledger.compare(recheck.findings).opens, none)
}

// Makes the changes, in order, as one edit. Only the state after the last of them is judged. If
// it's refused, none of them is kept.
pub fn Model.apply(edit self, label: Str, changes: [Change<R>]) -> ignorable Report fails Refused {
  claim if succeeds { identical(@store, (old @store).after(changes)) }
  claim @checker.has_same_rules(old @checker)

  // It's refused exactly if it's strict and something would be broken that isn't now.
  claim fails == (@is_strict and any breach: Breach { (old self).would_open(changes, breach) })
  claim if fails Refused { opens } {
    every breach: Breach { opens.has(breach) == (old self).would_open(changes, breach) }
  }

  // A violation that outlives the edit keeps its number and its blame.
  claim every breach: Breach {
    if (old self).violation(breach) is some(before) and @violation(breach) is some(after) {
      after == before
    }
  }

  // The report lists just what came and went.
  claim if succeeds {
    every violation: Violation {
      result.opened.has(violation) == only_in(@ledger, old @ledger, violation)
        and result.closed.has(violation) == only_in(old @ledger, @ledger, violation)
    }
  }

  // Nothing is listed twice.
  claim if succeeds {
    is_oldest_first(result.opened) and result.closed.all_distinct(gone => gone)
  }

  claim if fails Refused { opens } { opens.all_distinct(breach => breach) }

  // What came has a new number, and is blamed on this edit.
  claim if succeeds { @edit_count == old @edit_count + 1 }
  claim if succeeds {
    every violation in result.opened {
      violation.number > old @ledger.highest_number
        and violation.introduced_by is some(cause)
        and cause.number == @edit_count
        and cause.label == label
    }
  }

  // Strict mode lets no new violation in, and never refuses an edit for an old one.
  claim if succeeds and @is_strict {
    every breach: Breach {
      @violation(breach) is none or (old self).violation(breach) is not none
    }
  }

  claim if fails Refused { opens } {
    @is_strict and not opens.is_empty() and every breach in opens { @violation(breach) is none }
  }

  // It's now the edit to undo, and an undo leads back to the model as it was.
  claim if succeeds { @edit_to_undo() == Edit { number: @edit_count, label } }
  claim if succeeds {
    @undoable is some(undoable)
      and identical(undoable.store_before, old @store)
      and identical(undoable.checker_before, old @checker)
      and identical(undoable.ledger_before, old @ledger)
  }

  claim @is_strict == old @is_strict
  claim if fails { @is_same_including_undo(old self) }

  trial = try_out(changes, edit @store, edit @checker, @ledger)
  if @is_strict and not trial.effect.opens.is_empty() {
    prove (old self).would_open(changes, trial.effect.opens[0])
    _ = take_back(trial.earlier, edit @store, edit @checker)
    proof order_is_ignored(@store, old @store)
    fail Refused { opens: trial.effect.opens }
  }

  @edit_count += 1
  latest = Edit { number: @edit_count, label }
  closed = @ledger.close(trial.effect.closes)
  opened = @ledger.open(trial.effect.opens, latest)
  @undoable = Undoable {
    latest,
    earlier: trial.earlier,
    closed,
    store_before: proof_only(old @store),
    checker_before: proof_only(old @checker),
    ledger_before: proof_only(old @ledger),
  }

  Report { opened, closed, checks: trial.checks }
}

// The edit that `undo` would take back, if there is one.
pub fn Model.edit_to_undo(self) -> Edit? { @undoable?.latest }

// Takes back the latest edit. The violations that it closed come back as they were, and are
// reported as opened. An undo isn't an edit, so it isn't counted, refused or undone in turn.
pub fn Model.undo(edit self) -> ignorable Report fails NothingToUndo {
  claim fails == ((old self).edit_to_undo() is none)
  claim if fails { identical(self, old self) }
  claim @edit_to_undo() is none, @edit_count == old @edit_count, @is_strict == old @is_strict
  claim @checker.has_same_rules(old @checker)

  // The records and violations are those from before the edit. Any other violation is inherited,
  // and is of a rule that was added since.
  claim if old @undoable is some(undone) { @store.has_same_records(undone.store_before) }
  claim if old @undoable is some(undone) {
    every breach: Breach {
      if undone.checker_before.rule(breach.rule) is not none {
        @ledger.get(breach) == undone.ledger_before.get(breach)
      } else {
        @ledger.get(breach)?.introduced_by is none
      }
    }
  }

  // A violation that outlives the undo stays as it is, and one that neither did that nor came back
  // has a new number.
  claim if old @undoable is some(undone) {
    every breach: Breach {
      if @ledger.get(breach) is some(after) {
        if (old @ledger).get(breach) is some(before) {
          after == before
        } else {
          undone.ledger_before.get(breach) == after or after.number > old @ledger.highest_number
        }
      }
    }
  }

  // The report lists just what came and went, and nothing twice.
  claim if succeeds {
    every violation: Violation {
      result.opened.has(violation) == only_in(@ledger, old @ledger, violation)
        and result.closed.has(violation) == only_in(old @ledger, @ledger, violation)
    }
  }

  claim if succeeds {
    result.opened.all_distinct(back => back) and result.closed.all_distinct(gone => gone)
  }

  undoable = @undoable.take() else fail NothingToUndo {}
  recheck = take_back(undoable.earlier, edit @store, edit @checker)
  proof order_is_ignored(@store, undoable.store_before)
  @ledger.bring_back(undoable.closed, undoable.ledger_before)
  effect = @ledger.compare(recheck.findings)
  closed = @ledger.close(effect.closes)

  // Only a rule that was added since the edit can find anything else, which is inherited.
  var opened = @ledger.open(effect.opens, none)
  opened.append(undoable.closed)
  opened.sort_with((a, b) => a.breach < b.breach)
  Report { opened, closed, checks: recheck.checks }
}

// Says what `apply` would open and close, and leaves the model as it was. It takes `edit self`
// because it makes the changes and then takes them back.
pub fn Model.preview(edit self, changes: [Change<R>]) -> Preview {
  claim every breach: Breach {
    result.opens.has(breach) == (old self).would_open(changes, breach)
      and result.closes.has(breach) == (old self).would_close(changes, breach)
  }

  claim result.has_no_repeats(), @is_same_including_undo(old self)

  trial = try_out(changes, edit @store, edit @checker, @ledger)
  _ = take_back(trial.earlier, edit @store, edit @checker)
  proof order_is_ignored(@store, old @store)
  trial.effect
}

// Changes that the store and the checker have had, and the ledger hasn't.
type Trial<R: Owned> { earlier: Earlier<R>, effect: Preview, checks: Int }

fn try_out<R: Owned + Copy>(
  changes: [Change<R>],
  edit store: Store<R>,
  edit checker: Checker<R>,
  ledger: Ledger,
) -> Trial<R> {
  proved require checker.is_current(store), lists_exactly(ledger, checker, store)
  claim identical(store, (old store).after(changes)), restores(result.earlier, store, old store)
  claim checker.is_current(store), checker.has_same_rules(old checker)
  claim result.effect.has_no_repeats()
  claim every breach: Breach {
    result.effect.opens.has(breach)
        == (checker.recheck_finds(store, breach) and ledger.get(breach) is none)
      and result.effect.closes.has(breach)
        == (not checker.recheck_finds(store, breach) and ledger.get(breach) is not none)
  }

  before: ProofOnly<Store<R>> = proof_only(store)
  earlier = store.apply(changes)
  recheck = checker.update(before, store, earlier.keys())
  Trial { earlier, effect: ledger.compare(recheck.findings), checks: recheck.checks }
}

fn take_back<R: Owned + Copy>(
  earlier: Earlier<R>,
  edit store: Store<R>,
  edit checker: Checker<R>,
) -> Recheck {
  proved require checker.is_current(store)
  claim checker.is_current(store), checker.has_same_rules(old checker)
  claim every original: Store<R> {
    if restores(earlier, old store, original) { store.has_same_records(original) }
  }

  before: ProofOnly<Store<R>> = proof_only(store)
  store.restore(earlier)
  checker.update(before, store, earlier.keys())
}

// The live violations, oldest first.
pub fn Model.violations(self) -> List<Violation> {
  claim every listed: Violation { result.has(listed) == (@violation(listed.breach) == listed) }
  claim is_oldest_first(result)

  @ledger.oldest_first(_ => true)
}

pub fn Model.violation_count(self) -> Size {
  claim result == @violations().size

  @ledger.size()
}

// The live violation of this rule by these records, if there is one.
pub fn Model.violation(self, breach: Breach) -> read Violation? {
  from self
  claim (result is not none) == @is_broken(breach)
  claim if result is some(found) { found.breach == breach }

  @ledger.get(breach)
}

// The live violations that came with a later edit than this one, oldest first. Pass 0 for all that
// weren't inherited, or an earlier `edit_count` for those that are new since then.
pub fn Model.violations_since(self, edit_number: Int) -> List<Violation> {
  claim every listed: Violation {
    result.has(listed)
      == (@violation(listed.breach) == listed
        and listed.introduced_by is some(cause)
        and cause.number > edit_number)
  }

  claim is_oldest_first(result)

  @ledger.oldest_first(
    violation => violation.introduced_by is some(cause) and cause.number > edit_number
  )
}

// The rules' names, the live violations and the numbering, as a text to store beside the records.
pub fn Model.history(self) -> Text { @to_history().text() }

fn Model.to_history(self) -> History {
  claim if @has_modest_counts() { result.is_consistent() }

  History {
    rules: @checker.rule_names(),
    edit_count: @edit_count,
    highest_number: @ledger.highest_number,
    is_strict: @is_strict,
    violations: @violations(),
  }
}

// A rule's name and its condition.
pub type NamedRule<R: Owned + Copy> = (Text, Condition<R>)

// Goes on from a saved history, with the records and rules as they are now, and reports what opened
// and closed in between. What opened is blamed on one new edit with this label. Rules are matched
// by name, and one that wasn't saved is added afterward, as if by `add_rule`.
pub fn Model.reopen(
  initial: [Change<R>],
  rules: [NamedRule<R>],
  saved: Str,
  label: Str,
) -> (Model<R>, Report) fails BadHistory | DuplicateRule {
  Model.resume(initial, rules, History.parse(saved), label)
}

fn Model.resume(
  initial: [Change<R>],
  rules: [NamedRule<R>],
  take saved: History,
  label: Str,
) -> (Model<R>, Report) fails DuplicateRule {
  proved require saved.is_consistent()
  claim fails == not rules.all_distinct(rule => rule.0)
  claim if succeeds { result.0.edit_to_undo() is none }

  // It has just the records and the rules that it was given.
  claim if succeeds { result.0.store.is_made_by(initial) }
  claim if succeeds {
    has_just(result.0.checker, rules) and result.0.is_strict == saved.is_strict
  }

  // A saved violation is kept as it was if it still stands, and is otherwise reported as closed.
  claim if succeeds {
    every violation in saved.violations {
      result.0.violation(violation.breach) is none
        or result.0.violation(violation.breach) == violation
    }
  }

  claim if succeeds {
    every violation: Violation {
      result.1.closed.has(violation)
        == (saved.violations.has(violation) and result.0.violation(violation.breach) is none)
    }
  }

  // Any other violation has a number that was never used. It's from the outside edit if its rule
  // was saved, and is otherwise inherited.
  claim if succeeds { result.0.ledger.highest_number >= saved.highest_number }
  claim if succeeds and every rule in rules { saved.rules.has(rule.0) } {
    result.0.ledger.highest_number == saved.highest_number + result.1.opened.size
  }

  claim if succeeds {
    every breach: Breach {
      if result.0.violation(breach) is some(found) and not saved.violations.has(found) {
        found.number > saved.highest_number
          and if saved.rules.has(breach.rule) {
            found.introduced_by is some(cause)
              and cause.number == saved.edit_count + 1
              and cause.label == label
          } else {
            found.introduced_by is none
          }
      }
    }
  }

  claim if succeeds {
    every violation: Violation {
      result.1.opened.has(violation)
        == (result.0.violation(violation.breach) == violation
          and saved.rules.has(violation.breach.rule)
          and not saved.violations.has(violation))
    }
  }

  claim if succeeds {
    result.0.edit_count == saved.edit_count + Int(not result.1.opened.is_empty())
  }

  claim if succeeds {
    is_oldest_first(result.1.opened) and result.1.closed.all_distinct(gone => gone)
  }

  var names = Set<Text>()
  for (name, _) in rules {
    if not names.add(name) { fail DuplicateRule { name } }
  }

  var store = Store<R>.new()
  _ = store.apply(initial)
  (checker, recheck) = check_saved_rules(rules, Set.of(saved.rules), store)

  var ledger = Ledger.of(saved.violations, saved.highest_number)
  effect = ledger.compare_all(recheck.findings)
  edit_count = saved.edit_count + if effect.opens.is_empty() { 0 } else { 1 }
  closed = ledger.close(effect.closes)
  opened = ledger.open(effect.opens, Edit { number: edit_count, label })
  prove effect.opens.is_empty()
    or (ledger.get(effect.opens[0]) is some(first) and opened.has(first))
  prove opened.is_empty() or effect.opens.has(opened[0].breach)

  var model = Model { store, checker, ledger, edit_count, is_strict: saved.is_strict }
  model.add_missing_rules(rules)
  (model, Report { opened, closed, checks: recheck.checks })
}

// Checks the rules whose names were saved, together, so that what they find is numbered as one
// edit.
fn check_saved_rules<R: Owned + Copy>(
  rules: [NamedRule<R>],
  saved_names: Set<Text>,
  store: Store<R>,
) -> (Checker<R>, Recheck) {
  proved require rules.all_distinct(rule => rule.0)
  claim result.0.is_current(store)
  claim every rule in rules {
    if saved_names.has(rule.0) { identical(result.0.rule(rule.0), rule.1.node) }
  }

  claim every name: Text {
    result.0.rule(name) is none or (saved_names.has(name) and is_named(rules, name))
  }

  claim every breach: Breach {
    (result.1.findings.get(breach) == true) == result.0.recheck_finds(store, breach)
  }

  var checker = Checker<R>.new(), recheck = Recheck {}
  for (name, condition) in rules {
    if saved_names.has(name) { recheck.add(checker.add_rule(name, condition.node, store)) }
  }

  (checker, recheck)
}

// Adds each of these rules that the model doesn't have, in order.
fn Model.add_missing_rules(edit self, rules: [NamedRule<R>]) fails DuplicateRule {
  proved require rules.all_distinct(rule => rule.0)
  claim succeeds, @extends(old self)
  claim if every rule in rules { (old @checker).rule(rule.0) is not none } {
    identical(self, old self)
  }

  claim every rule in rules {
    if (old @checker).rule(rule.0) is none { identical(@checker.rule(rule.0), rule.1.node) }
  }

  claim every name: Text {
    is_named(rules, name) or identical(@checker.rule(name), (old @checker).rule(name))
  }

  for done, (name, condition) in rules {
    invariant @extends(old self)
    invariant if every rule in rules { (old @checker).rule(rule.0) is not none } {
      identical(self, old self)
    }

    invariant every rule in rules[..done] {
      if (old @checker).rule(rule.0) is none { identical(@checker.rule(rule.0), rule.1.node) }
    }

    invariant every other: Text {
      is_named(rules[..done], other) or identical(@checker.rule(other), (old @checker).rule(other))
    }

    if not @checker.has_rule(name) { @add_rule(name, condition) }
  }
}

// Whether a complete recheck finds this breach. meaning.stet says what that is.
spec fn Model.is_broken(self, breach: Breach) -> Bool { @checker.recheck_finds(@store, breach) }

internal spec fn Model.would_open(self, changes: [Change<R>], breach: Breach) -> Bool {
  not @is_broken(breach) and @checker.recheck_finds(@store.after(changes), breach)
}

spec fn Model.would_close(self, changes: [Change<R>], breach: Breach) -> Bool {
  @is_broken(breach) and not @checker.recheck_finds(@store.after(changes), breach)
}

// Whether two models have the same records, rules, violations, numbering and edit to undo. Their
// partial results may be laid out differently, but Model's own claim says that both are right.
spec fn Model.is_same_including_undo(self, other: Model<R>) -> Bool {
  identical(@ledger, other.ledger)
    and identical(@undoable, other.undoable)
    and @is_same_apart_from_undo(other)
}

// The same, except for the edit to undo and the order in which their violations are stored.
internal spec fn Model.is_same_apart_from_undo(self, other: Model<R>) -> Bool {
  (every breach: Breach { @ledger.get(breach) == other.ledger.get(breach) })
    and @ledger.highest_number == other.ledger.highest_number
    and @edit_count == other.edit_count
    and @is_strict == other.is_strict
    and @store.has_same_records(other.store)
    and @checker.has_same_rules(other.checker)
}

// Whether these are the model's records and rules, in any order.
internal spec fn Model.is_made_of(self, initial: [Change<R>], rules: [NamedRule<R>]) -> Bool {
  @store.is_made_by(initial) and has_just(@checker, rules) and rules.all_distinct(rule => rule.0)
}

internal spec fn Model.has_same_records(self, other: Model<R>) -> Bool {
  @store.has_same_records(other.store)
}

internal spec fn Model.has_modest_counts(self) -> Bool {
  @edit_count <= max_count and @ledger.highest_number <= max_count
}

// Whether this is the earlier model with more rules, whose violations are new and inherited.
spec fn Model.extends(self, earlier: Model<R>) -> Bool {
  identical(@store, earlier.store)
    and identical(@undoable, earlier.undoable)
    and @edit_count == earlier.edit_count
    and @is_strict == earlier.is_strict
    and @ledger.highest_number >= earlier.ledger.highest_number
    and (every name: Text {
      earlier.checker.rule(name) is none
        or identical(@checker.rule(name), earlier.checker.rule(name))
    })
    and every breach: Breach {
      if earlier.checker.rule(breach.rule) is not none {
        @ledger.get(breach) == earlier.ledger.get(breach)
      } else if @ledger.get(breach) is some(found) {
        found.introduced_by is none and found.number > earlier.ledger.highest_number
      } else {
        true
      }
    }
}

// Whether it holds all that's needed to get from this state to the one before its edit.
spec fn Undoable.leads_back_from(
  self,
  store: Store<R>,
  checker: Checker<R>,
  ledger: Ledger,
) -> Bool {
  restores(@earlier, store, @store_before)
    and lists_exactly(@ledger_before, @checker_before, @store_before)
    and @ledger_before.blames_edits_before(@latest.number)
    and ledger.follows(@ledger_before)
    and @closed.all_distinct(gone => gone)
    and (every gone: Violation { @closed.has(gone) == only_in(@ledger_before, ledger, gone) })
    and (every name: Text {
      @checker_before.rule(name) is none
        or identical(checker.rule(name), @checker_before.rule(name))
    })
    and every breach: Breach {
      @checker_before.rule(breach.rule) is not none or ledger.get(breach)?.introduced_by is none
    }
}

spec fn is_named<R: Owned + Copy>(rules: [NamedRule<R>], name: Text) -> Bool {
  any rule in rules { rule.0 == name }
}

// Whether the checker has these rules, and no others.
internal spec fn has_just<R: Owned + Copy>(checker: Checker<R>, rules: [NamedRule<R>]) -> Bool {
  (every rule in rules { identical(checker.rule(rule.0), rule.1.node) })
    and every name: Text { checker.rule(name) is none or is_named(rules, name) }
}

// Whether the ledger has a violation for each breach that a complete recheck finds, and no others.
spec fn lists_exactly<R: Owned + Copy>(
  ledger: Ledger,
  checker: Checker<R>,
  store: Store<R>,
) -> Bool {
  every breach: Breach {
    (ledger.get(breach) is not none) == checker.recheck_finds(store, breach)
  }
}

// Two models that are the same apart from their undo judge every edit alike.
internal proof fn judge_alike<R: Owned + Copy>(
  first: Model<R>,
  second: Model<R>,
  changes: [Change<R>],
) {
  require first.is_same_apart_from_undo(second)
  claim every breach: Breach {
    first.would_open(changes, breach) == second.would_open(changes, breach)
      and first.would_close(changes, breach) == second.would_close(changes, breach)
  }

  order_is_ignored(first.store.after(changes), second.store.after(changes))
}

// Two models with the same records and rules have the same breaches.
internal proof fn break_alike<R: Owned + Copy>(first: Model<R>, second: Model<R>) {
  require first.store.has_same_records(second.store), first.checker.has_same_rules(second.checker)
  claim every breach: Breach {
    (first.violation(breach) is none) == (second.violation(breach) is none)
  }

  order_is_ignored(first.store, second.store)
}

internal spec fn Model.highest_number(self) -> Int { @ledger.highest_number }
