// Keeps a live list of the rules that a model's records break.

pub module

import ./checker { Checker, Recheck }
import ./collection
import ./history { History }
import ./ledger { Ledger, is_oldest_first, only_in }
import ./records { Earlier, Store, restores }
import ./syntax { order_is_ignored }
import ./terms
import ./values

pub type Collection<R: Owned + Copy, T: Owned> = collection.Collection<R, T>
pub type Change<R: Owned> = records.Change<R>
pub type RecordId = records.RecordId

pub trait Scalar = values.Scalar
pub trait Sortable = values.Sortable
pub type Term<R: Owned + Copy, V: Scalar> = terms.Term<R, V>
pub type Condition<R: Owned + Copy> = terms.Condition<R>
pub type Variable<R: Owned + Copy, T: Owned> = collection.Variable<R, T>

pub type Breach = ledger.Breach
pub type Edit = ledger.Edit
pub type Violation = ledger.Violation
pub type Preview = ledger.Preview
pub type BadHistory = history.BadHistory

// A fixed value, for use in a rule.
pub fn constant<R: Owned + Copy, V: Scalar>(value: V) -> Term<R, V> { terms.constant(value) }

// Records in typed collections, the rules about them, and the live violations of those. R is the
// app's variant of all its types of record.
pub type Model<R: Owned + Copy> {
  store: Store<R>,
  checker: Checker<R>,
  ledger: Ledger,
  pub readonly edit_count: Int,  // Also the number of the latest edit.
  pub is_strict: Bool = false,   // Whether `apply` refuses an edit that would open a violation.
}
  // The list of violations is exactly what checking every rule from scratch would find.
  claim lists_exactly(@ledger, @checker, @store)

  // The partial results are right for the records, after a preview or a refusal too.
  claim @checker.is_current(@store)

  // No violation is blamed on an edit that's still to come.
  claim every breach: Breach {
    if @ledger.get(breach)?.introduced_by is some(cause) { 1 <= cause.number <= @edit_count }
  }

  claim @edit_count >= 0

  // Numbers only go up, so one that has been used is never used again.
  claim every pub method { @ledger.issued >= old @ledger.issued }

// What an edit did, with each list sorted by rule and then by records.
pub data Report {
  opened: List<Violation>,
  closed: List<Violation>,
  checks: Int,  // How many combinations of records the indexes left to be checked.
}

// Strict mode's answer to an edit that would have opened these violations.
pub data Refused { opens: List<Breach> }

Refused is Shown {
  fn text(self) -> Text {
    "the edit would break {@opens.map(breach => "{breach}").join("; ")}"
  }
}

pub data DuplicateRule { name: Text }

DuplicateRule is Shown {
  fn text(self) -> Text { "there's already a rule named \"{@name}\"" }
}

// Starts with the records that these changes put.
pub fn Model.new(initial: [Change<R>] = []) -> Model<R> {
  claim identical(result.store, Store<R>.new().after(initial)), result.edit_count == 0
  claim not result.is_strict
  claim every name: Text { result.checker.rule(name) is none }

  var store = Store<R>.new()
  _ = store.apply(initial)
  Model { store, checker: Checker.new(), ledger: Ledger.new(), edit_count: 0 }
}

pub fn Model.get<R: Owned + Copy, T: Owned>(self, source: Collection<R, T>, id: Str) -> read T? {
  source.open(try @store.get(source.record_id(id)))
}

// The ids of a collection's records, sorted.
pub fn Model.ids<R: Owned + Copy, T: Owned>(self, source: Collection<R, T>) -> List<Text> {
  @store.ids_in(source.name)
}

// Starts to watch a rule, and returns the violations that it finds, which count as inherited.
pub fn Model.add_rule(edit self, name: Str, condition: Condition<R>) -> ignorable List<Violation>
    fails DuplicateRule {
  claim fails == (old @checker).has_rule(name)
  claim if fails { @looks_like(old self) }

  // The rule is watched as it was given, and the records and the other rules stay as they are.
  claim if succeeds { identical(@checker.rule(name), condition.node) }
  claim every other: Text {
    other == name or identical(@checker.rule(other), (old @checker).rule(other))
  }

  claim identical(@store, old @store), @edit_count == old @edit_count, @is_strict == old @is_strict

  claim if succeeds {
    every violation: Violation {
      result.has(violation) == only_in(@ledger, old @ledger, violation)
    }
  }

  claim if succeeds { is_oldest_first(result) }

  // Older violations are left alone, and no edit is blamed for the new ones.
  claim every breach: Breach {
    if (old self).violation(breach) is some(before) {
      @violation(breach) == before
    } else if @violation(breach) is some(found) {
      found.introduced_by is none and found.number > old @ledger.issued
    }
  }

  if @checker.has_rule(name) { fail DuplicateRule { name } }
  recheck = @checker.add_rule(name, condition.node, @store)
  @ledger.open(@ledger.compare(recheck.findings).opens, none)
}

// Makes the changes, in order, as one edit. Only the state after the last of them is judged. If
// it's refused, none of them is kept.
pub fn Model.apply(edit self, label: Str, changes: [Change<R>]) -> ignorable Report fails Refused {
  claim if succeeds { identical(@store, (old @store).after(changes)) }
  claim @checker.has_same_rules(old @checker)

  // It's refused exactly if it's strict and something would be broken that isn't now.
  claim fails == (@is_strict and any breach: Breach { (old self).would_open(changes, breach) })
  claim if fails Refused { opens } {
    every breach: Breach { opens.has(breach) == (old self).would_open(changes, breach) }
  }

  // A violation that outlives the edit keeps its number and its blame.
  claim every breach: Breach {
    if (old self).violation(breach) is some(before) and @violation(breach) is some(after) {
      after == before
    }
  }

  // The report lists just what came and went.
  claim if succeeds {
    every violation: Violation {
      result.opened.has(violation) == only_in(@ledger, old @ledger, violation)
        and result.closed.has(violation) == only_in(old @ledger, @ledger, violation)
    }
  }

  // Nothing is listed twice.
  claim if succeeds {
    is_oldest_first(result.opened) and result.closed.all_distinct(gone => gone)
  }

  claim if fails Refused { opens } { opens.all_distinct(breach => breach) }

  // What came has a new number, and is blamed on this edit.
  claim if succeeds { @edit_count == old @edit_count + 1 }
  claim if succeeds {
    every violation in result.opened {
      violation.number > old @ledger.issued
        and violation.introduced_by is some(cause)
        and cause.number == @edit_count
        and cause.label == label
    }
  }

  // Strict mode lets no new violation in, and never refuses an edit for an old one.
  claim if succeeds and @is_strict {
    every breach: Breach {
      @violation(breach) is none or (old self).violation(breach) is not none
    }
  }

  claim if fails Refused { opens } {
    @is_strict and not opens.is_empty() and every breach in opens { @violation(breach) is none }
  }

  claim @is_strict == old @is_strict
  claim if fails { @looks_like(old self) }

  trial = try_out(changes, edit @store, edit @checker, @ledger)
  if @is_strict and not trial.effect.opens.is_empty() {
    prove (old self).would_open(changes, trial.effect.opens[0])
    take_back(trial.earlier, edit @store, edit @checker)
    proof order_is_ignored(@store, old @store)
    fail Refused { opens: trial.effect.opens }
  }

  @edit_count += 1
  closed = @ledger.close(trial.effect.closes)
  opened = @ledger.open(trial.effect.opens, Edit { number: @edit_count, label })
  Report { opened, closed, checks: trial.checks }
}

// Says what `apply` would open and close, and leaves the model as it was. It takes `edit self`
// because it makes the changes and then takes them back.
pub fn Model.preview(edit self, changes: [Change<R>]) -> Preview {
  claim every breach: Breach {
    result.opens.has(breach) == (old self).would_open(changes, breach)
      and result.closes.has(breach) == (old self).would_close(changes, breach)
  }

  claim result.has_no_repeats(), @looks_like(old self)

  trial = try_out(changes, edit @store, edit @checker, @ledger)
  take_back(trial.earlier, edit @store, edit @checker)
  proof order_is_ignored(@store, old @store)
  trial.effect
}

// Changes that the store and the checker have had, and the ledger hasn't.
type Trial<R: Owned> { earlier: Earlier<R>, effect: Preview, checks: Int }

fn try_out<R: Owned + Copy>(
  changes: [Change<R>],
  edit store: Store<R>,
  edit checker: Checker<R>,
  ledger: Ledger,
) -> Trial<R> {
  proved require checker.is_current(store), lists_exactly(ledger, checker, store)
  claim identical(store, (old store).after(changes)), restores(result.earlier, store, old store)
  claim checker.is_current(store), checker.has_same_rules(old checker)
  claim result.effect.has_no_repeats()
  claim every breach: Breach {
    result.effect.opens.has(breach)
        == (checker.recheck_finds(store, breach) and ledger.get(breach) is none)
      and result.effect.closes.has(breach)
        == (not checker.recheck_finds(store, breach) and ledger.get(breach) is not none)
  }

  before: ProofOnly<Store<R>> = proof_only(store)
  earlier = store.apply(changes)
  recheck = checker.update(before, store, earlier.keys())
  Trial { earlier, effect: ledger.compare(recheck.findings), checks: recheck.checks }
}

fn take_back<R: Owned + Copy>(earlier: Earlier<R>, edit store: Store<R>, edit checker: Checker<R>) {
  proved require checker.is_current(store)
  claim checker.is_current(store), checker.has_same_rules(old checker)
  claim every original: Store<R> {
    if restores(earlier, old store, original) { store.has_same_records(original) }
  }

  before: ProofOnly<Store<R>> = proof_only(store)
  store.restore(earlier)
  _ = checker.update(before, store, earlier.keys())
}

// The live violations, oldest first.
pub fn Model.violations(self) -> List<Violation> {
  claim every listed: Violation { result.has(listed) == (@violation(listed.breach) == listed) }
  claim is_oldest_first(result)

  @ledger.oldest_first(_ => true)
}

pub fn Model.violation_count(self) -> Size {
  claim result == @violations().size

  @ledger.size()
}

// The live violation of this rule by these records, if there is one.
pub fn Model.violation(self, breach: Breach) -> read Violation? {
  from self
  claim (result is not none) == @is_broken(breach)
  claim if result is some(found) { found.breach == breach }

  @ledger.get(breach)
}

// The live violations that came with a later edit than this one, oldest first. Pass 0 for all that
// weren't inherited, or an earlier `edit_count` for those that are new since then.
pub fn Model.violations_since(self, edit_number: Int) -> List<Violation> {
  claim every listed: Violation {
    result.has(listed)
      == (@violation(listed.breach) == listed
        and listed.introduced_by is some(cause)
        and cause.number > edit_number)
  }

  claim is_oldest_first(result)

  @ledger.oldest_first(
    violation => violation.introduced_by is some(cause) and cause.number > edit_number
  )
}

// The rules' names, the live violations and the numbering, as a text to store beside the records.
pub fn Model.history(self) -> Text { @to_history().text() }

fn Model.to_history(self) -> History {
  History {
    rules: @checker.rule_names(),
    edit_count: @edit_count,
    highest_number: @ledger.issued,
    is_strict: @is_strict,
    violations: @violations(),
  }
}

// A rule's name and its condition.
pub type NamedRule<R: Owned + Copy> = (Text, Condition<R>)

// Goes on from a saved history, with the records and rules as they are now, and reports what opened
// and closed in between. What opened is blamed on one new edit with this label. Rules are matched
// by name, and one that wasn't saved is added afterward, as if by `add_rule`.
pub fn Model.reopen(
  initial: [Change<R>],
  rules: [NamedRule<R>],
  saved: Str,
  label: Str,
) -> (Model<R>, Report) fails BadHistory | DuplicateRule {
  Model.resume(initial, rules, History.parse(saved), label)
}

fn Model.resume(
  initial: [Change<R>],
  rules: [NamedRule<R>],
  take saved: History,
  label: Str,
) -> (Model<R>, Report) fails DuplicateRule {
  var store = Store<R>.new()
  _ = store.apply(initial)

  saved_rules = Set.of(saved.rules)
  var checker = Checker<R>.new(), recheck = Recheck {}
  for (name, condition) in rules {
    if not saved_rules.has(name) { continue }
    if checker.has_rule(name) { fail DuplicateRule { name } }
    recheck.add(checker.add_rule(name, condition.node, store))
  }

  var ledger = Ledger.of(saved.violations, saved.highest_number)
  effect = ledger.compare_all(recheck.findings)
  edit_count = saved.edit_count + if effect.opens.is_empty() { 0 } else { 1 }
  closed = ledger.close(effect.closes)
  opened = ledger.open(effect.opens, Edit { number: edit_count, label })

  var model = Model { store, checker, ledger, edit_count, is_strict: saved.is_strict }
  for (name, condition) in rules {
    if not saved_rules.has(name) { model.add_rule(name, condition) }
  }

  (model, Report { opened, closed, checks: recheck.checks })
}

// Whether a complete recheck finds this breach. meaning.stet says what that is.
spec fn Model.is_broken(self, breach: Breach) -> Bool { @checker.recheck_finds(@store, breach) }

internal spec fn Model.would_open(self, changes: [Change<R>], breach: Breach) -> Bool {
  not @is_broken(breach) and @checker.recheck_finds(@store.after(changes), breach)
}

spec fn Model.would_close(self, changes: [Change<R>], breach: Breach) -> Bool {
  @is_broken(breach) and not @checker.recheck_finds(@store.after(changes), breach)
}

// Whether two models have the same records, rules, violations and numbering. Their partial results
// may be laid out differently, but Model's own claim says that they're right in both.
spec fn Model.looks_like(self, other: Model<R>) -> Bool {
  identical(@ledger, other.ledger)
    and @edit_count == other.edit_count
    and @is_strict == other.is_strict
    and @store.has_same_records(other.store)
    and @checker.has_same_rules(other.checker)
}

// Whether the ledger has a violation for each breach that a complete recheck finds, and no others.
spec fn lists_exactly<R: Owned + Copy>(
  ledger: Ledger,
  checker: Checker<R>,
  store: Store<R>,
) -> Bool {
  every breach: Breach {
    (ledger.get(breach) is not none) == checker.recheck_finds(store, breach)
  }
}

// Two models that look alike judge every edit alike.
internal proof fn judge_alike<R: Owned + Copy>(
  first: Model<R>,
  second: Model<R>,
  changes: [Change<R>],
) {
  require first.looks_like(second)
  claim every breach: Breach {
    first.would_open(changes, breach) == second.would_open(changes, breach)
      and first.would_close(changes, breach) == second.would_close(changes, breach)
  }

  order_is_ignored(first.store.after(changes), second.store.after(changes))
}
