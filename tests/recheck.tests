// Runs made-up rules and edits on a model, and compares it with a complete recheck after each step.

import random { Rng }
import standing {
  Breach, Edit, Model, NothingToUndo, Preview, RecordId, Refused, Report, Violation,
}
import ./formulas { collection, condition, pick, random_formula, with_negations }
import ./plain { Formula, Item, Point, Side, offenders }
import ./steps { Step, changes_of, random_steps }

// What the model should hold.
type Expected {
  world: List<Item> = [],
  rules: List<(Text, Formula)> = [],
  violations: List<Violation> = [],
  highest_number: Int = 0,
  edit_count: Int = 0,
  opened_by_edit: List<List<Violation>> = [],
  snapshot: Snapshot? = none,
}

// All the records and violations, as they were before the latest edit.
data Snapshot { latest: Edit, world: List<Item>, violations: List<Violation> }

data Difference { opened: List<Violation>, closed: List<Violation> }

fn Difference.preview(self) -> Preview {
  Preview {
    opens: @opened.map(violation => violation.breach),
    closes: @closed.map(violation => violation.breach),
  }
}

fn Difference.matches(self, report: Report) -> Bool {
  report.opened == @opened and report.closed == @closed
}

fn Expected.change_records(edit self, steps: [Step]) {
  for step in steps {
    @world.retain(item => item.side != step.side or item.id != step.id)
    if step.point is some(point) { @world.push(Item { side: step.side, id: step.id, point }) }
  }
}

fn Expected.apply(edit self, label: Str, steps: [Step]) -> Difference {
  @edit_count += 1
  latest = Edit { number: @edit_count, label }
  @snapshot = Snapshot { latest, world: @world, violations: @violations }
  @change_records(steps)
  difference = @recheck(latest)
  @opened_by_edit.push(difference.opened)
  difference
}

fn Expected.undo(edit self) -> Difference? {
  before = try @snapshot.take()
  @world = before.world
  @recheck(none, before.violations)
}

// The records changed by these steps while the model was closed, and it now has these rules.
fn Expected.reopen(edit self, label: Str, steps: [Step], rules: [(Text, Formula)]) -> Difference {
  @change_records(steps)
  saved_names = @rules.map(rule => rule.0)
  @rules = rules.filter(rule => saved_names.has(rule.0))
  difference = @recheck(Edit { number: @edit_count + 1, label })
  if not difference.opened.is_empty() {
    @edit_count += 1
    @opened_by_edit.push(difference.opened)
  }

  for rule in rules {
    if saved_names.has(rule.0) { continue }
    @rules.push(rule)
    _ = @recheck(none)
  }

  difference
}

// A breach that opens is a new violation, unless it's one of those that may come back.
fn Expected.recheck(
  edit self,
  introduced_by: Edit?,
  may_come_back: [Violation] = [],
) -> Difference {
  var standing = Set<Breach>()
  for (rule, formula) in @rules {
    for items in offenders(formula, @world, []) {
      records = items.map(item => RecordId { collection: item.side.name, id: item.id })
      standing.add(Breach { rule, records })
    }
  }

  var closed = @violations.filter(violation => not standing.has(violation.breach))
  closed.sort_with((a, b) => a.breach < b.breach)
  @violations.retain(violation => standing.has(violation.breach))
  for violation in @violations { standing.swap_remove(violation.breach) }

  var opened = List<Violation>()
  for breach in standing.keys().sorted() {
    if may_come_back.first_where(violation => violation.breach == breach) is some(former) {
      opened.push(former)
    } else {
      @highest_number += 1
      opened.push(Violation { number: @highest_number, breach, introduced_by })
    }
  }

  @violations.extend(opened)
  @violations.sort_by(violation => violation.number)
  Difference { opened, closed }
}

// The live violations that were opened by an edit after this one.
fn Expected.since(self, edit_number: Int) -> List<Violation> {
  later = @opened_by_edit[max(edit_number, 0)..].flat_map(opened => opened)
  later.filter(violation => @violations.has(violation))
}

fn Expected.matches(self, model: Model<Point>) -> Bool {
  model.violations() == @violations
    and model.violation_count() == @violations.size
    and @violations.all(violation => model.violation(violation.breach) == violation)
    and [-1, 0, @edit_count / 2, @edit_count - 1, @edit_count].all(number => {
      model.violations_since(number) == @since(number)
    })
    and model.edit_count == @edit_count
    and Side.all.sum(side => model.ids(collection(side)).size) == @world.size
    // They're compared as text, since a NaN isn't equal to itself.
    and @world.all(item => {
      model.get(collection(item.side), item.id) is some(point) and "{point}" == "{item.point}"
    })
}

test "a model agrees with a complete recheck" (seed: u64) {
  set_time_limit(120s)
  compare_with_recheck(seed, false)
}

test "a model whose rules are full of negations agrees with a complete recheck" (seed: u64) {
  set_time_limit(120s)
  compare_with_recheck(seed, true)
}

fn compare_with_recheck(seed: u64, adds_negations: Bool) {
  var rng = random.new(seed), model = Model<Point>.new(), expected = Expected {}
  for turn in 0..40 {
    if turn % 4 == 0 and turn < 20 {
      var formula = random_formula(edit rng, 0, 2 + rng.below(4))
      if adds_negations { formula = with_negations(edit rng, formula) }
      expected.rules.push(("rule {turn}", formula))
      expect model.add_rule("rule {turn}", condition(formula)) == expected.recheck(none).opened
    }

    steps = random_steps(edit rng)
    var after = copy expected
    difference = after.apply("turn {turn}", steps)
    if rng.below(3) == 0 {
      expect model.preview(changes_of(steps)) == difference.preview()
      expect expected.matches(model)
      if rng.below(2) == 0 { continue }
    }

    model.is_strict = rng.below(3) == 0
    if model.is_strict and not difference.opened.is_empty() {
      opens = difference.preview().opens
      expect model.apply("turn {turn}", changes_of(steps)) fails Refused { opens: opens }
      expect expected.matches(model)
      continue
    }

    expected = after
    report = model.apply("turn {turn}", changes_of(steps))
    expect report.opened == difference.opened and report.closed == difference.closed
    expect report.closed.all(violation => model.violation(violation.breach) is none)
    expect expected.matches(model)
  }
}

// Reopens a history with the records that the expected model has, in any order.
fn reopened(
  edit rng: Rng,
  expected: Expected,
  rules: [(Text, Formula)],
  history: Str,
) -> (Model<Point>, Report) {
  var records = expected.world.map(item => collection(item.side).put(item.id, item.point))
  rng.shuffle(edit records)
  Model.reopen(records, rules.map(rule => (rule.0, condition(rule.1))), history, "outside")
}

fn random_rule(edit rng: Rng) -> Formula {
  with_negations(edit rng, random_formula(edit rng, 0, 2 + rng.below(3)))
}

// Most of the rules stay as they were. Some are dropped, changed or new, and their order changes.
fn revised(edit rng: Rng, rules: [(Text, Formula)]) -> List<(Text, Formula)> {
  var result = List<(Text, Formula)>()
  for name in ["", "a", "b", "c\n", "\"d\""] {
    if rng.below(4) == 0 {
      if rng.below(3) > 0 { result.push((name, random_rule(edit rng))) }
    } else if rules.first_where(rule => rule.0 == name) is some(kept) {
      result.push(kept)
    }
  }

  rng.shuffle(edit result)
  result
}

test "a model that's reopened with other records and rules agrees with a recheck" (seed: u64) {
  set_time_limit(120s)
  var rng = random.new(seed), model = Model<Point>.new(), expected = Expected {}
  for turn in 0..12 {
    is_strict = rng.below(2) == 0
    model.is_strict = is_strict
    rules = revised(edit rng, expected.rules)
    difference = expected.reopen("outside", random_steps(edit rng), rules)
    (next, report) = reopened(edit rng, expected, rules, model.history())
    model = next
    expect report.opened == difference.opened and report.closed == difference.closed
    expect expected.matches(model) and model.is_strict == is_strict

    model.is_strict = false
    steps = random_steps(edit rng)
    expect model.apply("turn {turn}", changes_of(steps)).opened
      == expected.apply("turn {turn}", steps).opened
    expect expected.matches(model)
  }
}

// What an edit reports, or what it's refused for.
fn outcome(edit model: Model<Point>, label: Str, steps: [Step]) -> Text {
  report = model.apply(label, changes_of(steps)) catch e { return "{e}" }
  "opened {report.opened}, closed {report.closed}"
}

test "a model that's reopened again and again goes on like one that stayed open" (seed: u64) {
  set_time_limit(120s)
  var rng = random.new(seed), stayed = Model<Point>.new(), expected = Expected {}
  var rules = List.filled_by(3, n => ("rule {n}", random_rule(edit rng)))
  for (name, formula) in rules { stayed.add_rule(name, condition(formula)) }

  var model = copy stayed
  for turn in 0..20 {
    stayed.is_strict = rng.below(3) == 0
    model.is_strict = stayed.is_strict
    if rng.below(2) == 0 {
      rng.shuffle(edit rules)
      (next, report) = reopened(edit rng, expected, rules, model.history())
      expect report.opened == [] and report.closed == []
      model = next
    }

    steps = random_steps(edit rng)
    edit_count = stayed.edit_count
    expect outcome(edit model, "turn {turn}", steps) == outcome(edit stayed, "turn {turn}", steps)
    expect model.violations() == stayed.violations() and model.history() == stayed.history()
    if stayed.edit_count > edit_count { expected.change_records(steps) }
  }
}

type Action = apply | preview | undo | add_rule | reopen

test "a model agrees with a complete recheck, whatever comes before an undo" (seed: u64) {
  set_time_limit(120s)
  var rng = random.new(seed), model = Model<Point>.new(), expected = Expected {}
  for turn in 0..50 {
    label = "turn {turn}"
    steps = random_steps(edit rng)
    is_strict = rng.below(3) == 0
    model.is_strict = is_strict
    match pick(edit rng, Action.all[..] + [Action.apply, :apply, :apply, :undo, :undo]) {
      :apply => {
        report = model.apply(label, changes_of(steps)) catch _ { continue }
        expect expected.apply(label, steps).matches(report)
      }
      :preview => _ = model.preview(changes_of(steps))
      :undo => match expected.undo() {
        some(difference) => { expect difference.matches(model.undo()) }
        none => { expect model.undo() fails NothingToUndo }
      }
      :add_rule => {
        formula = random_rule(edit rng)
        expected.rules.push((label, formula))
        expect model.add_rule(label, condition(formula)) == expected.recheck(none).opened
      }
      :reopen => {
        expected.snapshot = none
        model = reopened(edit rng, expected, expected.rules, model.history()).0
      }
    }

    expect expected.matches(model) and model.is_strict == is_strict
    expect model.edit_to_undo() == expected.snapshot?.latest
  }
}
