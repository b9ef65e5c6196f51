// Runs made-up rules and edits on a model, and compares it with a complete recheck after each step.

import random { Rng }
import standing { Breach, Change, Edit, Model, Preview, RecordId, Refused, Violation }
import ./formulas { collection, condition, pick, random_formula, random_point, words }
import ./plain { Formula, Item, Point, Side, offenders }

data Step { side: Side, id: Text, point: Point? }

fn random_steps(edit rng: Rng) -> List<Step> {
  List.filled_by(pick(edit rng, [0, 1, 1, 1, 1, 1, 2, 2, 3, 8]), _ => {
    point = random_point(edit rng)
    Step {
      side: pick(edit rng, Side.all),
      id: pick(edit rng, words),
      point: if rng.below(4) == 0 { none } else { point },
    }
  })
}

fn changes_of(steps: [Step]) -> List<Change<Point>> {
  steps.map(step => match step.point {
    some(point) => collection(step.side).put(step.id, point)
    none => collection(step.side).remove(step.id)
  })
}

// What the model should hold.
type Expected {
  world: List<Item> = [],
  rules: List<(Text, Formula)> = [],
  violations: List<Violation> = [],
  issued: Int = 0,
  edit_count: Int = 0,
  opened_by_edit: List<List<Violation>> = [],
}

data Difference { opened: List<Violation>, closed: List<Violation> }

fn Difference.preview(self) -> Preview {
  Preview {
    opens: @opened.map(violation => violation.breach),
    closes: @closed.map(violation => violation.breach),
  }
}

fn Expected.apply(edit self, label: Str, steps: [Step]) -> Difference {
  for step in steps {
    @world.retain(item => item.side != step.side or item.id != step.id)
    if step.point is some(point) { @world.push(Item { side: step.side, id: step.id, point }) }
  }

  @edit_count += 1
  difference = @recheck(Edit { number: @edit_count, label })
  @opened_by_edit.push(difference.opened)
  difference
}

fn Expected.recheck(edit self, introduced_by: Edit?) -> Difference {
  var standing = Set<Breach>()
  for (rule, formula) in @rules {
    for items in offenders(formula, @world, []) {
      records = items.map(item => RecordId { collection: item.side.name, id: item.id })
      standing.add(Breach { rule, records })
    }
  }

  var closed = @violations.filter(violation => not standing.has(violation.breach))
  closed.sort_with((a, b) => a.breach < b.breach)
  @violations.retain(violation => standing.has(violation.breach))
  for violation in @violations { standing.swap_remove(violation.breach) }

  var opened = List<Violation>()
  for breach in standing.keys().sorted() {
    @issued += 1
    opened.push(Violation { number: @issued, breach, introduced_by })
  }

  @violations.extend(opened)
  Difference { opened, closed }
}

// The live violations that were opened by an edit after this one.
fn Expected.since(self, edit_number: Int) -> List<Violation> {
  later = @opened_by_edit[max(edit_number, 0)..].flat_map(opened => opened)
  later.filter(violation => @violations.has(violation))
}

fn Expected.matches(self, model: Model<Point>) -> Bool {
  model.violations() == @violations
    and model.violation_count() == @violations.size
    and @violations.all(violation => model.violation(violation.breach) == violation)
    and [-1, 0, @edit_count / 2, @edit_count - 1, @edit_count].all(number => {
      model.violations_since(number) == @since(number)
    })
    and model.edit_count == @edit_count
    and Side.all.sum(side => model.ids(collection(side)).size) == @world.size
    // They're compared as text, since a NaN isn't equal to itself.
    and @world.all(item => {
      model.get(collection(item.side), item.id) is some(point) and "{point}" == "{item.point}"
    })
}

test "a model agrees with a complete recheck" (seed: u64) {
  set_time_limit(120s)
  var rng = random.new(seed), model = Model<Point>.new(), expected = Expected {}
  for turn in 0..40 {
    if turn % 4 == 0 and turn < 20 {
      formula = random_formula(edit rng, 0, 2 + rng.below(4))
      expected.rules.push(("rule {turn}", formula))
      expect model.add_rule("rule {turn}", condition(formula, [])) == expected.recheck(none).opened
    }

    steps = random_steps(edit rng)
    var after = copy expected
    difference = after.apply("turn {turn}", steps)
    if rng.below(3) == 0 {
      expect model.preview(changes_of(steps)) == difference.preview()
      expect expected.matches(model)
      if rng.below(2) == 0 { continue }
    }

    model.is_strict = rng.below(3) == 0
    if model.is_strict and not difference.opened.is_empty() {
      opens = difference.preview().opens
      expect model.apply("turn {turn}", changes_of(steps)) fails Refused { opens: opens }
      expect expected.matches(model)
      continue
    }

    expected = after
    report = model.apply("turn {turn}", changes_of(steps))
    expect report.opened == difference.opened and report.closed == difference.closed
    expect report.closed.all(violation => model.violation(violation.breach) is none)
    expect expected.matches(model)
  }
}
