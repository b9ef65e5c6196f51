// An edit, a preview, a refusal or an undo should leave alone the records that it has nothing to do
// with. These tests watch each field that's read and each comparison, and don't rely on the
// package's count.

import random { Rng }
import ./evaluation
import ./plan
import ./syntax
import ./values { Value }
import ./tests/formulas { collection, condition, pick, random_formula, random_point, words }
import ./tests/models { watching }
import ./tests/plain { Formula, Number, Point, Side }
import ./tests/steps { random_changes }
import ./tests/venue {
  Booking, Record, Room, bookings, fits, room_of, rooms, seats, start, venue_of,
}

// Records with one x are a site. Edits stay in the sites below this, and a crowd is in this one.
const far = 100

// Makes a formula about the site of the outermost record, by joining each quantifier to some record
// that encloses it.
fn in_site(edit rng: Rng, formula: Formula, bound: Int) -> Formula {
  is_here = is_in_site(bound, rng.below(bound))
  match formula {
    :for_all(side, body) =>
      :for_all(side, only_if(edit rng, is_here, in_site(edit rng, body, bound + 1)))
    :exists(side, body) => :exists(side, :both(is_here, in_site(edit rng, body, bound + 1)))
    :for_all_pairs(side, body) => {
      // Either of the two may be joined only to the other.
      (one, other) = if rng.below(2) == 0 { (bound, bound + 1) } else { (bound + 1, bound) }
      joined_to = pick(edit rng, [one, rng.below(bound)])
      are_here = Formula.both(is_in_site(one, rng.below(bound)), is_in_site(other, joined_to))
      var rest = in_site(edit rng, body, bound + 2)

      // If it has no join to the site, one of the formula's own could rightly lead it to the crowd.
      if joined_to == one { rest = without_joins(rest) }
      :for_all_pairs(side, only_if(edit rng, are_here, rest))
    }
    :unique(..) | :unique_per_record(..) => :is_diagonal(0)  // These are about all the sites.
    :negation(inner) => :negation(in_site(edit rng, inner, bound))
    :both(a, b) => :both(in_site(edit rng, a, bound), in_site(edit rng, b, bound))
    :either(a, b) => :either(in_site(edit rng, a, bound), in_site(edit rng, b, bound))
    :implies(a, b) => :implies(in_site(edit rng, a, bound), in_site(edit rng, b, bound))
    :compare(how, a, b) =>
      :compare(how, counted_in_site(edit rng, a, bound), counted_in_site(edit rng, b, bound))
    :adds_to_two(a, b) =>
      :compare(:less, counted_in_site(edit rng, a, bound), counted_in_site(edit rng, b, bound))
    else => formula
  }
}

// The guard goes in front of the whole formula, or of each of its parts.
fn only_if(edit rng: Rng, guard: Formula, formula: Formula) -> Formula {
  match formula {
    :both(a, b) if rng.below(4) > 0 =>
      :both(only_if(edit rng, guard, a), only_if(edit rng, guard, b))
    :implies(first, rest) if rng.below(2) > 0 => :implies(first, only_if(edit rng, guard, rest))
    else => :implies(guard, formula)
  }
}

// The same condition, written so that its equalities give no index to those that enclose it.
fn without_joins(formula: Formula) -> Formula {
  if formula is :both(a, b) { return :both(without_joins(a), without_joins(b)) }
  is_false = Formula.compare(:less, :literal(0), :literal(0))
  :implies(:implies(formula, is_false), is_false)
}

fn counted_in_site(edit rng: Rng, number: Number, bound: Int) -> Number {
  match number {
    :count(side, body) =>
      :count(side, :both(is_in_site(bound, rng.below(bound)), in_site(edit rng, body, bound + 1)))
    :sum(a, b) => :sum(counted_in_site(edit rng, a, bound), counted_in_site(edit rng, b, bound))
    else => number
  }
}

// The join comes with a filter and a condition that always hold. They begin with the record's x,
// which shows whom they're run for.
fn is_in_site(item: Int, joined_to: Int) -> Formula {
  x = Number.coordinate(item, :x)
  filter = Formula.negation(:adds_to_two(x, :literal(3)))
  test = Formula.negation(:adds_to_two(x, :sum(:coordinate(0, :x), :literal(3))))
  :both(:both(filter, test), :compare(:equal, x, :coordinate(joined_to, :x)))
}

type Action = edit_leniently | edit_strictly | preview | undo

// Returns the package's own count of checks, if it gives one.
fn act(edit model: Model<Point>, action: Action, changes: [Change<Point>]) -> Int? {
  // No field of the crowd is read, and no filter or condition is run on it.
  tested claim before syntax.Field.read(_, id, _) { not id.starts_with("far") }
  tested claim before plan.Operator.apply(_, a, _) { a != :number(far) }

  if action == :preview {
    _ = model.preview(changes)
    return none
  }

  if action == :undo {
    undone = model.undo() catch _ { return none }
    return undone.checks
  }

  model.is_strict = action == :edit_strictly
  report = model.apply("edit", changes) catch _ { return none }
  report.checks
}

test "records that no join leads to are never read, filtered or checked" (seed: u64) {
  set_time_limit(120s)
  var rng = random.new(seed)
  crowd = List.filled_by(6, n => {
    collection(Side.all[n % 2]).put("far {n}", Point { ..random_point(edit rng), x: far })
  })

  body = in_site(edit rng, random_formula(edit rng, 1, 2 + rng.below(3)), 1)
  guarded = Formula.implies(is_in_site(0, 0), body)
  rule = condition(:for_all(:left, pick(edit rng, [guarded, body])))
  var alone = watching(rule), crowded = watching(rule, crowd)

  for _ in 0..30 {
    action = pick(edit rng, Action.all)
    changes = random_changes(edit rng, [1, 2])
    expect act(edit crowded, action, changes) == act(edit alone, action, changes)
  }
}

// Changes that replace all the records. Those on a side are alike, or differ only in x, so that a
// join finds many of them or none.
fn random_replacement(edit rng: Rng) -> List<Change<Point>> {
  Side.all.flat_map(side => {
    sample = random_point(edit rng)
    count = pick(edit rng, [0, 1, 8, 8])
    step = rng.below(2)
    List.filled_by(8, n => if n < count {
      collection(side).put("{n}", Point { ..sample, x: sample.x + n * step })
    } else {
      collection(side).remove("{n}")
    })
  })
}

fn checks_from_scratch(model: Model<Point>, rule: Condition<Point>) -> Int {
  var checker = Checker<Point>.new()
  checker.add_rule("rule", rule.node, model.store).checks
}

test "an edit takes no more checks than the models before and after it need" (seed: u64) {
  set_time_limit(120s)
  var rng = random.new(seed), model = Model<Point>.new()
  rule = condition(random_formula(edit rng, 0, 2 + rng.below(3)))
  model.add_rule("rule", rule)

  for _ in 0..6 {
    before = checks_from_scratch(model, rule)
    report = model.apply("replace", random_replacement(edit rng))

    // An old combination may be checked as it goes, and so may one that takes its place.
    expect report.checks <= 2 * before + checks_from_scratch(model, rule)

    var undone = copy model
    expect undone.undo().checks <= 2 * checks_from_scratch(model, rule) + before
  }
}

// What a call has to take. The test counts these itself, and an id is a field too.
data Calls { fields: Int, filters: Int, comparisons: Int }
type Outcome = kept | refused | previewed

fn attempt(
  edit model: Model<Record>,
  change: Change<Record>,
  is_preview: Bool,
  _calls: Calls,
) -> Outcome {
  tested claim syntax.Field.read.calls.size == _calls.fields
  tested claim evaluation.passes_filters.calls.size == _calls.filters
  tested claim plan.Operator.apply.calls.size == _calls.comparisons

  if is_preview {
    _ = model.preview([change])
    return :previewed
  }

  model.apply("edit", [change]) catch _ { return :refused }
  :kept
}

test "only the changed record is read and filtered, and taking it back costs no more" {
  var model = venue_of(each(5, 200), fits())
  model.is_strict = true

  shrink = rooms.put("2", Room { seats: 0 })
  both_ways = Calls { fields: 2 * 2, filters: 2, comparisons: 2 * 3 }
  expect attempt(edit model, shrink, true, both_ways) == :previewed
  expect attempt(edit model, shrink, false, both_ways) == :refused

  grow = rooms.put("2", Room { seats: 9 })
  expect attempt(edit model, grow, false, Calls { fields: 2, filters: 1, comparisons: 3 }) == :kept

  // There's nothing to read of a record that's taken away again.
  overbook = bookings.put("new", Booking { room: "2", guests: 10 })
  one_way = Calls { fields: 3, filters: 1, comparisons: 1 }
  expect attempt(edit model, overbook, true, one_way) == :previewed
  expect attempt(edit model, overbook, false, one_way) == :refused

  // A field that the rule doesn't read leads to no filter or check.
  extend = bookings.put("6", Booking { room: "2", end: 5 })
  expect attempt(edit model, extend, false, Calls { fields: 3, filters: 0, comparisons: 0 })
    == :kept
}

// Returns the package's own count of checks.
fn apply_within<R: Owned + Copy>(
  edit model: Model<R>,
  changes: [Change<R>],
  _comparisons: Int,
) -> Int {
  tested claim plan.Operator.apply.calls.size <= _comparisons

  model.apply("edit", changes).checks
}

fn plus(a: Int, b: Int) -> Int { a + b }

test "a second new record doesn't have a long sum worked out again for each of its terms" {
  var model = venue_of(10, rooms.for_all(room => {
    var total = constant<Record, Int>(0)
    for hour in 0..100 {
      starting = bookings.count(booking => {
        booking.field(room_of).equals(room.id()).and(booking.field(start).equals(constant(hour)))
      })

      total = total.combine(starting, plus)
    }

    total.at_most(room.field(seats))
  }))

  var changes = List.filled_by(10, n => rooms.put("{n}", Room { seats: 9 }))
  for n in 0..2 {
    changes.push(bookings.put("new {n}", Booking { room: "{n}", start: 1 }))
  }

  // Each room takes 100 additions and a comparison, and each booking 100 filters, perhaps twice.
  expect apply_within(edit model, changes, 10 * 101 + 2 * 2 * 100) == 10 + 2
}

// A condition on record 0 with this many counts, joined by sums, `and` and `or` in any shape.
fn with_counts(edit rng: Rng, size: Int) -> Formula {
  shape = rng.below(4)
  var whole = Formula.is_diagonal(0), total = Number.literal(0)
  for n in 0..size {
    is_joined = Formula.compare(:equal, :coordinate(1, :x), :coordinate(0, :x))
    total = :sum(total, :count(:right, is_joined))
    if n < size - 1 and (shape == 0 or rng.below(4) == 0) { continue }

    // The part doesn't decide the answer, so that a check goes on to the counts after it.
    holds = Formula.compare(
      :less,
      replace(edit total, :literal(0)),
      :sum(:coordinate(0, :y), :literal(999)),
    )
    whole = match (shape, rng.below(2)) {
      (1, _) | (3, 0) => :both(whole, holds)
      else => :either(:negation(whole), holds)
    }
  }

  whole
}

test "an edit compares no more than a few times what its rule does, however many counts it has" (
  seed: u64,
) {
  set_time_limit(120s)
  var rng = random.new(seed), model = Model<Point>.new()
  size = 60
  body = with_counts(edit rng, size)
  model.add_rule("rule", condition(:compare(:less, :count(:left, body), :literal(9))))

  for _ in 0..3 {
    changes = random_changes(edit rng, [1, 2, 3, 4, 5, 6])

    // A record's check has three comparisons at most for each count, and may be made twice.
    _ = apply_within(edit model, changes, words.size * 2 * 3 * size)
  }
}

// Records that an edit takes away have an x below 0, and those that it brings in have one above 99.
fn is_leaving(value: Value) -> Bool { value is :number(n) and -999 < n < -9 }
fn is_arriving(value: Value) -> Bool { value is :number(n) and 99 < n < 999 }

// Has each quantifier first compare its record's x with that of each record that encloses it.
fn witnessed(formula: Formula, bound: Int) -> Formula {
  match formula {
    :for_all(side, body) => :for_all(side, :implies(witness(bound), witnessed(body, bound + 1)))
    :exists(side, body) => :exists(side, :both(witness(bound), witnessed(body, bound + 1)))
    :for_all_pairs(side, body) => {
      both = Formula.both(witness(bound), witness(bound + 1))
      :for_all_pairs(side, :implies(both, witnessed(body, bound + 2)))
    }
    :negation(inner) => :negation(witnessed(inner, bound))
    :both(a, b) => :both(witnessed(a, bound), witnessed(b, bound))
    :either(a, b) => :either(witnessed(a, bound), witnessed(b, bound))
    :implies(a, b) => :implies(witnessed(a, bound), witnessed(b, bound))
    :compare(how, a, b) => :compare(how, count_witnessed(a, bound), count_witnessed(b, bound))
    :adds_to_two(a, b) => :adds_to_two(count_witnessed(a, bound), count_witnessed(b, bound))
    else => formula
  }
}

fn count_witnessed(number: Number, bound: Int) -> Number {
  match number {
    :count(side, body) => :count(side, :both(witness(bound), witnessed(body, bound + 1)))
    :sum(a, b) => :sum(count_witnessed(a, bound), count_witnessed(b, bound))
    else => number
  }
}

fn witness(item: Int) -> Formula {
  var whole = Formula.compare(:less, :literal(0), :literal(1))
  for outer in 0..item {
    whole = :both(whole, :negation(:adds_to_two(:coordinate(item, :x), :coordinate(outer, :x))))
  }

  whole
}

fn exchange(edit model: Model<Point>, changes: [Change<Point>]) {
  tested claim before plan.Operator.apply(_, a, b) {
    not (is_leaving(a) and is_arriving(b)) and not (is_arriving(a) and is_leaving(b))
  }

  _ = model.preview(changes)
  model.apply("exchange", changes)
  model.undo()
}

test "an edit never checks what it brings in against what it takes away" (seed: u64) {
  set_time_limit(120s)
  var rng = random.new(seed), records = List<Change<Point>>(), changes = List<Change<Point>>()
  for side in Side.all {
    source = collection(side)
    for n in 0..rng.below(5) { records.push(source.put("kept {n}", random_point(edit rng))) }

    // An old record and a new one that have the same id are one record, which is replaced.
    (leaving, arriving) = (rng.below(3), rng.below(3))
    offset = rng.below(leaving + 1)
    for n in 0..leaving {
      records.push(source.put("{n}", Point { ..random_point(edit rng), x: -50 - rng.below(2) }))
      changes.push(source.remove("{n}"))
    }

    for n in offset..offset + arriving {
      changes.push(source.put("{n}", Point { ..random_point(edit rng), x: 200 + rng.below(2) }))
    }
  }

  rule = condition(witnessed(random_formula(edit rng, 0, 2 + rng.below(3)), 0))
  var model = watching(rule, records)
  exchange(edit model, changes)
}
