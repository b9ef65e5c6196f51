// Two wordings that mean the same should find the same, and take the same work.

import random { Rng }
import standing { Model }
import ./formulas {
  collection, condition, pick, random_formula, random_number, random_point, with_negations, words,
}
import ./models { watching }
import ./plain { Formula, Key, Point, Side, opposite }
import ./steps { random_changes }

// The formula with the negations on its chain moved inward by hand.
fn reworded(formula: Formula) -> Formula {
  match formula {
    :for_all(side, body) => :for_all(side, reworded(body))
    :for_all_pairs(side, body) => :for_all_pairs(side, reworded(body))
    :both(a, b) => :both(reworded(a), reworded(b))
    :either(a, b) => :either(a, reworded(b))
    :implies(a, b) => :implies(a, reworded(b))
    :negation(inner) if opposite(inner) is some(moved) => reworded(moved)
    else => formula
  }
}

test "a negated rule has the violations of its other wording, after any edits" (seed: u64) {
  set_time_limit(120s)
  var rng = random.new(seed)
  formula = with_negations(edit rng, random_formula(edit rng, 0, 2 + rng.below(4)))
  var written = watching(condition(formula))
  var moved = watching(condition(reworded(formula)))
  for _ in 0..20 {
    changes = random_changes(edit rng)
    written.apply("edit", changes)
    moved.apply("edit", changes)
    expect written.violations() == moved.violations()
  }
}

test "\"there is no such record\" takes the checks of \"for all records, it isn't such\"" (
  seed: u64,
) {
  set_time_limit(120s)
  var rng = random.new(seed)
  bound = rng.below(2)
  side = pick(edit rng, Side.all)
  is_such = with_negations(edit rng, random_formula(edit rng, bound + 1, 1 + rng.below(3)))
  var none_is = Formula.negation(:exists(side, is_such))
  var each_is_not = Formula.for_all(side, :negation(is_such))
  if bound > 0 {
    guard = random_formula(edit rng, bound, 1)
    none_is = :for_all(:left, :implies(guard, none_is))
    each_is_not = :for_all(:left, :implies(guard, each_is_not))
  }

  var first = watching(condition(none_is))
  var second = watching(condition(each_is_not))
  for _ in 0..20 {
    changes = random_changes(edit rng)
    expect first.apply("edit", changes) == second.apply("edit", changes)
  }
}

type ListWording = is_none_of | is_not_any_of

// A list of the values that a field, a sum or a count mustn't have.
fn random_list(edit rng: Rng, bound: Int, wording: ListWording) -> Formula {
  term = random_number(edit rng, bound, 1)
  least = rng.below(3)
  var is_none = Formula.compare(:unequal, term, :literal(least))
  var is_any = Formula.compare(:equal, term, :literal(least))
  for n in least + 1..least + 5 {
    is_none = :both(is_none, :compare(:unequal, term, :literal(n)))
    is_any = :either(is_any, :compare(:equal, term, :literal(n)))
  }

  if wording == :is_none_of { is_none } else { :negation(is_any) }
}

// Puts a list in place of some part of the formula, or beside it.
fn with_list(edit rng: Rng, formula: Formula, bound: Int, wording: ListWording) -> Formula {
  is_first = rng.below(2) == 0
  match formula {
    _ if rng.below(8) == 0 => :both(formula, random_list(edit rng, bound, wording))
    :for_all(side, body) => :for_all(side, with_list(edit rng, body, bound + 1, wording))
    :exists(side, body) => :exists(side, with_list(edit rng, body, bound + 1, wording))
    :for_all_pairs(side, body) =>
      :for_all_pairs(side, with_list(edit rng, body, bound + 2, wording))
    :compare(how, :count(side, body), limit) =>
      :compare(how, :count(side, with_list(edit rng, body, bound + 1, wording)), limit)
    :negation(inner) => :negation(with_list(edit rng, inner, bound, wording))
    :both(a, b) if is_first => :both(with_list(edit rng, a, bound, wording), b)
    :both(a, b) => :both(a, with_list(edit rng, b, bound, wording))
    :either(a, b) if is_first => :either(with_list(edit rng, a, bound, wording), b)
    :either(a, b) => :either(a, with_list(edit rng, b, bound, wording))
    :implies(a, b) if is_first => :implies(with_list(edit rng, a, bound, wording), b)
    :implies(a, b) => :implies(a, with_list(edit rng, b, bound, wording))
    else => random_list(edit rng, bound, wording)
  }
}

fn random_rule_with_list(seed: u64, wording: ListWording) -> Formula {
  var rng = random.new(seed)
  var formula = random_formula(edit rng, 0, 2 + rng.below(3))
  if rng.below(2) == 0 { formula = with_negations(edit rng, formula) }
  with_list(edit rng, formula, 0, wording)
}

test "a list of forbidden values takes the same checks in either wording, anywhere" (seed: u64) {
  set_time_limit(120s)
  var rng = random.new(seed)
  var first = watching(condition(random_rule_with_list(seed, :is_none_of)))
  var second = watching(condition(random_rule_with_list(seed, :is_not_any_of)))
  for _ in 0..20 {
    changes = random_changes(edit rng, [1, 2, 3])
    expect first.apply("edit", changes) == second.apply("edit", changes)
  }
}

// Says that a pair, which is records 1 and 2, has the keys of record 0. For each key, any two of
// the three equalities will do, in any order and either way round.
fn random_sharing(edit rng: Rng, keys: [Key]) -> Formula {
  var equalities = List<Formula>()
  for key in keys {
    var records = [0, 1, 2]
    rng.shuffle(edit records)
    for end in records[1..] {
      (a, b) = if rng.below(2) == 0 { (records[0], end) } else { (end, records[0]) }
      equalities.push(:same_key(key, a, b))
    }
  }

  rng.shuffle(edit equalities)
  var whole = equalities[0]
  for equality in equalities[1..] { whole = :both(whole, equality) }
  whole
}

type Placing = on_the_chain | negated | in_a_guard | counted

fn about_pairs(are_alike: Formula, placing: Placing) -> Formula {
  differ = Formula.compare(:unequal, :coordinate(1, :y), :coordinate(2, :y))
  holds = Formula.for_all_pairs(:right, :implies(are_alike, differ))
  match placing {
    :on_the_chain => :for_all(:left, holds)
    :negated => :for_all(:left, :negation(holds))
    :in_a_guard => :for_all(:left, :implies(holds, :is_diagonal(0)))
    :counted => :compare(:less, :count(:left, holds), :literal(2))
  }
}

test "a pair takes the same checks, whichever of its records each equality names" (seed: u64) {
  set_time_limit(120s)
  var rng = random.new(seed), keys = copy Key.all[..]
  rng.shuffle(edit keys)
  keys.truncate(2 + rng.below(2))
  placing = pick(edit rng, Placing.all)

  // Both begin alike. Off the chain, checking stops at the first way round that breaks the rule, so
  // it matters which of the pair is looked up first.
  lead = Formula.same_key(keys[0], 1 + rng.below(2), 0)
  var direct = lead
  for key in keys {
    direct = :both(direct, :both(:same_key(key, 1, 0), :same_key(key, 2, 0)))
  }

  var first = watching(condition(about_pairs(:both(lead, random_sharing(edit rng, keys)), placing)))
  var second = watching(condition(about_pairs(direct, placing)))

  // The records have much in common, or they'd seldom share three keys.
  sample = random_point(edit rng)
  for _ in 0..30 {
    other = random_point(edit rng)
    point = pick(edit rng, [
      other,
      Point { ..sample, x: other.x, y: other.y, name: other.name },
      Point { ..sample, link: other.link, weight: other.weight },
      Point { ..sample, tags: other.tags, place: other.place, is_on: other.is_on },
    ])

    change = collection(pick(edit rng, Side.all)).put(pick(edit rng, words), point)
    expect first.apply("edit", [change]) == second.apply("edit", [change])
  }
}

fn x(point: Point) -> Int { point.x }
fn y(point: Point) -> Int { point.y }
fn is_on(point: Point) -> Bool { point.is_on }

// With 0.0 it's x, and with -0.0 it's y, though the two stored functions are `==`.
fn x_or_y(point: Point, zero: F64) -> Int {
  if 1.0 / zero > 0.0 { point.x } else { point.y }
}

// Forbids a pair in which one field of b is a's x, and another is the enclosing record's.
fn linked(
  take one: fn(Point) -> Int,
  take other: fn(Point) -> Int,
  is_negated: Bool,
) -> Model<Point> {
  watching(collection(:left).for_all(outer => {
    holds = collection(:right).for_all_pairs((a, b) => {
      a.field(is_on)
        .equals(outer.field(is_on))
        .and(b.field(one).equals(a.field(x)))
        .and(b.field(other).equals(outer.field(x)))
        .negated()
    })

    if is_negated { holds.negated() } else { holds }
  }))
}

test "two functions that are equal but give different values don't pass for one field" (
  seed: u64,
  is_negated: Bool,
) {
  var rng = random.new(seed)
  var alike = linked(x_or_y(_, 0.0), x_or_y(_, -0.0), is_negated)
  var apart = linked(x, y, is_negated)
  for _ in 0..20 {
    changes = random_changes(edit rng, [1, 2, 3])
    alike.apply("edit", changes)
    apart.apply("edit", changes)
    expect alike.violations() == apart.violations()
  }
}
