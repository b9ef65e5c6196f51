// Makes up formulas, and writes them as the package's conditions.

import random { Rng }
import standing { Collection, Condition, Term, Variable, constant }
import ./plain { Axis, Comparison, Formula, Number, Point, Side }

// Both collections hold the same type, so that any variable can be used anywhere.
fn wrap(point: Point) -> Point { point }
fn unwrap(point: Point) -> read Point? { point }

pub fn collection(side: Side) -> Collection<Point, Point> {
  Collection.new(side.name, wrap, unwrap)
}

pub fn pick<T: Copy>(edit rng: Rng, choices: [T]) -> T { choices[rng.below(choices.size)] }

// `bound` is the number of enclosing quantifiers, and `depth` limits what's nested inside.
pub fn random_formula(edit rng: Rng, bound: Int, depth: Int) -> Formula {
  if depth == 0 { return random_comparison(edit rng, bound, 0) }
  side = pick(edit rng, Side.all)
  match rng.below(24) {
    0 => return :unique(side)
    1 => return :unique_per_record(side)
    2 | 3 if bound < 2 =>
      return :for_all_pairs(side, random_formula(edit rng, bound + 2, depth - 1))
    else => {}
  }

  if bound < 3 and rng.below(bound + 2) < 2 {
    body = random_formula(edit rng, bound + 1, depth - 1)
    return if rng.below(3) == 0 { :exists(side, body) } else { :for_all(side, body) }
  }

  if rng.below(4) == 0 { return random_comparison(edit rng, bound, depth) }
  first = random_formula(edit rng, bound, rng.below(depth))
  second = random_formula(edit rng, bound, depth - 1)
  match rng.below(6) {
    0 => :negation(second)
    1 | 2 => :both(first, second)
    3 => :either(first, second)
    else => :implies(first, second)
  }
}

fn random_comparison(edit rng: Rng, bound: Int, depth: Int) -> Formula {
  a = random_number(edit rng, bound, depth)
  b = random_number(edit rng, bound, depth)
  match rng.below(8) {
    0 if bound > 0 => :same_id(rng.below(bound), bound - 1)
    1 if bound > 0 => :is_diagonal(rng.below(bound))
    2 => :adds_to_two(a, b)
    3 | 4 => :compare(:equal, a, b)
    else => :compare(pick(edit rng, Comparison.all), a, b)
  }
}

fn random_number(edit rng: Rng, bound: Int, depth: Int) -> Number {
  match rng.below(8) {
    0..=3 if depth > 0 and bound < 3 => {
      :count(pick(edit rng, Side.all), random_formula(edit rng, bound + 1, depth - 1))
    }
    4 if depth > 0 =>
      :sum(random_number(edit rng, bound, depth - 1), random_number(edit rng, bound, 0))
    0..=5 if bound > 0 => :coordinate(rng.below(bound), pick(edit rng, Axis.all))
    else => :literal(rng.below(3))
  }
}

type Chosen = Variable<Point, Point>

pub fn condition(formula: Formula, chosen: [Chosen]) -> Condition<Point> {
  match formula {
    :for_all(side, body) => collection(side).for_all(item => condition(body, chosen + [item]))
    :exists(side, body) => collection(side).exists(item => condition(body, chosen + [item]))
    :for_all_pairs(side, body) => {
      collection(side).for_all_pairs((a, b) => condition(body, chosen + [a, b]))
    }
    :unique(side) => collection(side).unique(key)
    :unique_per_record(side) => collection(side).unique_per_record(key)
    :negation(inner) => condition(inner, chosen).negated()
    :both(a, b) => condition(a, chosen).and(condition(b, chosen))
    :either(a, b) => condition(a, chosen).or(condition(b, chosen))
    :implies(a, b) => condition(a, chosen).implies(condition(b, chosen))
    :compare(how, a, b) => comparison(how, term(a, chosen), term(b, chosen))
    :same_id(a, b) => chosen[a].id().equals(chosen[b].id())
    :is_diagonal(item) => chosen[item].satisfies(is_diagonal)
    :adds_to_two(a, b) => term(a, chosen).relates_to(term(b, chosen), adds_to_two)
  }
}

fn comparison(how: Comparison, a: Term<Point, Int>, b: Term<Point, Int>) -> Condition<Point> {
  match how {
    :equal => a.equals(b)
    :unequal => a.differs_from(b)
    :less => a.less_than(b)
    :more => a.more_than(b)
    :at_most => a.at_most(b)
    :at_least => a.at_least(b)
  }
}

fn term(number: Number, chosen: [Chosen]) -> Term<Point, Int> {
  match number {
    :literal(n) => constant(n)
    :coordinate(item, axis) => chosen[item].field(coordinate(_, axis))
    :count(side, body) => collection(side).count(item => condition(body, chosen + [item]))
    :sum(a, b) => term(a, chosen).combine(term(b, chosen), add)
  }
}

fn coordinate(point: Point, axis: Axis) -> Int {
  if axis == :x { point.x } else { point.y }
}

fn key(point: Point) -> Int? {
  if point.y == 0 { none } else { point.x }
}

fn is_diagonal(point: Point) -> Bool { point.x == point.y }
fn adds_to_two(a: Int, b: Int) -> Bool { a + b == 2 }
fn add(a: Int, b: Int) -> Int { a + b }
