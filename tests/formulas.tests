// Makes up formulas, and writes them as the package's conditions.

import random { Rng }
import standing { Collection, Condition, Scalar, Sortable, Term, Variable, constant }
import ./plain { Axis, Comparison, Formula, Key, Link, Number, Point, Side, Weight, Word }

// Both collections hold the same type, so that any variable can be used anywhere.
fn wrap(point: Point) -> Point { point }
fn unwrap(point: Point) -> read Point? { point }

pub fn collection(side: Side) -> Collection<Point, Point> {
  Collection.new(side.name, wrap, unwrap)
}

pub fn pick<T: Copy>(edit rng: Rng, choices: [T]) -> T { choices[rng.below(choices.size)] }

// There are few of each value, so records often meet. Ids and texts are drawn from the same words.
pub const words: List<Text> = ["", "a", "aa", "é"]
const weights: List<F64> = [0.0, -0.0, -1.5, 2.0, -F64.infinity(), 0.0 / 0.0]

pub fn random_point(edit rng: Rng) -> Point {
  Point {
    x: rng.below(3),
    y: rng.below(3),
    name: pick(edit rng, words),
    link: if rng.below(3) == 0 { none } else { pick(edit rng, words) },
    weight: pick(edit rng, weights),
    tags: List.filled_by(rng.below(3), _ => pick(edit rng, words[..2])),
    place: (if rng.below(2) == 0 { none } else { "" }, rng.below(2)),
    is_on: rng.below(2) == 0,
  }
}

// `bound` is the number of enclosing quantifiers, and `depth` limits what's nested inside.
pub fn random_formula(edit rng: Rng, bound: Int, depth: Int) -> Formula {
  if depth == 0 { return random_comparison(edit rng, bound, 0) }
  side = pick(edit rng, Side.all)
  match rng.below(24) {
    0 => return :unique(side, pick(edit rng, Key.all))
    1 => return :unique_per_record(side, pick(edit rng, Key.all))
    2 | 3 if bound < 2 =>
      return :for_all_pairs(side, random_formula(edit rng, bound + 2, depth - 1))
    else => {}
  }

  if bound < 3 and rng.below(bound + 2) < 2 {
    body = random_formula(edit rng, bound + 1, depth - 1)
    if bound > 0 and rng.below(2) == 0 {
      join = random_join(edit rng, rng.below(bound), bound)
      if rng.below(2) == 0 { return :exists(side, :both(join, body)) }
      return :for_all(side, :implies(join, body))
    }

    return if rng.below(3) == 0 { :exists(side, body) } else { :for_all(side, body) }
  }

  if rng.below(4) == 0 { return random_comparison(edit rng, bound, depth) }
  first = random_formula(edit rng, bound, rng.below(depth))
  second = random_formula(edit rng, bound, depth - 1)
  match rng.below(6) {
    0 => :negation(second)
    1 | 2 => :both(first, second)
    3 => :either(first, second)
    else => :implies(first, second)
  }
}

// Negates parts of a formula at random, and turns half of its for-alls into "there is none that
// isn't".
pub fn with_negations(edit rng: Rng, formula: Formula) -> Formula {
  changed: Formula = match formula {
    :for_all(side, body) if rng.below(2) == 0 =>
      :negation(:exists(side, :negation(with_negations(edit rng, body))))
    :for_all(side, body) => :for_all(side, with_negations(edit rng, body))
    :exists(side, body) => :exists(side, with_negations(edit rng, body))
    :for_all_pairs(side, body) => :for_all_pairs(side, with_negations(edit rng, body))
    :negation(inner) => :negation(with_negations(edit rng, inner))
    :both(a, b) => :both(with_negations(edit rng, a), with_negations(edit rng, b))
    :either(a, b) => :either(with_negations(edit rng, a), with_negations(edit rng, b))
    :implies(a, b) => :implies(with_negations(edit rng, a), with_negations(edit rng, b))
    else => formula
  }

  match rng.below(6) {
    0 | 1 => :negation(changed)
    2 => :negation(:negation(changed))
    else => changed
  }
}

// An equality between two records, which the package looks up by an index.
fn random_join(edit rng: Rng, outer: Int, inner: Int) -> Formula {
  (a, b) = if rng.below(2) == 0 { (outer, inner) } else { (inner, outer) }
  match rng.below(8) {
    0 | 1 => :compare_words(:equal, :id(a), :name(b))
    2 => :compare_words(:equal, :id(a), :id(b))
    3 => :same_link(:to(:id(a)), :of(b))
    4 => :compare(:equal, :coordinate(a, :x), :coordinate(b, pick(edit rng, Axis.all)))
    else => :same_key(pick(edit rng, Key.all), a, b)
  }
}

fn random_comparison(edit rng: Rng, bound: Int, depth: Int) -> Formula {
  a = random_number(edit rng, bound, depth)
  b = random_number(edit rng, bound, depth)
  how = pick(edit rng, Comparison.all)
  match rng.below(14) {
    0 | 8 if bound > 0 => random_join(edit rng, rng.below(bound), bound - 1)
    1 if bound > 0 => :is_diagonal(rng.below(bound))
    2 => :adds_to_two(a, b)
    3 | 4 => :compare(:equal, a, b)
    9 => :compare_words(how, random_word(edit rng, bound), random_word(edit rng, bound))
    10 => :compare_weights(how, random_weight(edit rng, bound), random_weight(edit rng, bound))
    11 => :same_link(random_link(edit rng, bound), random_link(edit rng, bound))
    12 if bound > 0 => :has_tag(rng.below(bound), random_word(edit rng, bound))
    else => :compare(how, a, b)
  }
}

pub fn random_number(edit rng: Rng, bound: Int, depth: Int) -> Number {
  match rng.below(8) {
    0..=3 if depth > 0 and bound < 3 => {
      :count(pick(edit rng, Side.all), random_formula(edit rng, bound + 1, depth - 1))
    }
    4 if depth > 0 =>
      :sum(random_number(edit rng, bound, depth - 1), random_number(edit rng, bound, 0))
    0..=5 if bound > 0 => :coordinate(rng.below(bound), pick(edit rng, Axis.all))
    else => :literal(rng.below(3))
  }
}

fn random_word(edit rng: Rng, bound: Int) -> Word {
  match rng.below(6) {
    0 | 1 if bound > 0 => :id(rng.below(bound))
    2 | 3 if bound > 0 => :name(rng.below(bound))
    4 => :joined(random_word(edit rng, bound), :literal(pick(edit rng, words)))
    else => :literal(pick(edit rng, words))
  }
}

fn random_weight(edit rng: Rng, bound: Int) -> Weight {
  match rng.below(7) {
    0..=3 if bound > 0 => :of(rng.below(bound))
    4 => :product(random_weight(edit rng, bound), :literal(pick(edit rng, weights)))
    5 => :quotient(:literal(pick(edit rng, weights)), random_weight(edit rng, bound))
    else => :literal(pick(edit rng, weights))
  }
}

fn random_link(edit rng: Rng, bound: Int) -> Link {
  match rng.below(4) {
    0 | 1 if bound > 0 => :of(rng.below(bound))
    2 => :to(random_word(edit rng, bound))
    else => :nothing
  }
}

type Chosen = Variable<Point, Point>

pub fn condition(formula: Formula, chosen: [Chosen] = []) -> Condition<Point> {
  match formula {
    :for_all(side, body) => collection(side).for_all(item => condition(body, chosen + [item]))
    :exists(side, body) => collection(side).exists(item => condition(body, chosen + [item]))
    :for_all_pairs(side, body) => {
      collection(side).for_all_pairs((a, b) => condition(body, chosen + [a, b]))
    }
    :unique(side, key) => about_key(key, :unique(side))
    :unique_per_record(side, key) => about_key(key, :unique_per_record(side))
    :negation(inner) => condition(inner, chosen).negated()
    :both(a, b) => condition(a, chosen).and(condition(b, chosen))
    :either(a, b) => condition(a, chosen).or(condition(b, chosen))
    :implies(a, b) => condition(a, chosen).implies(condition(b, chosen))
    :compare(how, a, b) => comparison(how, term(a, chosen), term(b, chosen))
    :compare_words(how, a, b) => comparison(how, word_term(a, chosen), word_term(b, chosen))
    :compare_weights(how, a, b) => comparison(how, weight_term(a, chosen), weight_term(b, chosen))
    :same_link(a, b) => link_term(a, chosen).equals(link_term(b, chosen))
    :same_key(key, a, b) => about_key(key, :same(chosen[a], chosen[b]))
    :has_tag(item, tag) => chosen[item].field(tags).relates_to(word_term(tag, chosen), has_tag)
    :is_diagonal(item) => chosen[item].satisfies(is_diagonal)
    :adds_to_two(a, b) => term(a, chosen).relates_to(term(b, chosen), adds_to_two)
  }
}

type KeyUse = unique(Side) | unique_per_record(Side) | same(Chosen, Chosen)

fn about_key(key: Key, how: KeyUse) -> Condition<Point> {
  match key {
    :optional_x => about_field(optional_x, how)
    :name => about_field(name, how)
    :link => about_field(link, how)
    :weight => about_field(weight, how)
    :tags => about_field(tags, how)
    :place => about_field(place, how)
    :is_on => about_field(is_on, how)
  }
}

fn about_field<V: Scalar>(take get: fn(Point) -> V, how: KeyUse) -> Condition<Point> {
  match how {
    :unique(side) => collection(side).unique(get)
    :unique_per_record(side) => collection(side).unique_per_record(get)
    :same(a, b) => a.field(get).equals(b.field(get))
  }
}

fn comparison<V: Sortable>(
  how: Comparison,
  a: Term<Point, V>,
  b: Term<Point, V>,
) -> Condition<Point> {
  match how {
    :equal => a.equals(b)
    :unequal => a.differs_from(b)
    :less => a.less_than(b)
    :more => a.more_than(b)
    :at_most => a.at_most(b)
    :at_least => a.at_least(b)
  }
}

fn term(number: Number, chosen: [Chosen]) -> Term<Point, Int> {
  match number {
    :literal(n) => constant(n)
    :coordinate(item, axis) => chosen[item].field(coordinate(_, axis))
    :count(side, body) => collection(side).count(item => condition(body, chosen + [item]))
    :sum(a, b) => term(a, chosen).combine(term(b, chosen), add)
  }
}

fn word_term(word: Word, chosen: [Chosen]) -> Term<Point, Text> {
  match word {
    :literal(text) => constant(text)
    :id(item) => chosen[item].id()
    :name(item) => chosen[item].field(name)
    :joined(a, b) => word_term(a, chosen).combine(word_term(b, chosen), join)
  }
}

fn weight_term(which: Weight, chosen: [Chosen]) -> Term<Point, F64> {
  match which {
    :literal(amount) => constant(amount)
    :of(item) => chosen[item].field(weight)
    :product(a, b) => weight_term(a, chosen).combine(weight_term(b, chosen), multiply)
    :quotient(a, b) => weight_term(a, chosen).combine(weight_term(b, chosen), divide)
  }
}

fn link_term(which: Link, chosen: [Chosen]) -> Term<Point, Text?> {
  match which {
    :nothing => constant<Point, Text?>(none)
    :of(item) => chosen[item].field(link)
    :to(word) => word_term(word, chosen).optional()
  }
}

fn coordinate(point: Point, axis: Axis) -> Int {
  if axis == :x { point.x } else { point.y }
}

fn optional_x(point: Point) -> Int? {
  if point.y == 0 { none } else { point.x }
}

fn name(point: Point) -> Text { point.name }
fn link(point: Point) -> Text? { point.link }
fn weight(point: Point) -> F64 { point.weight }
fn tags(point: Point) -> List<Text> { point.tags }
fn place(point: Point) -> (Text?, Int) { point.place }
fn is_on(point: Point) -> Bool { point.is_on }

fn has_tag(all: List<Text>, tag: Text) -> Bool { all.has(tag) }
fn join(a: Text, b: Text) -> Text { a + b }
fn multiply(a: F64, b: F64) -> F64 { a * b }
fn divide(a: F64, b: F64) -> F64 { a / b }
fn is_diagonal(point: Point) -> Bool { point.x == point.y }
fn adds_to_two(a: Int, b: Int) -> Bool { a + b == 2 }
fn add(a: Int, b: Int) -> Int { a + b }
