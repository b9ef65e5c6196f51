// A complete recheck, written in the plainest way from the README. It uses nothing of the package.

pub type Side = left | right
pub type Axis = x | y

// It has a field of each kind that a rule can read.
pub data Point {
  x: Int,
  y: Int,
  name: Text,
  link: Text?,
  weight: F64,
  tags: List<Text>,
  place: (Text?, Int),
  is_on: Bool,
}

pub data Item { side: Side, id: Text, point: Point }

// An Int that stands for a record counts the enclosing quantifiers, from the outermost.
pub type Formula =
  | for_all(Side, Formula)
  | exists(Side, Formula)
  | negation(Formula)
  | both(Formula, Formula)
  | either(Formula, Formula)
  | implies(Formula, Formula)
  | compare(Comparison, Number, Number)
  | compare_words(Comparison, Word, Word)
  | compare_weights(Comparison, Weight, Weight)
  | same_link(Link, Link)
  | same_key(Key, Int, Int)
  | has_tag(Int, Word)
  | is_diagonal(Int)
  | adds_to_two(Number, Number)
  | for_all_pairs(Side, Formula)
  | unique(Side, Key)
  | unique_per_record(Side, Key)

pub type Comparison = equal | unequal | less | more | at_most | at_least
pub type Number = literal(Int) | coordinate(Int, Axis) | count(Side, Formula) | sum(Number, Number)
pub type Word = literal(Text) | id(Int) | name(Int) | joined(Word, Word)
pub type Weight = literal(F64) | of(Int) | product(Weight, Weight) | quotient(Weight, Weight)
pub type Link = nothing | of(Int) | to(Word)

// `optional_x` is x, but a point whose y is 0 has none.
pub type Key = optional_x | name | link | weight | tags | place | is_on

// Each list of records that breaks the formula. A list may appear more than once.
pub fn offenders(formula: Formula, world: [Item], chosen: [Item]) -> List<List<Item>> {
  match formula {
    :for_all(side, body) =>
      on(side, world).flat_map(item => offenders(body, world, chosen + [item]))
    :for_all_pairs(side, body) => pairs(side, world).flat_map(((a, b)) => {
      // The pair is named in the same order, whichever way round it broke the rule.
      found = offenders(body, world, chosen + [a, b]) + offenders(body, world, chosen + [b, a])
      found.map(items => chosen + [a, b] + items[chosen.size + 2..])
    })
    :unique(side, key) => {
      pairs(side, world).filter(((a, b)) => clash(key, a, b)).map(((a, b)) => chosen + [a, b])
    }
    :unique_per_record(side, key) => {
      on(side, world).filter(a => on(side, world).any(b => clash(key, a, b))).map(a => chosen + [a])
    }
    :both(a, b) => offenders(a, world, chosen) + offenders(b, world, chosen)
    :either(a, b) => if holds(a, world, chosen) { [] } else { offenders(b, world, chosen) }
    :implies(a, b) => if holds(a, world, chosen) { offenders(b, world, chosen) } else { [] }
    :negation(inner) if opposite(inner) is some(moved) => offenders(moved, world, chosen)
    else => if holds(formula, world, chosen) { [] } else { [copy chosen] }
  }
}

// The wording by which the negation of a formula names its records, if it has one.
pub fn opposite(formula: Formula) -> Formula? {
  match formula {
    :exists(side, a) => :for_all(side, :negation(a))
    :negation(a) => a
    :either(a, b) => :both(:negation(a), :negation(b))
    :both(a, b) => :implies(a, :negation(b))
    :implies(a, b) => :both(a, :negation(b))
    else => none
  }
}

fn holds(formula: Formula, world: [Item], chosen: [Item]) -> Bool {
  match formula {
    :for_all(side, body) => on(side, world).all(item => holds(body, world, chosen + [item]))
    :exists(side, body) => on(side, world).any(item => holds(body, world, chosen + [item]))
    :for_all_pairs(side, body) => pairs(side, world).all(((a, b)) => {
      holds(body, world, chosen + [a, b]) and holds(body, world, chosen + [b, a])
    })
    :unique(side, key) | :unique_per_record(side, key) => {
      not pairs(side, world).any(((a, b)) => clash(key, a, b))
    }
    :negation(inner) => not holds(inner, world, chosen)
    :both(a, b) => holds(a, world, chosen) and holds(b, world, chosen)
    :either(a, b) => holds(a, world, chosen) or holds(b, world, chosen)
    :implies(a, b) => not holds(a, world, chosen) or holds(b, world, chosen)
    :compare(how, a, b) => compares(how, value(a, world, chosen), value(b, world, chosen))
    :compare_words(how, a, b) => compares(how, word(a, chosen), word(b, chosen))
    :compare_weights(how, a, b) =>
      compares(how, weight_order(weight(a, chosen), weight(b, chosen)), 0)
    :same_link(a, b) => link(a, chosen) == link(b, chosen)
    :same_key(key, a, b) => has_same(key, chosen[a].point, chosen[b].point)
    :has_tag(item, tag) => chosen[item].point.tags.has(word(tag, chosen))
    :is_diagonal(item) => chosen[item].point.x == chosen[item].point.y
    :adds_to_two(a, b) => value(a, world, chosen) + value(b, world, chosen) == 2
  }
}

fn compares<T: Ordered>(how: Comparison, a: T, b: T) -> Bool {
  match how {
    :equal => a == b
    :unequal => a != b
    :less => a < b
    :more => a > b
    :at_most => a <= b
    :at_least => a >= b
  }
}

fn value(number: Number, world: [Item], chosen: [Item]) -> Int {
  match number {
    :literal(n) => n
    :coordinate(item, :x) => chosen[item].point.x
    :coordinate(item, :y) => chosen[item].point.y
    :count(side, body) => on(side, world).count(item => holds(body, world, chosen + [item]))
    :sum(a, b) => value(a, world, chosen) + value(b, world, chosen)
  }
}

fn word(which: Word, chosen: [Item]) -> Text {
  match which {
    :literal(text) => text
    :id(item) => chosen[item].id
    :name(item) => chosen[item].point.name
    :joined(a, b) => word(a, chosen) + word(b, chosen)
  }
}

fn weight(which: Weight, chosen: [Item]) -> F64 {
  match which {
    :literal(amount) => amount
    :of(item) => chosen[item].point.weight
    :product(a, b) => weight(a, chosen) * weight(b, chosen)
    :quotient(a, b) => weight(a, chosen) / weight(b, chosen)
  }
}

// -1, 0 or 1, as a is less than b, equal to it or more. NaN equals itself and comes last.
fn weight_order(a: F64, b: F64) -> Int {
  if a.is_nan() or b.is_nan() { return Int(a.is_nan()) - Int(b.is_nan()) }
  Int(a > b) - Int(a < b)
}

fn link(which: Link, chosen: [Item]) -> Text? {
  match which {
    :nothing => none
    :of(item) => chosen[item].point.link
    :to(target) => word(target, chosen)
  }
}

fn on(side: Side, world: [Item]) -> List<Item> { world.filter(item => item.side == side) }

fn pairs(side: Side, world: [Item]) -> List<(Item, Item)> {
  on(side, world).flat_map(a => on(side, world).filter(b => a.id < b.id).map(b => (a, b)))
}

fn has_same(key: Key, a: Point, b: Point) -> Bool {
  match key {
    :optional_x => if a.y == 0 { b.y == 0 } else { b.y != 0 and a.x == b.x }
    :name => a.name == b.name
    :link => a.link == b.link
    :weight => weight_order(a.weight, b.weight) == 0
    :tags => a.tags == b.tags
    :place => a.place == b.place
    :is_on => a.is_on == b.is_on
  }
}

fn clash(key: Key, a: Item, b: Item) -> Bool {
  has_none = (key == :optional_x and a.point.y == 0) or (key == :link and a.point.link is none)
  a.id != b.id and not has_none and has_same(key, a.point, b.point)
}
