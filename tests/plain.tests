// A complete recheck, written in the plainest way from the README. It uses nothing of the package.

pub type Side = left | right
pub type Axis = x | y
pub data Point { x: Int, y: Int }
pub data Item { side: Side, id: Text, point: Point }

// An Int that stands for a record counts the enclosing quantifiers, from the outermost.
pub type Formula =
  | for_all(Side, Formula)
  | exists(Side, Formula)
  | negation(Formula)
  | both(Formula, Formula)
  | either(Formula, Formula)
  | implies(Formula, Formula)
  | compare(Comparison, Number, Number)
  | same_id(Int, Int)
  | is_diagonal(Int)
  | adds_to_two(Number, Number)
  | for_all_pairs(Side, Formula)
  | unique(Side)
  | unique_per_record(Side)

pub type Comparison = equal | unequal | less | more | at_most | at_least
pub type Number = literal(Int) | coordinate(Int, Axis) | count(Side, Formula) | sum(Number, Number)

// Each list of records that breaks the formula. A list may appear more than once.
pub fn offenders(formula: Formula, world: [Item], chosen: [Item]) -> List<List<Item>> {
  match formula {
    :for_all(side, body) =>
      on(side, world).flat_map(item => offenders(body, world, chosen + [item]))
    :for_all_pairs(side, body) => pairs(side, world).flat_map(((a, b)) => {
      // The pair is named in the same order, whichever way round it broke the rule.
      found = offenders(body, world, chosen + [a, b]) + offenders(body, world, chosen + [b, a])
      found.map(items => chosen + [a, b] + items[chosen.size + 2..])
    })
    :unique(side) => {
      pairs(side, world).filter(((a, b)) => clash(a, b)).map(((a, b)) => chosen + [a, b])
    }
    :unique_per_record(side) => {
      on(side, world).filter(a => on(side, world).any(b => clash(a, b))).map(a => chosen + [a])
    }
    :both(a, b) => offenders(a, world, chosen) + offenders(b, world, chosen)
    :either(a, b) => if holds(a, world, chosen) { [] } else { offenders(b, world, chosen) }
    :implies(a, b) => if holds(a, world, chosen) { offenders(b, world, chosen) } else { [] }
    else => if holds(formula, world, chosen) { [] } else { [copy chosen] }
  }
}

fn holds(formula: Formula, world: [Item], chosen: [Item]) -> Bool {
  match formula {
    :for_all(side, body) => on(side, world).all(item => holds(body, world, chosen + [item]))
    :exists(side, body) => on(side, world).any(item => holds(body, world, chosen + [item]))
    :for_all_pairs(side, body) => pairs(side, world).all(((a, b)) => {
      holds(body, world, chosen + [a, b]) and holds(body, world, chosen + [b, a])
    })
    :unique(side) | :unique_per_record(side) => not pairs(side, world).any(((a, b)) => clash(a, b))
    :negation(inner) => not holds(inner, world, chosen)
    :both(a, b) => holds(a, world, chosen) and holds(b, world, chosen)
    :either(a, b) => holds(a, world, chosen) or holds(b, world, chosen)
    :implies(a, b) => not holds(a, world, chosen) or holds(b, world, chosen)
    :compare(how, a, b) => compares(how, value(a, world, chosen), value(b, world, chosen))
    :same_id(a, b) => chosen[a].id == chosen[b].id
    :is_diagonal(item) => chosen[item].point.x == chosen[item].point.y
    :adds_to_two(a, b) => value(a, world, chosen) + value(b, world, chosen) == 2
  }
}

fn compares(how: Comparison, a: Int, b: Int) -> Bool {
  match how {
    :equal => a == b
    :unequal => a != b
    :less => a < b
    :more => a > b
    :at_most => a <= b
    :at_least => a >= b
  }
}

fn value(number: Number, world: [Item], chosen: [Item]) -> Int {
  match number {
    :literal(n) => n
    :coordinate(item, :x) => chosen[item].point.x
    :coordinate(item, :y) => chosen[item].point.y
    :count(side, body) => on(side, world).count(item => holds(body, world, chosen + [item]))
    :sum(a, b) => value(a, world, chosen) + value(b, world, chosen)
  }
}

fn on(side: Side, world: [Item]) -> List<Item> { world.filter(item => item.side == side) }

fn pairs(side: Side, world: [Item]) -> List<(Item, Item)> {
  on(side, world).flat_map(a => on(side, world).filter(b => a.id < b.id).map(b => (a, b)))
}

// The key of the uniqueness rules is x, but a point whose y is 0 has none.
fn clash(a: Item, b: Item) -> Bool {
  a.id != b.id and a.point.y != 0 and b.point.y != 0 and a.point.x == b.point.x
}
