import ./collection { Collection }
import ./plan { plan_rule }
import ./records { Change }
import ./terms { Condition }

fn itself(number: Int) -> Int { number }
fn unwrap(number: Int) -> read Int? { number }

const lefts = Collection.new("lefts", itself, unwrap)
const rights = Collection.new("rights", itself, unwrap)

// A rule of one clause, with the records that it's about.
type Rig { plan: Plan<Int>, store: Store<Int>, root: Evaluation<Int> }

fn Rig.new(rule: Condition<Int>) -> Rig {
  plan = plan_rule(rule.node)[0]
  store = Store<Int>.new()
  var work = Work {}
  root = Evaluation<Int>.start(plan, store, [], edit work)
  Rig { plan, store, root }
}

// Returns the violations that came or went.
fn Rig.apply(edit self, changes: [Change<Int>]) -> List<Text> {
  var work = Work {}
  before: ProofOnly<Store<Int>> = proof_only(@store)
  touched = @store.apply(changes).keys()
  @root.update(@plan, before, @store, touched, edit work)
  work.violations.filter((_, n) => n != 0).map((records, n) => "{records[0]} {n}").sorted()
}

fn Evaluation.held(self) -> Int {
  own = @rows.by_id.size() + @tallies.by_id.size() + @branches.size + @unread.size
  own + @groups.by_id.size() + @inner.sum(inner => inner.held())
}

fn has_match() -> Condition<Int> {
  lefts.for_all(left => rights.exists(right => right.field(itself).equals(left.field(itself))))
}

test "a change to an inner record reaches the outer ones that depend on it" {
  var rig = Rig.new(has_match())
  expect rig.apply([lefts.put("a", 1), lefts.put("b", 2)]) == ["lefts/a 1", "lefts/b 1"]
  expect rig.apply([rights.put("x", 1)]) == ["lefts/a -1"]
  expect rig.apply([rights.put("x", 2)]) == ["lefts/a 1", "lefts/b -1"]
  expect rig.apply([lefts.put("a", 3)]) == []
  expect rig.apply([lefts.remove("a"), rights.remove("x")]) == ["lefts/a -1", "lefts/b 1"]
}

test "records that ask the same question share a tally" {
  var rig = Rig.new(has_match())
  _ = rig.apply([lefts.put("a", 1), lefts.put("b", 1), lefts.put("c", 2)])
  expect rig.root.inner[0].inner[0].tallies.by_id.size() == 2
}

type Name = a | b | c
type Small = Int where 0 <= it <= 2

test "nothing is left behind by records that have gone" (steps: List<(Bool, Name, Small)>) {
  var rig = Rig.new(has_match())
  when_empty = rig.root.held()
  for (is_left, name, value) in steps {
    _ = rig.apply([
      if is_left { lefts.put(name.name, value) } else { rights.put(name.name, value) },
    ])
  }

  for name in Name.all {
    _ = rig.apply([lefts.remove(name.name), rights.remove(name.name)])
  }

  expect rig.root.held() == when_empty
}

test "a there-exists with no join takes memory for each record, and not for each pair" {
  var rig = Rig.new(lefts.for_all(left => {
    rights.exists(right => right.field(itself).at_least(left.field(itself)))
  }))

  for n in 0..100 { _ = rig.apply([lefts.put("{n}", n), rights.put("{n}", n)]) }
  expect rig.root.held() < 500
}
