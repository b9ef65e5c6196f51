import ./collection { Collection }
import ./terms { Condition, constant }

fn itself(number: Int) -> Int { number }
fn unwrap(number: Int) -> read Int? { number }

const lefts = Collection.new("lefts", itself, unwrap)
const rights = Collection.new("rights", itself, unwrap)

// The plan of the rule's first quantifier.
fn first_plan(rule: Condition<Int>) -> Plan<Int> { plan_rule(rule.node)[0].inner[0] }

test "an id that's read twice is one column, and reaches inner plans as one argument" {
  outer = first_plan(lefts.for_all(left => rights.exists(right => {
    left.id().at_least(right.id()).and(left.id().differs_from(right.id()))
  })))

  expect outer.columns == [:id]
  expect outer.subjects == [Subject { collection: "lefts", id: :column(0) }]
  expect outer.inner[0].columns == [:id] and outer.inner[0].subjects is none
  expect outer.inner[0].conditions[0]
    == :negation(:binary(:less, :operand(:argument(0)), :operand(:column(0))))
  expect outer.inner[0].conditions[1]
    == :negation(:binary(:equal, :operand(:argument(0)), :operand(:column(0))))
}

test "the innermost of a chain of for-alls names the records of them all" {
  outer = first_plan(lefts.for_all(left => rights.for_all(right => left.id().equals(right.id()))))
  expect outer.subjects is none
  expect outer.inner[0].subjects == [
    Subject { collection: "lefts", id: :argument(0) },
    Subject { collection: "rights", id: :column(0) },
  ]
}

test "each side of an `and` is a clause of its own" {
  is_small = lefts.for_all(left => left.field(itself).less_than(constant(9)))
  plans = plan_rule(is_small.and(rights.exists(right => right.id().equals(constant("a")))).node)
  expect plans.size == 2 and plans[0].subjects is none and plans[1].subjects == []
}

test "a count that's compared with a constant only answers that comparison" {
  count = lefts.count(left => left.id().equals(constant("a")))
  expect first_plan(count.at_most(constant(3))).question == :more_than(3)
  expect first_plan(count.at_least(constant(3))).question == :fewer_than(3)
  expect first_plan(count.equals(constant(3))).question == :exactly(3)
  expect first_plan(count.equals(count)).question == :how_many
}

test "conditions are sorted into filters, joins and the rest" {
  outer = first_plan(lefts.for_all(left => rights.exists(right => {
    is_positive = right.field(itself).more_than(constant(0))
    is_positive
      .and(left.id().equals(right.id()))
      .and(left.field(itself).less_than(right.field(itself)))
  })))

  inner = outer.inner[0]
  expect inner.joins == [Join { column: 1, argument: 0 }]
  expect inner.filters.size == 1 and inner.conditions.size == 1
}
