fn wrap(number: Int) -> Int { number }
fn unwrap(number: Int) -> read Int? { number }

const numbers = Collection.new("numbers", wrap, unwrap)

fn binder(variable: Int) -> Binder { Binder { variable, collection: "numbers" } }

test "nested quantifiers get variables of their own" {
  rule = numbers.for_all(a => numbers.for_all(b => a.id().less_than(b.id())))
  body: Node<Int> = :less(:field(2, :id), :field(1, :id))
  expect rule.node == :for_all(binder(2), :for_all(binder(1), body))
}

test "a term that was built outside a quantifier doesn't capture its variable" {
  rule = numbers.for_all(a => {
    lower = numbers.count(b => b.id().less_than(a.id()))
    numbers.for_all(c => c.field(wrap).less_than(lower))
  })

  :for_all(outer, :for_all(middle, :less(_, :count(inner, body)))) =
    rule.node else panic("the rule keeps its shape")
  expect [outer, middle, inner] == [binder(3), binder(2), binder(1)]
  expect body == :less(:field(1, :id), :field(3, :id))
}
