fn is_below(variable: Int, limit: Int) -> Node<Int> {
  :less(:field(variable, :id), :constant(:number(limit)))
}

test "parts that are kept together aren't split again, as those of an `and` are" {
  // They read different records, so they aren't gathered as a list.
  parts: List<Node<Int>> = [is_below(1, 5), is_below(2, 7)]
  apart = Node<Int>.conjunction(parts)
  expect apart.parts().size == 2 and apart.clauses().size == 2

  together = kept_together(each(parts, [apart]))
  expect together.parts().size == 1 and together.clauses().size == 1
}
