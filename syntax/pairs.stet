// Finds the best index for a pair. Its two records are in the order of their ids, so the rule's
// author can't choose which is looked up first by how the for-alls are nested.

part of syntax

// Whether this pair's second record is looked up first. That's whichever has the first join to an
// enclosing record, and the other is then looked up from both of those.
fn starts_from_second<R: Owned + Copy>(first: Binder, second: Binder, body: Node<R>) -> Bool {
  claim if result { first.variable != second.variable }

  :implication(:less(:field(lower, :id), :field(higher, :id)), _) = body else return false
  if lower == higher or (lower, higher) != (first.variable, second.variable) { return false }

  joins = body.conjuncts(false).filter_map(conjunct => conjunct.joined_variables())
  joins.first_where(join => join.has(lower) != join.has(higher))?.has(higher) == true
}

// Gives each pair's starting record the joins that it only has through the other. If b's day has to
// equal both a's day and the room's, then a can be looked up by the room's day too.
internal fn Node.with_implied_joins<R: Owned + Copy>(self) -> Node<R> {
  if self is :conjunction(parts) {
    return :conjunction(parts.map(part => part.with_implied_joins()))
  }

  :for_all(first, :for_all(second, body)) = self else return self
  :implication(is_sorted, rest) = body else return self

  is_swapped = starts_from_second(first, second, body)
  (start, other) = if is_swapped { (second, first) } else { (first, second) }
  shortcuts = find_shortcuts(start.variable, other.variable, body.conjuncts(false))
  if shortcuts.is_empty() { return self }

  // Two of the app's functions may be `==` and yet give different values (see `Scope.operand`). A
  // record for which they do is looked up the long way, which isn't tried until there is one.
  is_odd = Node<R>.negation(:conjunction(shortcuts.map(shortcut => shortcut.premise)))
  has_odd = Node<R>.less(:constant(:number(0)), :count(other, is_odd))
  is_joined = Node<R>.conjunction(shortcuts.map(shortcut => shortcut.join))
  :conjunction([
    :for_all(first, :for_all(second, :implication(is_sorted, :implication(is_joined, rest)))),
    :implication(
      has_odd,
      :for_all(first, :for_all(second, :implication(is_sorted, :implication(is_odd, rest)))),
    ),
  ])
}

// A join that follows from two others, if the field that they share is really one field.
type Shortcut<R: Owned> { join: Node<R>, premise: Node<R> }

fn find_shortcuts<R: Owned + Copy>(
  start: Int,
  other: Int,
  conjuncts: [Node<R>],
) -> List<Shortcut<R>> {
  direct = joins_from(start, conjuncts)
  through = joins_from(other, conjuncts)

  var shortcuts = List<Shortcut<R>>()
  for (shared, enclosing) in through {
    if enclosing.mentions(start) { continue }
    for (same, own) in through {
      if same != shared or not own.mentions(start) { continue }
      if direct.any(join => join.0 == own and join.1 == enclosing) { continue }
      shortcuts.push(Shortcut { join: :equal(own, enclosing), premise: :equal(same, shared) })
    }
  }

  shortcuts
}

// The two sides of each join that this variable is in, with its own side first.
fn joins_from<R: Owned + Copy>(variable: Int, conjuncts: [Node<R>]) -> List<(Node<R>, Node<R>)> {
  var joins = List<(Node<R>, Node<R>)>()
  for conjunct in conjuncts {
    if conjunct.joined_variables() is some(owners) and conjunct is :equal(a, b) {
      if owners[0] == variable { joins.push((a, b)) }
      if owners[1] == variable { joins.push((b, a)) }
    }
  }

  joins
}
