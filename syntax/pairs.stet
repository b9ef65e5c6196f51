// Finds the best index for a pair. Its two records are in the order of their ids, so the rule's
// author can't choose which is looked up first by how the for-alls are nested.

part of syntax

// Two nested for-alls, whose `body` says "if the first id is below the second, then `condition`".
// `if_sorted` makes that shape, and `as_pair` finds it again, even if an app wrote it by hand.
type Pair<R: Owned> { first: Binder, second: Binder, body: read Node<R>, condition: read Node<R> }

// The body of a pair with these variables.
internal fn if_sorted<R: Owned + Copy>(
  first: Int,
  second: Int,
  take condition: Node<R>,
) -> Node<R> {
  :implication(:less(:field(first, :id), :field(second, :id)), condition)
}

fn Node.as_pair<R: Owned + Copy>(self) -> Pair<R>? {
  claim if result is some(pair) {
    pair.first.variable != pair.second.variable
      and identical(self, :for_all(pair.first, :for_all(pair.second, pair.body)))
  }

  :for_all(first, :for_all(second, body)) = self else return none
  :implication(:less(:field(lower, :id), :field(higher, :id)), condition) = body else return none
  if lower == higher or (lower, higher) != (first.variable, second.variable) { return none }
  Pair { first, second, body, condition }
}

// The same rule, but only for the pairs that meet this guard.
fn Pair.only_if<R: Owned + Copy>(self, take guard: Node<R>) -> Node<R> {
  body = if_sorted(@first.variable, @second.variable, :implication(guard, @condition))
  :for_all(@first, :for_all(@second, body))
}

// Whether the second record is looked up first. That's whichever has the first join to an enclosing
// record, and the other is then looked up from both of those.
fn Pair.starts_from_second<R: Owned + Copy>(self) -> Bool {
  decreases (weight(@body), 1)

  (first, second) = (@first.variable, @second.variable)
  joins = @body.conjuncts(false).filter_map(conjunct => conjunct.joined_variables())
  joins.first_where(join => join.has(first) != join.has(second))?.has(second) == true
}

// Gives each pair's starting record the joins that it only has through the other. If b's day has to
// equal both a's day and the room's, then a can be looked up by the room's day too.
internal fn Node.with_implied_joins<R: Owned + Copy>(self) -> Node<R> {
  if self is :conjunction(parts) {
    return :conjunction(parts.map(part => part.with_implied_joins()))
  }

  pair = @as_pair() else return self
  (start, other) = if pair.starts_from_second() {
    (pair.second, pair.first)
  } else {
    (pair.first, pair.second)
  }

  shortcuts = find_shortcuts(start.variable, other.variable, pair.body.conjuncts(false))
  if shortcuts.is_empty() { return self }

  // Two of the app's functions may be `==` and yet give different values (see `Scope.operand`). A
  // record for which they do is looked up the long way, which isn't tried until there is one.
  is_odd = Node<R>.negation(:conjunction(shortcuts.map(shortcut => shortcut.premise)))
  has_odd = Node<R>.less(:constant(:number(0)), :count(other, is_odd))
  is_joined = Node<R>.conjunction(shortcuts.map(shortcut => shortcut.join))
  :conjunction([pair.only_if(is_joined), :implication(has_odd, pair.only_if(is_odd))])
}

// A join that follows from two others, if the field that they share is really one field.
type Shortcut<R: Owned> { join: Node<R>, premise: Node<R> }

fn find_shortcuts<R: Owned + Copy>(
  start: Int,
  other: Int,
  conjuncts: [Node<R>],
) -> List<Shortcut<R>> {
  direct = joins_from(start, conjuncts)
  through = joins_from(other, conjuncts)

  var shortcuts = List<Shortcut<R>>()
  for (shared, enclosing) in through {
    if enclosing.mentions(start) { continue }
    for (same, own) in through {
      if same != shared or not own.mentions(start) { continue }
      if direct.any(join => join.0 == own and join.1 == enclosing) { continue }
      shortcuts.push(Shortcut { join: :equal(own, enclosing), premise: :equal(same, shared) })
    }
  }

  shortcuts
}

// The two sides of each join that this variable is in, with its own side first.
fn joins_from<R: Owned + Copy>(variable: Int, conjuncts: [Node<R>]) -> List<(Node<R>, Node<R>)> {
  var joins = List<(Node<R>, Node<R>)>()
  for conjunct in conjuncts {
    if conjunct.joined_variables() is some(owners) and conjunct is :equal(a, b) {
      if owners[0] == variable { joins.push((a, b)) }
      if owners[1] == variable { joins.push((b, a)) }
    }
  }

  joins
}
