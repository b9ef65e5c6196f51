// Builds a for-all, and splits it if that gives its parts better indexes.

part of syntax

// An index serves a whole quantifier, so if the body's parts have joins of their own, this makes a
// for-all of each. The same records break them.
internal fn quantify<R: Owned + Copy>(binder: Binder, take body: Node<R>) -> Node<R> {
  parts = body.parts()
  shared_joins = body.join_count()
  if parts.all(part => part.join_count() <= shared_joins) { return :for_all(binder, body) }
  :conjunction(parts.map(part => :for_all(binder, part)))
}

// The conditions that `and` has put together, each with the guards that are in front of it. A list
// counts as one.
fn Node.parts<R: Owned + Copy>(self) -> List<Node<R>> {
  match self {
    // allow(may-not-terminate): what `gathered` puts together isn't split again.
    :conjunction(parts) => gathered(parts).flat_map(part => part.parts())
    :implication(guard, rest) => rest.parts().map(part => :implication(guard, part))
    else => [self]
  }
}

// How many equalities between records have to hold for this to be broken.
fn Node.join_count<R: Owned + Copy>(self) -> Int {
  match self {
    :for_all(_, body) => body.join_count()
    :implication(guard, rest) => count_joins(guard.conjuncts(true)) + rest.join_count()
    else => count_joins(@conjuncts(false))
  }
}

fn count_joins<R: Owned + Copy>(conjuncts: [Node<R>]) -> Int {
  conjuncts.count(conjunct => conjunct.joined_variables() is not none)
}
