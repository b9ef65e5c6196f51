// Flattens a condition into the conjuncts that a plan sorts into filters, joins and the rest.

part of syntax

// Conditions that all hold exactly when this one is `wanted`. In a clause, the subject or the count
// for the next for-all of the chain always comes last.
internal fn Node.conjuncts<R: Owned + Copy>(self, wanted: Bool) -> List<Node<R>> {
  decreases (weight(self), 0)
  claim terminates
  claim every world: World<R> { world.all_hold(result) == (world.holds(self) == wanted) }
  claim if is_plain(self) { are_plain(result) }
  claim if wanted and is_link(self) { identical(result, [self]) }
  claim if wanted and self is :conjunction(parts) and is_chain(parts) { is_chain(result) }
  claim if not wanted and is_clause(self) {
    is_chain(result) and every variable: Int {
      if ends_naming(self, variable) { result.last() is some(last) and reads(last, variable) }
    }
  }

  match self {
    // allow(deep-input): each call gets a part of the rule, which the app built.
    :negation(inner) => inner.conjuncts(not wanted)
    :conjunction(parts) if wanted => all_conjuncts(parts)
    :implication(guard, rest) if not wanted => guard.conjuncts(true) + rest.conjuncts(false)
    _ if not wanted and @as_pair() is some(pair) and pair.starts_from_second() => {
      conjuncts = pair.body.conjuncts(false)
      inner = some_record_meets(pair.first, conjuncts)
      outer = some_record_meets(pair.second, inner)

      // Some first record breaks the body.
      proof breaking(pair.first, pair.body, conjuncts, inner)

      // Some second record has such a first, and the order of the two for-alls doesn't matter.
      proof breaking(pair.second, :for_all(pair.first, pair.body), inner, outer)
      proof exchanging(pair.first, pair.second, pair.body)
      outer
    }
    :for_all(binder, body) if not wanted => some_record_meets(binder, body.conjuncts(false))
    else => [if wanted { self } else { :negation(self) }]
  }
}

fn all_conjuncts<R: Owned + Copy>(parts: [Node<R>]) -> List<Node<R>> {
  decreases (total_weight(parts), 1)
  claim every world: World<R> { world.all_hold(result) == world.all_hold(parts) }
  claim if are_plain(parts) { are_plain(result) }
  claim if is_chain(parts) { is_chain(result) }

  var conjuncts = List<Node<R>>()
  for done, part in parts {
    invariant if are_plain(parts[..done]) { are_plain(conjuncts) }

    conjuncts.append(part.conjuncts(true))
  }

  conjuncts
}

// What isn't about the quantifier's own record moves out in front of it, where the enclosing
// quantifier can use it as a filter or a join.
fn some_record_meets<R: Owned + Copy>(binder: Binder, conjuncts: [Node<R>]) -> List<Node<R>> {
  claim every world: World<R> { world.all_hold(result) == is_met(world, binder, conjuncts) }
  claim if are_plain(conjuncts) { are_plain(result) }
  claim if is_chain(conjuncts) and conjuncts.last() is some(link) and reads(link, binder.variable) {
    is_chain(result) and every variable: Int {
      if variable != binder.variable and reads(link, variable) {
        result.last() is some(last) and reads(last, variable)
      }
    }
  }

  var inside = List<Node<R>>(), outside = List<Node<R>>()
  for done, conjunct in conjuncts {
    invariant if are_plain(conjuncts[..done]) { are_plain(inside) and are_plain(outside) }

    if conjunct.mentions(binder.variable) { inside.push(conjunct) } else { outside.push(conjunct) }
  }

  spec counted = inside
  is_counted = Node<R>.less(:constant(:number(0)), :count(binder, :conjunction(inside)))
  proof moving_out(binder, conjuncts, counted, outside, is_counted)
  outside.push(is_counted)
  outside
}
