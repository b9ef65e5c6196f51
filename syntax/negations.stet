// Moves a negation on a rule's chain inward, so that the for-alls and joins behind it get clauses.

part of syntax

fn Node.is_compound(self) -> Bool { self is :negation(_) | :conjunction(_) | :implication(..) }

// Whether this condition, or its negation if it isn't `wanted`, has a for-all that could name
// records or a join that could give an index. If it has neither, more clauses would only be slower.
fn Node.is_worth_opening<R: Owned + Copy>(self, wanted: Bool) -> Bool {
  claim result or names_no_records(signed(self, wanted))

  match self {
    :negation(inner) => inner.is_worth_opening(not wanted)
    :conjunction(parts) => parts.any(part => part.is_worth_opening(wanted))
    :implication(guard, rest) => guard.is_worth_opening(not wanted) or rest.is_worth_opening(wanted)
    :for_all(..) => wanted
    else => not wanted and @joined_variables() is not none
  }
}

// This condition, or its negation if it isn't `wanted`, with the negations on its chain moved
// inward as far as that's worth it.
fn Node.moved_inward<R: Owned + Copy>(take self, wanted: Bool) -> Node<R> {
  claim rewords(result, signed(old self, wanted))

  match take self {
    :negation(inner) => inner.moved_inward(not wanted)
    :conjunction(parts) if not wanted and not parts.is_empty() => {
      var guards = parts
      last = guards.remove(guards.size - 1)
      :implication(:conjunction(guards), last.moved_inward(false))
    }
    :implication(guard, rest) if wanted => :implication(guard, rest.moved_inward(true))
    :for_all(binder, rest) if wanted => :for_all(binder, rest.moved_inward(true))
    node if node.is_compound() => node.parts_moved_inward(wanted)
    node => if wanted { node } else { :negation(node) }
  }
}

// The parts that aren't worth opening are kept together. With a clause for each, a long list would
// have thousands, each with a copy of its guards.
fn Node.parts_moved_inward<R: Owned + Copy>(take self, wanted: Bool) -> Node<R> {
  claim rewords(result, signed(old self, wanted))

  var parts = List<Node<R>>(), moved = List<Node<R>>(), left = List<Node<R>>()
  @split_into(wanted, edit parts)
  spec all = parts
  for done, part in take parts {
    invariant every world: World<R> {
      every records: Records {
        (is_any_broken(world, moved, records) or is_any_broken(world, left, records))
          == is_any_broken(world, all[..done], records)
      }
    }

    invariant every chain: Chain {
      if are_rules(all, chain) { are_rules(moved, chain) and are_rules(left, chain) }
    }

    // allow(may-not-terminate): a part can't be split again, so the call goes further in.
    if part.is_worth_opening(true) { moved.push(part.moved_inward(true)) } else { left.push(part) }
  }

  if not left.is_empty() { moved.push(kept_together(left)) }
  :conjunction(moved)
}

// Adds the parts that `and` would put together to say this condition, or its negation.
fn Node.split_into<R: Owned + Copy>(take self, wanted: Bool, edit parts: List<Node<R>>) {
  claim has_gained(parts, old parts, signed(old self, wanted))

  match take self {
    // allow(may-not-terminate): each call gets a part of the condition.
    :negation(inner) => inner.split_into(not wanted, edit parts)
    :conjunction(all) if wanted => {
      spec listed = all
      for done, part in take all {
        invariant has_gained(parts, old parts, :conjunction(listed[..done]))

        part.split_into(true, edit parts)
      }
    }
    :implication(guard, rest) if not wanted => {
      guard.split_into(true, edit parts)
      rest.split_into(false, edit parts)
    }
    node => parts.push(if wanted { node } else { :negation(node) })
  }
}
