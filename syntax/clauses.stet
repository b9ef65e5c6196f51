// Splits a rule into clauses, which are planned and checked separately.

part of syntax

// Splits a rule into clauses, each of which is a chain of for-alls and implications that ends in a
// plain condition. A clause's violations are the records of its chain for which that's false.
internal fn Node.clauses<R: Owned + Copy>(self, chain: [Binder] = []) -> List<Node<R>> {
  proved require is_rule(self, chain)
  claim are_clauses(result, chain)
  claim every world: World<R> {
    world.all_hold(result) == not is_broken_under(world, chain, self)
  }

  match self {
    :conjunction(written) => {
      var clauses = List<Node<R>>()
      parts = gathered(written)
      for done, part in parts {
        invariant every world: World<R> {
          world.all_hold(clauses)
            == every i in 0..done { not is_broken_under(world, chain, parts[i]) }
        }

        // allow(may-not-terminate): no negation that `moved_inward` or `gathered` makes is opened.
        clauses.append(part.clauses(chain))
      }

      clauses
    }

    :implication(guard, rest) => {
      // `map` would copy each clause once for each guard that's in front of it.
      var clauses = List<Node<R>>()
      inner = rest.clauses(chain)
      spec unguarded = inner
      for done, clause in take inner {
        invariant clauses.size == done,
          every i in 0..done {
            clauses[i] is :implication(a, b) and identical(a, guard) and identical(b, unguarded[i])
          }

        clauses.push(:implication(copy guard, clause))
      }

      clauses
    }

    :for_all(binder, rest) => {
      inner = rest.clauses(chain + [binder])
      clauses: List<Node<R>> = inner.map(clause => :for_all(binder, clause))
      proof quantifying(chain, binder, rest, inner, clauses)
      clauses
    }

    // This is the test that leaves shut what `kept_together` makes.
    :negation(inner) if inner.is_compound() and inner.is_worth_opening(false) =>
      (copy inner).moved_inward(false).clauses(chain)

    else => [:implication(:negation(self), :negation(:subject(copy chain)))]
  }
}

// Makes one condition of these parts, which gets one clause and isn't split again. None of them may
// be worth opening.
//
// It puts them behind two negations, which change nothing in what they mean. `Node.parts` never
// looks inside a negation, and `clauses` only does if there's something there that's worth opening.
fn kept_together<R: Owned + Copy>(take parts: List<Node<R>>) -> Node<R> {
  claim rewords(result, :conjunction(old parts))

  whole: Node<R> = if parts.size == 1 { parts.remove(0) } else { :conjunction(parts) }
  :negation(:negation(whole))
}
