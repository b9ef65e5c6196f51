// The proof that moving a negation inward keeps a rule's violations, and two laws about those that
// don't depend on how it's moved.

part of syntax

// An `every` over a bare List leaves out the longest, and one over these doesn't.
spec data Records { ids: List<RecordId> }
spec data Chain { binders: List<Binder> }

spec fn signed<R: Owned + Copy>(node: Node<R>, wanted: Bool) -> Node<R> {
  if wanted { node } else { :negation(node) }
}

// Whether it's one violation when it's false, and that has no records.
spec fn names_no_records<R: Owned + Copy>(node: Node<R>) -> Bool {
  every world: World<R> {
    every records: Records {
      world.is_broken_by(node, records.ids) == (records.ids.is_empty() and not world.holds(node))
    }
  }
}

// Whether the same records break the two, and the new one may stand wherever the original may.
spec fn rewords<R: Owned + Copy>(node: Node<R>, original: Node<R>) -> Bool {
  (every world: World<R> {
    every records: Records {
      world.is_broken_by(node, records.ids) == world.is_broken_by(original, records.ids)
    }
  })
    and every chain: Chain {
      if is_rule(original, chain.binders) { is_rule(node, chain.binders) }
    }
}

// Whether the parts say what the earlier ones did, and this condition too.
spec fn has_gained<R: Owned + Copy>(parts: [Node<R>], earlier: [Node<R>], node: Node<R>) -> Bool {
  (every world: World<R> {
    every records: Records {
      is_any_broken(world, parts, records)
        == (is_any_broken(world, earlier, records) or world.is_broken_by(node, records.ids))
    }
  })
    and every chain: Chain {
      if are_rules(earlier, chain) and is_rule(node, chain.binders) { are_rules(parts, chain) }
    }
}

// Whether the pieces and the lists together say what the parts do.
spec fn are_shared_out<R: Owned + Copy>(
  parts: [Node<R>],
  pieces: [Node<R>],
  lists: [List<Node<R>>],
) -> Bool {
  (every world: World<R> {
    every records: Records {
      is_any_broken(world, parts, records)
        == (is_any_broken(world, pieces, records)
          or any list in lists { is_any_broken(world, list, records) })
    }
  })
    and every chain: Chain {
      if are_rules(parts, chain) {
        are_rules(pieces, chain) and every list in lists { are_rules(list, chain) }
      }
    }
}

spec fn is_any_broken<R: Owned + Copy>(
  world: World<R>,
  parts: [Node<R>],
  records: Records,
) -> Bool {
  any part in parts { world.is_broken_by(part, records.ids) }
}

spec fn are_rules<R: Owned + Copy>(parts: [Node<R>], chain: Chain) -> Bool {
  every part in parts { is_rule(part, chain.binders) }
}

spec fn has_violation<R: Owned + Copy>(world: World<R>, rule: Node<R>) -> Bool {
  any records: Records { world.is_broken_by(rule, records.ids) }
}

proof fn exhibiting<R: Owned + Copy>(world: World<R>, rule: Node<R>, records: Records) {
  claim if world.is_broken_by(rule, records.ids) { has_violation(world, rule) }
}

// However its records are named, a rule has a violation exactly when it's false.
internal proof fn is_broken_when_false<R: Owned + Copy>(world: World<R>, rule: Node<R>) {
  decreases weight(rule)
  claim has_violation(world, rule) == not world.holds(rule)

  match rule {
    :conjunction(parts) => prove every part in parts {
      has_violation(world, part) == not world.holds(part)
    } by {
      is_broken_when_false(world, part)
    }
    :implication(_, rest) => is_broken_when_false(world, rest)
    :for_all(binder, rest) => {
      prove every target: RecordId {
        has_violation(world.choosing(binder, target), rest)
          == not world.choosing(binder, target).holds(rest)
      } by {
        is_broken_when_false(world.choosing(binder, target), rest)
      }

      prove every target: RecordId {
        every others: Records {
          if world.ranges_over(binder, target)
              and world.choosing(binder, target).is_broken_by(rest, others.ids) {
            has_violation(world, rule)
          }
        }
      } by {
        exhibiting(world, rule, Records { ids: [target] + others.ids })
      }

      prove every records: Records {
        if world.is_broken_by(rule, records.ids) { not world.holds(rule) }
      } by {
        if records.ids.first() is some(first) {
          exhibiting(world.choosing(binder, first), rest, Records { ids: records.ids[1..] })
        }
      }
    }
    :negation(:negation(inner)) => is_broken_when_false(world, inner)
    :negation(:conjunction(parts)) if parts.last() is some(last) =>
      is_broken_when_false(world, :negation(last))
    :negation(:implication(guard, rest)) => {
      is_broken_when_false(world, guard)
      is_broken_when_false(world, :negation(rest))
    }
    else => exhibiting(world, rule, Records { ids: [] })
  }
}

// Under "there is no such record", a record comes first in some violation exactly if it's such. So
// an old one can't hide a new one from strict mode.
internal proof fn names_each_offender<R: Owned + Copy>(
  world: World<R>,
  binder: Binder,
  is_such: Node<R>,
  target: RecordId,
) {
  spec some_is = Node<R>.negation(:for_all(binder, :negation(is_such)))
  claim (world.ranges_over(binder, target) and world.choosing(binder, target).holds(is_such))
    == any others: Records {
      world.is_broken_by(:negation(some_is), [target] + others.ids)
    }

  is_broken_when_false(world.choosing(binder, target), :negation(is_such))
}
