// The shapes that a rule goes through, and lemmas for the proof that its meaning stays the same.

part of syntax

// Whether it has no `:subject`.
internal spec fn is_plain<R: Owned + Copy>(node: Node<R>) -> Bool {
  match node {
    :constant(_) | :field(..) => true
    :negation(inner) | :for_all(_, inner) | :count(_, inner) => is_plain(inner)
    :conjunction(parts) => are_plain(parts)
    :implication(a, b) | :equal(a, b) | :less(a, b) | :call(_, a, b) => is_plain(a) and is_plain(b)
    :subject(_) => false
  }
}

internal spec fn are_plain<R: Owned + Copy>(parts: [Node<R>]) -> Bool {
  every part in parts { is_plain(part) }
}

internal spec fn is_rule<R: Owned + Copy>(node: Node<R>, chain: [Binder]) -> Bool {
  claim if result { is_plain(node) }

  match node {
    :conjunction(parts) => every part in parts { is_rule(part, chain) }
    :negation(inner) => is_rule(inner, chain)
    :implication(guard, rest) => is_rule(guard, chain) and is_rule(rest, chain)
    :for_all(binder, rest) => (every outer in chain { outer.variable != binder.variable })
      and is_rule(rest, chain + [binder])
    else => is_plain(node)
  }
}

internal spec fn is_clause<R: Owned + Copy>(node: Node<R>) -> Bool {
  match node {
    :implication(guard, rest) => is_plain(guard) and is_clause(rest)
    :for_all(binder, rest) => is_clause(rest) and ends_naming(rest, binder.variable)
    :negation(inner) => inner is :subject(_)
    else => false
  }
}

// Whether a clause's subject has this variable, and no for-all on the way hides it.
internal spec fn ends_naming<R: Owned + Copy>(node: Node<R>, variable: Int) -> Bool {
  match node {
    :implication(_, rest) => ends_naming(rest, variable)
    :for_all(binder, rest) => binder.variable != variable and ends_naming(rest, variable)
    :negation(inner) => reads(inner, variable)
    else => false
  }
}

internal spec fn are_clauses<R: Owned + Copy>(nodes: [Node<R>], chain: [Binder]) -> Bool {
  every node in nodes {
    is_clause(node) and every outer in chain { ends_naming(node, outer.variable) }
  }
}

// Whether these are a clause's conjuncts: plain ones, and then a link.
internal spec fn is_chain<R: Owned + Copy>(parts: [Node<R>]) -> Bool {
  decreases (total_weight(parts), 1)

  parts.size > 0 and are_plain(parts[..parts.size - 1]) and is_link(parts[parts.size - 1])
}

// The subject, or the count for the next for-all.
internal spec fn is_link<R: Owned + Copy>(node: Node<R>) -> Bool {
  decreases (weight(node), 0)

  match node {
    :subject(_) => true
    :less(:constant(:number(0)), :count(_, :conjunction(parts))) => is_chain(parts)
    else => false
  }
}

internal spec fn reads<R: Owned + Copy>(node: Node<R>, variable: Int) -> Bool {
  match node {
    :constant(_) => false
    :field(owner, _) => owner == variable
    :negation(inner) => reads(inner, variable)
    :conjunction(parts) => any part in parts { reads(part, variable) }
    :implication(a, b) | :equal(a, b) | :less(a, b) | :call(_, a, b) =>
      reads(a, variable) or reads(b, variable)
    :for_all(binder, body) | :count(binder, body) =>
      binder.variable != variable and reads(body, variable)
    :subject(chain) => any binder in chain { binder.variable == variable }
  }
}

// Whether the suspects are the chain's records, and then some that break the rest of the rule.
internal spec fn is_broken_under<R: Owned + Copy>(
  world: World<R>,
  chain: [Binder],
  rest: Node<R>,
) -> Bool {
  world.has_chosen_suspects(chain) and world.is_broken_by(rest, world.suspects[chain.size..])
}

spec fn is_met<R: Owned + Copy>(world: World<R>, binder: Binder, conjuncts: [Node<R>]) -> Bool {
  any target in world.store.targets() {
    world.ranges_over(binder, target) and world.choosing(binder, target).all_hold(conjuncts)
  }
}

internal proof fn joining<R: Owned + Copy>(first: [Node<R>], second: [Node<R>]) {
  claim every world: World<R> {
    world.all_hold(first + second) == (world.all_hold(first) and world.all_hold(second))
  }

  claim are_plain(first + second) == (are_plain(first) and are_plain(second))
  claim if are_plain(first) and is_chain(second) { is_chain(first + second) }
}

internal proof fn one_more<R: Owned + Copy>(parts: [Node<R>], done: Int) {
  require 0 <= done < parts.size
  claim every world: World<R> {
    world.all_hold(parts[..done + 1])
      == (world.all_hold(parts[..done]) and world.holds(parts[done]))
  }

  claim are_plain(parts[..done + 1]) == (are_plain(parts[..done]) and is_plain(parts[done]))
  claim if is_chain(parts) {
    are_plain(parts[..done])
      and if done + 1 == parts.size { is_link(parts[done]) } else { is_plain(parts[done]) }
  }

  claim if is_link(parts[done]) { is_chain([parts[done]]) }
}

proof fn quantifying<R: Owned + Copy>(
  chain: [Binder],
  binder: Binder,
  rest: Node<R>,
  inner: [Node<R>],
  clauses: [Node<R>],
) {
  require clauses.size == inner.size, every outer in chain { outer.variable != binder.variable }
  require every i in 0..inner.size {
    clauses[i] is :for_all(a, b) and a == binder and identical(b, inner[i])
  }

  require every world: World<R> {
    world.all_hold(inner) == not is_broken_under(world, chain + [binder], rest)
  }

  require are_clauses(inner, chain + [binder])
  claim are_clauses(clauses, chain)

  claim every world: World<R> {
    world.all_hold(clauses) == not is_broken_under(world, chain, :for_all(binder, rest))
  } by {
    prove every i in 0..inner.size {
      world.holds(clauses[i]) == every target in world.store.targets() {
        if world.ranges_over(binder, target) { world.choosing(binder, target).holds(inner[i]) }
      }
    }

    prove every target: RecordId {
      if world.ranges_over(binder, target) {
        world.store.targets().has(target)
          and world.choosing(binder, target).all_hold(inner)
            == not (world.has_chosen_suspects(chain)
              and world.suspects.get(chain.size) == target
              and world.choosing(binder, target)
                .is_broken_by(rest, world.suspects[chain.size + 1..]))
      }
    } by {
      choosing_next(world, chain, binder, target)
    }
  }
}

proof fn choosing_next<R: Owned + Copy>(
  world: World<R>,
  chain: [Binder],
  binder: Binder,
  target: RecordId,
) {
  require world.ranges_over(binder, target),
    every outer in chain { outer.variable != binder.variable }
  claim world.choosing(binder, target).has_chosen_suspects(chain + [binder])
    == (world.has_chosen_suspects(chain) and world.suspects.get(chain.size) == target)
}

proof fn moving_out<R: Owned + Copy>(
  binder: Binder,
  conjuncts: [Node<R>],
  inside: List<Node<R>>,
  outside: [Node<R>],
  is_counted: Node<R>,
) {
  require is_counted is :less(:constant(:number(0)), :count(a, :conjunction(parts)))
    and a == binder
    and identical(parts, inside)
  require every world: World<R> {
    world.all_hold(conjuncts) == (world.all_hold(inside) and world.all_hold(outside))
  }

  require every moved in outside { not reads(moved, binder.variable) }
  claim every world: World<R> {
    is_met(world, binder, conjuncts) == (world.all_hold(outside) and world.holds(is_counted))
  } by {
    prove every target: RecordId {
      every moved in outside {
        world.choosing(binder, target).value(moved) == world.value(moved)
      }
    } by {
      ignores_the_rest(world.choosing(binder, target), world, moved)
    }

    prove every target: RecordId {
      world.choosing(binder, target).all_hold(outside) == world.all_hold(outside)
    }

    if is_counted is :less(_, :count(_, body)) {
      counting_some(world, binder, body, world.store.targets())
    }
  }
}

// A for-all is false when some record makes its body false.
proof fn breaking<R: Owned + Copy>(
  binder: Binder,
  body: Node<R>,
  inner: [Node<R>],
  outer: [Node<R>],
) {
  require every world: World<R> { world.all_hold(inner) == not world.holds(body) }
  require every world: World<R> { world.all_hold(outer) == is_met(world, binder, inner) }
  claim every world: World<R> {
    world.all_hold(outer) == not world.holds(:for_all(binder, body))
  }
}

// Two for-alls may change places.
proof fn exchanging<R: Owned + Copy>(first: Binder, second: Binder, body: Node<R>) {
  require first.variable != second.variable
  claim every world: World<R> {
    world.holds(:for_all(first, :for_all(second, body)))
      == world.holds(:for_all(second, :for_all(first, body)))
  } by {
    prove every a: RecordId {
      every b: RecordId {
        world.choosing(first, a).choosing(second, b).value(body)
          == world.choosing(second, b).choosing(first, a).value(body)
      }
    } by {
      ignores_the_rest(
        world.choosing(first, a).choosing(second, b),
        world.choosing(second, b).choosing(first, a),
        body,
      )
    }

    prove every a in world.store.targets() {
      world.choosing(first, a).holds(:for_all(second, body)) == every b in world.store.targets() {
        if world.ranges_over(second, b) { world.choosing(first, a).choosing(second, b).holds(body) }
      }
    }

    prove every b in world.store.targets() {
      world.choosing(second, b).holds(:for_all(first, body)) == every a in world.store.targets() {
        if world.ranges_over(first, a) { world.choosing(first, a).choosing(second, b).holds(body) }
      }
    }
  }
}

internal proof fn counting_some<R: Owned + Copy>(
  world: World<R>,
  binder: Binder,
  body: Node<R>,
  targets: [RecordId],
) {
  decreases targets.size
  claim (world.count(binder, body, targets) > 0) == any target in targets {
    world.ranges_over(binder, target) and world.choosing(binder, target).holds(body)
  }

  if targets.size > 0 {
    counting_some(world, binder, body, targets[..targets.size - 1])
  }
}

// A node's value depends only on the variables that it reads, and not on the order of the records.
proof fn ignores_the_rest<R: Owned + Copy>(a: World<R>, b: World<R>, node: Node<R>) {
  require a.store.has_same_records(b.store), a.suspects == b.suspects
  require every variable: Int {
    if reads(node, variable) { a.chosen.get(variable) == b.chosen.get(variable) }
  }

  decreases weight(node)
  claim a.value(node) == b.value(node)

  match node {
    :constant(_) => {}
    :field(variable, _) => prove reads(node, variable)
    :negation(inner) => ignores_the_rest(a, b, inner)
    :conjunction(parts) => prove every part in parts { a.value(part) == b.value(part) } by {
      ignores_the_rest(a, b, part)
    }
    :implication(first, second)
        | :equal(first, second)
        | :less(first, second)
        | :call(_, first, second) => {
      ignores_the_rest(a, b, first)
      ignores_the_rest(a, b, second)
    }
    :for_all(binder, body) | :count(binder, body) => {
      prove every target in a.store.targets() {
        a.choosing(binder, target).value(body) == b.choosing(binder, target).value(body)
      } by {
        ignores_the_rest(a.choosing(binder, target), b.choosing(binder, target), body)
      }

      prove every target: RecordId {
        a.store.targets().has(target) == b.store.targets().has(target)
      }

      counting_alike(a, b, binder, body, a.store.targets(), b.store.targets())
    }
    :subject(chain) => prove every i in 0..chain.size { reads(node, chain[i].variable) }
  }
}

proof fn counting_alike<R: Owned + Copy>(
  a: World<R>,
  b: World<R>,
  binder: Binder,
  body: Node<R>,
  first: [RecordId],
  second: [RecordId],
) {
  require a.store.has_same_records(b.store),
    first.all_distinct(target => target),
    second.all_distinct(target => target)
  require every target: RecordId { first.has(target) == second.has(target) }
  require every target in first {
    a.choosing(binder, target).value(body) == b.choosing(binder, target).value(body)
  }

  decreases first.size
  claim a.count(binder, body, first) == b.count(binder, body, second)

  if first.last() is some(last) {
    if second.find(last) is some(at) {
      counting_alike(a, b, binder, body, first[..first.size - 1], second.without(at))
      counting_without(b, binder, body, second, at)
    }
  } else if second.first() is some(target) {}
}

proof fn counting_without<R: Owned + Copy>(
  world: World<R>,
  binder: Binder,
  body: Node<R>,
  targets: [RecordId],
  at: Int,
) {
  require 0 <= at < targets.size
  decreases targets.size
  claim world.count(binder, body, targets)
    == world.count(binder, body, targets.without(at)) + Int(
      world.ranges_over(binder, targets[at]) and world.choosing(binder, targets[at]).holds(body)
    )

  rest = targets[..targets.size - 1]
  if at < rest.size { counting_without(world, binder, body, rest, at) }
}

proof fn is_broken_alike<R: Owned + Copy>(
  a: World<R>,
  b: World<R>,
  rule: Node<R>,
  records: [RecordId],
) {
  require a.store.has_same_records(b.store), a.suspects == b.suspects, identical(a.chosen, b.chosen)
  decreases weight(rule)
  claim a.is_broken_by(rule, records) == b.is_broken_by(rule, records)

  match rule {
    :conjunction(parts) => prove every part in parts {
      a.is_broken_by(part, records) == b.is_broken_by(part, records)
    } by {
      is_broken_alike(a, b, part, records)
    }
    :implication(guard, rest) => {
      ignores_the_rest(a, b, guard)
      is_broken_alike(a, b, rest, records)
    }
    :for_all(binder, rest) => if records.first() is some(first) {
      is_broken_alike(a.choosing(binder, first), b.choosing(binder, first), rest, records[1..])
    }
    :negation(:negation(inner)) => is_broken_alike(a, b, inner, records)
    :negation(:conjunction(parts)) if parts.last() is some(last) =>
      is_broken_alike(a, b, :negation(last), records)
    :negation(:implication(guard, rest)) => {
      is_broken_alike(a, b, guard, records)
      is_broken_alike(a, b, :negation(rest), records)
    }
    else => ignores_the_rest(a, b, rule)
  }
}

// Taking back a trial may leave the records in another order, which no rule can tell.
internal proof fn order_is_ignored<R: Owned + Copy>(first: Store<R>, second: Store<R>) {
  require first.has_same_records(second)
  claim every rule: Node<R> {
    every records: List<RecordId> {
      breaks(first, rule, records) == breaks(second, rule, records)
    }
  } by {
    world = World { store: first, chosen: SpecMap(), suspects: records }
    is_broken_alike(world, World { ..world, store: second }, rule, records)
  }
}
