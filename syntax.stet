// A rule as its author wrote it, without its types.

part syntax/lists, syntax/pairs, proofs/negations, proofs/rewriting

import ./meaning { World, breaks, total_weight, weight }
import ./records { RecordId, Store }
import ./values { Combiner, Value, id_in }

// Something that a rule reads from a record. One that's `compared` is read in its comparable form.
internal type Field<R: Owned> = id | computed(fn(R) -> Value) | compared(fn(R) -> Value)

internal fn Field.read(self, id: Str, record: R) -> Value {
  match self {
    :id => :text(Frozen.of(id))
    :computed(get) => get(record)
    :compared(get) => get(record).comparable()
  }
}

// What `read` returns. The app's function may panic, and a proof needs a value even then.
internal spec fn Field.value_in(self, target: RecordId, record: R) -> Value {
  @value_behind(0, target, record)
}

// This is recursive only so that the prover takes it whole. Otherwise it tries each of the app's
// functions in turn, wherever a field is mentioned, and gets lost.
spec fn Field.value_behind(self, layers: Int, target: RecordId, record: R) -> Value {
  if layers > 0 { return @value_behind(layers - 1, target, record) }
  @try_read(target.id, record) else :absent
}

fn Field.try_read(self, id: Str, record: R) -> Value? { @read(id, record) }

// The variable that a quantifier introduces. Its number is above those of all the quantifiers
// inside it, so they never hide it.
internal data Binder { variable: Int, collection: Text }

internal type Node<R: Owned> =
  | constant(Value)
  | field(Int, Field<R>)  // The Int is a Binder's variable.
  | negation(Node<R>)
  | conjunction(List<Node<R>>)
  | implication(Node<R>, Node<R>)
  | equal(Node<R>, Node<R>)
  | less(Node<R>, Node<R>)
  | call(Combiner, Node<R>, Node<R>)
  | for_all(Binder, Node<R>)
  | count(Binder, Node<R>)
  // Whether the chain's records are those of a given violation. `clauses` puts it at the end of
  // each clause, and a plan doesn't test it but reports the records that get that far.
  | subject(List<Binder>)

// The highest number that a quantifier in this node gives its variable, or 0 if it has none.
internal fn Node.height(self) -> Int {
  match self {
    :constant(_) | :field(..) | :subject(_) => 0
    :negation(inner) => inner.height()
    :conjunction(parts) => parts.map(part => part.height()).max() else 0
    :implication(a, b) | :equal(a, b) | :less(a, b) | :call(_, a, b) => max(a.height(), b.height())
    :for_all(binder, _) | :count(binder, _) => binder.variable
  }
}

// An index serves a whole quantifier, so if the body's parts have joins of their own, this makes a
// for-all of each. The same records break them.
internal fn quantify<R: Owned + Copy>(binder: Binder, take body: Node<R>) -> Node<R> {
  parts = body.parts()
  shared_joins = body.join_count()
  if parts.all(part => part.join_count() <= shared_joins) { return :for_all(binder, body) }
  :conjunction(parts.map(part => :for_all(binder, part)))
}

// The conditions that `and` has put together, each with the guards that are in front of it. A list
// counts as one.
fn Node.parts<R: Owned + Copy>(self) -> List<Node<R>> {
  match self {
    // allow(may-not-terminate): what `gathered` puts together isn't split again.
    :conjunction(parts) => gathered(parts).flat_map(part => part.parts())
    :implication(guard, rest) => rest.parts().map(part => :implication(guard, part))
    else => [self]
  }
}

// How many equalities between records have to hold for this to be broken.
fn Node.join_count<R: Owned + Copy>(self) -> Int {
  match self {
    :for_all(_, body) => body.join_count()
    :implication(guard, rest) => count_joins(guard.conjuncts(true)) + rest.join_count()
    else => count_joins(@conjuncts(false))
  }
}

fn count_joins<R: Owned + Copy>(conjuncts: [Node<R>]) -> Int {
  conjuncts.count(conjunct => conjunct.joined_variables() is not none)
}

// The two variables whose fields this says are equal, if it says that.
fn Node.joined_variables(self) -> [Int; 2]? {
  if self is :equal(:field(a, _), :field(b, _)) and a != b { [a, b] } else { none }
}

// Whether this could be an app's rule, inside these for-alls: it has no `:subject`, and no for-all
// that could be on its chain hides another's variable.
internal fn Node.is_well_formed<R: Owned + Copy>(self, chain: [Binder] = []) -> Bool {
  claim if result { is_rule(self, chain) }

  match self {
    :conjunction(parts) => {
      for part in parts {
        if not part.is_well_formed(chain) { return false }
      }

      true
    }
    :negation(inner) => inner.is_well_formed(chain)
    :implication(guard, rest) => guard.is_well_formed(chain) and rest.is_well_formed(chain)
    :for_all(binder, rest) => {
      chain.all(outer => outer.variable != binder.variable)
        and rest.is_well_formed(chain + [binder])
    }
    else => not @has_subject()
  }
}

fn Node.has_subject<R: Owned + Copy>(self) -> Bool {
  claim result == not is_plain(self)

  match self {
    :constant(_) | :field(..) => false
    :negation(inner) | :for_all(_, inner) | :count(_, inner) => inner.has_subject()
    :conjunction(parts) => parts.any(part => part.has_subject())
    :implication(a, b) | :equal(a, b) | :less(a, b) | :call(_, a, b) =>
      a.has_subject() or b.has_subject()
    :subject(_) => true
  }
}

// Splits a rule into clauses, each of which is a chain of for-alls and implications that ends in a
// plain condition. A clause's violations are the records of its chain for which that's false.
internal fn Node.clauses<R: Owned + Copy>(self, chain: [Binder] = []) -> List<Node<R>> {
  proved require is_rule(self, chain)
  claim are_clauses(result, chain)
  claim every world: World<R> {
    world.all_hold(result) == not is_broken_under(world, chain, self)
  }

  match self {
    :conjunction(written) => {
      var clauses = List<Node<R>>()
      parts = gathered(written)
      for done, part in parts {
        invariant every world: World<R> {
          world.all_hold(clauses)
            == every i in 0..done { not is_broken_under(world, chain, parts[i]) }
        }

        // allow(may-not-terminate): no negation that `moved_inward` or `gathered` makes is opened.
        clauses.append(part.clauses(chain))
      }

      clauses
    }

    :implication(guard, rest) => {
      // `map` would copy each clause once for each guard that's in front of it.
      var clauses = List<Node<R>>()
      inner = rest.clauses(chain)
      spec unguarded = inner
      for done, clause in take inner {
        invariant clauses.size == done,
          every i in 0..done {
            clauses[i] is :implication(a, b) and identical(a, guard) and identical(b, unguarded[i])
          }

        clauses.push(:implication(copy guard, clause))
      }

      clauses
    }

    :for_all(binder, rest) => {
      inner = rest.clauses(chain + [binder])
      clauses: List<Node<R>> = inner.map(clause => :for_all(binder, clause))
      proof quantifying(chain, binder, rest, inner, clauses)
      clauses
    }

    :negation(inner) if inner.is_compound() and inner.is_worth_opening(false) =>
      (copy inner).moved_inward(false).clauses(chain)

    else => [:implication(:negation(self), :negation(:subject(copy chain)))]
  }
}

fn Node.is_compound(self) -> Bool { self is :negation(_) | :conjunction(_) | :implication(..) }

// Whether this condition, or its negation if it isn't `wanted`, has a for-all that could name
// records or a join that could give an index. If it has neither, more clauses would only be slower.
fn Node.is_worth_opening<R: Owned + Copy>(self, wanted: Bool) -> Bool {
  claim result or names_no_records(signed(self, wanted))

  match self {
    :negation(inner) => inner.is_worth_opening(not wanted)
    :conjunction(parts) => parts.any(part => part.is_worth_opening(wanted))
    :implication(guard, rest) => guard.is_worth_opening(not wanted) or rest.is_worth_opening(wanted)
    :for_all(..) => wanted
    else => not wanted and @joined_variables() is not none
  }
}

// This condition, or its negation if it isn't `wanted`, with the negations on its chain moved
// inward as far as that's worth it.
fn Node.moved_inward<R: Owned + Copy>(take self, wanted: Bool) -> Node<R> {
  claim rewords(result, signed(old self, wanted))

  match take self {
    :negation(inner) => inner.moved_inward(not wanted)
    :conjunction(parts) if not wanted and not parts.is_empty() => {
      var guards = parts
      last = guards.remove(guards.size - 1)
      :implication(:conjunction(guards), last.moved_inward(false))
    }
    :implication(guard, rest) if wanted => :implication(guard, rest.moved_inward(true))
    :for_all(binder, rest) if wanted => :for_all(binder, rest.moved_inward(true))
    node if node.is_compound() => node.parts_moved_inward(wanted)
    node => if wanted { node } else { :negation(node) }
  }
}

// The parts that aren't worth opening stay together, behind two negations that `clauses` won't look
// into. With a clause for each, a long list would have thousands, each with a copy of its guards.
fn Node.parts_moved_inward<R: Owned + Copy>(take self, wanted: Bool) -> Node<R> {
  claim rewords(result, signed(old self, wanted))

  var parts = List<Node<R>>(), moved = List<Node<R>>(), left = List<Node<R>>()
  @split_into(wanted, edit parts)
  spec all = parts
  for done, part in take parts {
    invariant every world: World<R> {
      every records: Records {
        (is_any_broken(world, moved, records) or is_any_broken(world, left, records))
          == is_any_broken(world, all[..done], records)
      }
    }

    invariant every chain: Chain {
      if are_rules(all, chain) { are_rules(moved, chain) and are_rules(left, chain) }
    }

    // allow(may-not-terminate): a part can't be split again, so the call goes further in.
    if part.is_worth_opening(true) { moved.push(part.moved_inward(true)) } else { left.push(part) }
  }

  if not left.is_empty() {
    together: Node<R> = if left.size == 1 { left.remove(0) } else { :conjunction(left) }
    moved.push(:negation(:negation(together)))
  }

  :conjunction(moved)
}

// Adds the parts that `and` would put together to say this condition, or its negation.
fn Node.split_into<R: Owned + Copy>(take self, wanted: Bool, edit parts: List<Node<R>>) {
  claim has_gained(parts, old parts, signed(old self, wanted))

  match take self {
    // allow(may-not-terminate): each call gets a part of the condition.
    :negation(inner) => inner.split_into(not wanted, edit parts)
    :conjunction(all) if wanted => {
      spec listed = all
      for done, part in take all {
        invariant has_gained(parts, old parts, :conjunction(listed[..done]))

        part.split_into(true, edit parts)
      }
    }
    :implication(guard, rest) if not wanted => {
      guard.split_into(true, edit parts)
      rest.split_into(false, edit parts)
    }
    node => parts.push(if wanted { node } else { :negation(node) })
  }
}

// Conditions that all hold exactly when this one is `wanted`. In a clause, the subject or the count
// for the next for-all of the chain always comes last.
internal fn Node.conjuncts<R: Owned + Copy>(self, wanted: Bool) -> List<Node<R>> {
  claim every world: World<R> { world.all_hold(result) == (world.holds(self) == wanted) }
  claim if is_plain(self) { are_plain(result) }
  claim if wanted and is_link(self) { identical(result, [self]) }
  claim if wanted and self is :conjunction(parts) and is_chain(parts) { is_chain(result) }
  claim if not wanted and is_clause(self) {
    is_chain(result) and every variable: Int {
      if ends_naming(self, variable) { result.last() is some(last) and reads(last, variable) }
    }
  }

  match self {
    :negation(inner) => inner.conjuncts(not wanted)
    :conjunction(parts) if wanted => all_conjuncts(parts)
    :implication(guard, rest) if not wanted => guard.conjuncts(true) + rest.conjuncts(false)
    :for_all(first, :for_all(second, body))
        if not wanted and starts_from_second(first, second, body) => {
      conjuncts = body.conjuncts(false)
      inner = some_record_meets(first, conjuncts)
      outer = some_record_meets(second, inner)

      // Each of the two for-alls is broken in turn, and their order doesn't matter.
      proof breaking(first, body, conjuncts, inner)
      proof breaking(second, :for_all(first, body), inner, outer)
      proof exchanging(first, second, body)
      outer
    }
    :for_all(binder, body) if not wanted => some_record_meets(binder, body.conjuncts(false))
    else => [if wanted { self } else { :negation(self) }]
  }
}

fn all_conjuncts<R: Owned + Copy>(parts: [Node<R>]) -> List<Node<R>> {
  claim every world: World<R> { world.all_hold(result) == world.all_hold(parts) }
  claim if are_plain(parts) { are_plain(result) }
  claim if is_chain(parts) { is_chain(result) }

  var conjuncts = List<Node<R>>()
  for done, part in parts {
    invariant if are_plain(parts[..done]) { are_plain(conjuncts) }

    conjuncts.append(part.conjuncts(true))
  }

  conjuncts
}

// What isn't about the quantifier's own record moves out in front of it, where the enclosing
// quantifier can use it as a filter or a join.
fn some_record_meets<R: Owned + Copy>(binder: Binder, conjuncts: [Node<R>]) -> List<Node<R>> {
  claim every world: World<R> { world.all_hold(result) == is_met(world, binder, conjuncts) }
  claim if are_plain(conjuncts) { are_plain(result) }
  claim if is_chain(conjuncts) and conjuncts.last() is some(link) and reads(link, binder.variable) {
    is_chain(result) and every variable: Int {
      if variable != binder.variable and reads(link, variable) {
        result.last() is some(last) and reads(last, variable)
      }
    }
  }

  var inside = List<Node<R>>(), outside = List<Node<R>>()
  for done, conjunct in conjuncts {
    invariant if are_plain(conjuncts[..done]) { are_plain(inside) and are_plain(outside) }

    if conjunct.mentions(binder.variable) { inside.push(conjunct) } else { outside.push(conjunct) }
  }

  spec counted = inside
  is_counted = Node<R>.less(:constant(:number(0)), :count(binder, :conjunction(inside)))
  proof moving_out(binder, conjuncts, counted, outside, is_counted)
  proof joining(outside, [is_counted])
  outside.push(is_counted)
  outside
}

fn Node.mentions<R: Owned + Copy>(self, variable: Int) -> Bool {
  claim result == reads(self, variable)

  match self {
    :constant(_) => false
    :field(owner, _) => owner == variable
    :negation(inner) => inner.mentions(variable)
    :conjunction(parts) => parts.any(part => part.mentions(variable))
    :implication(a, b) | :equal(a, b) | :less(a, b) | :call(_, a, b) => {
      a.mentions(variable) or b.mentions(variable)
    }
    :for_all(binder, body) | :count(binder, body) => {
      binder.variable != variable and body.mentions(variable)
    }
    :subject(chain) => chain.any(binder => binder.variable == variable)
  }
}
