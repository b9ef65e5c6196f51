// The tree that a rule is held as, without its types. The files in syntax/ rewrite it, in this
// order.
//
// While the app builds a rule. These steps are only tested:
// 1. quantifiers.stet splits a for-all whose parts have different joins.
// 2. pairs.stet gives each record of a pair the joins that it has through the other.
//
// When the rule is added to a model. These are proved to keep the violations that meaning.stet
// gives the tree from step 2:
// 3. clauses.stet splits it into clauses. On the way, lists.stet gathers the parts of an `and` that
//    belong in one clause, as it also does for step 1, and negations.stet moves negations inward.
// 4. conjuncts.stet flattens each clause for plan.stet, and turns its for-alls into counts. It asks
//    pairs.stet which record of a pair to look up first.

part syntax/quantifiers, syntax/pairs, syntax/clauses, syntax/lists, syntax/negations
part syntax/conjuncts, proofs/negations, proofs/rewriting

import ./meaning { World, breaks, total_weight, weight }
import ./records { RecordId, Store }
import ./values { Combiner, Value, id_in }

// Something that a rule reads from a record. One that's `compared` is read in its comparable form.
internal type Field<R: Owned> = id | computed(fn(R) -> Value) | compared(fn(R) -> Value)

internal fn Field.read(self, id: Str, record: R) -> Value {
  match self {
    :id => :text(Frozen.of(id))
    :computed(get) => get(record)
    :compared(get) => get(record).comparable()
  }
}

// What `read` returns. The app's function may panic, and a proof needs a value even then.
internal spec fn Field.value_in(self, target: RecordId, record: R) -> Value {
  @value_behind(0, target, record)
}

// This is recursive only so that the prover takes it whole. Otherwise it tries each of the app's
// functions in turn, wherever a field is mentioned, and gets lost.
spec fn Field.value_behind(self, layers: Int, target: RecordId, record: R) -> Value {
  if layers > 0 { return @value_behind(layers - 1, target, record) }
  @try_read(target.id, record) else :absent
}

fn Field.try_read(self, id: Str, record: R) -> Value? { @read(id, record) }

// The variable that a quantifier introduces. Its number is above those of all the quantifiers
// inside it, so they never hide it.
internal data Binder { variable: Int, collection: Text }

internal type Node<R: Owned> =
  | constant(Value)
  | field(Int, Field<R>)  // The Int is a Binder's variable.
  | negation(Node<R>)
  | conjunction(List<Node<R>>)
  | implication(Node<R>, Node<R>)
  | equal(Node<R>, Node<R>)
  | less(Node<R>, Node<R>)
  | call(Combiner, Node<R>, Node<R>)
  | for_all(Binder, Node<R>)
  | count(Binder, Node<R>)
  // Whether the chain's records are those of a given violation. `clauses` puts it at the end of
  // each clause, and a plan doesn't test it but reports the records that get that far.
  | subject(List<Binder>)

// The highest number that a quantifier in this node gives its variable, or 0 if it has none.
internal fn Node.height(self) -> Int {
  match self {
    :constant(_) | :field(..) | :subject(_) => 0
    :negation(inner) => inner.height()
    :conjunction(parts) => parts.map(part => part.height()).max() else 0
    :implication(a, b) | :equal(a, b) | :less(a, b) | :call(_, a, b) => max(a.height(), b.height())
    :for_all(binder, _) | :count(binder, _) => binder.variable
  }
}

// The two variables whose fields this says are equal, if it says that.
fn Node.joined_variables(self) -> [Int; 2]? {
  if self is :equal(:field(a, _), :field(b, _)) and a != b { [a, b] } else { none }
}

// Whether this could be an app's rule, inside these for-alls: it has no `:subject`, and no for-all
// that could be on its chain hides another's variable.
internal fn Node.is_well_formed<R: Owned + Copy>(self, chain: [Binder] = []) -> Bool {
  claim if result { is_rule(self, chain) }

  match self {
    :conjunction(parts) => {
      for part in parts {
        if not part.is_well_formed(chain) { return false }
      }

      true
    }
    :negation(inner) => inner.is_well_formed(chain)
    :implication(guard, rest) => guard.is_well_formed(chain) and rest.is_well_formed(chain)
    :for_all(binder, rest) => {
      chain.all(outer => outer.variable != binder.variable)
        and rest.is_well_formed(chain + [binder])
    }
    else => not @has_subject()
  }
}

fn Node.has_subject<R: Owned + Copy>(self) -> Bool {
  claim result == not is_plain(self)

  match self {
    :constant(_) | :field(..) => false
    :negation(inner) | :for_all(_, inner) | :count(_, inner) => inner.has_subject()
    :conjunction(parts) => parts.any(part => part.has_subject())
    :implication(a, b) | :equal(a, b) | :less(a, b) | :call(_, a, b) =>
      a.has_subject() or b.has_subject()
    :subject(_) => true
  }
}

fn Node.mentions<R: Owned + Copy>(self, variable: Int) -> Bool {
  claim result == reads(self, variable)

  match self {
    :constant(_) => false
    :field(owner, _) => owner == variable
    :negation(inner) => inner.mentions(variable)
    :conjunction(parts) => parts.any(part => part.mentions(variable))
    :implication(a, b) | :equal(a, b) | :less(a, b) | :call(_, a, b) => {
      a.mentions(variable) or b.mentions(variable)
    }
    :for_all(binder, body) | :count(binder, body) => {
      binder.variable != variable and body.mentions(variable)
    }
    :subject(chain) => chain.any(binder => binder.variable == variable)
  }
}

// The variables that a term or a comparison reads, if it has no quantifier.
fn Node.variables(self) -> List<Int> {
  match self {
    :field(variable, _) => [variable]
    :equal(a, b) | :less(a, b) | :call(_, a, b) => a.variables() + b.variables()
    else => []
  }
}
