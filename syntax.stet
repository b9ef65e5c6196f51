// A rule as its author wrote it, without its types.

import ./records { RecordId }
import ./values { Value }

// Something that a rule reads from a record.
internal type Field<R: Owned> = id | computed(fn(R) -> Value)

internal fn Field.read(self, id: Str, record: R) -> Value {
  match self {
    :id => :text(Frozen.of(id))
    :computed(get) => get(record)
  }
}

// What `read` returns. The app's function may panic, and a proof needs a value even then.
internal spec fn Field.value_in(self, target: RecordId, record: R) -> Value {
  @try_read(target.id, record) else :absent
}

fn Field.try_read(self, id: Str, record: R) -> Value? { @read(id, record) }

// The variable that a quantifier introduces. Its number is above those of all the quantifiers
// inside it, so they never hide it.
internal data Binder { variable: Int, collection: Text }

internal type Node<R: Owned> =
  | constant(Value)
  | field(Int, Field<R>)  // The Int is a Binder's variable.
  | negation(Node<R>)
  | conjunction(List<Node<R>>)
  | implication(Node<R>, Node<R>)
  | equal(Node<R>, Node<R>)
  | less(Node<R>, Node<R>)
  | call(fn(Value, Value) -> Value, Node<R>, Node<R>)
  | for_all(Binder, Node<R>)
  | count(Binder, Node<R>)
  // Always true. `clauses` puts it where a violation is found, to say whose records that names.
  | subject(List<Binder>)

// The highest number that a quantifier in this node gives its variable, or 0 if it has none.
internal fn Node.height(self) -> Int {
  match self {
    :constant(_) | :field(..) | :subject(_) => 0
    :negation(inner) => inner.height()
    :conjunction(parts) => parts.map(part => part.height()).max() else 0
    :implication(a, b) | :equal(a, b) | :less(a, b) | :call(_, a, b) => max(a.height(), b.height())
    :for_all(binder, _) | :count(binder, _) => binder.variable
  }
}

// Splits a rule into clauses, each of which is a chain of for-alls and implications that ends in a
// plain condition. A clause's violations are the records of its chain for which that's false.
internal fn Node.clauses<R: Owned + Copy>(self, chain: [Binder] = []) -> List<Node<R>> {
  match self {
    :conjunction(parts) => parts.flat_map(part => part.clauses(chain))
    :implication(guard, rest) => rest.clauses(chain).map(clause => :implication(guard, clause))
    :for_all(binder, rest) => rest.clauses(chain + [binder]).map(clause => :for_all(binder, clause))
    else => [:implication(:subject(copy chain), self)]
  }
}

// Conditions that all hold exactly when this one is `wanted`. In a clause, the count for the
// next for-all of the chain always comes last.
internal fn Node.conjuncts<R: Owned + Copy>(self, wanted: Bool) -> List<Node<R>> {
  match self {
    :negation(inner) => inner.conjuncts(not wanted)
    :conjunction(parts) if wanted => parts.flat_map(part => part.conjuncts(true))
    :implication(guard, rest) if not wanted => guard.conjuncts(true) + rest.conjuncts(false)
    :for_all(binder, body) if not wanted => some_record_meets(binder, body.conjuncts(false))
    else => [if wanted { self } else { :negation(self) }]
  }
}

// What isn't about the quantifier's own record moves out in front of it, where the enclosing
// quantifier can use it as a filter or a join.
fn some_record_meets<R: Owned + Copy>(binder: Binder, conjuncts: [Node<R>]) -> List<Node<R>> {
  inside = conjuncts.filter(conjunct => conjunct.mentions(binder.variable))
  var outside = conjuncts.filter(conjunct => not conjunct.mentions(binder.variable))
  outside.push(:less(:constant(:number(0)), :count(binder, :conjunction(inside))))
  outside
}

fn Node.mentions(self, variable: Int) -> Bool {
  match self {
    :constant(_) => false
    :field(owner, _) => owner == variable
    :negation(inner) => inner.mentions(variable)
    :conjunction(parts) => parts.any(part => part.mentions(variable))
    :implication(a, b) | :equal(a, b) | :less(a, b) | :call(_, a, b) => {
      a.mentions(variable) or b.mentions(variable)
    }
    :for_all(binder, body) | :count(binder, body) => {
      binder.variable != variable and body.mentions(variable)
    }
    :subject(chain) => chain.any(binder => binder.variable == variable)
  }
}
