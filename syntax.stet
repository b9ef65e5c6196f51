// A rule as its author wrote it, without its types.

import ./values { Value }

// Something that a rule reads from a record.
internal type Field<R: Owned> = id | computed(fn(R) -> Value)

// The variable that a quantifier introduces. Its number is above those of all the quantifiers
// inside it, so they never hide it.
internal data Binder { variable: Int, collection: Text }

internal type Node<R: Owned> =
  | constant(Value)
  | field(Int, Field<R>)  // The Int is a Binder's variable.
  | negation(Node<R>)
  | conjunction(List<Node<R>>)
  | implication(Node<R>, Node<R>)
  | equal(Node<R>, Node<R>)
  | less(Node<R>, Node<R>)
  | call(fn(Value, Value) -> Value, Node<R>, Node<R>)
  | for_all(Binder, Node<R>)
  | count(Binder, Node<R>)

// The highest number that a quantifier in this node gives its variable, or 0 if it has none.
internal fn Node.height(self) -> Int {
  match self {
    :constant(_) | :field(..) => 0
    :negation(inner) => inner.height()
    :conjunction(parts) => parts.map(part => part.height()).max() else 0
    :implication(a, b) | :equal(a, b) | :less(a, b) | :call(_, a, b) => max(a.height(), b.height())
    :for_all(binder, _) | :count(binder, _) => binder.variable
  }
}
