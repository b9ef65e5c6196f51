// The typed expressions that rules are built from.

import ./syntax { Node }
import ./values { Codec, Combiner, Required, Scalar, Sortable, Value }

// An expression of type V, about records of the app's variant R.
pub type Term<R: Owned + Copy, V: Scalar> { internal node: Node<R> }

// Something that's true or false of a model's records. A rule is one of these with a name.
pub type Condition<R: Owned + Copy> { internal node: Node<R> }

internal fn constant<R: Owned + Copy, V: Scalar>(value: V) -> Term<R, V> {
  Term { node: :constant(value.to_value()) }
}

pub fn Term.equals(self, other: Term<R, V>) -> Condition<R> {
  Condition { node: :equal(@comparable(), other.comparable()) }
}

pub fn Term.differs_from(self, other: Term<R, V>) -> Condition<R> { @equals(other).negated() }

pub fn Term.less_than<R: Owned + Copy, V: Sortable>(self, other: Term<R, V>) -> Condition<R> {
  Condition { node: :less(@comparable(), other.comparable()) }
}

pub fn Term.more_than<R: Owned + Copy, V: Sortable>(self, other: Term<R, V>) -> Condition<R> {
  other.less_than(self)
}

pub fn Term.at_most<R: Owned + Copy, V: Sortable>(self, other: Term<R, V>) -> Condition<R> {
  @more_than(other).negated()
}

pub fn Term.at_least<R: Owned + Copy, V: Sortable>(self, other: Term<R, V>) -> Condition<R> {
  @less_than(other).negated()
}

// The term as one side of a comparison, where the two zeros are one.
fn Term.comparable(self) -> Node<R> {
  match @node {
    :constant(value) => :constant(value.comparable())
    :field(variable, :computed(get)) => :field(variable, :compared(get))
    :call(function, a, b) => :call(Combiner { ..function, is_compared: true }, a, b)
    else => @node  // An id or a count.
  }
}

// The same value as an optional, so that it can be compared with an optional field.
pub fn Term.optional<R: Owned + Copy, V: Required>(self) -> Term<R, V?> { Term { node: @node } }

// Applies a function of your own to two terms, such as their sum. It may be given values that
// another part of the rule excludes, so it mustn't panic on any.
pub fn Term.combine<R: Owned + Copy, V: Scalar, W: Scalar, X: Scalar>(
  take self,
  take other: Term<R, W>,
  take function: fn(V, W) -> X,
) -> Term<R, X> {
  call = call_typed(_, _, function, V.codec(), W.codec(), X.codec())
  Term { node: :call(Combiner { function: call }, @node, other.node) }
}

// Holds if a test of your own passes, such as one for overlap. As with `combine`, it mustn't panic.
pub fn Term.relates_to<R: Owned + Copy, V: Scalar, W: Scalar>(
  self,
  other: Term<R, W>,
  take is_related: fn(V, W) -> Bool,
) -> Condition<R> {
  Condition { node: @combine(other, is_related).node }
}

fn call_typed<V: Owned, W: Owned, X: Owned>(
  a: Value,
  b: Value,
  function: fn(V, W) -> X,
  first: Codec<V>,
  second: Codec<W>,
  outcome: Codec<X>,
) -> Value {
  outcome.encode(function(first.decode(a), second.decode(b)))
}

// These take their conditions and keep them flat, so that a loop can add thousands of parts to one.

pub fn Condition.negated(take self) -> Condition<R> { Condition { node: :negation(@node) } }

pub fn Condition.and(take self, take other: Condition<R>) -> Condition<R> {
  Condition { node: both(@node, other.node) }
}

pub fn Condition.or(take self, take other: Condition<R>) -> Condition<R> {
  is_false: Node<R> = match take @node {
    :implication(guard, rest) => both(guard, :negation(rest))
    node => :negation(node)
  }

  Condition {
    node: match take other.node {
      :implication(guard, rest) => :implication(both(is_false, guard), rest)
      node => :implication(is_false, node)
    },
  }
}

pub fn Condition.implies(take self, take other: Condition<R>) -> Condition<R> {
  Condition { node: :implication(@node, other.node) }
}

fn both<R: Owned + Copy>(take first: Node<R>, take second: Node<R>) -> Node<R> {
  var parts = parts_of(first)
  parts.append(parts_of(second))
  :conjunction(parts)
}

fn parts_of<R: Owned + Copy>(take node: Node<R>) -> List<Node<R>> {
  match take node {
    :conjunction(parts) => parts
    single => [single]
  }
}
