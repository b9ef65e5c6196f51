// The values that rules compare, and the types that a field may have.

import type_parts { Optional }

// Text is shared, since one value may be in a row, in an index and in a tally's arguments.
internal type Value =
  | absent
  | flag(Bool)
  | number(Int)
  | negative_zero  // An app's function can tell -0.0 from 0.0, though a comparison can't.
  | text(Frozen<Text>)
  | list(List<Value>)

// The form in which a value is compared and indexed.
internal fn Value.comparable(self) -> Value {
  match self {
    :negative_zero => :number(0)
    :list(items) => :list(items.map(item => item.comparable()))
    else => self
  }
}

// A type that a field may have. Two of its values are equal exactly when their comparable Values
// are.
pub trait Scalar: Owned {
  to_value(self) -> Value uses nothing
  from_value(value: Value) -> Self uses nothing
  codec() -> Codec<Self> uses nothing
}

// A type's two conversions, as a rule stores them. A stored function that called Scalar's members
// itself would be simpler, but the prover can't follow one for a type that it doesn't know. For the
// same reason `codec` has no default.
internal data Codec<V: Owned> { encode: fn(V) -> Value, decode: fn(Value) -> V }

fn codec_for<V: Scalar>() -> Codec<V> { Codec { encode: encode<V>, decode: decode<V> } }
fn encode<V: Scalar>(value: V) -> Value { value.to_value() }
fn decode<V: Scalar>(value: Value) -> V { V.from_value(value) }

// A Scalar that isn't optional. Its Value is never `:absent`, which leaves that free to mean none.
pub trait Required: Scalar {}

// A Scalar whose Values `is_less` can compare.
pub trait Sortable: Scalar {}

internal fn is_less(a: Value, b: Value) -> Bool {
  match a {
    :number(number) => number < Int.from_value(b)
    :text(text) => text.value < text_of(b)
    else => mistyped()
  }
}

// What `is_less` says, for proofs. Only two numbers or two texts have an order.
internal spec fn compared(a: Value, b: Value) -> Value {
  if a is :number(first) and b is :number(second) { return :flag(first < second) }
  if a is :text(first) and b is :text(second) { return :flag(first.value < second.value) }
  :absent
}

// An app's function of two values.
internal data Combiner { function: fn(Value, Value) -> Value, is_compared: Bool = false }

internal fn Combiner.call(self, a: Value, b: Value) -> Value {
  outcome = @function(a, b)
  if @is_compared { outcome.comparable() } else { outcome }
}

// What it returns. It may panic, and a proof needs a value even then.
internal spec fn Combiner.outcome(self, a: Value, b: Value) -> Value {
  @try_call(a, b) else :absent
}

fn Combiner.try_call(self, a: Value, b: Value) -> Value? { @call(a, b) }

internal spec fn id_in(value: Value) -> Text {
  if value is :text(text) { text.value } else { "" }
}

internal fn text_of(value: Value) -> Str {
  if value is :text(text) { text.value } else { mistyped() }
}

fn items_of(value: Value) -> [Value] {
  if value is :list(items) { items } else { mistyped() }
}

fn mistyped() -> never { panic("a Term's type says what kind of Value it has") }

pub Bool is Scalar, Required {
  fn codec() -> Codec<Bool> { codec_for() }
  fn to_value(self) -> Value { :flag(self) }
  fn from_value(value: Value) -> Bool {
    if value is :flag(flag) { flag } else { mistyped() }
  }
}

pub Int is Scalar, Required, Sortable {
  fn codec() -> Codec<Int> { codec_for() }
  fn to_value(self) -> Value { :number(self) }
  fn from_value(value: Value) -> Int {
    if value is :number(n) { n } else { mistyped() }
  }
}

pub Text is Scalar, Required, Sortable {
  fn codec() -> Codec<Text> { codec_for() }
  fn to_value(self) -> Value { :text(Frozen.of(self)) }
  fn from_value(value: Value) -> Text { text_of(value) }
}

// A float is kept as an Int that sorts the same way. An index needs each value to equal itself, so
// NaN does, and it comes after every number.
pub F64 is Scalar, Required, Sortable {
  fn codec() -> Codec<F64> { codec_for() }

  fn to_value(self) -> Value {
    if @is_nan() { return :number(Int.max_value()) }
    if @bits() == (-0.0).bits() { return :negative_zero }
    magnitude = Int(@abs().bits())
    :number(if self < 0.0 { -magnitude } else { magnitude })
  }

  fn from_value(value: Value) -> F64 {
    if value is :negative_zero { return -0.0 }
    rank = Int.from_value(value)
    magnitude = F64.from_bits(u64(rank.abs()))
    if rank < 0 { -magnitude } else { magnitude }
  }
}

pub Optional<V: Required> is Scalar {
  fn codec() -> Codec<V?> { codec_for() }

  fn to_value(self) -> Value {
    if self is some(present) { present.to_value() } else { :absent }
  }

  fn from_value(value: Value) -> V? {
    if value is :absent { none } else { V.from_value(value) }
  }
}

pub List<V: Scalar> is Scalar, Required {
  fn codec() -> Codec<List<V>> { codec_for() }
  fn to_value(self) -> Value { :list(@map(item => item.to_value())) }
  fn from_value(value: Value) -> List<V> { items_of(value).map(item => V.from_value(item)) }
}

type Pair<A, B> = (A, B)

pub Pair<A: Scalar, B: Scalar> is Scalar, Required {
  fn codec() -> Codec<(A, B)> { codec_for() }
  fn to_value(self) -> Value { :list([self.0.to_value(), self.1.to_value()]) }

  fn from_value(value: Value) -> (A, B) {
    [first, second] = items_of(value) else { mistyped() }
    (A.from_value(first), B.from_value(second))
  }
}
