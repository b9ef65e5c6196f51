// Typed collections, through which an app puts its records in a model and writes rules about them.

import ./records { Change, RecordId }
import ./syntax { Binder, Node, if_sorted, quantify }
import ./terms { Condition, Term, constant }
import ./values { Codec, Scalar, Value }

// A named collection of records of type T. R is the app's variant of all its types of record.
pub type Collection<R: Owned + Copy, T: Owned> {
  pub readonly name: Text,
  wrap: fn(T) -> R,
  unwrap: fn(R) -> read T?,
}

// `wrap` puts a record in its case of R, and `unwrap` finds it there again. A model knows a
// collection by its name, so each needs a different one.
pub fn Collection.new(
  take name: Text,
  take wrap: fn(T) -> R,
  take unwrap: fn(R) -> read T?,
) -> Collection<R, T> {
  Collection { name, wrap, unwrap }
}

// A change that adds a record, or replaces the one that has this id.
pub fn Collection.put(self, id: Str, record: T) -> Change<R> {
  Change { target: @record_id(id), record: @wrap(record) }
}

// A change that removes the record with this id, if there is one.
pub fn Collection.remove(self, id: Str) -> Change<R> {
  Change { target: @record_id(id), record: none }
}

// The name that violations use for a record of this collection.
pub fn Collection.record_id(self, id: Str) -> RecordId { RecordId { collection: @name, id } }

internal fn Collection.open(self, record: R) -> read T { unwrapped(record, @unwrap) }

fn unwrapped<R: Owned, T: Owned>(record: R, unwrap: fn(R) -> read T?) -> read T {
  unwrap(record)
    else panic("a collection's `unwrap` must undo its `wrap`, and its name must be its own")
}

// Stands for each record that a quantifier ranges over.
pub type Variable<R: Owned + Copy, T: Owned> { number: Int, unwrap: fn(R) -> read T? }

pub fn Variable.id(self) -> Term<R, Text> { Term { node: :field(@number, :id) } }

// Whatever `get` works out from the record. It's called for every record of the collection, even
// one that another part of the rule excludes, so it mustn't panic on any.
pub fn Variable.field<R: Owned + Copy, T: Owned, V: Scalar>(
  self,
  take get: fn(T) -> V,
) -> Term<R, V> {
  Term { node: :field(@number, :computed(read_field(_, @unwrap, get, V.codec()))) }
}

// Holds if the record passes a test of your own. As with `field`, it mustn't panic.
pub fn Variable.satisfies(self, take passes: fn(T) -> Bool) -> Condition<R> {
  Condition { node: @field(passes).node }
}

fn read_field<R: Owned, T: Owned, V: Owned>(
  record: R,
  unwrap: fn(R) -> read T?,
  get: fn(T) -> V,
  codec: Codec<V>,
) -> Value {
  codec.encode(get(unwrapped(record, unwrap)))
}

// Holds if every record meets the condition.
pub fn Collection.for_all(
  self,
  condition: pure fn(Variable<R, T>) -> Condition<R>,
) -> Condition<R> {
  (binder, body) = @bind(condition)
  Condition { node: quantify(binder, body) }
}

// Holds if some record meets the condition. If it's negated, it names each record that does.
pub fn Collection.exists(self, condition: pure fn(Variable<R, T>) -> Condition<R>) -> Condition<R> {
  @for_all(record => condition(record).negated()).negated()
}

// How many records meet the condition.
pub fn Collection.count(self, condition: pure fn(Variable<R, T>) -> Condition<R>) -> Term<R, Int> {
  (binder, body) = @bind(condition)
  Term { node: :count(binder, body) }
}

// Holds if every two different records meet the condition, whichever way round they're given. A
// pair that doesn't is one violation, which names the lower id first.
pub fn Collection.for_all_pairs(
  self,
  condition: pure fn(Variable<R, T>, Variable<R, T>) -> Condition<R>,
) -> Condition<R> {
  // With both ways round inside one quantifier, the condition's joins wouldn't always be found.
  forward = @for_sorted_pairs(condition)
  backward = @for_sorted_pairs((first, second) => condition(second, first))
  Condition { node: forward.and(backward).node.with_implied_joins() }
}

fn Collection.for_sorted_pairs(
  self,
  condition: pure fn(Variable<R, T>, Variable<R, T>) -> Condition<R>,
) -> Condition<R> {
  @for_all(first => @for_all(second => {
    Condition { node: if_sorted(first.number, second.number, condition(first, second).node) }
  }))
}

// Holds if no two records have the same key, apart from those whose key is none. Each pair that
// shares one is a violation, so n records with one key make n(n-1)/2 of them.
pub fn Collection.unique<R: Owned + Copy, T: Owned, V: Scalar>(
  self,
  take key: fn(T) -> V,
) -> Condition<R> {
  @for_sorted_pairs((first, second) => {
    have_keys = is_present(first.field(key)).and(is_present(second.field(key)))
    have_keys.implies(first.field(key).differs_from(second.field(key)))
  })
}

// Holds when `unique` does, but each record that shares its key is one violation, whichever others
// it shares it with. Use it where thousands of records may have the same key.
pub fn Collection.unique_per_record<R: Owned + Copy, T: Owned, V: Scalar>(
  self,
  take key: fn(T) -> V,
) -> Condition<R> {
  @for_all(record => {
    holders = @count(other => other.field(key).equals(record.field(key)))
    is_present(record.field(key)).implies(holders.at_most(constant(1)))
  })
}

fn is_present<R: Owned + Copy, V: Scalar>(term: Term<R, V>) -> Condition<R> {
  Condition { node: :negation(:equal(term.node, :constant(:absent))) }
}

// A variable's number depends on the quantifiers inside it, so a first draft is built to find
// those. The closure is pure, so the variable can't leave it, and both drafts have the same shape.
fn Collection.bind(self, condition: pure fn(Variable<R, T>) -> Condition<R>) -> (Binder, Node<R>) {
  draft = condition(Variable { number: 0, unwrap: @unwrap })
  number = draft.node.height() + 1
  body = condition(Variable { number, unwrap: @unwrap })
  (Binder { variable: number, collection: @name }, body.node)
}
