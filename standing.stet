// Keeps a live list of the rules that a model's records break.

pub module

import ./collection
import ./records { Store }
import ./terms
import ./values

pub type Collection<R: Owned + Copy, T: Owned> = collection.Collection<R, T>
pub type Change<R: Owned> = records.Change<R>
pub type RecordId = records.RecordId

pub trait Scalar = values.Scalar
pub type Term<R: Owned + Copy, V: Scalar> = terms.Term<R, V>
pub type Condition<R: Owned + Copy> = terms.Condition<R>
pub type Variable<R: Owned + Copy, T: Owned> = collection.Variable<R, T>

// A fixed value, for use in a rule.
pub fn constant<R: Owned + Copy, V: Scalar>(value: V) -> Term<R, V> { terms.constant(value) }

// Records in typed collections. R is the app's variant of all its types of record.
pub type Model<R: Owned + Copy> { store: Store<R> }

// Starts with the records that these changes put.
pub fn Model.new(initial: [Change<R>] = []) -> Model<R> {
  var store = Store<R>.new()
  _ = store.apply(initial)
  Model { store }
}

pub fn Model.get<R: Owned + Copy, T: Owned>(self, source: Collection<R, T>, id: Str) -> read T? {
  source.open(try @store.get(source.record_id(id)))
}

// The ids of a collection's records, sorted.
pub fn Model.ids<R: Owned + Copy, T: Owned>(self, source: Collection<R, T>) -> List<Text> {
  @store.ids_in(source.name)
}
