// Typed collections, which are how an app puts its own records in a model.

import ./records { Change, RecordId }

// A named collection of records of type T. R is the app's variant of all its types of record.
pub type Collection<R: Owned + Copy, T: Owned> {
  pub readonly name: Text,
  wrap: fn(T) -> R,
  unwrap: fn(R) -> read T?,
}

// `wrap` puts a record in its case of R, and `unwrap` finds it there again. A model knows a
// collection by its name, so each needs a different one.
pub fn Collection.new(
  take name: Text,
  take wrap: fn(T) -> R,
  take unwrap: fn(R) -> read T?,
) -> Collection<R, T> {
  Collection { name, wrap, unwrap }
}

// A change that adds a record, or replaces the one that has this id.
pub fn Collection.put(self, id: Str, record: T) -> Change<R> {
  Change { target: @record_id(id), record: @wrap(record) }
}

// A change that removes the record with this id, if there is one.
pub fn Collection.remove(self, id: Str) -> Change<R> {
  Change { target: @record_id(id), record: none }
}

// The name that violations use for a record of this collection.
pub fn Collection.record_id(self, id: Str) -> RecordId { RecordId { collection: @name, id } }

internal fn Collection.open(self, record: R) -> read T { unwrapped(record, @unwrap) }

fn unwrapped<R: Owned, T: Owned>(record: R, unwrap: fn(R) -> read T?) -> read T {
  unwrap(record)
    else panic("a collection's `unwrap` must undo its `wrap`, and its name must be its own")
}
