// The records of a model, and the changes that are made to them.

import json { Json }

// Names one record. Each collection has its own ids, so a room and a booking may both be "1".
pub data RecordId { collection: Text, id: Text }

RecordId is Ordered, Json

RecordId is Shown {
  fn text(self) -> Text { "{@collection}/{@id}" }
}

// Stores a record, or removes one if `record` is none. A collection's `put` and `remove` make
// these.
pub type Change<R: Owned> { internal target: RecordId, internal record: R? }

// What each record that an edit touched was before it, or none if it didn't exist.
internal type Earlier<R: Owned> = Map<RecordId, R?>

internal type Store<R: Owned + Copy> { records: Map<RecordId, R> }

internal fn Store.new() -> Store<R> { Store { records: Map() } }

internal fn Store.get(self, target: RecordId) -> read R? {
  from self

  @records.get(target)
}

internal fn Store.ids(self) -> List<RecordId> { @records.keys() }

internal fn Store.ids_in(self, collection: Str) -> List<Text> {
  var ids = List<Text>()
  for target, _ in @records {
    if target.collection == collection { ids.push(target.id) }
  }

  ids.sort()
  ids
}

// Makes the changes in order, and returns what `restore` needs to undo them all.
internal fn Store.apply(edit self, changes: [Change<R>]) -> Earlier<R> {
  // The last change to a record wins, and each record that's changed is in the result.
  claim every i, change in changes {
    changes[i + 1..].any(later => later.target == change.target)
      or identical(@get(change.target), change.record)
  }

  claim every target: RecordId {
    result.has(target) == changes.any(change => change.target == target)
  }

  claim every target: RecordId {
    identical(
      (old self).get(target),
      if result.has(target) { result[target] } else { @get(target) },
    )
  }

  var earlier = Map<RecordId, R?>()
  for change in changes {
    replaced = @exchange(change.target, change.record)
    if not earlier.has(change.target) { earlier[change.target] = replaced }
  }

  earlier
}

internal fn Store.restore(edit self, earlier: Earlier<R>) {
  claim every target: RecordId {
    identical(
      @get(target),
      if earlier.has(target) { earlier[target] } else { (old self).get(target) },
    )
  }

  for target, record in earlier { _ = @exchange(target, record) }
}

fn Store.exchange(edit self, target: RecordId, take record: R?) -> R? {
  if take record is some(new) { @records.put(target, new) } else { @records.swap_remove(target) }
}

internal spec fn Store.targets(self) -> [RecordId] { @records.keys() }

internal spec fn Store.differs_only_in(self, touched: [RecordId], other: Store<R>) -> Bool {
  every target: RecordId {
    touched.has(target) or identical(@get(target), other.get(target))
  }
}

internal spec fn Store.has_same_records(self, other: Store<R>) -> Bool {
  every target: RecordId { identical(@get(target), other.get(target)) }
}

// Whether it has just the records that these changes leave in an empty store.
internal spec fn Store.is_made_by(self, changes: [Change<R>]) -> Bool {
  every target: RecordId {
    if changes.last_where(change => change.target == target) is some(last) {
      identical(@get(target), last.record)
    } else {
      @get(target) is none
    }
  }
}

// What the store would be after these changes. Only claims use this.
internal fn Store.after(self, changes: [Change<R>]) -> Store<R> {
  claim every target: RecordId {
    identical(
      result.get(target),
      if changes.last_where(change => change.target == target) is some(last) {
        last.record
      } else {
        @get(target)
      },
    )
  }

  var changed = copy self
  _ = changed.apply(changes)
  changed
}

// Whether restoring these records would turn the changed store back into the original.
internal spec fn restores<R: Owned + Copy>(
  earlier: Earlier<R>,
  changed: Store<R>,
  original: Store<R>,
) -> Bool {
  every target: RecordId {
    identical(
      original.get(target),
      if earlier.has(target) { earlier[target] } else { changed.get(target) },
    )
  }
}
