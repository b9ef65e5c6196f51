type Key = a | b | c  // With only three, random changes often name the same record.

fn target(key: Key) -> RecordId { RecordId { collection: "numbers", id: key.name } }

fn changes_of(steps: [(Key, Int?)]) -> List<Change<Int>> {
  steps.map(((key, record)) => Change { target: target(key), record })
}

test "the last change to a record wins, and restoring undoes them all" (
  first: List<(Key, Int?)>,
  second: List<(Key, Int?)>,
) {
  var store = Store<Int>.new()
  _ = store.apply(changes_of(first))
  before = copy store.records

  earlier = store.apply(changes_of(second))
  for key in Key.all {
    last = (first + second).last_where(step => step.0 == key)
    expect store.get(target(key)) == last?.1
  }

  store.restore(earlier)
  expect store.records == before
}
