fn breach(id: Str) -> Breach {
  Breach { rule: "fits", records: [RecordId { collection: "rooms", id }] }
}

test "only findings that differ from the ledger open or close anything" {
  var ledger = Ledger.new()
  _ = ledger.open([breach("stays"), breach("goes")], none)
  findings = Map.of_pairs([
    (breach("stays"), true),
    (breach("goes"), false),
    (breach("second"), true),
    (breach("first"), true),
    (breach("never was"), false),
  ])

  expect ledger.compare(findings)
    == Preview { opens: [breach("first"), breach("second")], closes: [breach("goes")] }
}

test "a breach that comes back is a new violation" {
  var ledger = Ledger.new()
  _ = ledger.open([breach("a"), breach("b"), breach("c")], none)
  expect ledger.close([breach("a")]).map(violation => violation.number) == [1]
  _ = ledger.open([breach("a")], Edit { number: 7, label: "shrink" })

  expect ledger.oldest_first(_ => true).map(violation => "{violation}") == [
    "#2 fits (rooms/b), inherited",
    "#3 fits (rooms/c), inherited",
    "#4 fits (rooms/a), from edit 7: shrink",
  ]
}
