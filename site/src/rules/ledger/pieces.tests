import ../helpers { itemise, pieces }

test "itemising asks about the object that was all of the entry, and removing asks about a piece's" {
  var ledger = Ledger()
  ledger.confirm("pot", "212")
  ledger.confirm("jug", "300")
  first = Revision { entry: "212", from: [], to: pieces("Cup", [1, 2, 3]) }
  pot = Holding { object: "pot", identity: :entry("212") }
  expect ledger.itemise(first, []) == :would_undo([pot]) and ledger.itemisings.is_empty()
  expect ledger.itemise(first, [pot]) == :saved and ledger.identities.keys() == ["jug"]

  ledger.confirm("cup", "212#2")
  ledger.confirm("mug", "212#3")
  second = Revision { entry: "212", from: first.to, to: pieces("Mug", [1, 3]) }
  cup = Holding { object: "cup", identity: :entry("212#2") }
  expect ledger.itemise(second, [pot]) == :would_undo([cup])
  expect ledger.itemise(second, [cup]) == :saved
  expect ledger.identities.values() == [:entry("300"), :entry("212#3")]
}

test "a revision of pieces that have changed since is refused, and a reset frees no number" {
  var ledger = Ledger()
  itemise(edit ledger, pieces("Cup", [1, 2]))
  stale = Revision { entry: "212", from: [], to: pieces("Plate", [1, 2]) }
  expect ledger.itemise(stale, []) == :overtaken
  ledger.reopen_all()
  expect ledger.pieces_of("212") == [] and ledger.itemise(stale, []) == :overtaken
}
