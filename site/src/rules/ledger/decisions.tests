test "confirming moves an object, and displaces the one that had its entry" {
  var ledger = Ledger()
  ledger.confirm("cup", "42a")
  ledger.confirm("cup", "42b")
  expect ledger.identities.values() == [:entry("42b")]
  ledger.confirm("mug", "42b")
  expect ledger.identities.keys() == ["mug"]
}

test "confirming and ruling out each undo the other" {
  var ledger = Ledger()
  ledger.confirm("cup", "42a")
  ledger.rule_out("cup", "42a")
  expect ledger.identities.is_empty()
  ledger.confirm("cup", "42a")
  expect not ledger.is_ruled_out("cup", "42a")
}

test "ruling out an entry rules out its pieces, but not a listed number that's spelled like one" {
  var ledger = Ledger()
  ledger.rule_out("cup", "212")
  ledger.rule_out("mug", "212#1")
  expect ledger.is_ruled_out("cup", "212#7") and not ledger.is_ruled_out("cup", "212.7")
  expect ["212", "212#2", "212.1"].all(entry => not ledger.is_ruled_out("mug", entry))
  ledger.confirm("cup", "212#7")
  expect not ledger.is_ruled_out("cup", "212#7")
}
