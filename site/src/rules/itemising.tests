fn named(name: Str, serials: [Serial]) -> List<Piece> {
  serials.map(serial => Piece { serial, name, material: "", size: "" })
}

test "a piece can be corrected or removed, but its number goes to no other" {
  var itemising = Itemising()
  expect itemising.revise(named("Cup", [1, 2, 3])) and itemising.revise(named("Mug", [1, 3]))
  expect not itemising.revise(named("Mug", [1, 2, 3])) and not itemising.revise(named("Mug", [1]))
  expect itemising.revise([]) and not itemising.revise(named("Plate", [3, 4]))
  expect not itemising.revise(named("Plate", [4, 4])) and itemising.revise(named("Plate", [4, 5]))
}

test "a saved itemising that breaks a rule isn't loaded" {
  var itemising = Itemising()
  expect itemising.revise(named("Cup", [1, 2]))
  saved = json.encode(itemising)
  expect json.try_decode<Itemising>(saved) == itemising
  expect json.try_decode<Itemising>(saved.replace(`"serial":1`, `"serial":2`)) is none
  expect json.try_decode<Itemising>(saved.replace(`"highest":2`, `"highest":1`)) is none
}
