import ./helpers { pieces }

test "a piece can be corrected or removed, but its number goes to no other" {
  var itemising = Itemising()
  expect itemising.revise(pieces("Cup", [1, 2, 3])) and itemising.revise(pieces("Mug", [1, 3]))
  expect not itemising.revise(pieces("Mug", [1, 2, 3])) and not itemising.revise(pieces("Mug", [1]))
  expect itemising.revise([]) and not itemising.revise(pieces("Plate", [3, 4]))
  expect not itemising.revise(pieces("Plate", [4, 4])) and itemising.revise(pieces("Plate", [4, 5]))
}

test "a saved itemising that breaks a rule isn't loaded" {
  var itemising = Itemising()
  expect itemising.revise(pieces("Cup", [1, 2]))
  saved = json.encode(itemising)
  expect json.try_decode<Itemising>(saved) == itemising
  expect json.try_decode<Itemising>(saved.replace(`"serial":1`, `"serial":2`)) is none
  expect json.try_decode<Itemising>(saved.replace(`"highest":2`, `"highest":1`)) is none
}
