fn ids(text: Str, order: [Text] = []) -> List<Text> {
  in_order(inventory.read(text).objects, order).map(it => copy it.id)
}

test "an id has the form that saved work has it in" {
  expect ids("S-1|Top|4?|Épée\n|Top||Key|Iron\n|Top||Key|Iron\nCup|Bay 1/2|7|Cup #2||2 in")
    == ["s-1/epee", "/top//key/iron/#1", "/top//key/iron/#2", "cup/bay 1/2/7/cup #2//2 in#1"]
}

test "twins take the saved order's ids in turn, and then the next that is free" {
  order: List<Text> = ["/top//key//#3", "/low//key//#2", "/top//key//#1"]
  expect ids("|Top||Key\n".repeat(3), order) == ["/top//key//#3", "/top//key//#1", "/top//key//#4"]
}

test "an id follows its object, and never passes to another" {
  id = inventory.read("S1|A|4?|Cup|China").objects[0].id
  expect inventory.read("S0|A|1|Jug\nS1|B|42|Cup|Porcelain").objects[1].id == id
  expect inventory.read("S1|A|4?|Sword|China").objects[0].id != id
  twins = inventory.read("Shelf|Description\nA|Cup\nA|Cup").objects
  expect twins[0].id != twins[1].id
}

test "an object that has gone can still be named from its id" {
  objects = inventory.read("S1|Top|41?|Sword\n|Top|41?|Sword||L 9 cm").objects
  expect objects.map(it => in_words(it.id)) == ["s1, sword", "top, 41?, sword, l 9 cm"]
}
