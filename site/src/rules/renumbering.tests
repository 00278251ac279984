test "numbers aren't retired because the heading over the new ones is unknown" {
  found = read("Old number|Replaced by|Note\n412|7|1952")
  expect found.changes == [] and found.problems.map(it => it.line) == [2]
  expect read("Old number|Note\nT.4|Lost").changes.size == 1
}

test "a change is read as it was meant or else reported, whatever separates its numbers" {
  ways = ["\t", " | ", ", ", ";", " → ", "->"]
  (usual, other, odd) = (ways[each(0..6)], ways[each(0..6)], each(0..4))
  count = each(2, 4)
  lines = List.filled_by(count, i => "21{i}{if i == odd { other } else { usual }}50{i}")
  found = read(lines.join("\n"))
  expect found.changes.all(
    it => it.from.text == "21{it.line - 1}" and it.to?.text == "50{it.line - 1}"
  )
  expect found.changes.size + found.problems.size == count
  expect found.problems.size <= if other == usual { 0 } else { 1 }
}
