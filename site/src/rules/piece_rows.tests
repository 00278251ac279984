fn cups(counts: [Text]) -> List<PieceRow> { counts.map(count => PieceRow { name: "Cup", count }) }

fn numbered(rows: [PieceRow], highest: Serial) -> List<Text> {
  pieces_of(rows, highest).map(it => "{it.serial} {it.name}")
}

test "each row's pieces are numbered in turn, and a saved piece keeps its number" {
  rows = [PieceRow { name: " Teapot " }, PieceRow { name: "Cup", count: " 2" }]
  expect numbered(rows, 0) == ["1 Teapot", "2 Cup", "3 Cup"]
  expect numbered([PieceRow { serial: 2, name: "Jug" }] + rows, 5)
    == ["2 Jug", "6 Teapot", "7 Cup", "8 Cup"]
}

test "a blank name, a count that's no whole number above 0, or a total outside 2 to 500 is refused" {
  for name in ["", " ", "\u{a0}"] {
    expect pieces_of(cups(["2"]) + [PieceRow { name }], 0) fails Refusal.blank_name(2)
  }

  for count in ["0", "00", "1.5", "-2", "", "two", "1e2"] {
    expect pieces_of(cups(["2", count]), 0) fails Refusal.bad_count(2)
  }

  expect pieces_of(cups(["1"]), 0) fails Refusal.too_few
  expect pieces_of([], 0) fails Refusal.too_few
  expect pieces_of(cups(["501"]), 0) fails Refusal.too_many
  expect pieces_of(cups(["500", "1"]), 0) fails Refusal.too_many
  expect pieces_of(cups(["99999999999999999999"]), 0) fails Refusal.too_many
  expect pieces_of(cups(["2"]), max_serial - 1) fails Refusal.no_numbers_left
  expect pieces_of(cups(["1", "1"]), 0).size == 2 and pieces_of(cups(["500"]), 0).size == 500
}

test "the numbers that are shown are those that are saved" (counts: [u8; 3], highest: u16) {
  rows = [PieceRow { serial: 1, name: "Pot" }] + cups(counts.map(it => "{it % 9 + 1}"))
  shown = spans_of(rows, highest)
    .flat_map(((first, last)) => { List.filled_by(last - first + 1, i => first + i) })
  expect shown == pieces_of(rows, highest).map(it => Int(it.serial))
}

expect spans_of(cups(["2", "1.5", "2"]), 3) == [(4, 5)]
