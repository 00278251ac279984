import ./t_number { temporary_number }

test "a tag is the same however it's spelled, and may be one word of the label" {
  tag = each("T.1", "T1", "t.01", "T 1", "T. 1", "T/1", "T-1", "T.1.", "No.T.1", "#t001")
  for wording in ["@", "4?; @", "@ (tied on)", "41, @", "tag @, 212a", "@ or T1", "[torn] @"] {
    expect (wording, read(wording.replace("@", tag))) == (wording, some(:whole(1)))
  }
}

test "every number that's issued reads back from its tag" (serial: Serial) {
  expect read(temporary_number(serial)) == :whole(serial)
}

test "a tag with anything lost is damaged" {
  written = each("T.?", "T ?", "T.1?", "T.[17]", "T.[1 or 7]", "T.…", "T.1..", "…T.1", "T.[torn]")
  expect read(written) == :damaged and read("41; {written}") == :damaged
}

test "a label with two different T numbers has neither" {
  expect read(each("T.1 or T.2", "T1;t02", "T.1-3", "T.1, T.1a", "T.1?; T.2")) == :several
}

test read {
  "T.?; T.41"    => some(:whole(41))
  "T.4? T.41"    => some(:whole(41))
  "T.1a"         => some(:other("T.1a"))
  "T.1.2"        => some(:other("T.1.2"))
  "T.1/T.2"      => some(:other("T.1/T.2"))
  "T.1000000000" => some(:other("T.1000000000"))
}

test "other numbers and words aren't tags" {
  expect read(each("", "41", "T", "Lot 1", "Ht 7", "212t", "…t", "torn…", "AT.1", "?.1")) is none
}

test "any text can be searched for a tag" (text: Text) { _ = read("t{text} T {text}") }
