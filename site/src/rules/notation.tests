fn expanded(written: Str) -> Text { expand(written).map(found => found.text).join(" ") }

test "one number is read however it's punctuated" {
  for written in [
    "1911.42c", "1911/42 C", "No. 1911.42.c", "1911 42 c", "1911 / 42c", " 1911:42 (c) ",
  ] {
    expect expanded(written) == "1911.42c"
  }

  for written in ["C.112", "c112", "C-112"] { expect expanded(written) == "C.112" }
}

test "padding is kept, but doesn't make a different number" {
  expect expanded("2001.008-011") == "2001.008 2001.009 2001.010 2001.011"
  expect expand("2001.008")[0].key == expand("2001.8")[0].key
  expect expand("1.10")[0].key != expand("11.0")[0].key
}

test "a range includes both of its ends" {
  expect expanded("1923.7.9–11") == "1923.7.9 1923.7.10 1923.7.11"
  expect expanded("1923.7.1 to 1923.7.2") == "1923.7.1 1923.7.2"
  expect expanded("418-20") == "418 419 420"
  expect expanded("T.1-T.2") == "T.1 T.2"
}

test "lettered parts are listed one by one" {
  expect expanded("42a-c") == "42a 42b 42c"
  expect expanded("42a-42b") == "42a 42b"
  expect expanded("42 a, c & e-f") == "42a 42c 42e 42f"
  expect expanded("42y-bb") == "42y 42z 42aa 42bb"
}

test "ranges and letters combine" {
  expect expanded("7.1-2a-b") == "7.1a 7.1b 7.2a 7.2b"
  expect expand("7.1-2b") fails :one_letter
  expect expanded("1923.7.1a, b, 4") == "1923.7.1a 1923.7.1b 1923.7.4"
}

test "what could be read in two ways, or in none, is refused" {
  expect expand(" ") fails :blank
  expect expand("1923-45") fails :year_or_range
  expect expand("42-42c") fails :no_first_letter
  expect expanded("42, a-b") == "42 42a 42b"
  expect expand("301 302") fails :one_or_two
  expect expand("212.1, 212a") fails :whole_or_part
  expect expanded("3.1, 2, 3") == "3.1 3.2 3.3"
  expect expand("9-3") fails :backwards
  expect expand("42f-a") fails :backwards
  expect expand("42a-c, b") fails :repeated("42b")
  for written in ["ditto", "a-c", "42a-", "42,", "42ab", "4?2", "41a-42c", "1.1-2.3", "1-2-3"] {
    expect expand(written) fails :not_a_number
  }
}

test "a line has at most 500 numbers" {
  expect expand("1-500").size == 500
  expect expand("1-501") fails :too_many
  expect expand("1-300a-b") fails :too_many
  expect expand("1-9000000000000000") fails :too_many
}

test "a part knows the numbers that it belongs to" {
  expect expand("1923.7.2a")[0].wholes().map(whole => whole.text) == ["1923.7.2", "1923.7"]
  expect expand("412b")[0].root().text == "412"
  expect expand("1923.7")[0].root().text == "1923.7"
}

test "a range of parts has every one, in order" (first: u8, more: u8, has_letters: Bool) {
  last = Int(first) + more % 40
  var expected = List<Text>()
  for piece in Int(first)..=last {
    expected.extend(if has_letters { ["9.{piece}a", "9.{piece}b"] } else { ["9.{piece}"] })
  }

  expect expanded("9.{first}-{last}{if has_letters { "a-b" } else { "" }}") == expected.join(" ")
}

test "whatever is read can be read back from how it's shown" (picks: List<u8>) {
  pieces = ["1", "07", "42", "a", "c", "zz", "ab", ".", "-", ",", " "]
  written = picks.map(pick => Text(pieces[pick % 11])).join("")
  numbers = expand(written) catch _ { return }
  expect not numbers.is_empty()
  for found in numbers { expect expand(found.text) == [found] }
}
