fn metric(written: Str) -> Text { Measurements(written).in_centimetres() }

fn compared(one: Str, other: Str) -> Verdict { Measurements(one).compare(Measurements(other)) }

test "inches, fractions and feet are converted" {
  for written in ["7½ in", "H. 7 1/2 ins.", "H.7½ in", "7.5\"", "7-1/2 inches"] {
    expect metric(written) == "19.1 cm"
  }

  expect metric("¾ in") == "1.9 cm"
  expect metric("2 ft 6 in") == "76.2 cm"
  expect metric("2 ft x 6 in") == "61 × 15.2 cm"
  expect metric("185mm") == "18.5 cm"
  expect metric("1,200 mm") == "120 cm"
  expect metric("7 in (18 cm)") == "17.8 cm"
  expect metric("100 cm") == "100 cm"
}

test "several amounts can share a unit" {
  expect metric("12x8,5 cm") == "12 × 8.5 cm"
  expect metric("H 12, W 8 cm") == "12 × 8 cm"
}

test "a weight isn't a length, and a bare amount isn't guessed at" {
  expect metric("340 g, 12 cm") == "12 cm"
  expect metric("12") == "" and metric("1/0 in") == "" and metric("small") == ""
}

test "sizes agree to 4% or 3.5 mm, and are near to 12% or 7 mm" {
  expect compared("100 cm", "96.1 cm") == :agrees and compared("100 cm", "95.9 cm") == :near
  expect compared("100 cm", "88.1 cm") == :near and compared("100 cm", "87.9 cm") == :differs
  expect compared("20 mm", "23 mm") == :agrees and compared("20 mm", "24 mm") == :near
  expect compared("20 mm", "27 mm") == :near and compared("20 mm", "28 mm") == :differs
}

test "a height is never compared with a width" {
  expect compared("H 10 cm", "Diam 10 cm") == :unknown
  expect compared("H 10 cm", "H x W: 10 x 20 cm") == :agrees
  expect compared("H 10 cm, W 20 cm", "20 cm high, 10 cm wide") == :differs
  expect compared("H 10 cm, W 20 cm", "20 cm long, 10 cm high") == :agrees
}

test "the worst extent decides, and none is used twice" {
  expect compared("10 x 20 cm", "20 x 10 x 5 cm") == :agrees
  expect compared("10 x 20 cm", "10 x 30 cm") == :differs
  expect compared("10 x 10 cm", "10 x 30 cm") == :differs
  expect compared("", "10 cm") == :unknown
}

test "a size rounded to a quarter inch agrees with the true one" (size: u16) {
  millimetres = Int(size) + 4
  quarters = (millimetres * 40 + 127) / 254
  expect compared("{quarters / 4} {quarters % 4}/4 in", "{millimetres} mm") == :agrees
}

test "an absurd amount is no panic" {
  expect compared("{"9".repeat(400)} cm", "10 cm") != :agrees
  _ = metric("{"9".repeat(400)} cm")
}

test "any text can be read" (written: Text) { _ = compared(written, "H 7½ in") }

test "a decimal or a foot isn't misread" {
  expect metric(".75 in") == "1.9 cm" and metric("7·5 cm") == "7.5 cm"
  expect metric("5’ 6”") == "167.6 cm"
}
