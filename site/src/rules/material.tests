fn compared(one: Str, other: Str) -> Verdict { Material(one).compare(Material(other)) }

test "an old name agrees with the modern one, and a general name with a particular one" {
  expect compared("China, gilt", "Porcelain") == :agrees
  expect compared("Brass", "copper alloy") == :agrees
  expect compared("Ceramic", "creamware") == :agrees
  expect compared("Oak and iron", "Steel") == :agrees
}

test "materials that are easily mistaken are near, and others differ" {
  expect compared("Porcelain", "Earthenware") == :near
  expect compared("Ivory", "Bone") == :near
  expect compared("Porcelain", "Silver") == :differs
  expect compared("Bone china", "Bone") == :differs
  expect compared("Tin-glazed earthenware", "Tin") == :differs
}

test "a blank or a strange word is no evidence against" {
  expect compared("", "") == :unknown
  expect compared("unknown", "Unknown") == :unknown
  expect compared("Shagreen", "Leather") == :unknown
  expect compared("Shagreen", "shagreen") == :agrees
}

test "the order doesn't matter" (one: Substance, other: Substance) {
  expect compared(one.names, other.names) == compared(other.names, one.names)
  expect compared(one.name, one.names) == :agrees
}

test "two lists that both say n/a don't agree on a material" {
  expect compared("n/a", "N/A") == :unknown
}

test "words that name no material say no more than a blank does" {
  blank = each(
    "-",
    "?",
    "N.A.",
    "none",
    "Not known",
    "not recorded",
    "Unidentified",
    "Mixed",
    "various",
    "TBC",
  )
  for other in [blank, "China", "Shagreen", ""] { expect compared(blank, other) == :unknown }
}
