import test_tabs { css, open_tab, wait }
import ../helpers { confirm_as, open_object, open_own, standing, totals }

with test_tabs

test "a label that fits several entries waits, with its evidence, until it's confirmed" {
  tab = open_tab("/")
  tab.click("Identify")
  expect tab.texts(css(".queue h2")) == ["Might be in the register (9)", "No known history (3)"]
  expect standing(tab) == "Its label fits 10 entries, so only you can say which it is."
  expect tab.texts(css(".comparison h4")) == ["212d Cream jug"]
  expect tab.texts(css(".comparison dt")) == ["Label could fit", "Material agrees", "Size agrees"]
  expect tab.texts(css(".comparison dd"))
    == ["1898.14d, by a renumbering", "China", "H 3½ in (8.9 cm)"]
  expect tab.texts(css(".comparison small"))
    == ["Part of Tea service, Coalport · Became 1898.14d (1952 catalogue) · Line 6"]
  expect tab.texts(css(".comparison ins")) == ["d"]

  tab.click("Confirm 212d")
  expect standing(tab) == "You confirmed that this is 212d."
  expect tab.texts(css(".progress p")) == ["Tea service, Coalport has 6 of its 10 parts."]
  tab.reload()
  expect standing(tab) == "You confirmed that this is 212d."
  tab.click("Next object")
  expect tab.is_visible("S-04 · Bay 1, top")
  expect totals(tab) == ["2 of 7", "24 of 36", "11 of 35", "0"]
}

test "deciding between two vases with one label completes their set, until it's taken back" {
  tab = open_tab("/")
  open_object(tab, "S-14")
  expect standing(tab) == "Its label fits only 1911.8.2, but so does the label on S-04."
  expect tab.texts(css(".comparison h4")) == ["1911.8.2 Side vase", "1911.8.3 Side vase"]
  tab.click("Confirm 1911.8.3")
  expect tab.texts(css(".progress p")) == ["Garniture of three vases is complete."]
  tab.click("Take back")
  expect totals(tab) == ["2 of 7", "23 of 36", "12 of 35", "0"]
}

test "a filled entry is only given away after asking, and its object goes back to wait" {
  tab = open_tab("/")
  open_object(tab, "S-21")
  tab.click("Show more candidates (1)")
  expect tab.is_visible("Filled by S-15")
  tab.click("Confirm 415")
  tab.click("Cancel")
  expect standing(tab).starts_with("Its label fits 2 entries")
  tab.click("Confirm 415")
  tab.click("Replace it")
  open_object(tab, "S-15")
  expect standing(tab) == "Its label fits only 415, but S-21 already fills that."
  expect totals(tab)[1] == "23 of 36"
}

test "ruling out the last candidate leaves no history, and can be reconsidered" {
  tab = open_tab("/")
  open_object(tab, "S-16")
  expect standing(tab)
    == "Its label fits only 1930.4.3, but the material or the size is against it."
  tab.click("Rule out 1930.4.3")
  expect tab.texts(css(".queue h2")) == ["Might be in the register (8)", "No known history (4)"]
  tab.click("Reconsider 1930.4.3")
  expect tab.texts(css(".queue h2")) == ["Might be in the register (9)", "No known history (3)"]
}

test "a double click makes one decision" {
  tab = open_tab("/")
  open_object(tab, "S-13")
  tab.double_click("Rule out 212i")
  expect tab.texts(css(".comparison h4")) == ["212j Saucer"]
  tab.double_click("Confirm 212j")
  expect standing(tab) == "You confirmed that this is 212j."
}

test "an automatic match can be opened from its set, and ruled out" {
  tab = open_tab("/")
  tab.click(css(".shelf a", showing: "S-12"))
  expect standing(tab) == "Matched with 212c, the only entry that its label fits."
  tab.click("Rule out")
  expect standing(tab) == "Its label fits only 212c, but you ruled that out."
  expect totals(tab)[1] == "22 of 36"
}

test "two tabs can't put one object in two entries, or two objects in one" {
  (one, other) = (open_tab("/"), open_tab("/"))
  open_object(one, "S-21")
  open_object(other, "S-21")
  other.click("Show more candidates (1)")
  other.click("Confirm 415")
  one.click("Confirm 416")
  other.click("Replace it")
  expect other.is_visible("S-21 was confirmed as 416. Confirm it as 415 instead?")
  other.click("Replace it")
  expect standing(one) == "You confirmed that this is 415."
  expect totals(one)[1] == "23 of 36"
}

test "a link to an object that has gone says so" {
  tab = open_tab("/?screen=identify&object=gone")
  expect tab.is_visible("The object in that link isn't in the inventory.")
}

test "any entry can be looked up, compared and confirmed" {
  tab = open_tab("/")
  open_object(tab, "S-35")
  tab.type("Compare with another entry", "1904.2.6 spoon")
  expect tab.texts(css("[role=option]")) == ["306 Apostle spoons"]
  tab.type("Compare with another entry", "fan")
  tab.press("enter")
  expect tab.texts(css(".comparison dt"))
    == ["Label not compared", "Material differs", "Size differs"]
  tab.click("Confirm 1931.2")
  expect standing(tab) == "You confirmed that this is 1931.2."
}

test "the desk says when the register has a label's number but not its part" {
  shelves = "S1|Top|212a|Teapot|Porcelain\nS2|Top|212/2|Jug|Porcelain"
  tab = open_own("212 | Tea service | China", shelves)
  expect totals(tab)[1] == "0 of 1"
  open_object(tab, "S1")
  expect tab.texts(css(".queue h2")) == ["Might be in the register (2)"]
  expect standing(tab) == "The register has the number 212, but not this part."
  expect tab.texts(css(".comparison h4")) == ["212 Tea service"]
  expect tab.texts(css(".comparison dt"))[0] == "Label could fit"
  expect tab.texts(css(".comparison dd"))[0] == "212, but this part isn't listed"

  tab.click("Confirm 212")
  expect standing(tab) == "You confirmed that this is 212."
  expect tab.texts(css(".comparison dt"))[0] == "Label could fit"

  open_object(tab, "S2")
  expect tab.texts(css(".queue h2")) == ["Might be in the register (1)"]
  expect tab.is_visible("Filled by S1")
  tab.click("Rule out 212")
  expect tab.texts(css(".queue h2")) == ["No known history (1)"]
}

test "a damaged label with an unlisted part shows each number that it could have" {
  tab = open_own("212a-b|Cups\n272|Jug\n9|Key", "S1|Top|2?2e|Bowl\nS2|Top|92|Bell")
  open_object(tab, "S1")
  expect standing(tab) == "The register has 2 numbers that its label could have, but not this part."
  expect tab.texts(css(".comparison h4")) == ["212a Cups", "212b Cups", "272 Jug"]
  expect tab.texts(css(".comparison ins")) == ["1", "1", "7"]
  expect tab.texts(css(".comparison dd"))[0]
    == "212, the whole set's number, but this part isn't listed"
  open_object(tab, "S2")
  expect standing(tab) == "Its label fits nothing in the register."
}

test "looking, searching and waiting decide nothing" {
  tab = open_tab("/")
  open_object(tab, "S-21")
  tab.click("Show more candidates (1)")
  tab.type("Compare with another entry", "fan")
  tab.press("enter")
  tab.click("Skip for now")
  wait(2s)
  expect tab.stored(:unsent, "museum") is none
  tab.click("Give it a temporary number")
  expect tab.stored(:unsent, "museum") is not none
}

test "an automatic match can be confirmed" {
  tab = open_tab("/")
  tab.click(css(".shelf a", showing: "S-12"))
  tab.click("Confirm")
  expect standing(tab) == "You confirmed that this is 212c."
  expect tab.is_focused(css("#desk"))
}

test "an answer about the example changes nothing once another tab has left it" {
  own = open_own("415|Sword", "S1|Top|41?|Sword")
  confirm_as(own, "S1", "415")
  own.click("Lists")
  own.click("See the example")

  other = open_tab("/")
  open_object(other, "S-21")
  other.click("Show more candidates (1)")
  other.click("Confirm 415")
  own.click("Use my own lists")
  other.click("Replace it")
  expect totals(own)[1] == "1 of 1"
}

test "the desk says which word of a label led to each candidate" {
  labels = ["212a", "212a (faint)", "Acc. 212b", "212c / 1898.14a", "212e in red", "Lot 77"]
  shelves = List.filled_by(6, i => "S{i}|Top|{labels[i]}|Vase").join("\n")
  tab = open_own("212a-c | Cups\n1898.14a | Bowl", shelves)
  expect totals(tab)[1] == "1 of 4"
  open_object(tab, "S1")
  expect tab.texts(css(".queue h2")) == ["Might be in the register (4)", "No known history (1)"]
  expect standing(tab) == "Its label fits nothing as it stands, but “212a” leads to the register."
  expect tab.texts(css(".comparison dd"))[0] == "212a (from “212a” on the label)"
  expect tab.is_visible("Filled by S0")

  open_object(tab, "S3")
  expect standing(tab).ends_with("but “212c” and “1898.14a” lead to the register.")
  expect tab.texts(css(".comparison h4")) == ["212c Cups", "1898.14a Bowl"]
  expect tab.texts(css(".comparison dd"))[3] == "1898.14a (from “1898.14a” on the label)"

  open_object(tab, "S4")
  expect tab.texts(css(".comparison dd"))[0]
    == "212, the whole set's number, but this part isn't listed (from “212e” on the label)"

  open_object(tab, "S2")
  tab.click("Rule out 212b")
  expect tab.texts(css(".queue h2")) == ["Might be in the register (3)", "No known history (2)"]
}
