// Outlines of the things that museums keep. Each stands on the bottom of a 48 by 48 box.
import ../rules/words { words_of }

// A shape's `body` is filled, and its `lines` are drawn over that.
pub table Shape | names: Str                                 | body: Literal                                       | lines: Literal {
  teapot        | "teapot kettle coffeepot pot"              | "M16 22h16c4 3 6 7 6 11 0 5-3 9-7 11v2H17v-2c-3-1.5-5-4-6-7C6 36 6 28 2 24l3-1c3 2 3 7 5.5 7 .5-3 2.5-6 5.5-8z" | "M36 26c9-4 12 10 1 13M15 22v-2h18v2M12 31h25"
  lid           | "lid cover stopper"                        | "M10 46v-2h2c1-5 5-7 10-8v-1a3 3 0 1 1 4 0v1c5 1 9 3 10 8h2v2z" | "M12 44h24"
  cup           | "cup teacup mug tankard beaker"            | "M9 27h26c0 9-3 14-8 17v2H17v-2c-5-3-8-8-8-17z"     | "M35 30c8-2 7 9-4 10M10 31h24"
  plate         | "saucer plate dish platter tray salver"    | "M24 14a16 16 0 1 0 0 32 16 16 0 0 0 0-32z"         | "M24 22a8 8 0 1 0 0 16 8 8 0 0 0 0-16z"
  bowl          | "bowl basin tureen"                        | "M10 25h28c1 9-2 15-8 18l2 3H16l2-3c-6-3-9-9-8-18z" | "M10 28c-8-1-7 8 2 8M38 28c8-1 7 8-2 8M10 29h28"
  jug           | "jug ewer pitcher creamer"                 | "M10 17c6 0 10 3 20 1-2 6 4 10 4 17 0 5-3 8-5 9v2H17v-2c-3-2-5-5-5-9 0-7 6-11-2-18z" | "M30 21c11-4 13 11 4 16M13 33h21"
  vase          | "vase urn jar amphora"                     | "M17 4h14c-3 3-3 7-2 10 6 2 8 6 8 11 0 7-6 12-7 18l2 3H16l2-3c-1-6-7-11-7-18 0-5 2-9 8-11 1-3 1-7-2-10z" | "M12 21h24M13 31h22"
  bottle        | "bottle decanter flask carafe"             | "M21 10h6v10c6 4 9 10 9 18 0 4-1 6-3 8H15c-2-2-3-4-3-8 0-8 3-14 9-18zM24 2l3 4-3 4-3-4z" | "M19 10h10M13 34h22"
  goblet        | "goblet glass chalice"                     | "M15 13h18c1 9-2 15-8 17v12l7 4H16l7-4V30c-6-2-9-8-8-17z" | "M21 35h6"
  candlestick   | "candlestick candelabrum lamp"             | "M18 6h12l-3 3v6l-1 2 2 5-2 5v8c1 5 7 7 9 8v3H13v-3c2-1 8-3 9-8v-8l-2-5 2-5-1-2V9z" | "M19 35h10M20 15h8"
  spoon         | "spoon teaspoon ladle fork knife"          | "M24 4a2.5 2.5 0 0 1 1.2 4.7V29c3 2 5 6 5 10s-3 7-6.2 7-6.2-3-6.2-7 2-8 5-10V8.7A2.5 2.5 0 0 1 24 4z" | "M21 11h6"
  medal         | "medal coin token badge medallion"         | "M24 24a11 11 0 1 0 0 22 11 11 0 0 0 0-22zM18 8h12v11l-6 5-6-5z" | "M24 29a6 6 0 1 0 0 12 6 6 0 0 0 0-12zM24 8v16"
  clock         | "clock watch barometer"                    | "M11 42V22a13 13 0 0 1 26 0v20h3v4H8v-4z"           | "M24 14a9 9 0 1 0 0 18 9 9 0 0 0 0-18zM24 18v5l4 2M11 42h26"
  key           | "key"                                      | "M24 4a7 7 0 0 1 2 13.7V35h7v4h-3v3h3v4H22V17.7A7 7 0 0 1 24 4z" | "M24 8a3 3 0 1 0 0 6 3 3 0 0 0 0-6z"
  bell          | "bell"                                     | "M24 8c4 0 2 8 2 15 6 1 7 6 7 11s2 8 5 12H10c3-4 5-7 5-12s1-10 7-11c0-7-2-15 2-15z" | "M13 42h22"
  fan           | "fan"                                      | "M24 46 3 27a28 28 0 0 1 42 0z"                     | "M24 46 12 20M24 46V18M24 46l12-26M15 38a12 12 0 0 1 18 0"
  book          | "book album bible volume diary"            | "M13 14h23v32H13z"                                  | "M17 14v32M22 22h9M22 26h9"
  chair         | "chair stool"                              | "M14 6h4v22h18v18h-3V32H17v14h-3z"                  | "M17 39h16"
  picture       | "painting print drawing portrait photograph map sampler" | "M6 16h36v30H6z"                      | "M10 20h28v22H10zM10 39l9-10 7 8 4-4 8 7"
  king          | "king"                                     | "M23 3h2v3h3v2h-3v4l6 2-4 9c0 9 2 15 7 19v4H14v-4c5-4 7-10 7-19l-4-9 6-2V8h-3V6h3z" | "M18 23h12M14 42h20"
  queen         | "queen"                                    | "M17 11l4 4 3-7 3 7 4-4-4 13c0 8 2 14 7 18v4H14v-4c5-4 7-10 7-18z" | "M18 24h12M14 42h20"
  bishop        | "bishop"                                   | "M24 11c6 5 7 11 3 16 0 7 2 12 6 15v4H15v-4c4-3 6-8 6-15-4-5-3-11 3-16z" | "M18 27h12M15 42h18M27 16l-3 5"
  knight        | "knight horse"                             | "M22 14l2 3c9 1 11 12 8 25h1v4H15v-4c1-6 7-8 8-14l-8 3-3-4 8-9z" | "M15 42h17M21 22h.5"
  rook          | "rook castle"                              | "M16 20h4v3h2v-3h4v3h2v-3h4v7l-3 2 1 11 3 2v4H15v-4l3-2 1-11-3-2z" | "M19 29h10M15 42h18"
  figure        | "pawn figure figurine doll statuette bust" | "M24 22a5 5 0 0 1 3 9c0 5 2 9 5 11v4H16v-4c3-2 5-6 5-11a5 5 0 0 1 3-9z" | "M19 32h10M16 42h16"
  box           | "box casket caddy case chest"              | "M8 28h32v18H8z"                                    | "M8 34h32M24 33v5"
  parcel        | ""                                         | "M10 22h28v24H10z"                                  | "M24 22v24M10 34h28M24 22c-8-8-10 0 0 0 10 0 8-8 0 0"
}

// The last word before any comma or "with" usually says what a thing is, as in "Teapot lid, gilt".
pub fn shape_of(description: Str) -> Shape {
  name = description.cut(',').0.cut_text(" with ").0
  for word in words_of(name).reversed() + words_of(description) {
    singular = word.trim_suffix("s")
    found =
      Shape.all.first_where(it => it.names.words().any(each => each == word or each == singular))
    return found else continue
  }

  :parcel
}

expect shape_of("Teapot lid") == :lid and shape_of("Teapot, no lid") == :teapot
expect shape_of("Apostle spoons") == :spoon and shape_of("Wine glass") == :goblet
expect shape_of("Cup with cover") == :cup and shape_of("Astrolabe") == :parcel
