// An invented museum, with one of each kind of puzzle.
import ./rules/project { Project }
import ./rules/survey { Lists }

const register = """
  Number     | Description                | Material | Size
  212        | Tea service, Coalport      | China    |
  212a       | Teapot                     | do.      | H 6½ in
  212b       | Teapot lid                 | do.      | Diam 3¼ in
  212c       | Sugar bowl                 | do.      | H 4¼ in
  212d       | Cream jug                  | do.      | H 3½ in
  212e-g     | Teacup                     | do.      | H 2¼ in
  212h-j     | Saucer                     | do.      | Diam 5½ in
  240a-b     | Candlesticks, a pair       | Brass    | H 9½ in
  301-306    | Apostle spoons             | Silver   | L 4¾ in
  415        | Mantel clock               | Mahogany | H 14 in
  416        | Key of the old gaol        | Iron     | L 7 in
  1911.8     | Garniture of three vases   | Delft    |
  1911.8.1   | Centre vase                | do.      | H 12 in
  1911.8.2-3 | Side vase                  | do.      | H 9 in
  1923.5a-f  | Chessmen: king, queen, bishop, knight, rook, pawn | Ivory |
  1926.1     | Wine set                   | Crystal  |
  1926.1a    | Decanter                   | do.      | H 11 in
  1926.1b, c | Goblet                     | do.      | H 5¾ in
  1930.4.1-3 | Regatta medals             | Bronze   | Diam 1½ in
  1931.2     | Fan, painted               | Silk     | L 10 in
  """

const inventory = """
  Item | Shelf          | Label       | Description              | Material     | Size
  S-01 | Bay 1, top     | 1898.14a    | Teapot, no lid           | Porcelain    | H 16.4 cm
  S-02 | Bay 1, top     | 1898.14?    | Jug, gilt rim            | Porcelain    | H 9 cm
  S-03 | Bay 1, top     | 1911.8.1    | Vase, blue and white     | Earthenware  | H 30.5 cm
  S-04 | Bay 1, top     | 1911.8.2    | Vase, blue and white     | Earthenware  | H 22.8 cm
  S-05 | Bay 1, top     | 1926.1a     | Decanter                 | Glass        | H 28 cm
  S-06 | Bay 2, middle  | 212 e       | Cup with roses           | Porcelain    | H 5.7 cm
  S-07 | Bay 2, middle  | 1898.14h    | Saucer with roses        | Porcelain    | Diam 14 cm
  S-08 | Bay 2, middle  | 21?…        | Cup, handle glued        | Porcelain    | H 5.8 cm
  S-09 | Bay 2, middle  | C.31a       | Candlestick              | Copper alloy | H 24 cm
  S-10 | Bay 2, middle  | 1926/1 b    | Wine glass               | Glass        | H 14.6 cm
  S-11 | Bay 2, middle  | 1926/1 c    | Wine glass, chipped      | Glass        | H 14.5 cm
  S-12 | Bay 4, bottom  | 1?98.14c    | Bowl with two handles    | Porcelain    | H 10.9 cm
  S-13 | Bay 4, bottom  | 1898.14[ij] | Saucer, cracked          | Porcelain    | Diam 13.9 cm
  S-14 | Bay 4, bottom  | 1911.8.2    | Vase, rim restored       | Earthenware  | H 23 cm
  S-15 | Bay 4, bottom  | 415         | Bracket clock            | Wood         | H 35.5 cm
  S-16 | Bay 4, bottom  | 1930.4.3    | Snuff box                | Boxwood      | L 7.5 cm
  S-17 | Attic, crate 7 |             | Small lid with a knop    | Porcelain    | Diam 8.2 cm
  S-18 | Attic, crate 7 | …14g        | Cup with roses           | Porcelain    | H 5.6 cm
  S-19 | Attic, crate 7 | 1901.6b     | Candlestick, dented      | Brass        | H 24.2 cm
  S-20 | Attic, crate 7 |             | Hand bell                | Brass        | H 17 cm
  S-21 | Attic, crate 7 | 41?         | Large key                | Iron         | L 17.9 cm
  S-22 | Attic, crate 7 | T.4         | Stoneware bottle         | Stoneware    | H 19 cm
  S-23 | Strongroom     | 1904.2.1    | Spoon                    | Silver       | L 12 cm
  S-24 | Strongroom     | 302         | Spoon                    | Silver       | L 12.1 cm
  S-25 | Strongroom     | 1904.2.4    | Spoon, worn              | Silver       | L 11.9 cm
  S-26 | Strongroom     | 30[38]      | Spoon                    | Silver       | L 12 cm
  S-27 | Strongroom     | 1904.2      | Spoon, bent              | Silver       | L 12.2 cm
  S-28 | Strongroom     | 1930.4.1    | Medal                    | Bronze       | Diam 38 mm
  S-29 | Strongroom     | 1930.4.2    | Medal with ribbon        | Bronze       | Diam 38 mm
  S-30 | Drawer 12      | 1923.5a     | Chess king               | Ivory        | H 9.5 cm
  S-31 | Drawer 12      | 1923.5b     | Chess queen              | Ivory        | H 8.6 cm
  S-32 | Drawer 12      | 1923.5c     | Chess bishop             | Bone         | H 7.4 cm
  S-33 | Drawer 12      | 1923.5e     | Chess rook               | Ivory        | H 5.9 cm
  S-34 | Drawer 12      | 1923.5f     | Chess pawn               | Ivory        | H 4.4 cm
  S-35 | Drawer 12      | illegible   | Pocket book              | Leather      | L 13 cm
  """

const renumberings = """
  Old number | New number | Note
  212        | 1898.14    | 1952 catalogue
  240        | C.31       | 1934 metalwork list
  C.31       | 1901.6     | 1952 catalogue
  301-306    | 1904.2.1-6 | 1952 catalogue
  T.1-6      | retired    | 1987 audit
  """

pub const lists = Lists { register, inventory, renumberings }

pub fn project() -> Project {
  var started = Project()
  started.set_lists(lists)
  started
}
