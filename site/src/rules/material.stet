// Compares materials as two cataloguers might name them, a century apart.
import ./verdict { Verdict }
import ./words { has_any, words_of }

pub type Family = ceramic | metal | wood | bone | glass | stone | textile | paper | hide | plastic

// The names in a row mean the same. A general row could be anything in its family.
table Substance | family: Family | is_general: Bool | names: Str {
  ceramic       | :ceramic       | true             | "ceramic ceramics pottery"
  porcelain     | :ceramic       | false            | "porcelain china parian bisque"
  earthenware   | :ceramic       | false            | "earthenware creamware pearlware delft faience terracotta majolica"
  stoneware     | :ceramic       | false            | "stoneware jasperware basalt ironstone"
  metal         | :metal         | true             | "metal alloy"
  silver        | :metal         | false            | "silver sterling electroplate epns"
  gold          | :metal         | false            | "gold"
  brass         | :metal         | false            | "brass"
  bronze        | :metal         | false            | "bronze"
  copper        | :metal         | false            | "copper"
  pewter        | :metal         | false            | "pewter tin lead"
  iron          | :metal         | false            | "iron steel"
  wood          | :wood          | true             | "wood wooden timber hardwood softwood"
  oak           | :wood          | false            | "oak"
  mahogany      | :wood          | false            | "mahogany"
  walnut        | :wood          | false            | "walnut"
  boxwood       | :wood          | false            | "boxwood"
  ebony         | :wood          | false            | "ebony"
  rosewood      | :wood          | false            | "rosewood"
  pine          | :wood          | false            | "pine deal"
  bone          | :bone          | false            | "bone antler"
  ivory         | :bone          | false            | "ivory"
  horn          | :bone          | false            | "horn tortoiseshell"
  glass         | :glass         | false            | "glass crystal"
  stone         | :stone         | true             | "stone"
  marble        | :stone         | false            | "marble alabaster"
  flint         | :stone         | false            | "flint chert"
  jade          | :stone         | false            | "jade nephrite"
  textile       | :textile       | true             | "textile cloth fabric"
  silk          | :textile       | false            | "silk satin"
  wool          | :textile       | false            | "wool woollen"
  cotton        | :textile       | false            | "cotton calico muslin"
  linen         | :textile       | false            | "linen"
  paper         | :paper         | false            | "paper card cardboard"
  leather       | :hide          | false            | "leather hide vellum parchment"
  plastic       | :plastic       | false            | "plastic bakelite celluloid"
}

// Phrases whose first word would mislead.
const phrases: List<(Text, Text)> = [
  ("bone china", "china"),
  ("stone china", "ironstone"),
  ("lead glass", "glass"),
  ("lead crystal", "glass"),
  ("flint glass", "glass"),
  ("copper alloy", "copper brass bronze"),
  ("tin glazed", ""),
  ("lead glazed", ""),
]

// These fill a cell without naming anything.
const fillers = "n a na nil none not known unknown given stated recorded unrecorded unidentified tbc mixed various other"

pub type Material { pub readonly written: Text, words: List<Text>, substances: List<Substance> }

pub fn Material.new(written: Str) -> Material {
  var text = words_of(written).join(" ")
  for (phrase, meaning) in phrases { text = text.replace(phrase, meaning) }
  words = words_of(text).filter(word => not has_any(word, fillers))
  substances = words.filter_map(word => {
    Substance.all.first_where(it => it.names.words().any(name => name == word))
  })

  Material { written, words, substances }
}

pub fn Material.family(self) -> Family? { @substances.first()?.family }

pub fn Material.compare(self, other: Material) -> Verdict {
  // Words that the table doesn't have can't show a difference, since they may be synonyms.
  if @substances.is_empty() or other.substances.is_empty() {
    return if not @words.is_empty() and @words == other.words { :agrees } else { :unknown }
  }

  var best = Verdict.differs
  for one in @substances {
    for another in other.substances {
      if one.family != another.family { continue }
      if one == another or one.is_general or another.is_general { return :agrees }
      best = :near
    }
  }

  best
}
