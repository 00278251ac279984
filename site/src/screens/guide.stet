// What each list may have in it.
import ../rules/reading { Kind }

pub table sample(kind: Kind) -> Str {
  :register     => "Number | Description | Material | Size\n212a-f | Teacups     | China    | H 2¼ in"
  :inventory    => "Item | Shelf | Label | Description | Material  | Size\nS-01 | Bay 1 | 21?c  | Cup         | Porcelain | H 5.7 cm"
  :renumberings => "Old number | New number | Note\n212        | 1898.14    | 1952 catalogue"
}

table columns(kind: Kind) -> Str {
  :register     => "Number, Description, Material and Size"
  :inventory    => "Item, Shelf, Label, Description, Material and Size"
  :renumberings => "Old number, New number and Note"
}

fn shorthand(kind: Kind) -> List<(Text, Text)> {
  match kind {
    :register => [
      ("212a-f", "Six lettered parts"),
      ("301-306", "A range, which is one set"),
      ("212/1-4", "Four numbered pieces of the set 212"),
      ("1923.7.1-6a-b", "Six pieces, each in two parts"),
      ("212a, c, e-g", "Only those parts"),
      ("Pair: jug, bowl", "A name for each part"),
      ("212 Tea service", "Above its parts, a title. With a size, an object"),
      ("do.", "The same as the line above"),
    ]
    :inventory => [
      ("19?1.4?", "Each ? is one character that can't be read"),
      ("…14c or *14c", "Any amount is lost, as it is in [torn]14c"),
      ("30[3 or 8]", "One or the other. 30[38] could also be 3038"),
      ("H 16.4 cm", "A size needs its unit, here or in the heading"),
      ("S-01", "An item code keeps a decision with its object when it moves"),
      ("4?; T.1", "A tag on the label keeps its temporary number with the object"),
    ]
    :renumberings => [
      ("212 → 1898.14", "Its parts follow, so 212c becomes 1898.14c"),
      ("301-3 → 7.1-3", "Ranges are paired in order"),
      ("T.1-6 → retired", "Numbers that must never be issued"),
    ]
  }
}

pub view Guide(kind: Kind) {
  <aside aria-label="How to write this list">
    <p>
      if kind == :renumberings { "This list is optional. " }
      "The columns are " <strong>{columns(kind)}</strong> ", in that order or under headings. "
      "Separate them with tabs, bars, commas or semicolons, the same on every line."
      if kind == :register {
        " With headings, you can add a " <strong>"Qty"</strong> " column, where a 4 beside 212 "
        "lists 212.1 to 212.4 as the set 212."
      }
    </p>
    <dl>
      for (written, meaning) in shorthand(kind) key written {
        <dt class="accession">{written}</dt>
        <dd>{meaning}</dd>
      }
    </dl>
  </aside>
}
