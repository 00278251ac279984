// The objects that were found in storage.
import text_search
import ./label { Label }
import ./material { Material }
import ./measurements { Measurements }
import ./object_id
import ./sheet { Heading, Layout, Problem, Row }
import ./tag_reading { TagReading }

pub data Object {
  // What decisions are filed under, in one of object_id's forms. It survives a move to another
  // shelf if the object has an item code, and it never passes to something that's described
  // differently.
  key id: Text,
  line: Int,
  has_code: Bool,
  // Its item code, or else its line.
  name: Text,
  shelf: Text,
  label: Label,
  tag: TagReading?,
  description: Text,
  material: Material,
  size: Measurements,
}

pub data Inventory { objects: List<Object>, problems: List<Problem>, unused_headings: List<Text> }

// A box's number or a maker's mark would be matched with whichever entry has the same.
const not_labels = "{sheet.place_words} maker makers date"

const layout = Layout {
  headings: [
    Heading { column: :label, words: "label labels", unless: not_labels },
    Heading { column: :label, words: "accession", unless: not_labels },
    Heading {
      column: :label,
      words: "marking markings mark marks inscription",
      unless: not_labels,
    },
    Heading { column: :shelf, words: sheet.shelf_words },
    Heading { column: :shelf, words: sheet.furniture_words },
    Heading { column: :material, words: "material materials medium" },
    Heading { column: :size, words: sheet.size_words },
    Heading { column: :description, words: "description name title" },
    Heading { column: :item, words: "id barcode code tag inventory ref" },
    Heading {
      column: :label,
      words: "old former",
      beside: "number numbers no nos",
      unless: "{not_labels} item",
    },
    Heading { column: :label, words: "number no", unless: "{not_labels} item" },
    Heading { column: :label, words: "number no", unless: not_labels },
    Heading { column: :item, words: "number no", unless: not_labels },
    Heading { column: :description, words: "object" },
    Heading { column: :item, words: "item" },
  ],
  usual: [:item, :shelf, :label, :description, :material, :size],
}

pub fn read(text: Str) -> Inventory {
  claim object_id.are_distinct(result.objects)
  claim result.objects.size + result.problems.size == sheet.read(text, layout).rows.size

  pasted = sheet.read(text, layout)
  var objects = List<Object>(), problems = List<Problem>()
  var lines_by_code = Map<Text, Int>(), lines_by_id = Map<Text, Int>()
  var twin_counts = Map<Text, Int>()
  for at, row in pasted.rows {
    invariant object_id.are_distinct(objects)
      and every object in objects { lines_by_id.has(object.id) }
    invariant objects.size + problems.size == at

    if row.misfit is some(misfit) {
      problems.push(Problem { line: row.line, message: sheet.explain(misfit) })
      continue
    }

    code = code_of(row)
    id = match code {
      some(known) => object_id.of_coded(known, row)
      none => object_id.of_uncoded(row, edit twin_counts)
    }

    if code is some(known) and lines_by_code.get(known) is some(line) {
      // An object that was counted twice could otherwise fill two entries.
      message = "{row.cell(:item)} is already on line {line}, so this line is left out."
      problems.push(Problem { line: row.line, message })
    } else if lines_by_id.get(id) is some(line) {
      message = "It can't be told from line {line}, so it's left out. Reword its description."
      problems.push(Problem { line: row.line, message })
    } else {
      if code is some(known) { lines_by_code[known] = row.line }
      lines_by_id[id] = row.line
      objects.push(object_of(row, id))
    }
  }

  Inventory { objects, problems, unused_headings: pasted.unused_headings }
}

pub fn rival_headings(text: Str) -> List<Text> { sheet.rivals_for(:label, text, layout) }

// The label on every line, even one that's left out.
pub fn written_labels(text: Str) -> List<Text> {
  sheet.read(text, layout).rows.flat_map(row => row.cells_for([:label]))
}

// A column headed "Item" sometimes says what the thing is, so a code has to have a digit.
fn code_of(row: Row) -> Text? {
  item = row.cell(:item)
  if item.bytes.any(byte => byte.is_digit()) { text_search.fold(item) } else { none }
}

fn object_of(row: Row, id: Str) -> Object {
  has_code = code_of(row) is not none
  described = if has_code {
    row.cell(:description)
  } else {
    or_else(row.cell(:description), row.cell(:item))
  }

  Object {
    id,
    line: row.line,
    has_code,
    name: if has_code { row.cell(:item) } else { "Line {row.line}" },
    shelf: or_else(row.cell(:shelf), "No shelf given"),
    label: Label(row.cell(:label)),
    tag: tag_reading.read(row.cell(:label)),
    description: or_else(described, "Object"),
    material: Material(row.cell(:material)),
    size: Measurements(row.cell(:size)),
  }
}

fn or_else(text: Str, fallback: Str) -> Str {
  if text.is_empty() { fallback } else { text }
}
