// A list as it's pasted from a spreadsheet or typed by hand, split into rows and named columns.
import csv
import unicode
import ./measurements { Unit }
import ./words { has_any, words_of }

pub type Column =
  | number
  | parts
  | item
  | shelf
  | label
  | description
  | material
  | size
  | old_number
  | new_number
  | note

// A column's heading has one of the `words`, and none of those in `unless`. If there are any in
// `beside`, it has one of those too, or else no other word.
pub data Heading { column: Column, words: Text, beside: Text = "", unless: Text = "" }

fn Heading.describes(self, cell: Str) -> Bool {
  has_any(cell, @words)
    and not has_any(cell, @unless)
    and (@beside.is_empty() or has_any(cell, @beside) or words_of(cell).size == 1)
}

// Each of the `headings`, in turn, takes the first free column that it describes. A list with no
// headings has its columns in the `usual` order. A line with only another separator than its list's
// is one cell, unless the layout `minds_separators`.
pub data Layout { headings: List<Heading>, usual: List<Column>, minds_separators: Bool = true }

pub const size_words = "size dimensions measurements height width length depth diameter"
pub const shelf_words = "shelf location place position bay box"
pub const furniture_words = "cabinet drawer"
pub const place_words = "{shelf_words} {furniture_words}"

// Something that the registrar should look at. Lines count from 1.
pub data Problem { line: Int, message: Text }

pub type Row {
  pub readonly line: Int,
  // Why its cells can't be trusted to be in their columns.
  pub readonly misfit: Misfit?,
  // Every cell, whatever its column, with its dittos written out.
  pub readonly written: List<Text>,
  cells: Map<Column, Text>,
}

pub fn Row.cell(self, column: Column) -> Str { @cells.get(column) else "" }

// Where the cells are out of place, any of them could be meant for these columns.
pub fn Row.cells_for(self, columns: [Column]) -> List<Text> {
  if @misfit is none { columns.map(column => Text(@cell(column))) } else { @written }
}

pub type Misfit = extra_cells | lacks(separators: Text)

pub table explain(misfit: Misfit) -> Text {
  :extra_cells       => "It has more cells than there are columns. Put quotes around a cell that has a separator in it."
  :lacks(separators) => "This list uses {separators} between its cells, and this line has none."
}

pub table name_of(separator: u8) -> Str {
  '\t' => "tabs"
  '|'  => "bars"
  ';'  => "semicolons"
  else => "commas"
}

pub data Sheet { rows: List<Row>, columns: List<Column?>, unused_headings: List<Text> }

pub fn read(text: Str, layout: Layout) -> Sheet {
  // Only a first line of headings is left out.
  spec all = split(text)
  claim all.size - 1 <= result.rows.size <= all.size
  claim every i, row in result.rows { row.line == all[all.size - result.rows.size + i].number }

  var lines = split(text)
  var columns = layout.usual.map(column => some(column)), headings = List<Text>()
  if lines.first() is some(first)
      and headings_in(cells_meant(first, layout), layout) is some(headed) {
    (columns, headings) = (headed.columns, cells_meant(first, layout))
    if lacked_by(first, layout) is none { lines.remove(0) }
  }

  var sheet = Sheet { rows: [], columns, unused_headings: [] }
  for i, heading in headings {
    if columns[i] is none and not heading.is_empty() { sheet.unused_headings.push(heading) }
  }

  for at, line in lines {
    invariant sheet.rows.size == at and every i in 0..at { sheet.rows[i].line == lines[i].number }

    row = row_of(line, layout, columns, headings, sheet.rows.last())
    sheet.rows.push(row)
  }

  sheet
}

// The headings that describe a column equally well, if several do. The first is the one that's
// used.
pub fn rivals_for(column: Column, text: Str, layout: Layout) -> List<Text> {
  first = split(text).first() else return []
  rivals = headings_in(cells_meant(first, layout), layout)?.rivals.get(column) else []
  if rivals.size > 1 { rivals } else { [] }
}

// Every cell of a list, whatever its column.
pub fn all_cells(text: Str) -> List<Text> { split(text).flat_map(line => line.cells) }

// `lacks` is the list's separator, if the line has only another.
data Line { number: Int, cells: List<Text>, lacks: u8? = none }

fn lacked_by(line: Line, layout: Layout) -> u8? {
  if layout.minds_separators { line.lacks } else { none }
}

// Headings with another separator are reported like any such line. They still name the columns, or
// every line below them would be misread.
fn cells_meant(line: Line, layout: Layout) -> List<Text> {
  if lacked_by(line, layout) is none { line.cells } else { all_cells(line.cells[0]) }
}

fn split(text: Str) -> List<Line> {
  separator = separator_of(text)

  // A ditto mark would otherwise open a quoted cell, which would swallow the lines below it.
  plain = text.lines().map(line => {
    cells = line.split(separator)
      .list()
      .map(cell => Text(if cell.trim() == "\"" { "ditto" } else { cell }))
    cells.join("{Char(separator)}")
  })

  quoted = split_quoted(plain.join("\n"), separator) catch _ { [] }
  has_run_on = quoted.any(line => line.cells.any(cell => cell.has('\n') and cell.has(separator)))
  lines = if quoted.is_empty() or has_run_on { split_singly(plain, separator) } else { quoted }
  has_columns = lines.any(line => line.cells.size > 1)
  lines
    .map(line => Line {
      number: line.number,
      cells: line.cells.map(cell => cleaned(cell)),
      lacks: if has_columns and has_only_another(line, separator) { separator } else { none },
    })
    .filter(line => line.cells.any(cell => not cell.is_empty()))
}

const any_separator = ascii_set("\t|,;")

fn has_only_another(line: Line, separator: u8) -> Bool {
  line.cells is [only] and not only.has(separator) and only.bytes.find_in(any_separator) is not none
}

// Descriptions are full of commas, so tabs or bars win if half of the lines have them.
fn separator_of(text: Str) -> csv.Separator {
  lines = text.lines().filter(line => not line.is_blank())
  if lines.count(line => line.has('|')) * 2 >= lines.size { return '|' }
  if lines.count(line => line.has('\t')) * 2 >= lines.size { return '\t' }
  csv.guess_separator(text)
}

fn split_quoted(text: Str, separator: csv.Separator) -> List<Line> {
  repaired =
    csv.repair(text, separator, csv.Leniency { quotes: :allow_stray, trim_around_quotes: true })
  var reader = csv.reader(repaired, separator), lines = List<Line>()
  while reader.next() { lines.push(Line { number: reader.line, cells: reader.row }) }

  lines
}

// No cell runs on to the next line, and a quote that isn't closed on its own line is just text.
fn split_singly(lines: [Text], separator: csv.Separator) -> List<Line> {
  List.filled_by(lines.size, i => {
    cells = match split_quoted(lines[i], separator) catch _ { [] } {
      [only] => only.cells
      else => lines[i].split(separator).list().map(cell => Text(cell))
    }

    Line { number: i + 1, cells }
  })
}

fn cleaned(cell: Str) -> Text { unicode.trim(cell).replace("\n", " ") }

// `rivals` has all the headings that each column was chosen from.
data Headed { columns: List<Column?>, rivals: Map<Column, List<Text>> }

// It's none if the cells are a row of the list, and not its headings.
fn headings_in(cells: [Text], layout: Layout) -> Headed? {
  var columns = List<Column?>.filled(cells.size, none), rivals = Map<Column, List<Text>>()
  for heading in layout.headings {
    column = heading.column
    if columns.has(column) { continue }
    for i, cell in cells {
      if columns[i] is not none or not heading.describes(cell) { continue }
      rivals.get_or_insert(column, []).push(cell)

      // Height and width may have a column each.
      if column == :size or not columns.has(column) { columns[i] = column }
    }
  }

  // "S1, Box 3, no label, Name plate" has three of the words, but starts with a code.
  numbered = cells.filter(cell => cell.bytes.any(byte => byte.is_digit()))
  needed = if numbered.is_empty() { min(2, cells.size) } else { 3 }
  known = columns.count(column => column is not none)
  if known >= needed and not numbered.has(try cells.first()) {
    Headed { columns, rivals }
  } else {
    none
  }
}

fn row_of(
  line: Line,
  layout: Layout,
  columns: [Column?],
  headings: [Text],
  above: read Row?,
) -> Row {
  var cells = Map<Column, Text>(), written = copy line.cells
  for i, edit cell in written {
    some(some(column)) = columns.get(i) else continue
    if is_ditto(cell) and column is :shelf | :label | :description | :material | :size {
      cell = above?.written.get(i) else ""
    }

    if cell.is_empty() { continue }
    if column == :size {
      size = with_heading(cell, headings.get(i) else "")
      cells[column] = if cells.get(column) is some(earlier) { "{earlier}, {size}" } else { size }
    } else {
      cells[column] = cell
    }
  }

  last_filled = line.cells.find_last_where(cell => not cell.is_empty()) else 0
  var misfit = lacked_by(line, layout).map(it => Misfit.lacks(name_of(it)))
  if last_filled >= columns.size { misfit = :extra_cells }
  Row { line: line.number, misfit, written, cells }
}

fn is_ditto(cell: Str) -> Bool { cell.lower_ascii() is "do" | "do." | "ditto" }

// Under "Height (cm)", 12 is "H 12 cm".
fn with_heading(cell: Str, heading: Str) -> Text {
  var size: Text = cell
  for word in words_of(heading) {
    if word is "height" | "width" | "length" | "depth" | "diameter" {
      size = "{word[..1].upper_ascii()} {size}"
    }
  }

  unit = words_of(heading).last_where(word => Unit.named(word) is not none) else return size
  has_unit = cell.has('"') or words_of(cell).any(word => Unit.named(word) is not none)
  if has_unit { size } else { "{size} {unit}" }
}
