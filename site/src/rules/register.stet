// The old register, with its ranges and parts expanded into one entry for each object.
import ./material { Material }
import ./measurements { Measurements }
import ./notation
import ./number { Number, add_new }
import ./sheet { Layout, Problem, Row }
import ./words { words_of }

pub data Entry {
  number: Number,
  // The numbers of the things that it's a part of.
  wholes: List<Number>,
  // Its set's position in the register.
  set: Int,
  line: Int,
  description: Text,
  material: Material,
  size: Measurements,
  // Every other number that it has had, before or after the register was written.
  aliases: List<Number> = [],
  // The numbers that it was given after the register's, in order.
  later: List<Step> = [],
}

pub data Step { number: Number, note: Text }

pub fn Entry.current_number(self) -> read Number {
  if @later.last() is some(step) { step.number } else { @number }
}

// Every entry is in a set, even if it's alone there. `unread_lines` may list more of its parts.
pub data SetHeading { number: Text, name: Text, unread_lines: List<Int> = [] }

pub data Register {
  entries: List<Entry> = [],
  sets: List<SetHeading> = [],
  problems: List<Problem> = [],
  unused_headings: List<Text> = [],
}

const layout = Layout {
  headings: [
    (:parts, "parts pieces count quantity qty"),
    (:number, "number numbers no nos accession ref"),
    (:material, "material materials medium"),
    (:size, sheet.size_words),
    (:description, "description name title"),
    (:description, "object item"),
  ],
  usual: [:number, :description, :material, :size],
}

pub fn read(text: Str) -> Register {
  pasted = sheet.read(text, layout)
  var reader = Reader {}, unread = List<Row>()
  for i, row in pasted.rows {
    reader.add_row(row, pasted.rows.get(i + 1)) catch e {
      reader.register.problems.push(Problem { line: row.line, message: e.message })
      unread.push(row)
    }
  }

  for row in unread { reader.hold_sets_near(row) }
  reader.give_set_numbers()

  Register { ..reader.register, unused_headings: pasted.unused_headings }
}

data Unreadable { message: Text }

// Where a number's entry is, and how many numbers were on the line that described it.
data Listed { entry: Int, line_size: Int }

data Reader {
  register: Register = Register {},
  listed: Map<Text, Listed> = Map(),
  sets_by_root: Map<Text, Int> = Map(),
  sets_by_line: List<(Int, Int)> = [],
  // The numbers that name a set without being an object themselves.
  titles: List<Number> = [],
  // The numbers of the sets that each root has been listed under.
  set_numbers: Map<Text, List<Number>> = Map(),
}

fn Reader.add_row(edit self, row: Row, next: read Row?) fails Unreadable {
  numbers = numbers_on(row)
  for each in numbers {
    // A narrower line describes some of a range's parts more closely. Any other is a repeat.
    if @listed.get(each.key) is some(earlier) and earlier.line_size <= numbers.size {
      line = @register.entries[earlier.entry].line
      fail Unreadable { message: "{each.text} is already on line {line}." }
    }
  }

  titles = @titles.filter(it => numbers[0].extends(it))
  set = @set_for(numbers, titles.first() else numbers[0], row)
  @sets_by_line.push((row.line, set))
  if numbers.size == 1 and names_a_set(numbers[0], row, next) { return @titles.push(numbers[0]) }

  set_numbers = set_numbers_on(row, numbers) + titles
  descriptions = descriptions_on(row, numbers.size)
  for i, each in numbers {
    @set_numbers.get_or_insert(each.root().key, []) += set_numbers.filter(it => each.extends(it))
    entry = Entry {
      number: each,
      wholes: each.wholes(),
      set,
      line: row.line,
      description: descriptions[i],
      material: Material(row.cell(:material)),
      size: Measurements(row.cell(:size)),
    }

    @put(entry, numbers.size)
  }
}

fn Reader.put(edit self, take entry: Entry, line_size: Int) {
  position = @listed.get(entry.number.key)?.entry else @register.entries.size
  @listed[entry.number.key] = Listed { entry: position, line_size }
  if edit @register.entries.get(position) is some(earlier) {
    if entry.material.written.is_empty() { entry.material = earlier.material }
    earlier = entry
  } else {
    @register.entries.push(entry)
  }
}

// This waits for the last line, since a piece may be described again, or have a part of its own
// listed, anywhere in the register.
fn Reader.give_set_numbers(edit self) {
  for edit entry in @register.entries {
    for whole in @set_numbers[entry.number.root().key] {
      if entry.number.extends(whole) { add_new(edit entry.wholes, whole) }
    }
  }
}

// Numbers with the same root are always in one set, however far apart their lines are. All of a
// line's roots join the set of `leader`, which is its title or its first number.
fn Reader.set_for(edit self, numbers: [Number], leader: Number, row: Row) -> Int {
  first_root = leader.root()
  line_set = @sets_by_root.get(first_root.key) else @register.sets.size
  if line_set == @register.sets.size {
    last_root = numbers[numbers.size - 1].root()
    @register.sets.push(SetHeading {
      number: if last_root == first_root { first_root.text } else { row.cell(:number) },
      name: or_unnamed(row.cell(:description).cut(':').0),
    })
  }

  for each in numbers {
    @merge(copy @sets_by_root.get_or_insert(each.root().key, line_set), line_set)
  }

  line_set
}

// The heading of `from` is left with no entries.
fn Reader.merge(edit self, from: Int, into: Int) {
  if from == into { return }
  for edit entry in @register.entries {
    if entry.set == from { entry.set = into }
  }

  for _, edit set in @sets_by_root {
    if set == from { set = into }
  }

  for edit placed in @sets_by_line {
    if placed.1 == from { placed.1 = into }
  }
}

// A line that can't be read may list a part of a set that it starts to name, or of a neighbour.
fn Reader.hold_sets_near(edit self, row: Row) {
  var sets = [
    @sets_by_line.last_where(((line, _)) => line < row.line)?.1,
    @sets_by_line.first_where(((line, _)) => line > row.line)?.1,
  ].list()

  for named in legible_start(row.cell(:number)) {
    for each in [named] + @titles.filter(it => named.extends(it)) {
      sets.push(@sets_by_root.get(each.root().key))
    }
  }

  for set in Set.of(sets.filter_map(set => set)) { @register.sets[set].unread_lines.push(row.line) }
}

fn legible_start(written: Str) -> List<Number> {
  for size in reverse 1..=min(written.size, 40) {
    return notation.expand(written.first_bytes(size)) catch _ { continue }
  }

  []
}

fn numbers_on(row: Row) -> List<Number> fails Unreadable {
  if row.has_extra_cells { fail Unreadable { message: sheet.extra_cells } }
  (written, parts) = (row.cell(:number), row.cell(:parts))
  numbers = expand(written)
  if parts.is_empty() or parts.to_int() == numbers.size { return numbers }
  if numbers.size > 1 and parts.to_int() is some(count) {
    fail Unreadable { message: "It counts {count} parts, but its numbers come to {numbers.size}." }
  }

  expand(if parts.to_int() is none { "{written} {parts}" } else { "{written} 1-{parts}" })
}

// A count shows that the number beside it is a set's, even if it looks like a year.
fn set_numbers_on(row: Row, numbers: [Number]) -> List<Number> fails Unreadable {
  has_count = row.cell(:parts).to_int() is some(count) and count >= 2
  if has_count and expand(row.cell(:number)) is [counted] { return [counted] + counted.wholes() }
  number.sets_among(numbers)
}

fn expand(written: Str) -> List<Number> fails Unreadable {
  notation.expand(written) catch e { fail Unreadable { message: notation.explain(e) } }
}

const set_words = "service set pair suite garniture collection group lot kit pieces parts"

// "412 Tea service" above "412a" is a title. "412 Teapot" above "412a Lid" is an object, which has
// to be found.
fn names_a_set(candidate: Number, row: Row, next: read Row?) -> Bool {
  below = numbers_on(next else return false) catch _ { return false }
  name = row.cell(:description).cut(',').0
  below[0].extends(candidate)
    and words_of(name).any(word => set_words.words().any(it => it == word))
}

// "Cruet: stand, bottle, stopper" names its parts, if there's a name for each.
fn descriptions_on(row: Row, count: Int) -> List<Text> {
  (whole, listed) = row.cell(:description).cut(':')
  names = (listed else "").split_in(ascii_set(",;")).map(name => capitalized(name.trim()))
  if listed is not none and names.size == count and count > 1 {
    return names.map(it => or_unnamed(it))
  }

  List.filled(count, or_unnamed(if count > 1 { whole } else { row.cell(:description) }))
}

fn capitalized(name: Str) -> Text {
  first = name.first_chars(1)
  first.upper_ascii() + name[first.size..]
}

fn or_unnamed(description: Str) -> Text {
  if description.is_blank() { "Undescribed" } else { description.trim() }
}
