// The old register, with its ranges and parts expanded into one entry for each object.
import ./material { Material }
import ./measurements { Measurements }
import ./notation
import ./number { Number, add_new }
import ./sheet { Heading, Layout, Problem, Row }
import ./words { has_any }

pub data Entry {
  number: Number,
  // The numbers of the things that it's a part of.
  wholes: List<Number>,
  // Its set's position in the register.
  set: Int,
  line: Int,
  description: Text,
  material: Material,
  size: Measurements,
  // Every other number that it has had, before or after the register was written.
  aliases: List<Number> = [],
  // The numbers that it was given after the register's, in order.
  later: List<Step> = [],
  // Only a piece that the registrar has itemised has one.
  piece_id: Text? = none,
}

pub data Step { number: Number, note: Text }

// What decisions about it are filed under.
pub fn Entry.id(self) -> Str {
  if @piece_id is some(id) { id } else { @number.key }
}

pub fn Entry.is_itemised(self) -> Bool { @piece_id is not none }

pub fn Entry.own_numbers(self) -> List<Number> { [@number] + @aliases }

pub fn Entry.current_number(self) -> read Number {
  if @later.last() is some(step) { step.number } else { @number }
}

// Makes it a part of a number, and of that number's others. Returns false if it already was.
pub fn Entry.gain_whole(edit self, whole: Number, others: [Number]) -> Bool {
  if @wholes.any(it => it.key == whole.key) { return false }
  @wholes.push(whole)
  for other in others { add_new(edit @wholes, other) }
  true
}

// Every entry is in a set, even if it's alone there. `unread_lines` may list more of its parts.
pub data SetHeading { number: Text, name: Text, first_line: Int, unread_lines: List<Int> = [] }

// Of two sets that turn out to be one, the one that was listed first gives the name.
pub fn SetHeading.absorb(edit self, other: SetHeading) {
  claim every line in old @unread_lines + other.unread_lines { @unread_lines.has(line) }

  if other.first_line < @first_line { (@name, @first_line) = (other.name, other.first_line) }
  for line in other.unread_lines { @hold(line) }
}

pub fn SetHeading.hold(edit self, line: Int) {
  if not @unread_lines.has(line) { @unread_lines.push(line) }
}

// A line that names a set without being an object itself.
pub data Title { line: Int, number: Number, name: Text }

pub data Register {
  entries: List<Entry> = [],
  sets: List<SetHeading> = [],
  titles: List<Title> = [],
  // The number of each title, and of each line that only its size keeps from being one.
  heads: List<Number> = [],
  unread: List<Row> = [],
  problems: List<Problem> = [],
  unused_headings: List<Text> = [],
}

const number_words = "number numbers no nos ref"
const not_numbers = "page folio line photo date"

const layout = Layout {
  headings: [
    Heading { column: :parts, words: "parts pieces count quantity qty" },
    Heading { column: :number, words: "accession", beside: number_words, unless: not_numbers },
    Heading {
      column: :number,
      words: "{number_words} accession",
      unless: "{not_numbers} {sheet.place_words}",
    },
    Heading { column: :number, words: "{number_words} accession", unless: not_numbers },
    Heading { column: :material, words: "material materials medium" },
    Heading { column: :size, words: sheet.size_words },
    Heading { column: :description, words: "description name title" },
    Heading { column: :description, words: "object item" },
  ],
  usual: [:number, :description, :material, :size],
  // A number may stand alone, and have commas in it.
  minds_separators: false,
}

// Its sets are only those that the lines themselves make. assembly.stet gives them their other
// parts.
pub fn read(text: Str) -> Register {
  claim accounts_for(result, text)
  claim has_no_repeats(result.entries)
  claim every entry in result.entries { 0 <= entry.set < result.sets.size }

  pasted = sheet.read(text, layout)
  var reader = Reader {}, problems = List<Problem>(), unread = List<Row>()
  for i, row in pasted.rows {
    invariant every done in 0..i {
      is_accounted_for(pasted.rows, done, reader.entries, problems)
    }

    reader.add_row(row, pasted.rows.get(i + 1)) catch e {
      problems.push(Problem { line: row.line, message: e.message })
      unread.push(row)
    }
  }

  reader.give_set_numbers()
  for row in unread {
    for set in reader.sets_beside(row) { reader.sets[set].hold(row.line) }
  }

  Register {
    entries: reader.entries,
    sets: reader.sets,
    titles: reader.titles,
    heads: reader.heads,
    unread,
    problems,
    unused_headings: pasted.unused_headings,
  }
}

pub fn rival_headings(text: Str) -> List<Text> { sheet.rivals_for(:number, text, layout) }

// The harm: a listed part vanishes, or strays from its set, and leaves that set complete.
pub spec fn accounts_for(register: Register, text: Str) -> Bool {
  rows = sheet.read(text, layout).rows
  every i in 0..rows.size {
    is_accounted_for(rows, i, register.entries, register.problems)
  }
}

// A line is reported as unread, or is a title, or else its numbers are all entries of one set.
spec fn is_accounted_for(rows: [Row], i: Int, entries: [Entry], problems: [Problem]) -> Bool {
  row = rows.get(i) else return false
  is_unread = any problem in problems { problem.line == row.line }
  is_unread or is_title(row, rows.get(i + 1)) or is_listed(row, entries)
}

// A title is a lone number with no size, and with a part of it on the next line.
spec fn is_title(row: Row, next: read Row?) -> Bool {
  Measurements(row.cell(:size)).extents.is_empty()
    and numbers_on(row) returns [only]
    and next is some(below)
    and numbers_on(below) returns [first, ..]
    and first.extends(only)
}

spec fn is_listed(row: Row, entries: [Entry]) -> Bool {
  numbers_on(row) returns numbers
    and every each in numbers { share_a_set(entries, numbers[0].key, each.key) }
}

spec fn share_a_set(entries: [Entry], key: Str, other_key: Str) -> Bool {
  any i in 0..entries.size {
    entries[i].number.key == key and any j in 0..entries.size {
      entries[j].number.key == other_key and entries[j].set == entries[i].set
    }
  }
}

// No entry is lost, and no set is split.
pub spec fn keeps(before: [Entry], after: [Entry]) -> Bool {
  before.size <= after.size and every i, entry in before {
    after[i].number.key == entry.number.key and every j, other in before {
      if entry.set == other.set { after[i].set == after[j].set }
    }
  }
}

pub spec fn are_same_parts(before: [Entry], after: [Entry]) -> Bool {
  before.size == after.size and every i, entry in before {
    after[i].number == entry.number and after[i].set == entry.set
  }
}

pub spec fn has_no_repeats(entries: [Entry]) -> Bool {
  every i, entry in entries {
    every j, other in entries { i == j or entry.number.key != other.number.key }
  }
}

data Unreadable { message: Text }

// Where a number's entry is, and how many numbers were on the line that described it.
data Listed { entry: Int, line_size: Int }

type Reader {
  entries: List<Entry> = [],
  sets: List<SetHeading> = [],
  listed: Map<Text, Listed> = Map(),
  sets_by_root: Map<Text, Int> = Map(),
  sets_by_line: List<(Int, Int)> = [],
  titles: List<Title> = [],
  heads: List<Number> = [],
  // The numbers of the sets that each root has been listed under.
  set_numbers: Map<Text, List<Number>> = Map(),
}
  claim every key, at in @listed { @entries.get(at.entry)?.number.key == key }
  claim every i, entry in @entries { @listed.get(entry.number.key)?.entry == i }
  claim every entry in @entries { 0 <= entry.set < @sets.size }
  claim every _, set in @sets_by_root { 0 <= set < @sets.size }

fn Reader.add_row(edit self, row: Row, next: read Row?) fails Unreadable {
  claim keeps(old @entries, @entries)
  claim if succeeds { is_title(row, next) or is_listed(row, @entries) }

  // The harm: a line of new objects takes over an entry that's another object's.
  claim if succeeds {
    numbers_on(row) returns listed and every one in listed {
      every other in listed { (old @listed).has(one.key) == (old @listed).has(other.key) }
    }
  }

  numbers = numbers_on(row)
  unlisted = numbers.find_where(it => not @listed.has(it.key))
  for each in numbers {
    earlier = @listed.get(each.key) else continue
    repeat = "{each.text} is already on line {@entries[earlier.entry].line}"
    if unlisted is some(fresh) {
      advice = "so two objects may have one number. Put the new numbers on a line of their own."
      fail Unreadable { message: "{repeat}, but {numbers[fresh].text} is new, {advice}" }
    }

    // A narrower line describes some of a range's parts more closely. Any other is a repeat.
    if earlier.line_size <= numbers.size { fail Unreadable { message: "{repeat}." } }
  }

  heads = @heads.filter(it => numbers[0].extends(it))
  set = @set_for(numbers, heads.first() else numbers[0], row)
  @sets_by_line.push((row.line, set))
  size = Measurements(row.cell(:size))
  if numbers.size == 1 and names_a_set(numbers[0], row, next) {
    @heads.push(numbers[0])
    if size.extents.is_empty() {
      return @titles.push(Title { line: row.line, number: numbers[0], name: name_on(row) })
    }
  }

  set_numbers = set_numbers_on(row, numbers) + heads
  descriptions = descriptions_on(row, numbers.size)
  for i, each in numbers {
    invariant every done in 0..i { has_entry(@entries, numbers[done].key, set) }

    @set_numbers.get_or_insert(each.root().key, []) += set_numbers.filter(it => each.extends(it))
    entry = Entry {
      number: each,
      wholes: each.wholes(),
      set,
      line: row.line,
      description: descriptions[i],
      material: Material(row.cell(:material)),
      size,
    }

    @put(entry, numbers.size)
  }
}

spec fn has_entry(entries: [Entry], key: Str, set: Int) -> Bool {
  any i in 0..entries.size { entries[i].number.key == key and entries[i].set == set }
}

fn Reader.put(edit self, take entry: Entry, line_size: Int) {
  proved require 0 <= entry.set < @sets.size
  claim @sets.size == old @sets.size
  claim keeps(old @entries, @entries)
    and has_entry(@entries, (old entry).number.key, (old entry).set)
  claim every i, earlier in old @entries {
    if earlier.set == (old entry).set { @entries[i].set == earlier.set }
  }

  position = @listed.get(entry.number.key)?.entry else @entries.size

  // The entry that this replaces may have brought others into its set.
  if position < @entries.size { @merge(copy @entries[position].set, entry.set) }
  @listed[entry.number.key] = Listed { entry: position, line_size }
  if edit @entries.get(position) is some(earlier) {
    if entry.material.written.is_empty() { entry.material = earlier.material }
    earlier = entry
  } else {
    @entries.push(entry)
  }
}

// This waits for the last line, since an entry may be described again, or have a part of its own
// listed, anywhere in the register.
fn Reader.give_set_numbers(edit self) {
  claim keeps(old @entries, @entries)

  for edit entry in @entries {
    for whole in @set_numbers[entry.number.root().key] {
      if entry.number.extends(whole) { add_new(edit entry.wholes, whole) }
    }
  }
}

// Numbers with the same root are always in one set, however far apart their lines are. All of a
// line's roots join the set of `leader`, which is its title or its first number.
fn Reader.set_for(edit self, numbers: [Number], leader: Number, row: Row) -> Int {
  claim keeps(old @entries, @entries) and 0 <= result < @sets.size

  first_root = leader.root()
  line_set = @sets_by_root.get(first_root.key) else @sets.size
  if line_set == @sets.size {
    last_root = numbers[numbers.size - 1].root()
    @sets.push(SetHeading {
      number: if last_root == first_root { first_root.text } else { row.cell(:number) },
      name: name_on(row),
      first_line: row.line,
    })
  }

  for each in numbers {
    @merge(copy @sets_by_root.get_or_insert(each.root().key, line_set), line_set)
  }

  line_set
}

// The heading of `from` is left with no entries.
fn Reader.merge(edit self, from: Int, into: Int) {
  proved require 0 <= into < @sets.size
  claim @sets.size == old @sets.size
  claim @entries.size == old @entries.size and identical(@listed, old @listed)
  claim every i, entry in old @entries {
    @entries[i].number == entry.number
      and @entries[i].set == if entry.set == from { into } else { entry.set }
  }

  if from == into { return }
  @sets[into].absorb(copy @sets[from])
  for edit entry in @entries {
    if entry.set == from { entry.set = into }
  }

  for _, edit set in @sets_by_root {
    if set == from { set = into }
  }

  for edit placed in @sets_by_line {
    if placed.1 == from { placed.1 = into }
  }
}

// A line that can't be read may list a part of a neighbour.
fn Reader.sets_beside(self, row: Row) -> List<Int> {
  [
    @sets_by_line.last_where(((line, _)) => line < row.line)?.1,
    @sets_by_line.first_where(((line, _)) => line > row.line)?.1,
  ].filter_map(set => set)
}

fn numbers_on(row: Row) -> List<Number> fails Unreadable {
  if row.misfit is some(misfit) { fail Unreadable { message: sheet.explain(misfit) } }
  (written, parts) = (row.cell(:number), row.cell(:parts))
  numbers = expand(written)
  if parts.is_empty() or parts.to_int() == numbers.size { return numbers }
  if numbers.size > 1 and parts.to_int() is some(count) {
    fail Unreadable { message: "It counts {count} parts, but its numbers come to {numbers.size}." }
  }

  if parts.to_int() is not none { return expand("{written}. 1-{parts}") }

  // "(6)" and "6 + 1" are counts, which would otherwise be read as the numbers of parts.
  numbered = expand("{written}. {parts}")
  has_digit = parts.bytes.any(byte => byte.is_digit())
  if has_digit and (numbered.size == 1 or notation.with_commas(parts) != parts) {
    fail Unreadable { message: "Write its parts as a count, such as 6, or a range, such as 1-6." }
  }

  numbered
}

// A count shows that the number beside it is a set's, even if it looks like a year.
fn set_numbers_on(row: Row, numbers: [Number]) -> List<Number> fails Unreadable {
  has_count = row.cell(:parts).to_int() is some(count) and count >= 2
  if has_count and expand(row.cell(:number)) is [counted] { return [counted] + counted.wholes() }
  number.sets_among(numbers)
}

fn expand(written: Str) -> List<Number> fails Unreadable {
  notation.expand(written) catch e { fail Unreadable { message: notation.explain(e) } }
}

pub const set_words = "service set pair suite garniture collection group lot kit pieces parts"

// "412 Tea service" above "412a" names a set, and is its title unless it has a size. "412 Teapot"
// above "412a Lid" is an object, which has to be found.
fn names_a_set(candidate: Number, row: Row, next: read Row?) -> Bool {
  below = numbers_on(next else return false) catch _ { return false }
  name = row.cell(:description).cut(',').0
  below[0].extends(candidate) and has_any(name, set_words)
}

fn name_on(row: Row) -> Text { or_unnamed(row.cell(:description).cut(':').0) }

// "Cruet: stand, bottle, stopper" names its parts, if there's a name for each.
fn descriptions_on(row: Row, count: Int) -> List<Text> {
  (whole, listed) = row.cell(:description).cut(':')
  names = (listed else "").split_in(ascii_set(",;")).map(name => capitalized(name.trim()))
  if listed is not none and names.size == count and count > 1 {
    return names.map(it => or_unnamed(it))
  }

  List.filled(count, or_unnamed(if count > 1 { whole } else { row.cell(:description) }))
}

fn capitalized(name: Str) -> Text {
  first = name.first_chars(1)
  first.upper_ascii() + name[first.size..]
}

fn or_unnamed(description: Str) -> Text {
  if description.is_blank() { "Undescribed" } else { description.trim() }
}
