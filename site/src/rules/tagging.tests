import json
import ./helpers { issue_for }
import ./line_order
import ./outcome { Outcome }
import ./project { Project, Reserved }
import ./survey { Lists }

const jug = "300|Jug|Pewter"

// Each line is an item code, which may be blank, a shelf, a label, a description and a material.
fn listed(lines: [Text], register: Str = jug, renumberings: Str = "") -> Lists {
  inventory = "Item|Shelf|Label|Description|Material\n{lines.join("\n")}"
  Lists { register, inventory, renumberings }
}

// A book in which these lines were given T.1, T.2 and so on.
fn numbered(lines: [Text]) -> Ledger {
  var book = Ledger()
  for object in Survey(listed(lines)).objects { _ = book.issue(issue_for(object.id)) }

  book
}

// As it opens if it was saved by a version that kept no order of lines.
fn opened(lists: Lists, book: Ledger) -> Survey {
  Survey(lists).in_order(line_order.inferred(lists, book))
}

fn numbers(lists: Lists, book: Ledger) -> List<Text> { numbers_in(opened(lists, book), book) }

// The same once the lists are saved in place of these lines.
fn numbers_after(before: [Text], lists: Lists, book: Ledger) -> List<Text> {
  survey = Survey(lists)
  order = line_order.after_saving([], Survey(listed(before)).objects, survey.objects, book)
  numbers_in(survey.in_order(order), book)
}

// Each object's temporary number or entry, or "" if it waits.
fn numbers_in(survey: Survey, book: Ledger) -> List<Text> {
  Outcome(survey, book.refiled(Tags(survey, book).followed)).standings.map(it => match it {
    :numbered(serial) => temporary_number(serial)
    :matched(found) => copy survey.entries[found.entry].number.text
    else => ""
  })
}

fn refusals(lists: Lists, book: Ledger) -> List<Refusal?> {
  survey = opened(lists, book)
  refused = Tags(survey, book).refused
  List.filled_by(survey.objects.size, object => copy refused.get(object))
}

const key_and_bell: List<Text> = ["|Top||Key|Iron", "|Low||Bell|Brass"]

test "a tag is followed whatever the rest of its line has become" {
  before = each("|Top||Key|Iron", "S1|Top||Key|Iron")
  after = each("|Top|T.1|Key|Iron", "S1|Top|T1|Key|Iron", "S1|Top|T.1|Latch", "B70|Bay|t.01|Hook")
  (lists, book) = (listed([after]), numbered([before]))
  expect numbers(lists, book) == ["T.1"] and refusals(lists, book) == [none]
}

test "a damaged or doubled tag isn't followed, nor one that wasn't issued" {
  lists = listed(["T.?", "T.1 or T.2", "T.40", "T.1a"].map(label => "|Top|{label}|Key|Iron"))
  book = numbered(key_and_bell)
  expect numbers(lists, book) == ["", "", "", ""]
  expect refusals(lists, book) == [:damaged, :several, :not_issued("T.40"), :not_issued("T.1a")]
}

test "a number that the register lists is the register's" {
  (register, renumberings, label, filled) = each(
    ("T.1|Key", "", "T.1", "T.1"),
    ("T.01|Key", "", "T.1 tied on", ""),
    ("T.1a-b|Keys", "", "T.1", ""),
    ("9|Key", "T.1|9", "T.1", "9"),
    ("1911.T.1|Key", "", "1911 T 1", "1911.T.1"),
  )
  lists = listed(["|Top|{label}|Key|Iron"], register, renumberings)
  book = numbered(key_and_bell)
  expect numbers(lists, book) == [filled] and refusals(lists, book) == [:in_register]
}

test "a tag doesn't bring a number out of retirement" {
  var book = numbered(key_and_bell)
  key = book.issues[1].object
  if each(true, false) { book.reopen(key) } else { book.confirm(key, "300") }
  lists = listed(["|Top|T.1|Key|Iron"])
  expect numbers(lists, book) == [""] and refusals(lists, book) == [:retired(1)]
}

test "an object keeps its confirmation or its own number, and is no rival for the tag" {
  var book = numbered(["S1|Top||Key", "S2|Low||Bell"])
  book.confirm("s3/jug", "300")
  book.confirm("s4/fan", "gone")
  lists = listed(["S2|Low|T.1|Bell", "S3|Low|T.1|Jug", "S4|Low|T.1|Fan", "B70|Top|T.1|Key"])
  expect numbers(lists, book) == ["T.2", "300", "", "T.1"]
  expect refusals(lists, book) == [:has_another(2), :confirmed, :confirmed, none]
}

test "an object that's still listed keeps its number from another with its tag" {
  key = each("S1|Top||Key|Iron", "S1|Top|T.1|Key|Iron", "|Top||Key|Iron")
  (lists, book) = (listed(["|Low|T.1|Bell|Brass", key]), numbered([key]))
  expect numbers(lists, book) == ["", "T.1"]
    and refusals(lists, book) == [:still_listed(1, 1), none]
}

test "two objects with one tag both wait, unless one is the numbered line with its tag recorded" {
  book = numbered(["|Bay 1/2||Key|Iron"])
  moved = listed(["|Low|T.1|Key|Iron", "|Top|t1|Key|Iron"])
  expect numbers(moved, book) == ["", ""]
    and refusals(moved, book) == [:shared(1, 1), :shared(1, 0)]
  recorded = listed(["|Low|T.1|Key|Iron", "|Bay 1/2|T/1|Key|Iron"])
  expect numbers(recorded, book) == ["", "T.1"]
    and refusals(recorded, book) == [:shared(1, 1), none]
}

test "a tagged object isn't matched automatically, like any that has a number" {
  register = "41|Key|Iron|4 in"
  lists = Lists { register, inventory: "B70|Top|41, T.1|Key|Iron|4 in" }
  expect numbers(lists, Ledger()) == ["41"] and numbers(lists, numbered(key_and_bell)) == ["T.1"]
}

const spoon = "|Top||Spoon|Silver"

test "tagging one of several lines that read the same leaves the others their own decisions" {
  var book = numbered([spoon, spoon, spoon])
  book.confirm(book.issues[2].object, "300")
  lists = listed([each("|Top|T.1|Spoon|Silver", "B7|Bay|T.1|Ladle|Silver"), spoon, spoon])
  for first in ["T.1", ""] {
    expect numbers(lists, book) == [first, "300", "T.3"]
    expect numbers_after([spoon, spoon, spoon], lists, book) == [first, "300", "T.3"]
    book.retire(1)
  }
}

test "a line that reads as before keeps its number from a tag, unless earlier work had given it up" {
  lists = listed(["|Bay|T.1|Old spoon|Pewter", spoon])
  expect numbers_after([spoon], lists, numbered([spoon])) == ["", "T.1"]
  expect numbers(lists, numbered([spoon])) == ["T.1", ""]
}

test "a tag that isn't followed takes nothing from a line that has no item code" {
  book = numbered([spoon, "S2|Low||Spoon|Silver"])
  expect numbers(listed([spoon, "S2|Low|T.1|Spoon|Silver"]), book) == ["T.1", "T.2"]
  expect numbers(listed([spoon, "|A|T.1|Spoon", "|B|T.1|Spoon"]), book) == ["T.1", "", ""]
}

type Fate = waits | is_numbered | is_confirmed | is_retired

data Thing { has_code: Bool, is_key: Bool, fate: Fate, is_tagged: Bool, is_moved: Bool }

// The model is the ticket's own: nothing changes. Most of these lines read the same as another.
test "recording any objects' own tags changes no one's number or confirmation" (
  things: [Thing; 6],
) {
  register = "1-6|Fans"
  before = List.filled_by(6, i => {
    code = if things[i].has_code { "S{i}" } else { "" }
    "{code}|Top||{if things[i].is_key { "Key|Iron" } else { "Bell" }}"
  })

  var book = Ledger(), after = copy before
  for i, object in Survey(listed(before, register)).objects {
    if things[i].fate == :is_confirmed { book.confirm(object.id, "{i + 1}") }
    if things[i].fate is :waits | :is_confirmed { continue }
    serial = book.issue(issue_for(object.id)) else panic("it's open")
    if things[i].fate == :is_retired { book.retire(serial) }
    if things[i].is_tagged { after[i] = after[i].replace("Top||", "Top|T.{serial}|") }
    if things[i].is_tagged and things[i].is_moved {
      after[i] = after[i].replace("S", "B").replace("Top", "Bay").replace("Key", "Latch")
    }
  }

  had = numbers(listed(before, register), book)
  expect numbers(listed(after, register), book) == had
  expect numbers_after(before, listed(after, register), book) == had
}

fn survey_of(work: Project) -> Survey { Survey(work.lists).in_order(work.order()) }

fn shown(work: Project) -> List<Text> { numbers_in(survey_of(work), work.ledger) }

fn save(edit work: Project, lines: [Text]) { work.set_lists(listed(lines, "1-40|Fans")) }

// Gives a waiting line the next number, or confirms it as an entry.
fn decide(edit work: Project, line: Int, entry: Int? = none) {
  object = survey_of(work).objects[line].id
  if entry is some(it) {
    expect work.confirm(object, "{it}", []) is none
  } else {
    _ = work.issue([issue_for(object)], Reserved { floor: 0, last: 99 })
  }
}

type Step =
  | add_key
  | number
  | confirm
  | record_tag
  | redescribe_with_tag
  | untag
  | damage_tag
  | delete_tagged
  | tag_the_lock
  | restore_elsewhere

// The model is the harm: whatever is done with one line's tag, the other lines keep what they had.
test "over any history of tags, a line that isn't touched keeps its confirmation or its number" (
  steps: [(Step, u8); 16],
) {
  key = "|Top||Key|Iron"
  var work = Project(), lines: List<Text> = [key, key, "|Low||Lock|Iron", key]
  save(edit work, lines)
  decide(edit work, 0)
  decide(edit work, 1, entry: 40)
  for turn, (step, pick) in steps {
    var had = shown(work), at = Int(pick) % lines.size
    lock = lines.find_where(it => it.contains("Lock")) else panic("the lock never goes")
    is_tagged = at != lock and lines[at] != key
    may_be_tagged = lines[at] == key and had[at].starts_with("T.")
    match step {
      :add_key => {
        at = lines.size
        lines.push(key)
      }
      :number if had[at].is_empty() and at != lock => decide(edit work, at)
      :confirm if had[at].is_empty() and at != lock => decide(edit work, at, entry: turn + 1)
      :record_tag if may_be_tagged => lines[at] = "|Top|{had[at]}|Key|Iron"
      :redescribe_with_tag if may_be_tagged => lines[at] = "|Bay {turn}|{had[at]}|Latch|Brass"
      :untag if is_tagged => lines[at] = key
      :damage_tag if is_tagged => lines[at] = "|Bay {turn}|T.?|Key|Iron"
      :delete_tagged if is_tagged => {
        lines.remove(at)
        had.remove(at)
        at = -1
      }
      :tag_the_lock => {
        at = lock
        lines[at] = "|Low|{["", "T.1", "T.2"][pick % 3]}|Lock|Iron"
      }
      :restore_elsewhere => {
        backup = json.decode<Project>(json.encode(work.backup(0, Map())))
        work = Project()
        work.restore(backup)
        at = -1
      }
      else => continue
    }

    save(edit work, lines)
    now = shown(work)
    for i, line in lines {
      // A number that two lines are tagged with is in doubt, even for the one that had it.
      is_tagged_twice = i < had.size and lines.count(it => it.contains("|{had[i]}|")) > 1
      if line != key and is_tagged_twice and had[i].starts_with("T.") { continue }
      is_recorded = i == at and step is :record_tag | :redescribe_with_tag
      was_decided = i != at and (line == key or not had[i].is_empty())
      if is_recorded or was_decided { expect (i, now[i]) == (i, had[i]) }
    }
  }
}

// Each word is a line: k for a key, l for a lock, or else the label of a door key.
fn in_brief(words: Str) -> List<Text> {
  words.words().list().map(word => match word {
    "k" => Text("|Top||Key|Iron")
    "l" => "|Low||Lock|Iron"
    else => "|Bay|{word}|Door key|Iron"
  })
}

// Three keys, with a lock after the first, are T.1, entry 2 and T.2.
fn three_keys() -> Project {
  var work = Project()
  save(edit work, in_brief("k l k k"))
  decide(edit work, 0)
  decide(edit work, 2, entry: 2)
  decide(edit work, 3)
  work
}

// What the lines have once these inventories, with commas between them, have been saved in turn.
fn after_saving(inventories: Str) -> Text {
  var work = three_keys()
  for words in inventories.split(',') { save(edit work, in_brief(words)) }

  shown(work).join(",")
}

test after_saving {
  "T.1 l k T.2, k l k k"          => "T.1,,2,T.2"
  "T.1 l k k, T.? l k k, k l k k" => "T.1,,2,T.2"
  "T.1 l k k, l k k, l k k k"     => ",2,T.2,T.1"
  "T.1 l k k, T.1 l k k k"        => "T.1,,2,T.2,"
  "k k l k k"                     => "T.1,,,2,T.2"
  "T.1 l k k, l k k, l, l k k"    => ",2,T.2"
  "T.1 l k k, T.1 l k, k l k"     => "T.1,,2"
  "k l k k T.1, k l k T.1"        => "T.1,,2,"
}

test "if no tag says which line went, each takes the decisions of the one before until it's back" {
  expect after_saving("l k k") == ",T.1,2" and after_saving("l k k, k l k k") == "T.1,,2,T.2"

  // The tag comes a save too late.
  expect after_saving("l k k, T.1 l k k") == ",,T.1,2"
}

test "of two tags that each say that their line went, when one did, the likelier is believed" {
  var work = three_keys()
  own = each("|Top|T.2|Key|Iron", "|Bay|T.2|Latch|Brass")
  save(edit work, in_brief("k") + ["|Low|T.1|Lock|Iron"] + in_brief("k") + [own])
  expect shown(work) == ["T.1", "", "2", "T.2"]
}

test "a newer backup says which line is which, and one that knows less moves no decision" {
  var newer = three_keys(), older = three_keys(), stranger = Project()
  for words in ["T.1 l k k", "l k k"] { save(edit newer, in_brief(words)) }

  older.restore(newer)
  expect shown(older) == ["", "2", "T.2"]

  save(edit stranger, in_brief("l k k"))
  newer.restore(stranger)
  expect shown(newer) == ["", "2", "T.2"]
}

test "in earlier work, deciding between two objects with one tag moves no other line's decisions" {
  inventory = listed(in_brief("k l k k T.1 T1"), "1-40|Fans")
  earlier = "\{\"lists\":{json.encode(inventory)},\"ledger\":{json.encode(three_keys().ledger)}}"
  var work = json.decode<Project>(earlier)
  work.fix_order()
  decide(edit work, 5, entry: 9)
  expect shown(work) == ["T.1", "", "2", "T.2", "", "9"]
}
