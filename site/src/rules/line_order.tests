import json
import ./helpers { earlier_work, issue_for, listed, numbered, numbers, saved_today, survey_of }
import ./project { Project, Reserved }
import ./survey { Survey }

// Today's saves, and the guess for earlier work, have to agree on the first three tests.

const spoon = "|Top||Spoon|Silver"

test "tagging one of several lines that read the same leaves the others their own decisions" {
  var ledger = numbered([spoon, spoon, spoon])
  ledger.confirm(ledger.issues[2].object, "300")
  lists = listed([each("|Top|T.1|Spoon|Silver", "B7|Bay|T.1|Ladle|Silver"), spoon, spoon])
  for first in ["T.1", ""] {
    expect numbers(earlier_work(lists, ledger)) == [first, "300", "T.3"]
    expect numbers(saved_today([spoon, spoon, spoon], lists, ledger)) == [first, "300", "T.3"]
    ledger.retire(1)
  }
}

test "a tag that isn't followed takes nothing from a line that has no item code" {
  before: List<Text> = [spoon, "S2|Low||Spoon|Silver"]
  (lists, expected) = each(
    (listed([spoon, "S2|Low|T.1|Spoon|Silver"]), "T.1,T.2"),
    (listed([spoon, "|A|T.1|Spoon", "|B|T.1|Spoon"]), "T.1,,"),
  )
  expect numbers(earlier_work(lists, numbered(before))).join(",") == expected
  expect numbers(saved_today(before, lists, numbered(before))).join(",") == expected
}

type Fate = waits | is_numbered | is_confirmed | is_retired

data Thing { has_code: Bool, is_key: Bool, fate: Fate, is_tagged: Bool, is_moved: Bool }

// The model is the ticket's own: nothing changes. Most of these lines read the same as another.
test "recording any objects' own tags changes no one's number or confirmation" (
  things: [Thing; 6],
) {
  register = "1-6|Fans"
  before = List.filled_by(6, i => {
    code = if things[i].has_code { "S{i}" } else { "" }
    "{code}|Top||{if things[i].is_key { "Key|Iron" } else { "Bell" }}"
  })

  var ledger = Ledger(), after = copy before
  for i, object in Survey(listed(before, register)).objects {
    if things[i].fate == :is_confirmed { ledger.confirm(object.id, "{i + 1}") }
    if things[i].fate is :waits | :is_confirmed { continue }
    serial = ledger.issue(issue_for(object.id)) else panic("it's open")
    if things[i].fate == :is_retired { ledger.retire(serial) }
    if things[i].is_tagged { after[i] = after[i].replace("Top||", "Top|T.{serial}|") }
    if things[i].is_tagged and things[i].is_moved {
      after[i] = after[i].replace("S", "B").replace("Top", "Bay").replace("Key", "Latch")
    }
  }

  had = numbers(earlier_work(listed(before, register), ledger))
  expect numbers(earlier_work(listed(after, register), ledger)) == had
  expect numbers(saved_today(before, listed(after, register), ledger)) == had
}

// The rest are of today's saves alone.

fn save(edit work: Project, lines: [Text]) { work.set_lists(listed(lines, "1-40|Fans")) }

// Gives a waiting line the next number, or confirms it as an entry.
fn decide(edit work: Project, line: Int, entry: Int? = none) {
  object = survey_of(work).objects[line].id
  if entry is some(it) {
    expect work.confirm(object, "{it}", []) is none
  } else {
    _ = work.issue([issue_for(object)], Reserved { floor: 0, last: 99 })
  }
}

type Step =
  | add_key
  | number
  | confirm
  | record_tag
  | redescribe_with_tag
  | untag
  | damage_tag
  | delete_tagged
  | tag_the_lock
  | restore_elsewhere

// The model is the harm: whatever is done with one line's tag, the other lines keep what they had.
test "over any history of tags, a line that isn't touched keeps its confirmation or its number" (
  steps: [(Step, u8); 16],
) {
  key = "|Top||Key|Iron"
  var work = Project(), lines: List<Text> = [key, key, "|Low||Lock|Iron", key]
  save(edit work, lines)
  decide(edit work, 0)
  decide(edit work, 1, entry: 40)
  for turn, (step, pick) in steps {
    var had = numbers(work), at = Int(pick) % lines.size
    lock = lines.find_where(it => it.contains("Lock")) else panic("the lock never goes")
    is_tagged = at != lock and lines[at] != key
    may_be_tagged = lines[at] == key and had[at].starts_with("T.")
    match step {
      :add_key => {
        at = lines.size
        lines.push(key)
      }
      :number if had[at].is_empty() and at != lock => decide(edit work, at)
      :confirm if had[at].is_empty() and at != lock => decide(edit work, at, entry: turn + 1)
      :record_tag if may_be_tagged => lines[at] = "|Top|{had[at]}|Key|Iron"
      :redescribe_with_tag if may_be_tagged => lines[at] = "|Bay {turn}|{had[at]}|Latch|Brass"
      :untag if is_tagged => lines[at] = key
      :damage_tag if is_tagged => lines[at] = "|Bay {turn}|T.?|Key|Iron"
      :delete_tagged if is_tagged => {
        lines.remove(at)
        had.remove(at)
        at = -1
      }
      :tag_the_lock => {
        at = lock
        lines[at] = "|Low|{["", "T.1", "T.2"][pick % 3]}|Lock|Iron"
      }
      :restore_elsewhere => {
        backup = json.decode<Project>(json.encode(work.backup(0, Map())))
        work = Project()
        work.restore(backup)
        at = -1
      }
      else => continue
    }

    save(edit work, lines)
    now = numbers(work)
    for i, line in lines {
      // A number that two lines are tagged with is in doubt, even for the one that had it.
      is_tagged_twice = i < had.size and lines.count(it => it.contains("|{had[i]}|")) > 1
      if line != key and is_tagged_twice and had[i].starts_with("T.") { continue }
      is_recorded = i == at and step is :record_tag | :redescribe_with_tag
      was_decided = i != at and (line == key or not had[i].is_empty())
      if is_recorded or was_decided { expect (i, now[i]) == (i, had[i]) }
    }
  }
}

// Each word is a line: k for a key, l for a lock, or else the label of a door key.
fn in_brief(words: Str) -> List<Text> {
  words.words().list().map(word => match word {
    "k" => Text("|Top||Key|Iron")
    "l" => "|Low||Lock|Iron"
    else => "|Bay|{word}|Door key|Iron"
  })
}

// Three keys, with a lock after the first, are T.1, entry 2 and T.2.
fn three_keys() -> Project {
  var work = Project()
  save(edit work, in_brief("k l k k"))
  decide(edit work, 0)
  decide(edit work, 2, entry: 2)
  decide(edit work, 3)
  work
}

// What the lines have once these inventories, with commas between them, have been saved in turn.
fn after_each(inventories: Str) -> Text {
  var work = three_keys()
  for words in inventories.split(',') { save(edit work, in_brief(words)) }

  numbers(work).join(",")
}

test after_each {
  "T.1 l k T.2, k l k k"          => "T.1,,2,T.2"
  "T.1 l k k, T.? l k k, k l k k" => "T.1,,2,T.2"
  "T.1 l k k, l k k, l k k k"     => ",2,T.2,T.1"
  "T.1 l k k, T.1 l k k k"        => "T.1,,2,T.2,"
  "k k l k k"                     => "T.1,,,2,T.2"
  "T.1 l k k, l k k, l, l k k"    => ",2,T.2"
  "T.1 l k k, T.1 l k, k l k"     => "T.1,,2"
  "k l k k T.1, k l k T.1"        => "T.1,,2,"
}

test "if no tag says which line went, each takes the decisions of the one before until it's back" {
  expect after_each("l k k") == ",T.1,2" and after_each("l k k, k l k k") == "T.1,,2,T.2"

  // The tag comes a save too late.
  expect after_each("l k k, T.1 l k k") == ",,T.1,2"
}

test "of two tags that each say that their line went, when one did, the likelier is believed" {
  var work = three_keys()
  own = each("|Top|T.2|Key|Iron", "|Bay|T.2|Latch|Brass")
  save(edit work, in_brief("k") + ["|Low|T.1|Lock|Iron"] + in_brief("k") + [own])
  expect numbers(work) == ["T.1", "", "2", "T.2"]
}

test "a newer backup says which line is which, and one that knows less moves no decision" {
  var newer = three_keys(), older = three_keys(), stranger = Project()
  for words in ["T.1 l k k", "l k k"] { save(edit newer, in_brief(words)) }

  older.restore(newer)
  expect numbers(older) == ["", "2", "T.2"]

  save(edit stranger, in_brief("l k k"))
  newer.restore(stranger)
  expect numbers(newer) == ["", "2", "T.2"]
}
