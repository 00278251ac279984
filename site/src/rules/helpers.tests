// What the tests of the rules share.
import json
import time
import ./candidates
import ./itemising { Piece, Revision }
import ./ledger { Issue, Ledger, Serial }
import ./matching
import ./outcome { Outcome }
import ./project { Project }
import ./sets
import ./survey { Lists, Survey }
import ./tagging { Tags }
import ./t_number { temporary_number }

// Each object is a line of an inventory from its label on, as in "212|Teapot|Porcelain". Their item
// codes are S1, S2 and so on.
pub fn lists(register: Str, objects: [Text], renumberings: Str = "") -> Lists {
  inventory = List.filled_by(objects.size, i => "S{i + 1}|A|{objects[i]}").join("\n")
  Lists { register, inventory, renumberings }
}

pub fn surveyed(register: Str, objects: [Text], renumberings: Str = "") -> Survey {
  Survey(lists(register, objects, renumberings))
}

pub fn pieces(name: Str, serials: [Serial]) -> List<Piece> {
  serials.map(serial => Piece { serial, name, material: "", size: "" })
}

pub fn issue_for(object: Str) -> Issue {
  Issue { object, description: "Key", date: time.Date.of(2027, 1, 9) else panic("that's a date") }
}

pub fn porcelain(labels: [Str]) -> List<Text> { labels.map(label => "{label}|Thing|Porcelain") }

// The candidates of the object with this name, as in "416 415".
pub fn ranked(survey: Survey, name: Str, ledger: Ledger = Ledger()) -> Text {
  object = survey.objects.find_where(it => it.name == name) else panic("no object has this name")
  found = candidates.ranked(survey, ledger, matching.settle(survey, ledger), object)
  found.map(it => survey.entries[it.entry].number.text).join(" ")
}

// Where each object stands, as in "is 212.4", "waits for 212.1 212.2" or "no history".
pub fn standings(survey: Survey, ledger: Ledger = Ledger()) -> List<Text> {
  outcome = Outcome(survey, ledger)
  List.filled_by(survey.objects.size, object => {
    match outcome.standings[object] {
      :matched(found) => "is {survey.entries[found.entry].number.text}"
      :numbered(serial) => "is T.{serial}"
      :doubtful => "waits for {ranked(survey, survey.objects[object].name, ledger: ledger)}"
      :no_history => "no history"
    }
  })
}

pub fn fit_counts(survey: Survey) -> List<Int> { survey.fitting.map(entries => entries.size) }

// Each set, as in "42: 2 of 3", and then the numbers that are missing.
pub fn reported(register: Str, labels: [Str], renumberings: Str = "") -> (List<Text>, List<Text>) {
  survey = surveyed(register, labels.map(label => "{label}|Thing"), renumberings)
  matches = matching.settle(survey, Ledger())
  counts = sets.tallies(survey, matches).map(it => {
    "{survey.sets[it.set].number}: {it.found} of {it.parts.size}{if it.is_complete { ", complete" } else { "" }}"
  })

  (counts, sets.missing(survey, matches).map(entry => survey.entries[entry].number.text))
}

pub const tea_service = "Number | Description | Qty | Material\n212 | Tea service | 4 | China"

// Ways to write the set numbered #, under the headings Number, Description and Qty, each with what
// its parts add to that number.
pub const ways_to_list: List<(Text, Text)> = [
  ("#a-c|Cups", "a b c"),
  ("#|Cups|a-b", "a b"),
  ("#|Cups|2", ".1 .2"),
  ("#|Cups|2-3", ".2 .3"),
  ("#a|Cups|2", "a.1 a.2"),
  ("#/1-3|Cups", ".1 .2 .3"),
  ("#.1-2|Cups|2", ".1 .2"),
  ("#.1, 3|Cups", ".1 .3"),
  ("#a, #.1|Cups", "a .1"),
  ("#.1-2a-b|Cups", ".1a .1b .2a .2b"),
  ("#|Tea service\n#.1|Teapot\n#.2|Jug", ".1 .2"),
  ("#|Cups|3\n#.1|Teapot\n#.2-3|Jugs", ".1 .2 .3"),
  ("#/1-2|Cups\n#.2a|Lid", ".1 .2 .2a"),
  ("#.2a|Lid\n#/1-2|Cups", ".2a .1 .2"),
]

// Renumberings of the set #, each with another number that they give it.
pub const ways_to_renumber: List<(Text, Text)> = [
  ("", "#"),
  ("#|1898.14", "1898.14"),
  ("D.9|77\n#|D.9", "77"),
  ("640|#", "640"),
]

// Each line is an item code, which may be blank, a shelf, a label, a description and a material.
pub fn listed(lines: [Text], register: Str = "300|Jug|Pewter", renumberings: Str = "") -> Lists {
  inventory = "Item|Shelf|Label|Description|Material\n{lines.join("\n")}"
  Lists { register, inventory, renumberings }
}

// A ledger in which these lines were given T.1, T.2 and so on.
pub fn numbered(lines: [Text]) -> Ledger {
  var ledger = Ledger()
  for object in Survey(listed(lines)).objects { _ = ledger.issue(issue_for(object.id)) }

  ledger
}

// Work that was saved by a version that kept no order of twins.
pub fn earlier_work(pasted: Lists, ledger: Ledger) -> Project { decoded(pasted, ledger, order: "") }

// Work in which today's page has saved these lists, in place of the lines `before`.
pub fn saved_today(before: [Text], pasted: Lists, ledger: Ledger) -> Project {
  var work = decoded(listed(before), ledger, order: `,"line_order":[]`)
  work.set_lists(pasted)
  work
}

fn decoded(pasted: Lists, ledger: Ledger, order: Str) -> Project {
  text = "\{\"lists\":{json.encode(pasted)},\"ledger\":{json.encode(ledger)}{order}}"
  json.try_decode<Project>(text) else panic("that's a project")
}

pub fn survey_of(work: Project) -> Survey { Survey(work.lists).in_order(work.order()) }

// Each object's temporary number or entry, or "" if it waits.
pub fn numbers(work: Project) -> List<Text> {
  survey = survey_of(work)
  after_tags = work.ledger.refiled(Tags(survey, work.ledger).followed)
  Outcome(survey, after_tags).standings.map(it => match it {
    :numbered(serial) => temporary_number(serial)
    :matched(found) => copy survey.entries[found.entry].number.text
    else => ""
  })
}

// Gives 212 these pieces, with a yes to any question.
pub fn itemise(edit ledger: Ledger, to: [Piece]) {
  revision = Revision { entry: "212", from: ledger.pieces_of("212"), to }
  expect ledger.itemise(revision, ledger.holdings()) == :saved
}
