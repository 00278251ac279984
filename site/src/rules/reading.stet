// How one pasted list was understood, so that the registrar can check it before she saves it.
import fields
import ./assembly { Assembly }
import ./inventory
import ./measurements { Measurements }
import ./sheet { Problem }
import ./survey { Lists }

pub table Kind | title: Str {
  register     | "Register"
  inventory    | "Inventory"
  renumberings | "Renumberings"
}

pub fn text_of(lists: Lists, kind: Kind) -> Str {
  match kind {
    :register => lists.register
    :inventory => lists.inventory
    :renumberings => lists.renumberings
  }
}

// Each kind of list fills some of these.
pub data ReadRow is fields.Fields {
  id: Text,
  line: Int,
  number: Text,
  item: Text = "",
  place: Text = "",
  description: Text = "",
  material: Text = "",
  size: Text = "",
  successor: Text = "",
}

pub data Reading {
  summary: Text,
  rows: List<ReadRow>,
  problems: List<Problem>,
  unused_headings: List<Text>,
}

pub fn read(lists: Lists, kind: Kind) -> Reading {
  match kind {
    :register => read_register(lists.register)
    :inventory => read_inventory(lists.inventory)
    :renumberings => read_renumberings(lists)
  }
}

fn read_register(text: Str) -> Reading {
  found = assembly.as_listed(text)
  parts = found.entries.group_by(entry => entry.set)
  var rows = found.entries.map(entry => ReadRow {
    id: entry.number.key,
    line: entry.line,
    number: entry.number.text,
    place: if parts[entry.set].size > 1 { found.sets[entry.set].name } else { "" },
    description: entry.description,
    material: entry.material.written,
    size: understood(entry.size),
  })

  for title in found.titles {
    above = rows.find_last_where(row => row.line < title.line) else -1
    rows.insert(above + 1, ReadRow {
      id: "title/{title.line}",
      line: title.line,
      number: title.number.text,
      place: "Title, not an object",
      description: title.name,
    })
  }

  sets = parts.count((_, entries) => entries.size > 1)
  summary =
    "{found.entries.size.with_noun("entry", "entries")}, with {sets.with_noun("set", "sets")}"
  Reading { summary, rows, problems: found.problems, unused_headings: found.unused_headings }
}

fn read_inventory(text: Str) -> Reading {
  found = inventory.read(text)
  rows = found.objects.map(object => ReadRow {
    id: object.id,
    line: object.line,
    number: object.label.written,
    item: object.name,
    place: object.shelf,
    description: object.description,
    material: object.material.written,
    size: understood(object.size),
  })

  shelves = Set.of(rows.map(row => row.place)).size
  summary = "{rows.size.with_noun("object", "objects")} on {shelves.with_noun("shelf", "shelves")}"
  Reading { summary, rows, problems: found.problems, unused_headings: found.unused_headings }
}

fn read_renumberings(lists: Lists) -> Reading {
  Assembly { renumberings: found, clashes, .. } = assembly.renumbered(lists)
  rows = found.changes.map(change => ReadRow {
    id: "{change.line}/{change.from.key}",
    line: change.line,
    number: change.from.text,
    successor: change.to?.text else "Retired",
    description: change.note,
  })

  retired = found.changes.count(change => change.to is none)
  Reading {
    summary: "{(rows.size - retired).with_noun("number", "numbers")} changed, and {retired} retired",
    rows,
    problems: (found.problems + clashes).sorted_by(problem => problem.line),
    unused_headings: found.unused_headings,
  }
}

fn understood(size: Measurements) -> Text {
  if size.extents.is_empty() and not size.written.is_empty() {
    return "“{size.written}” isn't used, since it has no length with a unit"
  }

  size.in_centimetres()
}
