// The rows of the lists that the registrar takes away.
import fields
import time
import ./inventory { Object }
import ./ledger { Ledger }
import ./outcome { Outcome }
import ./register { Entry }
import ./sets { Tally }
import ./survey { Survey }
import ./t_number { temporary_number }

pub data MissingRow is fields.Fields {
  entry: Int,
  number: Text,
  current: Text,
  description: Text,
  set: Text,
  material: Text,
  size: Text,
  leads: Text,
  note: Text,
}

pub fn missing_rows(survey: Survey, outcome: Outcome, proposed: Map<Int, Int>) -> List<MissingRow> {
  claim result.size == outcome.missing.size
  claim every i, row in result {
    row.entry == outcome.missing[i] and row.number == survey.entries.get(row.entry)?.number.text
  }

  sets = Set.of(outcome.sets.map(it => it.set))
  outcome.missing.map(position => {
    entry = survey.entries[position]
    MissingRow {
      entry: position,
      number: entry.number.text,
      current: entry.current_number().text,
      description: entry.description,
      set: if sets.has(entry.set) { survey.sets[entry.set].name } else { "Single objects" },
      material: entry.material.written,
      size: entry.size.written,
      leads: outcome.leads_for(position, proposed)
        .map(object => copy survey.objects[object].name)
        .join(", "),
      note: note_on(entry),
    }
  })
}

pub const itemised_mark = "Itemised by you"

fn note_on(entry: Entry) -> Str {
  if entry.is_itemised() { itemised_mark } else { "" }
}

pub data ShelfRow is fields.Fields {
  object: Int,
  item: Text,
  shelf: Text,
  description: Text,
  label: Text,
  status: Text,
  listed: Text,
  current: Text,
  set: Text,
  note: Text,
}

pub fn shelf_rows(survey: Survey, outcome: Outcome) -> List<ShelfRow> {
  List.filled_by(survey.objects.size, position => {
    (object, standing) = (survey.objects[position], outcome.standings[position])
    entry: read Entry? = survey.entries.get(outcome.matches.by_object.get(position)?.entry else -1)
    tally: read Tally? = outcome.sets.first_where(it => it.set == entry?.set)
    ShelfRow {
      object: position,
      item: object.name,
      shelf: object.shelf,
      description: object.description,
      label: object.label.written,
      status: status_of(standing),
      listed: entry?.number.text else "",
      current: if standing is :numbered(serial) {
        temporary_number(serial)
      } else {
        entry?.current_number().text else ""
      },
      set: if tally is some(it) {
        "{survey.sets[it.set].name} ({if it.is_complete { "complete" } else { "incomplete" }})"
      } else {
        ""
      },
      note: if entry is some(it) { note_on(it) } else { "" },
    }
  })
}

fn status_of(standing: outcome.Standing) -> Str {
  match standing {
    :matched(found) => if found.basis == :confirmed { "Confirmed" } else { "Matched by label" }
    :numbered(_) => "Temporary number"
    :doubtful => "To decide"
    :no_history => "No known history"
  }
}

pub data NumberRow is fields.Fields {
  object: Int?,
  number: Text,
  description: Text,
  item: Text,
  shelf: Text,
  issued: time.Date,
  status: Text,
  is_retired: Bool,
}

// Every number that has been issued, including those whose objects have left the inventory.
pub fn number_rows(survey: Survey, ledger: Ledger) -> List<NumberRow> {
  positions =
    Map.of(List.filled_by(survey.objects.size, i => i), i => (copy survey.objects[i].id, i))
  ledger.issues.keys().sorted().map(serial => {
    issue = ledger.issues[serial]
    position = positions.get(issue.object)
    object: read Object? = survey.objects.get(position else -1)
    is_retired = ledger.identities.get(issue.object) != :temporary(serial)
    NumberRow {
      object: position,
      number: temporary_number(serial),
      description: object?.description else issue.description,
      item: object?.name else "",
      shelf: object?.shelf else "",
      issued: issue.date,
      status: if is_retired {
        "Retired"
      } else if object is none {
        "Not in the inventory"
      } else {
        "In use"
      },
      is_retired,
    }
  })
}
