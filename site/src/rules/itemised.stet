// Puts the pieces that the registrar has itemised in the place of their entries.
import ./gathering
import ./itemising { Itemising, Piece, piece_id }
import ./material { Material }
import ./measurements { Measurements }
import ./register { Entry, Register, Step }

// The entries that are in no set, and have nothing listed under any of their numbers, by their
// keys.
pub fn itemisable(entries: [Entry]) -> Map<Text, Entry> {
  var sizes = Map<Int, Int>()
  for entry in entries { sizes.increment(entry.set) }

  under = gathering.positions_under(entries)
  lone = entries.filter(entry => {
    sizes[entry.set] == 1 and entry.own_numbers().all(whole => {
      positions = under.get(whole.key) else return true

      // An entry with that very number is a clash, which is reported, and not a part.
      positions.all(it => entries[it].set == entry.set or entries[it].number.key == whole.key)
    })
  })

  Map.of(lone, entry => (entry.number.key, entry))
}

// An itemising whose entry isn't `allowed` is set aside.
pub fn apply(itemisings: Map<Text, Itemising>, allowed: Map<Text, Entry>, edit listed: Register) {
  claim stands_in(old listed, itemisings, listed)

  var entries = List<Entry>(), has_pieces = false
  for entry in listed.entries {
    pieces = itemisings.get(entry.number.key)?.pieces else []
    if pieces.is_empty() or not allowed.has(entry.number.key) {
      entries.push(entry)
      continue
    }

    for piece in pieces { entries.push(entry_for(piece, entry)) }
    listed.sets[entry.set].number = entry.number.text
    listed.sets[entry.set].name = entry.description
    has_pieces = true
  }

  if not has_pieces { return }
  listed.entries = entries

  // An unread line under one of the entry's other numbers may list a part of the new set.
  gathering.hold_unread_lines(edit listed)
}

// The harm: an entry or a piece vanishes, or strays from its set, and leaves that set complete.
pub spec fn stands_in(before: Register, itemisings: Map<Text, Itemising>, after: Register) -> Bool {
  gathering.all_stay_held(before.sets, after.sets)
    and every entry in before.entries { is_there(entry, itemisings, after.entries) }
}

spec fn is_there(entry: Entry, itemisings: Map<Text, Itemising>, entries: [Entry]) -> Bool {
  if entries.has(entry) { return true }
  itemisings.get(entry.number.key) is some(itemising)
    and itemising.pieces.size >= 2
    and every piece in itemising.pieces { entries.has(entry_for(piece, entry)) }
}

pub fn entry_for(piece: Piece, whole: Entry) -> Entry {
  claim result.set == whole.set and result.piece_id == piece_id(whole.number.key, piece.serial)
  claim result.wholes == [whole.number] + whole.aliases + whole.wholes

  Entry {
    number: whole.number.piece(piece.serial),
    wholes: whole.own_numbers() + whole.wholes,
    set: whole.set,
    line: whole.line,
    description: piece.name,
    material: Material(piece.material),
    size: Measurements(piece.size),
    aliases: whole.aliases.map(alias => alias.piece(piece.serial)),
    later: whole.later.map(step => Step { ..step, number: step.number.piece(piece.serial) }),
    piece_id: piece_id(whole.number.key, piece.serial),
  }
}
