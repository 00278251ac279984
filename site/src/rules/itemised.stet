// Which entries the registrar can itemise, and the entries that their pieces become.
import ./gathering
import ./itemising { Itemising, Piece, piece_id }
import ./ledger { Serial, max_serial }
import ./material { Material }
import ./measurements { Measurements }
import ./newcomers { Host }
import ./number { Number }
import ./register { Entry, Register, SetHeading, Step }
import ./renumbering
import ./survey { Survey }
import ./words { has_any }

// The entries that are in no set, and have nothing listed under any of their numbers, by their
// keys.
pub fn itemisable(entries: [Entry]) -> Map<Text, Entry> {
  var sizes = Map<Int, Int>()
  for entry in entries { sizes.increment(entry.set) }

  under = gathering.positions_under(entries)
  lone = entries.filter(entry => {
    sizes[entry.set] == 1 and entry.own_numbers().all(whole => {
      positions = under.get(whole.key) else return true

      // An entry with that very number is a clash, which is reported, and not a part.
      positions.all(it => entries[it].set == entry.set or entries[it].number.key == whole.key)
    })
  })

  Map.of(lone, entry => (entry.number.key, entry))
}

// An itemised entry is a set, so another may be renumbered into it, under any of its numbers.
pub fn hosts_in(
  entries: [Entry],
  itemisings: Map<Text, Itemising>,
  allowed: Map<Text, Entry>,
) -> List<Host> {
  var hosts = List<Host>()
  for position, entry in entries {
    if pieces_in_force(entry, itemisings, allowed).is_empty() { continue }
    hosts += entry.own_numbers().map(own => Host { number: own, parts: [position] })
  }

  hosts
}

// An itemising whose entry isn't `allowed` is set aside.
pub fn apply(itemisings: Map<Text, Itemising>, allowed: Map<Text, Entry>, edit listed: Register) {
  claim stands_in(old listed, itemisings, listed)
  claim every each in listed.entries {
    any entry in old listed.entries { entry.set == each.set }
  }

  wholes =
    listed.entries.filter(entry => not pieces_in_force(entry, itemisings, allowed).is_empty())
  if wholes.is_empty() { return }
  name_sets(edit listed.sets, wholes)
  listed.entries = with_pieces(listed.entries, itemisings, allowed)
}

fn pieces_in_force(
  entry: Entry,
  itemisings: Map<Text, Itemising>,
  allowed: Map<Text, Entry>,
) -> List<Piece> {
  if allowed.has(entry.number.key) { itemisings.get(entry.number.key)?.pieces else [] } else { [] }
}

fn name_sets(edit sets: List<SetHeading>, wholes: [Entry]) {
  claim gathering.all_stay_held(old sets, sets)

  for whole in wholes {
    sets[whole.set].number = whole.number.text
    sets[whole.set].name = whole.description
  }
}

fn with_pieces(
  listed: [Entry],
  itemisings: Map<Text, Itemising>,
  allowed: Map<Text, Entry>,
) -> List<Entry> {
  claim every entry in listed { is_there(entry, itemisings, result) }
  claim every each in result {
    any entry in listed { entry.set == each.set }
  }

  listed.flat_map(entry => {
    pieces = pieces_in_force(entry, itemisings, allowed)
    if pieces.is_empty() { [entry].list() } else { pieces.map(piece => entry_for(piece, entry)) }
  })
}

// The harm: an entry or a piece vanishes, or strays from its set, and leaves that set complete.
pub spec fn stands_in(before: Register, itemisings: Map<Text, Itemising>, after: Register) -> Bool {
  gathering.all_stay_held(before.sets, after.sets)
    and every entry in before.entries { is_there(entry, itemisings, after.entries) }
}

// The entry is still in its set, or else it has pieces, and they all are.
spec fn is_there(entry: Entry, itemisings: Map<Text, Itemising>, entries: [Entry]) -> Bool {
  if entries.any(it => it.number == entry.number and it.set == entry.set) { return true }
  itemisings.get(entry.number.key) is some(itemising)
    and itemising.pieces.size >= 2
    and every piece in itemising.pieces {
      any it in entries {
        it.piece_id == piece_id(entry.number.key, piece.serial) and it.set == entry.set
      }
    }
}

pub fn entry_for(piece: Piece, whole: Entry) -> Entry {
  claim result.set == whole.set and result.piece_id == piece_id(whole.number.key, piece.serial)
  claim result.wholes == [whole.number] + whole.aliases + whole.wholes

  Entry {
    number: whole.number.piece(piece.serial),
    wholes: whole.own_numbers() + whole.wholes,
    set: whole.set,
    line: whole.line,
    description: piece.name,
    material: Material(piece.material),
    size: Measurements(piece.size),
    aliases: whole.aliases.map(alias => alias.piece(piece.serial)),
    later: whole.later.map(step => Step { ..step, number: step.number.piece(piece.serial) }),
    piece_id: piece_id(whole.number.key, piece.serial),
  }
}

// The entries that could be itemised, and have a title's word or are all that two labels lead to.
pub fn likely(survey: Survey) -> List<Int> {
  var labels = Map<Int, Int>()
  for object in 0..survey.objects.size {
    if Set.of(survey.led_to_by(object)).into_list() is [only] { labels.increment(only) }
  }

  List.filled_by(survey.entries.size, i => i).filter(position => {
    entry = survey.entries[position]
    survey.itemisable.has(entry.id())
      and ((labels.get(position) else 0) >= 2 or has_any(entry.description, register.set_words))
  })
}

// A new piece of this entry has to be numbered above this.
pub fn highest_serial(whole: Entry, renumberings: Str, itemisings: Map<Text, Itemising>) -> Serial {
  claim result >= (itemisings.get(whole.number.key)?.highest else 0)

  // The harm: a piece is given a number that's retired, or that was another object's.
  claim every own in [whole.number] + whole.aliases {
    every change in renumbering.read(renumberings).changes {
      not is_above(change.from, own, result)
        and not (change.to is some(to) and is_above(to, own, result))
    }
  }

  used = renumbering.numbers_in(renumberings)
  var highest: Serial = 0
  for at, own in whole.own_numbers() {
    invariant at == 0 or highest >= (itemisings.get(whole.number.key)?.highest else 0)

    highest = max(highest, max(itemisings.get(own.key)?.highest else 0, highest_under(own, used)))
  }

  highest
}

// 212.3a uses up 212.3 too. A number that's too large to be given needn't be avoided.
spec fn is_above(used: Number, whole: Number, highest: Int) -> Bool {
  used.extends(whole)
    and used.segments.get(whole.segments.size)?.to_int() is some(serial)
    and highest < serial <= max_serial
}

fn highest_under(whole: Number, used: [Number]) -> Serial {
  claim every each in used { not is_above(each, whole, result) }

  var highest: Serial = 0
  for each in used {
    if not each.extends(whole) { continue }
    serial = each.segments[whole.segments.size].to_int() else continue
    highest = max(highest, Serial.of(serial) else continue)
  }

  highest
}

// The keys of the entries whose pieces don't count, as they're gone or no longer qualify.
pub fn set_aside(itemisings: Map<Text, Itemising>, allowed: Map<Text, Entry>) -> List<Text> {
  itemisings.filter((entry, it) => not it.pieces.is_empty() and not allowed.has(entry)).keys()
}
