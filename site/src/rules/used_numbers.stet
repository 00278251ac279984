// Finds the highest temporary number that someone has used before. Skipping a number costs little,
// and issuing one again can't be undone. So the likelier a text is to mean a T number, the more
// freely it's searched, even on a line that can't be read:
//
//   Text                             Search                    Why
//   Entries and changes, as read     t_number.serial_of        These are certain, and it's proved.
//   Every cell of every list         t_search.plain            A remark may have one, among words.
//   Labels, and renumbered numbers   t_search.damaged          Only there does [ST].8 mean a tag.
//   Renumbered numbers               t_search.after_any_word   All their digits are numbers.
//
// Which tag an object wears is another question, and tag_reading.stet answers it more strictly.
import ./inventory
import ./ledger { Serial, max_serial }
import ./number { Number }
import ./register
import ./renumbering { Change }
import ./sheet
import ./survey { Lists }
import ./t_number { serial_of }
import ./t_search

pub fn highest_in(lists: Lists) -> Serial {
  claim has_none_above(lists, result)

  entries = register.read(lists.register).entries
  changes = renumbering.read(lists.renumberings).changes
  var highest: Serial = highest_mentioned_in(lists)
  for at, entry in entries {
    invariant every i in 0..at { not is_above(entries[i].number, highest) }

    raise(edit highest, serial_of(entry.number))
  }

  spec after_register = highest
  for at, change in changes {
    invariant highest >= after_register and every i in 0..at { is_covered(changes[i], highest) }

    raise(edit highest, serial_of(change.from))
    if change.to is some(to) { raise(edit highest, serial_of(to)) }
  }

  highest
}

// No entry of the register, and no number on either side of a renumbering, is a later T number.
pub spec fn has_none_above(lists: Lists, highest: Int) -> Bool {
  in_register = every entry in register.read(lists.register).entries {
    not is_above(entry.number, highest)
  }

  in_register
    and every change in renumbering.read(lists.renumberings).changes { is_covered(change, highest) }
}

spec fn is_covered(change: Change, highest: Int) -> Bool {
  not is_above(change.from, highest) and not (change.to is some(to) and is_above(to, highest))
}

// T.7a and T.7.2 use up T.7 too.
spec fn is_above(listed: Number, highest: Int) -> Bool {
  listed.segments.size >= 2
    and listed.segments[0] == "t"
    and listed.segments[1].to_int() is some(serial)
    and highest < serial <= max_serial
}

// A number that's too large to be issued needn't be avoided.
fn raise(edit highest: Serial, serial: Int?) {
  highest = max(highest, Serial.of(serial else 0) else 0)
}

fn highest_mentioned_in(lists: Lists) -> Serial {
  cells = [lists.register, lists.inventory, lists.renumberings].flat_map(it => sheet.all_cells(it))
  labels = inventory.written_labels(lists.inventory)
  renumbered = renumbering.written_numbers(lists.renumberings)
  mentioned = cells.flat_map(it => t_search.plain(it))
    + (labels + renumbered).flat_map(it => t_search.damaged(it))
    + renumbered.flat_map(it => t_search.after_any_word(it))

  var highest: Serial = 0
  for serial in mentioned { raise(edit highest, serial) }

  highest
}
