// The pieces into which the registrar has divided one entry of the register.
import json { Json }
import ./ledger { Serial }
import ./number

pub const min_pieces = 2
pub const max_pieces = 500

// The piece 212.3 has the serial 3.
pub data Piece is Json { serial: Serial, name: Text, material: Text, size: Text }

// What decisions about a piece are filed under. No number's key has a #, so they can't pass to a
// 212.3 that the register lists.
pub fn piece_id(entry: Str, serial: Serial) -> Text { "{entry}#{serial}" }

// The entry that a piece is of. Any other id is left as it is.
pub fn whole_of(id: Str) -> Str { id.cut('#').0 }

// How the page shows an entry that's known only by its id.
pub fn text_of_id(id: Str) -> Text {
  (entry, some(serial)) = id.cut('#') else return number.text_of_key(id)
  "{number.text_of_key("{entry}.{serial}")} (itemised)"
}

// The pieces as she last saw them, and as she wants them.
pub data Revision { entry: Text, from: List<Piece>, to: List<Piece> }

pub fn Revision.adds_only_above(self, highest: Serial) -> Bool {
  @to.all(it => it.serial > highest or has_serial(@from, it.serial))
}

// The ids that no object could fill afterwards.
pub fn Revision.removed_ids(self) -> List<Text> {
  if @from.is_empty() and not @to.is_empty() { return [@entry] }
  @from.filter(it => not has_serial(@to, it.serial)).map(it => piece_id(@entry, it.serial))
}

// It has no pieces once it's undone, but it still knows which numbers they used.
pub type Itemising {
  pub readonly pieces: List<Piece> = [],
  // No number up to this one is free, whether its piece was here or only in a backup.
  pub readonly highest: Serial = 0,
  // A backup's pieces that were left out, but never removed, and so may yet be restored.
  pub readonly left_out: List<Piece> = [],
}
  claim are_in_order(@pieces) and every piece in @pieces { 0 < piece.serial <= @highest }
  claim @pieces.is_empty() or min_pieces <= @pieces.size <= max_pieces
  // allow(slow-guard): Each of these lists has 500 pieces at most.
  claim every piece in @left_out {
    piece.serial <= @highest and not has_serial(@pieces, piece.serial)
  }
  claim every method { never_reuses(old self, self) }

pub Itemising is Json

pub fn Itemising.new() -> Itemising { Itemising {} }

// Notes that the numbers up to `serial` have been used, though this record has lost them.
pub fn Itemising.reserve(edit self, serial: Serial) { @highest = max(@highest, serial) }

pub fn Itemising.undo(edit self) {
  claim @pieces.is_empty()

  @pieces.clear()
}

// The harm: the number of a piece that was removed is given to another.
pub spec fn never_reuses(before: Itemising, after: Itemising) -> Bool {
  keeps_removed = every serial in 1..=before.highest {
    if is_removed(before, serial) { is_removed(after, serial) }
  }

  leaves_out_none = every piece in after.left_out { not has_serial(before.pieces, piece.serial) }
  keeps_removed and leaves_out_none and after.highest >= before.highest
}

spec fn is_removed(itemising: Itemising, serial: Int) -> Bool {
  not has_serial(itemising.pieces, serial) and not has_serial(itemising.left_out, serial)
}

// The same of every entry, none of which forgets the numbers that it has used.
pub spec fn none_reuses(before: Map<Text, Itemising>, after: Map<Text, Itemising>) -> Bool {
  every entry, earlier in before { after.get(entry) is some(now) and never_reuses(earlier, now) }
}

pub fn has_serial(pieces: [Piece], serial: Int) -> Bool { pieces.any(it => it.serial == serial) }

fn are_in_order(pieces: [Piece]) -> Bool {
  every i in 1..pieces.size { pieces[i - 1].serial < pieces[i].serial }
}

// Corrects, adds and removes pieces, so that it has just these. With none, it's undone. Returns
// false if there are too few or too many, or if a new piece has a number that was used.
pub fn Itemising.revise(edit self, pieces: [Piece]) -> Bool {
  claim result
    == ((pieces.is_empty() or 2 <= pieces.size <= 500)
      and are_in_order(pieces)
      and every piece in pieces {
        piece.serial > old @highest or has_serial(old @pieces, piece.serial)
      })

  claim if result { @pieces == pieces } else { identical(self, old self) }

  is_sized = pieces.is_empty() or min_pieces <= pieces.size <= max_pieces
  are_free = pieces.all(it => it.serial > @highest or has_serial(@pieces, it.serial))
  if not (is_sized and are_free and are_in_order(pieces)) { return false }
  @pieces = pieces
  for piece in pieces { @highest = max(@highest, piece.serial) }
  true
}

// Takes a backup's pieces if there are none here, and no other piece has had one of their numbers.
// Either way, its numbers are used up.
pub fn Itemising.merge(edit self, backup: Itemising, is_allowed: Bool) {
  spec are_new = every piece in backup.pieces {
    piece.serial > old @highest or (old @left_out).has(piece)
  }

  claim @pieces
    == if is_allowed and (old @pieces).is_empty() and are_new { backup.pieces } else { old @pieces }
  claim @highest >= backup.highest

  free = backup.pieces.filter(it => it.serial > @highest or @left_out.has(it))
  @highest = max(@highest, backup.highest)
  if is_allowed and @pieces.is_empty() and backup.pieces.all(it => free.has(it)) {
    (@pieces, @left_out) = (backup.pieces, [])
  } else {
    @left_out = free
  }
}
