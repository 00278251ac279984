// Saving an entry's pieces, and what that does to the confirmations.
part of ledger

pub fn Ledger.pieces_of(self, entry: Str) -> List<Piece> { @itemisings.get(entry)?.pieces else [] }

// False for a piece that has been removed.
pub fn Ledger.may_have(self, id: Str) -> Bool {
  (entry, some(serial)) = id.cut('#') else return true
  @pieces_of(entry).any(piece => piece.serial == serial.to_int())
}

pub fn Ledger.reserve_pieces(edit self, entry: Str, serial: Serial) {
  @itemisings.get_or_insert(entry, Itemising()).reserve(serial)
}

// A revision is overtaken if the pieces, or the numbers that are free, aren't as she saw them.
pub type Revised = saved | overtaken | would_undo(List<Holding>)

// Saves an entry's pieces, unless that would undo a confirmation that she hasn't `agreed` to lose.
pub fn Ledger.itemise(edit self, revision: Revision, agreed: [Holding]) -> Revised {
  claim if result is :saved {
    (old self).pieces_of(revision.entry) == revision.from
      and @pieces_of(revision.entry) == revision.to
  } else {
    identical(self, old self)
  }

  // No object is left as the whole of a new set, or as a piece that has been removed.
  claim if result is :saved and revision.from.is_empty() and not revision.to.is_empty() {
    every _, identity in @identities { identity != :entry(revision.entry) }
  }

  claim every piece in revision.from {
    if result is :saved and not has_serial(revision.to, piece.serial) {
      every _, identity in @identities {
        identity != :entry(piece_id(revision.entry, piece.serial))
      }
    }
  }

  // The harms: a confirmation passes to something else, or is lost without her being asked.
  claim every object, identity in @identities { (old @identities).get(object) == identity }
  claim every object, identity in old @identities {
    @identities.get(object) == identity or agreed.has(Holding { object, identity })
  }

  var revised = copy @itemisings.get(revision.entry) else Itemising()
  if revised.pieces != revision.from or not revised.revise(revision.to) { return :overtaken }
  unasked = @undone_by(revision).filter(it => not agreed.has(it))
  if not unasked.is_empty() { return :would_undo(unasked) }
  removed = revision.removed_ids()
  @identities.retain((_, identity) => not is_among(identity, removed))
  @itemisings[revision.entry] = revised
  :saved
}

pub fn Ledger.undone_by(self, revision: Revision) -> List<Holding> {
  removed = revision.removed_ids()
  @holdings().filter(it => is_among(it.identity, removed))
}

fn is_among(identity: Identity, entries: [Text]) -> Bool {
  identity is :entry(id) and entries.has(id)
}
