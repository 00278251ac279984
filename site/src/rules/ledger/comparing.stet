// What one ledger has that another lacks.
part of ledger

// How many of the other's decisions this one doesn't have.
pub fn Ledger.count_lacking(self, other: Ledger) -> Int {
  var count = other.itemisings.count(
    (entry, it) => not it.pieces.is_empty() and it.pieces != @pieces_of(entry)
  )
  for object, identity in other.identities {
    is_another = identity is :entry(id) and not @means_the_same(other, id)
    if is_another or @identities.get(object) != identity { count += 1 }
  }

  for object, entries in other.ruled_out {
    for entry in entries {
      is_here = @is_ruled_out(object, entry) and @means_the_same(other, entry)
      if other.may_have(entry) and not is_here { count += 1 }
    }
  }

  count
}

// Whether the id is a listed entry's, or stands for the same piece in both.
fn Ledger.means_the_same(self, other: Ledger, id: Str) -> Bool {
  entry = whole_of(id)
  entry == id or (other.may_have(id) and @pieces_of(entry) == other.pieces_of(entry))
}
