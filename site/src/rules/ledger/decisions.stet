// Confirming, ruling out, and taking either back.
part of ledger

// An object that's ruled out of an entry is ruled out of all its pieces.
pub fn Ledger.is_ruled_out(self, object: Str, entry: Str) -> Bool {
  @ruled_out.get(object) is some(entries) and (entries.has(entry) or entries.has(whole_of(entry)))
}

// Whether the object is confirmed as the entry, or as one of its pieces.
pub fn Ledger.is_confirmed_within(self, object: Str, entry: Str) -> Bool {
  @identities.get(object) is some(:entry(id)) and (id == entry or whole_of(id) == entry)
}

pub fn Ledger.holdings(self) -> List<Holding> {
  @identities.map((object, identity) => Holding { object, identity })
}

// A holding that confirming would undo, and that the registrar hasn't agreed to. Another object's
// comes before this one's own.
pub fn in_the_way(holdings: [Holding], object: Str, entry: Str, agreed: [Holding]) -> Holding? {
  undone = holdings.filter(it => (it.object == object) != (it.identity == :entry(entry)))
  undone.filter(it => not agreed.has(it)).min_by(it => it.object == object)
}

// Any other object that had the entry loses it, and a temporary number that this one had is
// retired.
pub fn Ledger.confirm(edit self, object: Str, entry: Str) {
  claim @identities.get(object) == :entry(entry)
  claim every other, identity in old @identities {
    other == object or identity == :entry(entry) or @identities.get(other) == identity
  }

  @identities.retain((_, identity) => identity != :entry(entry))
  @identities[object] = :entry(entry)
  @reconsider(object, entry)
}

pub fn Ledger.rule_out(edit self, object: Str, entry: Str) {
  claim @is_ruled_out(object, entry) and @identities.get(object) != :entry(entry)

  if @identities.get(object) == :entry(entry) { @identities.swap_remove(object) }
  @ruled_out.get_or_insert(object, Set()).add(entry)
}

pub fn Ledger.reconsider(edit self, object: Str, entry: Str) {
  claim not @is_ruled_out(object, entry)

  if edit @ruled_out.get(object) is some(entries) {
    entries.swap_remove(entry)
    entries.swap_remove(whole_of(entry))
  }
}

// Takes back a confirmation, or retires a temporary number.
pub fn Ledger.reopen(edit self, object: Str) {
  claim not @identities.has(object)
  claim every other, identity in old @identities {
    other == object or @identities.get(other) == identity
  }

  @identities.swap_remove(object)
}

pub fn Ledger.reopen_all(edit self) {
  claim @identities.is_empty()

  @identities.clear()
  @ruled_out.clear()
  for _, edit each in @itemisings { each.undo() }
}
