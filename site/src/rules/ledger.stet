// The registrar's decisions, and the book of temporary numbers. Objects are named by their ids, and
// entries by their numbers' keys, or by `piece_id` if they were itemised.
import json { Json }
import time
import ./itemising { Itemising, Piece, Revision, has_serial, none_reuses, piece_id, whole_of }

pub const max_serial = 999_999_999

// The 7 of the temporary number T.7, or of the piece 212.7.
pub type Serial = Int where 0 <= it <= max_serial

pub type Identity = entry(Text) | temporary(Serial)

// That an object has an entry, or a temporary number.
pub data Holding { object: Text, identity: Identity }

pub data Issue { object: Text, description: Text, date: time.Date }

// A temporary number is retired if it has been issued and no object has it.
pub type Ledger {
  // An object has one identity at most, so it can't fill two entries.
  pub readonly identities: Map<Text, Identity> = Map(),
  // The entries that each object is known not to be.
  pub readonly ruled_out: Map<Text, Set<Text>> = Map(),
  pub readonly issues: Map<Serial, Issue> = Map(),
  // No number up to this one is free, whether it was issued here or only seen in a list.
  pub readonly highest: Serial = 0,
  pub readonly itemisings: Map<Text, Itemising> = Map(),
}
  // No two objects are confirmed as the same entry.
  // allow(slow-guard): Each confirmation is made by hand, so there are a few thousand at most.
  claim every one, first in @identities {
    if first is :entry(_) {
      every other, second in @identities { first != second or one == other }
    }
  }
  // A temporary number is only ever held by the object that it was issued to.
  claim every object, identity in @identities {
    if identity is :temporary(serial) { @issues.get(serial)?.object == object }
  }
  claim every serial, _ in @issues { serial <= @highest }
  claim every method { never_reissues(old self, self) }
  claim every method { none_reuses(old @itemisings, @itemisings) }

pub Ledger is Json

// No issue is forgotten or rewritten, and a retired number stays retired.
pub spec fn never_reissues(before: Ledger, after: Ledger) -> Bool {
  keeps_issues = every serial, issue in before.issues { after.issues.get(serial) == issue }
  revives_none = every object, identity in after.identities {
    if identity is :temporary(serial) and before.issues.has(serial) {
      before.identities.get(object) == identity
    }
  }

  keeps_issues and revives_none and after.highest >= before.highest
}

pub fn Ledger.new() -> Ledger { Ledger {} }

// An object that's ruled out of an entry is ruled out of all its pieces.
pub fn Ledger.is_ruled_out(self, object: Str, entry: Str) -> Bool {
  @ruled_out.get(object) is some(entries) and (entries.has(entry) or entries.has(whole_of(entry)))
}

// Whether the object is confirmed as the entry, or as one of its pieces.
pub fn Ledger.is_confirmed_within(self, object: Str, entry: Str) -> Bool {
  @identities.get(object) is some(:entry(id)) and (id == entry or whole_of(id) == entry)
}

pub fn Ledger.pieces_of(self, entry: Str) -> List<Piece> { @itemisings.get(entry)?.pieces else [] }

pub fn Ledger.holdings(self) -> List<Holding> {
  @identities.map((object, identity) => Holding { object, identity })
}

// A holding that confirming would undo, and that the registrar hasn't agreed to. Another object's
// comes before this one's own.
pub fn in_the_way(holdings: [Holding], object: Str, entry: Str, agreed: [Holding]) -> Holding? {
  undone = holdings.filter(it => (it.object == object) != (it.identity == :entry(entry)))
  undone.filter(it => not agreed.has(it)).min_by(it => it.object == object)
}

// Any other object that had the entry loses it, and a temporary number that this one had is
// retired.
pub fn Ledger.confirm(edit self, object: Str, entry: Str) {
  claim @identities.get(object) == :entry(entry)
  claim every other, identity in old @identities {
    other == object or identity == :entry(entry) or @identities.get(other) == identity
  }

  @identities.retain((_, identity) => identity != :entry(entry))
  @identities[object] = :entry(entry)
  @reconsider(object, entry)
}

pub fn Ledger.rule_out(edit self, object: Str, entry: Str) {
  claim @is_ruled_out(object, entry) and @identities.get(object) != :entry(entry)

  if @identities.get(object) == :entry(entry) { @identities.swap_remove(object) }
  @ruled_out.get_or_insert(object, Set()).add(entry)
}

pub fn Ledger.reconsider(edit self, object: Str, entry: Str) {
  claim not @is_ruled_out(object, entry)

  if edit @ruled_out.get(object) is some(entries) {
    entries.swap_remove(entry)
    entries.swap_remove(whole_of(entry))
  }
}

// A revision is overtaken if the pieces, or the numbers that are free, aren't as she saw them.
pub type Revised = saved | overtaken | would_undo(List<Holding>)

// Saves an entry's pieces, unless that would undo a confirmation that she hasn't `agreed` to lose.
pub fn Ledger.itemise(edit self, revision: Revision, agreed: [Holding]) -> Revised {
  claim if result is :saved {
    (old self).pieces_of(revision.entry) == revision.from
      and @pieces_of(revision.entry) == revision.to
  } else {
    identical(self, old self)
  }

  // No object is left as the whole of a new set, or as a piece that has been removed.
  claim if result is :saved and revision.from.is_empty() and not revision.to.is_empty() {
    every _, identity in @identities { identity != :entry(revision.entry) }
  }

  claim every piece in revision.from {
    if result is :saved and not has_serial(revision.to, piece.serial) {
      every _, identity in @identities {
        identity != :entry(piece_id(revision.entry, piece.serial))
      }
    }
  }

  // The harms: a confirmation passes to something else, or is lost without her being asked.
  claim every object, identity in @identities { (old @identities).get(object) == identity }
  claim every object, identity in old @identities {
    @identities.get(object) == identity or agreed.has(Holding { object, identity })
  }

  var revised = copy @itemisings.get(revision.entry) else Itemising()
  if revised.pieces != revision.from or not revised.revise(revision.to) { return :overtaken }
  unasked = @undone_by(revision).filter(it => not agreed.has(it))
  if not unasked.is_empty() { return :would_undo(unasked) }
  removed = revision.removed_ids()
  @identities.retain((_, identity) => not is_among(identity, removed))
  @itemisings[revision.entry] = revised
  :saved
}

pub fn Ledger.undone_by(self, revision: Revision) -> List<Holding> {
  removed = revision.removed_ids()
  @holdings().filter(it => is_among(it.identity, removed))
}

fn is_among(identity: Identity, entries: [Text]) -> Bool {
  identity is :entry(id) and entries.has(id)
}

// Takes back a confirmation, or retires a temporary number.
pub fn Ledger.reopen(edit self, object: Str) {
  claim not @identities.has(object)
  claim every other, identity in old @identities {
    other == object or @identities.get(other) == identity
  }

  @identities.swap_remove(object)
}

pub fn Ledger.retire(edit self, serial: Serial) {
  claim not @is_in_use(serial)
  claim every object, identity in old @identities {
    identity == :temporary(serial) or @identities.get(object) == identity
  }

  @identities.retain((_, identity) => identity != :temporary(serial))
}

pub fn Ledger.reopen_all(edit self) {
  claim @identities.is_empty()

  @identities.clear()
  @ruled_out.clear()
  for _, edit each in @itemisings { each.undo() }
}

// Notes that the numbers up to `serial` have been used elsewhere.
pub fn Ledger.reserve(edit self, serial: Serial) {
  claim @highest == max(old @highest, serial)

  @highest = max(@highest, serial)
}

pub fn Ledger.reserve_pieces(edit self, entry: Str, serial: Serial) {
  @itemisings.get_or_insert(entry, Itemising()).reserve(serial)
}

// Returns none if the object already has an entry or a number, or if the numbers have run out.
pub fn Ledger.issue(edit self, issue: Issue) -> Serial? {
  claim (result is none) == ((old @identities).has(issue.object) or old @highest == max_serial)
  claim if result is none { identical(self, old self) }
  claim only_adds(old self, self)
  claim if result is some(serial) {
    serial > old @highest
      and not (old @issues).has(serial)
      and @identities.get(issue.object) == :temporary(serial)
  }

  if @identities.has(issue.object) or @highest == max_serial { return none }
  @highest += 1
  @issues[@highest] = issue
  @identities[issue.object] = :temporary(@highest)
  @highest
}

// Whether the number has been issued, and isn't retired.
pub fn Ledger.is_in_use(self, serial: Serial) -> Bool {
  @issues.get(serial) is some(issue) and @identities.get(issue.object) == :temporary(serial)
}

// A copy in which these objects' numbers are filed under the ids that they have now. It's for
// reading, and a Project has no way to save it.
pub fn Ledger.refiled(self, numbers: Map<Text, Serial>) -> Ledger {
  claim only_moves(self, result, numbers)
  claim every object, serial in numbers {
    if @may_take(object, serial, numbers) { result.identities.get(object) == :temporary(serial) }
  }

  var seen = copy self
  for object, serial in numbers {
    invariant only_moves(self, seen, numbers)
    invariant every done, given in numbers {
      if _rest.has(done) {
        @identities.has(done) or not seen.identities.has(done)
      } else if @may_take(done, given, numbers) {
        seen.identities.get(done) == :temporary(given)
      }
    }

    if seen.is_in_use(serial) and not @identities.has(object) { seen = moved(seen, serial, object) }
  }

  seen
}

fn moved(take ledger: Ledger, serial: Serial, object: Str) -> Ledger {
  proved require ledger.is_in_use(serial) and not ledger.identities.has(object)

  Ledger { identities: held, ruled_out, issues: issued, highest, itemisings } = take ledger
  var identities = held, issues = issued
  identities.swap_remove(issues[serial].object)
  identities[object] = :temporary(serial)
  issues[serial].object = object
  Ledger { identities, ruled_out, issues, highest, itemisings }
}

spec fn Ledger.may_take(self, object: Str, serial: Serial, numbers: Map<Text, Serial>) -> Bool {
  @is_in_use(serial)
    and not @identities.has(object)
    and every other, theirs in numbers { other == object or theirs != serial }
}

// Those numbers may pass to those objects, and no other decision changes.
pub spec fn only_moves(before: Ledger, after: Ledger, numbers: Map<Text, Serial>) -> Bool {
  gains_only_those = every object, identity in after.identities {
    before.identities.get(object) == identity
      or (identity is :temporary(serial)
        and numbers.get(object) == serial
        and not before.identities.has(object))
  }

  loses_only_those = every object, identity in before.identities {
    after.identities.get(object) == identity
      or any _, serial in numbers { identity == :temporary(serial) }
  }

  keeps_issues = every serial: Serial {
    after.is_in_use(serial) == before.is_in_use(serial)
      and after.issues.get(serial)?.date == before.issues.get(serial)?.date
  }

  gains_only_those and loses_only_those and keeps_issues and after.ruled_out == before.ruled_out
}

// Adds the decisions in a backup, apart from those that go against one here. A number that's
// already in this book keeps its own history, so an old backup can't bring it out of retirement.
// `set_aside` has the entries whose itemisings don't count with the backup's lists.
pub fn Ledger.merge(edit self, backup: Ledger, set_aside: [Text] = []) {
  claim @highest >= backup.highest
  claim every serial, _ in backup.issues { @issues.has(serial) }
  claim keeps_decisions(old self, self, backup)
  claim keeps_pieces(old self, self)
  claim every entry, theirs in backup.itemisings {
    @itemisings.get(entry) is some(it) and it.highest >= theirs.highest
  }

  claim adds_only_same_pieces(old self, self, backup)

  @reserve(backup.highest)
  @identities.retain((object, identity) => not backup.has_retired(object, identity))
  @merge_issues(backup)
  @merge_itemisings(backup)
  @merge_rulings(backup)
  @merge_confirmations(backup, set_aside)
}

// No decision is changed or taken back.
pub spec fn only_adds(before: Ledger, after: Ledger) -> Bool {
  keeps_identities = every object, identity in before.identities {
    after.identities.get(object) == identity
  }

  keeps_identities and every object, entries in before.ruled_out {
    every entry in entries { after.is_ruled_out(object, entry) }
  }
}

fn Ledger.merge_issues(edit self, backup: Ledger) {
  claim only_adds(old self, self)
  claim every serial, _ in backup.issues { @issues.has(serial) }
  claim every object, identity in @identities {
    identity is :temporary(_) or (old @identities).get(object) == identity
  }

  for serial, issue in backup.issues {
    invariant only_adds(old self, self) and never_reissues(old self, self)

    if @issues.has(serial) { continue }
    @highest = max(@highest, serial)
    @issues[serial] = issue
    is_in_use = backup.identities.get(issue.object) == :temporary(serial)
    if is_in_use and not @identities.has(issue.object) {
      @identities[issue.object] = :temporary(serial)
    }
  }
}

// The harm: a restore changes the pieces here, or itemises an entry that an object is all of.
spec fn keeps_pieces(before: Ledger, after: Ledger) -> Bool {
  every entry, now in after.itemisings {
    now.pieces == before.pieces_of(entry)
      or (before.pieces_of(entry).is_empty()
        and every _, identity in before.identities { identity != :entry(entry) })
  }
}

// The harm: a backup's confirmation passes to another piece that has the same number here.
spec fn adds_only_same_pieces(before: Ledger, after: Ledger, backup: Ledger) -> Bool {
  every object, identity in after.identities {
    if identity is :entry(id) and whole_of(id) != id and before.identities.get(object) != identity {
      after.pieces_of(whole_of(id)) == backup.pieces_of(whole_of(id))
    }
  }
}

fn Ledger.merge_itemisings(edit self, backup: Ledger) {
  claim keeps_pieces(old self, self)
  claim every entry, theirs in backup.itemisings {
    @itemisings.get(entry) is some(it) and it.highest >= theirs.highest
  }

  for entry, theirs in backup.itemisings {
    invariant keeps_pieces(old self, self) and none_reuses(old @itemisings, @itemisings)
    invariant every done, merged in backup.itemisings {
      _rest.has(done) or (@itemisings.get(done) is some(it) and it.highest >= merged.highest)
    }

    is_filled = @identities.any((_, identity) => identity == :entry(entry))
    @itemisings.get_or_insert(entry, Itemising()).merge(theirs, not is_filled)
  }
}

// False for a piece that has been removed.
pub fn Ledger.may_have(self, id: Str) -> Bool {
  (entry, some(serial)) = id.cut('#') else return true
  @pieces_of(entry).any(piece => piece.serial == serial.to_int())
}

// Whether the id is a listed entry's, or stands for the same piece in both.
fn Ledger.means_the_same(self, other: Ledger, id: Str) -> Bool {
  entry = whole_of(id)
  entry == id or (other.may_have(id) and @pieces_of(entry) == other.pieces_of(entry))
}

fn Ledger.merge_rulings(edit self, backup: Ledger) {
  claim only_adds(old self, self)

  for object, entries in backup.ruled_out {
    invariant only_adds(old self, self)

    for entry in entries {
      invariant only_adds(old self, self)

      if not @is_confirmed_within(object, entry) and @means_the_same(backup, entry) {
        @ruled_out.get_or_insert(object, Set()).add(entry)
      }
    }
  }
}

fn Ledger.merge_confirmations(edit self, backup: Ledger, set_aside: [Text]) {
  claim only_adds(old self, self) and adds_only_same_pieces(old self, self, backup)

  for object, identity in backup.identities {
    invariant adds_only_same_pieces(old self, self, backup)
    invariant only_adds(old self, self) and never_reissues(old self, self)

    :entry(entry) = identity else continue
    is_divided = not set_aside.has(entry)
      and not @pieces_of(entry).is_empty()
      and @pieces_of(entry) != backup.pieces_of(entry)
    if is_divided or not @means_the_same(backup, entry) { continue }
    is_taken = @identities.has(object) or @identities.any((_, other) => other == identity)
    if not is_taken and not @is_ruled_out(object, entry) { @confirm(object, entry) }
  }
}

fn Ledger.has_retired(self, object: Str, identity: Identity) -> Bool {
  identity is :temporary(serial)
    and @issues.get(serial)?.object == object
    and @identities.get(object) != identity
}

// How many of the other's decisions this one doesn't have.
pub fn Ledger.count_lacking(self, other: Ledger) -> Int {
  var count = other.itemisings.count(
    (entry, it) => not it.pieces.is_empty() and it.pieces != @pieces_of(entry)
  )
  for object, identity in other.identities {
    is_another = identity is :entry(id) and not @means_the_same(other, id)
    if is_another or @identities.get(object) != identity { count += 1 }
  }

  for object, entries in other.ruled_out {
    for entry in entries {
      is_here = @is_ruled_out(object, entry) and @means_the_same(other, entry)
      if other.may_have(entry) and not is_here { count += 1 }
    }
  }

  count
}

// The harm: a restore undoes the registrar's work. It may only retire a number that it has retired.
spec fn keeps_decisions(before: Ledger, after: Ledger, backup: Ledger) -> Bool {
  keeps_identities = every object, identity in before.identities {
    after.identities.get(object) == identity
      or (identity is :temporary(serial)
        and backup.issues.get(serial)?.object == object
        and backup.identities.get(object) != identity)
  }

  keeps_identities and every object, entries in before.ruled_out {
    every entry in entries { after.is_ruled_out(object, entry) }
  }
}
