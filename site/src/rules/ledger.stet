// The registrar's decisions, and the book of temporary numbers. Objects are named by their ids, and
// entries by their numbers' keys.
import json { Json }
import time

// Temporary numbers are T.1, T.2 and so on.
pub const max_serial = 999_999_999

pub type Serial = Int where 0 <= it <= max_serial

pub type Identity = entry(Text) | temporary(Serial)

// That an object has an entry, or a temporary number.
pub data Holding { object: Text, identity: Identity }

pub data Issue { object: Text, description: Text, date: time.Date }

// A temporary number is retired if it has been issued and no object has it.
pub type Ledger {
  // An object has one identity at most, so it can't fill two entries.
  pub readonly identities: Map<Text, Identity> = Map(),
  // The entries that each object is known not to be.
  pub readonly ruled_out: Map<Text, Set<Text>> = Map(),
  pub readonly issues: Map<Serial, Issue> = Map(),
  // No number up to this one is free, whether it was issued here or only seen in a list.
  pub readonly highest: Serial = 0,
}
  // No two objects are confirmed as the same entry.
  // allow(slow-guard): Each confirmation is made by hand, so there are a few thousand at most.
  claim every one, first in @identities {
    if first is :entry(_) {
      every other, second in @identities { first != second or one == other }
    }
  }
  // A temporary number is only ever held by the object that it was issued to.
  claim every object, identity in @identities {
    if identity is :temporary(serial) { @issues.get(serial)?.object == object }
  }
  claim every serial, _ in @issues { serial <= @highest }
  claim every method { never_reissues(old self, self) }

pub Ledger is Json

// No issue is forgotten or rewritten, and a retired number stays retired.
pub spec fn never_reissues(before: Ledger, after: Ledger) -> Bool {
  keeps_issues = every serial, issue in before.issues { after.issues.get(serial) == issue }
  revives_none = every object, identity in after.identities {
    if identity is :temporary(serial) and before.issues.has(serial) {
      before.identities.get(object) == identity
    }
  }

  keeps_issues and revives_none and after.highest >= before.highest
}

pub fn Ledger.new() -> Ledger { Ledger {} }

pub fn temporary_number(serial: Serial) -> Text { "T.{serial}" }

pub fn Ledger.is_ruled_out(self, object: Str, entry: Str) -> Bool {
  @ruled_out.get(object) is some(entries) and entries.has(entry)
}

pub fn Ledger.holdings(self) -> List<Holding> {
  @identities.map((object, identity) => Holding { object, identity })
}

// A holding that confirming would undo, and that the registrar hasn't agreed to. Another object's
// comes before this one's own.
pub fn in_the_way(holdings: [Holding], object: Str, entry: Str, agreed: [Holding]) -> Holding? {
  undone = holdings.filter(it => (it.object == object) != (it.identity == :entry(entry)))
  undone.filter(it => not agreed.has(it)).min_by(it => it.object == object)
}

// Any other object that had the entry loses it, and a temporary number that this one had is
// retired.
pub fn Ledger.confirm(edit self, object: Str, entry: Str) {
  claim @identities.get(object) == :entry(entry)
  claim every other, identity in old @identities {
    other == object or identity == :entry(entry) or @identities.get(other) == identity
  }

  @identities.retain((_, identity) => identity != :entry(entry))
  @identities[object] = :entry(entry)
  if edit @ruled_out.get(object) is some(entries) { entries.swap_remove(entry) }
}

pub fn Ledger.rule_out(edit self, object: Str, entry: Str) {
  claim @is_ruled_out(object, entry) and @identities.get(object) != :entry(entry)

  if @identities.get(object) == :entry(entry) { @identities.swap_remove(object) }
  @ruled_out.get_or_insert(object, Set()).add(entry)
}

pub fn Ledger.reconsider(edit self, object: Str, entry: Str) {
  claim not @is_ruled_out(object, entry)

  if edit @ruled_out.get(object) is some(entries) { entries.swap_remove(entry) }
}

// Takes back a confirmation, or retires a temporary number.
pub fn Ledger.reopen(edit self, object: Str) {
  claim not @identities.has(object)
  claim every other, identity in old @identities {
    other == object or @identities.get(other) == identity
  }

  @identities.swap_remove(object)
}

pub fn Ledger.reopen_all(edit self) {
  claim @identities.is_empty()

  @identities.clear()
  @ruled_out.clear()
}

// Notes that the numbers up to `serial` have been used elsewhere.
pub fn Ledger.reserve(edit self, serial: Serial) {
  claim @highest == max(old @highest, serial)

  @highest = max(@highest, serial)
}

// Returns none if the object already has an entry or a number, or if the numbers have run out.
pub fn Ledger.issue(edit self, issue: Issue) -> Serial? {
  claim (result is none) == ((old @identities).has(issue.object) or old @highest == max_serial)
  claim if result is none { identical(self, old self) }
  claim only_adds(old self, self)
  claim if result is some(serial) {
    serial > old @highest
      and not (old @issues).has(serial)
      and @identities.get(issue.object) == :temporary(serial)
  }

  if @identities.has(issue.object) or @highest == max_serial { return none }
  @highest += 1
  @issues[@highest] = issue
  @identities[issue.object] = :temporary(@highest)
  @highest
}

// Adds the decisions in a backup, apart from those that go against one here. A number that's
// already in this book keeps its own history, so an old backup can't bring it out of retirement.
pub fn Ledger.merge(edit self, backup: Ledger) {
  claim @highest >= backup.highest
  claim every serial, _ in backup.issues { @issues.has(serial) }
  claim keeps_decisions(old self, self, backup)

  @reserve(backup.highest)
  @identities.retain((object, identity) => not backup.has_retired(object, identity))
  @merge_issues(backup)
  @merge_rulings(backup)
  @merge_confirmations(backup)
}

// No decision is changed or taken back.
pub spec fn only_adds(before: Ledger, after: Ledger) -> Bool {
  keeps_identities = every object, identity in before.identities {
    after.identities.get(object) == identity
  }

  keeps_identities and every object, entries in before.ruled_out {
    every entry in entries { after.is_ruled_out(object, entry) }
  }
}

fn Ledger.merge_issues(edit self, backup: Ledger) {
  claim only_adds(old self, self)
  claim every serial, _ in backup.issues { @issues.has(serial) }

  for serial, issue in backup.issues {
    invariant only_adds(old self, self) and never_reissues(old self, self)

    if @issues.has(serial) { continue }
    @highest = max(@highest, serial)
    @issues[serial] = issue
    is_in_use = backup.identities.get(issue.object) == :temporary(serial)
    if is_in_use and not @identities.has(issue.object) {
      @identities[issue.object] = :temporary(serial)
    }
  }
}

fn Ledger.merge_rulings(edit self, backup: Ledger) {
  claim only_adds(old self, self)

  for object, entries in backup.ruled_out {
    invariant only_adds(old self, self)

    for entry in entries {
      invariant only_adds(old self, self)

      if @identities.get(object) != :entry(entry) {
        @ruled_out.get_or_insert(object, Set()).add(entry)
      }
    }
  }
}

fn Ledger.merge_confirmations(edit self, backup: Ledger) {
  claim only_adds(old self, self)

  for object, identity in backup.identities {
    invariant only_adds(old self, self) and never_reissues(old self, self)

    :entry(entry) = identity else continue
    is_taken = @identities.has(object) or @identities.any((_, other) => other == identity)
    if not is_taken and not @is_ruled_out(object, entry) { @confirm(object, entry) }
  }
}

fn Ledger.has_retired(self, object: Str, identity: Identity) -> Bool {
  identity is :temporary(serial)
    and @issues.get(serial)?.object == object
    and @identities.get(object) != identity
}

// How many of the other's decisions this one doesn't have.
pub fn Ledger.count_lacking(self, other: Ledger) -> Int {
  var count = other.identities.count((object, identity) => @identities.get(object) != identity)
  for object, entries in other.ruled_out {
    for entry in entries {
      if not @is_ruled_out(object, entry) { count += 1 }
    }
  }

  count
}

// The harm: a restore undoes the registrar's work. It may only retire a number that it has retired.
spec fn keeps_decisions(before: Ledger, after: Ledger, backup: Ledger) -> Bool {
  keeps_identities = every object, identity in before.identities {
    after.identities.get(object) == identity
      or (identity is :temporary(serial)
        and backup.issues.get(serial)?.object == object
        and backup.identities.get(object) != identity)
  }

  keeps_identities and every object, entries in before.ruled_out {
    every entry in entries { after.is_ruled_out(object, entry) }
  }
}
