// The registrar's decisions, and the book of temporary numbers. Objects are named by their ids, and
// entries by their numbers' keys, or by `piece_id` if they were itemised.
//
// This file has the type and the rules that it always keeps. Each of its jobs is a part, in
// ledger/, and no other code can write its fields.
import json { Json }
import time
import ./itemising { Itemising, Piece, Revision, has_serial, none_reuses, piece_id, whole_of }

part ledger/decisions, ledger/book, ledger/pieces, ledger/refiling, ledger/merging, ledger/comparing

pub const max_serial = 999_999_999

// The 7 of the temporary number T.7, or of the piece 212.7.
pub type Serial = Int where 0 <= it <= max_serial

pub type Identity = entry(Text) | temporary(Serial)

// That an object has an entry, or a temporary number.
pub data Holding { object: Text, identity: Identity }

pub data Issue { object: Text, description: Text, date: time.Date }

// A temporary number is retired if it has been issued and no object has it.
pub type Ledger {
  // An object has one identity at most, so it can't fill two entries.
  pub readonly identities: Map<Text, Identity> = Map(),
  // The entries that each object is known not to be.
  pub readonly ruled_out: Map<Text, Set<Text>> = Map(),
  pub readonly issues: Map<Serial, Issue> = Map(),
  // No number up to this one is free, whether it was issued here or only seen in a list.
  pub readonly highest: Serial = 0,
  pub readonly itemisings: Map<Text, Itemising> = Map(),
}
  // No two objects are confirmed as the same entry.
  // allow(slow-guard): Each confirmation is made by hand, so there are a few thousand at most.
  claim every one, first in @identities {
    if first is :entry(_) {
      every other, second in @identities { first != second or one == other }
    }
  }
  // A temporary number is only ever held by the object that it was issued to.
  claim every object, identity in @identities {
    if identity is :temporary(serial) { @issues.get(serial)?.object == object }
  }
  claim every serial, _ in @issues { serial <= @highest }
  claim every method { never_reissues(old self, self) }
  claim every method { none_reuses(old @itemisings, @itemisings) }

pub Ledger is Json

pub fn Ledger.new() -> Ledger { Ledger {} }

// No issue is forgotten or rewritten, and a retired number stays retired.
pub spec fn never_reissues(before: Ledger, after: Ledger) -> Bool {
  keeps_issues = every serial, issue in before.issues { after.issues.get(serial) == issue }
  revives_none = every object, identity in after.identities {
    if identity is :temporary(serial) and before.issues.has(serial) {
      before.identities.get(object) == identity
    }
  }

  keeps_issues and revives_none and after.highest >= before.highest
}

// No decision is changed or taken back.
pub spec fn only_adds(before: Ledger, after: Ledger) -> Bool {
  keeps_identities = every object, identity in before.identities {
    after.identities.get(object) == identity
  }

  keeps_identities and every object, entries in before.ruled_out {
    every entry in entries { after.is_ruled_out(object, entry) }
  }
}
