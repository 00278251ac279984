// The ledger as it reads once numbers have followed their tags.
part of ledger

// A copy in which these objects' numbers are filed under the ids that they have now. It's for
// reading, and a Project has no way to save it.
pub fn Ledger.refiled(self, numbers: Map<Text, Serial>) -> Ledger {
  claim only_moves(self, result, numbers)
  claim every object, serial in numbers {
    if @may_take(object, serial, numbers) { result.identities.get(object) == :temporary(serial) }
  }

  var seen = copy self
  for object, serial in numbers {
    invariant only_moves(self, seen, numbers)
    invariant every done, given in numbers {
      if _rest.has(done) {
        @identities.has(done) or not seen.identities.has(done)
      } else if @may_take(done, given, numbers) {
        seen.identities.get(done) == :temporary(given)
      }
    }

    if seen.is_in_use(serial) and not @identities.has(object) { seen = moved(seen, serial, object) }
  }

  seen
}

fn moved(take ledger: Ledger, serial: Serial, object: Str) -> Ledger {
  proved require ledger.is_in_use(serial) and not ledger.identities.has(object)

  Ledger { identities: held, ruled_out, issues: issued, highest, itemisings } = take ledger
  var identities = held, issues = issued
  identities.swap_remove(issues[serial].object)
  identities[object] = :temporary(serial)
  issues[serial].object = object
  Ledger { identities, ruled_out, issues, highest, itemisings }
}

spec fn Ledger.may_take(self, object: Str, serial: Serial, numbers: Map<Text, Serial>) -> Bool {
  @is_in_use(serial)
    and not @identities.has(object)
    and every other, theirs in numbers { other == object or theirs != serial }
}

// Those numbers may pass to those objects, and no other decision changes.
pub spec fn only_moves(before: Ledger, after: Ledger, numbers: Map<Text, Serial>) -> Bool {
  gains_only_those = every object, identity in after.identities {
    before.identities.get(object) == identity
      or (identity is :temporary(serial)
        and numbers.get(object) == serial
        and not before.identities.has(object))
  }

  loses_only_those = every object, identity in before.identities {
    after.identities.get(object) == identity
      or any _, serial in numbers { identity == :temporary(serial) }
  }

  keeps_issues = every serial: Serial {
    after.is_in_use(serial) == before.is_in_use(serial)
      and after.issues.get(serial)?.date == before.issues.get(serial)?.date
  }

  gains_only_those and loses_only_those and keeps_issues and after.ruled_out == before.ruled_out
}
