// Adding a backup's decisions to these.
part of ledger

// Adds the decisions in a backup, apart from those that go against one here. A number that's
// already in this book keeps its own history, so an old backup can't bring it out of retirement.
// `set_aside` has the entries whose itemisings don't count with the backup's lists.
pub fn Ledger.merge(edit self, backup: Ledger, set_aside: [Text] = []) {
  claim @highest >= backup.highest
  claim every serial, _ in backup.issues { @issues.has(serial) }
  claim keeps_decisions(old self, self, backup)
  claim keeps_pieces(old self, self)
  claim every entry, theirs in backup.itemisings {
    @itemisings.get(entry) is some(it) and it.highest >= theirs.highest
  }

  claim adds_only_same_pieces(old self, self, backup)

  @reserve(backup.highest)
  @identities.retain((object, identity) => not backup.has_retired(object, identity))
  @merge_issues(backup)
  @merge_itemisings(backup)
  @merge_rulings(backup)
  @merge_confirmations(backup, set_aside)
}

fn Ledger.has_retired(self, object: Str, identity: Identity) -> Bool {
  identity is :temporary(serial)
    and @issues.get(serial)?.object == object
    and @identities.get(object) != identity
}

fn Ledger.merge_issues(edit self, backup: Ledger) {
  claim only_adds(old self, self)
  claim every serial, _ in backup.issues { @issues.has(serial) }
  claim every object, identity in @identities {
    identity is :temporary(_) or (old @identities).get(object) == identity
  }

  for serial, issue in backup.issues {
    invariant only_adds(old self, self) and never_reissues(old self, self)

    if @issues.has(serial) { continue }
    @highest = max(@highest, serial)
    @issues[serial] = issue
    is_in_use = backup.identities.get(issue.object) == :temporary(serial)
    if is_in_use and not @identities.has(issue.object) {
      @identities[issue.object] = :temporary(serial)
    }
  }
}

fn Ledger.merge_itemisings(edit self, backup: Ledger) {
  claim keeps_pieces(old self, self)
  claim every entry, theirs in backup.itemisings {
    @itemisings.get(entry) is some(it) and it.highest >= theirs.highest
  }

  for entry, theirs in backup.itemisings {
    invariant keeps_pieces(old self, self) and none_reuses(old @itemisings, @itemisings)
    invariant every done, merged in backup.itemisings {
      _rest.has(done) or (@itemisings.get(done) is some(it) and it.highest >= merged.highest)
    }

    is_filled = @identities.any((_, identity) => identity == :entry(entry))
    @itemisings.get_or_insert(entry, Itemising()).merge(theirs, not is_filled)
  }
}

fn Ledger.merge_rulings(edit self, backup: Ledger) {
  claim only_adds(old self, self)

  for object, entries in backup.ruled_out {
    invariant only_adds(old self, self)

    for entry in entries {
      invariant only_adds(old self, self)

      if not @is_confirmed_within(object, entry) and @means_the_same(backup, entry) {
        @ruled_out.get_or_insert(object, Set()).add(entry)
      }
    }
  }
}

fn Ledger.merge_confirmations(edit self, backup: Ledger, set_aside: [Text]) {
  claim only_adds(old self, self) and adds_only_same_pieces(old self, self, backup)

  for object, identity in backup.identities {
    invariant adds_only_same_pieces(old self, self, backup)
    invariant only_adds(old self, self) and never_reissues(old self, self)

    :entry(entry) = identity else continue
    is_divided = not set_aside.has(entry)
      and not @pieces_of(entry).is_empty()
      and @pieces_of(entry) != backup.pieces_of(entry)
    if is_divided or not @means_the_same(backup, entry) { continue }
    is_taken = @identities.has(object) or @identities.any((_, other) => other == identity)
    if not is_taken and not @is_ruled_out(object, entry) { @confirm(object, entry) }
  }
}

// The harm: a restore undoes the registrar's work. It may only retire a number that it has retired.
spec fn keeps_decisions(before: Ledger, after: Ledger, backup: Ledger) -> Bool {
  keeps_identities = every object, identity in before.identities {
    after.identities.get(object) == identity
      or (identity is :temporary(serial)
        and backup.issues.get(serial)?.object == object
        and backup.identities.get(object) != identity)
  }

  keeps_identities and every object, entries in before.ruled_out {
    every entry in entries { after.is_ruled_out(object, entry) }
  }
}

// The harm: a restore changes the pieces here, or itemises an entry that an object is all of.
spec fn keeps_pieces(before: Ledger, after: Ledger) -> Bool {
  every entry, now in after.itemisings {
    now.pieces == before.pieces_of(entry)
      or (before.pieces_of(entry).is_empty()
        and every _, identity in before.identities { identity != :entry(entry) })
  }
}

// The harm: a backup's confirmation passes to another piece that has the same number here.
spec fn adds_only_same_pieces(before: Ledger, after: Ledger, backup: Ledger) -> Bool {
  every object, identity in after.identities {
    if identity is :entry(id) and whole_of(id) != id and before.identities.get(object) != identity {
      after.pieces_of(whole_of(id)) == backup.pieces_of(whole_of(id))
    }
  }
}
