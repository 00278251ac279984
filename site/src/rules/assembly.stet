// How a set gets its parts. Every step is taken from this file, in this order, and none splits a
// set or loses an entry:
//
//   1. A line's numbers, and the parts of one number, are a set.        register.read
//   2. A set gathers all that's listed under its number.                gathering.gather
//   3. It gathers under the numbers that renumberings gave it, too.     gathering.gather
//   4. It takes in the entries that were renumbered into it.            newcomers.gather
//   5. So does an itemised entry, whose pieces then take its place.     itemised.apply
//   6. It waits for each unread line that may list another part.        unread_lines.hold_sets
//
// The sets on either side of an unread line already wait after step 1, which knows the lines.
import ./gathering { only_joins }
import ./history { History, clashes_in }
import ./itemised
import ./itemising { Itemising }
import ./newcomers
import ./register { Entry, Register }
import ./renumbering { Change, Renumberings }
import ./sheet { Problem }
import ./survey { Lists }
import ./unread_lines

// Steps 1 and 2, which need only the register.
pub fn as_listed(text: Str) -> Register {
  claim register.accounts_for(result, text)
  claim register.has_no_repeats(result.entries)
  claim every entry in result.entries { 0 <= entry.set < result.sets.size }
  claim only_joins(register.read(text), result) and result.problems == register.read(text).problems

  var listed = register.read(text)
  _ = gathering.gather(edit listed, gathering.listed_numbers(listed))
  listed
}

// The `clashes` are the renumberings that gave one number to two entries.
pub data Assembly { listed: Register, renumberings: Renumberings, clashes: List<Problem> }

// Steps 1 to 4, which need none of the registrar's decisions.
pub fn renumbered(lists: Lists) -> Assembly {
  spec before = as_listed(lists.register)
  claim only_joins(before, result.listed) and register.has_no_repeats(result.listed.entries)
  claim result.listed.problems == before.problems

  var listed = as_listed(lists.register)
  renumberings = renumbering.read(lists.renumberings)
  clashes = follow(renumberings.changes, edit listed)
  Assembly { listed, renumberings, clashes }
}

// Returns the clashes.
fn follow(changes: [Change], edit listed: Register) -> List<Problem> {
  claim only_joins(old listed, listed)

  if changes.is_empty() { return [] }
  history = History(changes)
  history.follow_wholes(edit listed.entries)

  // A set that gains a number, or a part, may follow more changes, and so gain another.
  loop {
    moved = history.follow(edit listed.entries)
    has_gained = gathering.gain_set_numbers(edit listed.entries, moved, history)
    has_gathered = gathering.gather(edit listed, gathering.shared_numbers(listed.entries, history))
    if has_gained or has_gathered { continue }
    newcomers.gather(edit listed, newcomers.hosts_in(listed, history), history)
    return clashes_in(listed.entries, moved)
  }
}

// All six steps. The last comes once a set has all its numbers, since an unread line may name any.
// This also returns the entries that can be itemised, or have been.
pub fn finished(lists: Lists, itemisings: Map<Text, Itemising>) -> (Assembly, Map<Text, Entry>) {
  spec before = renumbered(lists)
  spec joined = with_itemised_newcomers(before, itemisings, result.1).listed
  claim only_joins(before.listed, joined)
    and itemised.stands_in(joined, itemisings, result.0.listed)

  var assembled = renumbered(lists)
  allowed = itemised.itemisable(assembled.listed.entries)
  assembled = with_itemised_newcomers(assembled, itemisings, allowed)
  itemised.apply(itemisings, allowed, edit assembled.listed)
  unread_lines.hold_sets(edit assembled.listed)
  (assembled, allowed)
}

fn with_itemised_newcomers(
  take assembled: Assembly,
  itemisings: Map<Text, Itemising>,
  allowed: Map<Text, Entry>,
) -> Assembly {
  claim only_joins(old assembled.listed, result.listed)
  claim result.listed.problems == old assembled.listed.problems

  hosts = itemised.hosts_in(assembled.listed.entries, itemisings, allowed)
  if not hosts.is_empty() {
    newcomers.gather(edit assembled.listed, hosts, History(assembled.renumberings.changes))
  }

  assembled
}
