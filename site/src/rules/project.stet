// One museum's lists, and all that has been decided about them. This is what the page saves.
import json { Json }
import ./assembly
import ./evidence
import ./inventory { Object }
import ./itemised
import ./itemising { Revision, none_reuses }
import ./ledger { Holding, Issue, Ledger, Revised, Serial, in_the_way, never_reissues, only_adds }
import ./line_order
import ./object_id { wording_in }
import ./survey { Lists, Survey, ascends }
import ./tagging
import ./used_numbers

part earlier_work

pub type Project {
  pub readonly lists: Lists,
  pub readonly ledger: Ledger,
  // The ids of the inventory's twins. Earlier work has none, and earlier_work.stet guesses them.
  line_order: List<Text>? = none,
}
  claim every method { never_reissues((old self).ledger, @ledger) }
  claim every method {
    none_reuses((old self).ledger.itemisings, @ledger.itemisings)
  }

pub Project is Json { is_saved = true }

pub fn Project.new() -> Project {
  Project { lists: Lists {}, ledger: Ledger(), line_order: [] }
}

pub fn Project.order(self) -> List<Text> { @line_order else guessed_order(@lists, @ledger) }

fn Project.order_for(self, pasted: Str) -> List<Text> {
  if pasted == @lists.inventory { return @order() }
  (before, after) = (inventory.read(@lists.inventory), inventory.read(pasted))
  line_order.after_saving(@order(), before.objects, after.objects, @ledger)
}

// A number that has once been in a list stays used, even if its line is deleted later.
pub fn Project.set_lists(edit self, lists: Lists) {
  claim @lists == lists and @ledger.highest >= used_numbers.highest_in(lists)
  claim used_numbers.has_none_above(lists, @ledger.highest)

  @line_order = @order_for(lists.inventory)
  @lists = lists
  @ledger.reserve(used_numbers.highest_in(lists))
}

// If that would undo something that the registrar hasn't `agreed` to, this returns it instead.
pub fn Project.record_confirmation(
  edit self,
  object: Str,
  entry: Str,
  agreed: [Holding],
) -> Holding? {
  claim match result {
    none => @ledger.identities.get(object) == :entry(entry)
    some(held) => identical(self, old self)
      and @ledger.identities.get(held.object) == held.identity
      and (held.object == object) != (held.identity == :entry(entry))
      and not agreed.has(held)
  }

  // The harm: a confirmation is replaced without her being asked.
  claim every other, identity in (old @ledger).identities {
    @ledger.identities.get(other) == identity or agreed.has(Holding { object: other, identity })
  }

  if in_the_way(@ledger.holdings(), object, entry, agreed) is some(held) { return held }
  @ledger.confirm(object, entry)
  none
}

// What every Confirm in Identify does. If the object has its number by a tag, the ledger has that
// under another id, so recording the confirmation wouldn't retire it.
pub fn Project.confirm(edit self, object: Str, entry: Str, agreed: [Holding]) -> Holding? {
  claim if result is none {
    @ledger.identities.get(object) == :entry(entry)
  } else {
    identical(self, old self)
  }

  claim every other, identity in (old @ledger).identities {
    @ledger.identities.get(other) == identity
      or agreed.has(Holding { object: other, identity })
      or (identity is :temporary(_) and any each in agreed { each.identity == identity })
  }

  if @record_confirmation(object, entry, agreed) is some(held) { return held }
  for each in agreed {
    if each.identity is :temporary(serial) { @ledger.retire(serial) }
  }

  none
}

// Confirms each of these, apart from any that would undo something that she hasn't `agreed` to.
pub fn Project.confirm_all(edit self, chosen: [Holding], agreed: [Holding]) {
  // The harms: something is confirmed that she didn't choose, or replaced without her being asked.
  claim every object, identity in @ledger.identities {
    (old @ledger).identities.get(object) == identity or chosen.has(Holding { object, identity })
  }

  claim every object, identity in (old @ledger).identities {
    @ledger.identities.get(object) == identity or agreed.has(Holding { object, identity })
  }

  for each in chosen {
    if each.identity is :entry(entry) { _ = @record_confirmation(each.object, entry, agreed) }
  }
}

pub fn Project.itemise(edit self, revision: Revision, agreed: [Holding]) -> Revised {
  @ledger.itemise(revision, agreed)
}

// A confirmation isn't one of these, so that the page can claim where it comes from.
pub type Decision =
  | rule_out(object: Text, entry: Text)
  | reconsider(object: Text, entry: Text)
  | reopen(held: Holding)
  | retire(Serial)
  | reopen_all

pub fn Project.decide(edit self, decision: Decision) {
  claim every other, identity in (old @ledger).identities {
    @ledger.identities.get(other) == identity
      or decision == :reopen(Holding { object: other, identity })
      or (decision is :retire(serial) and identity == :temporary(serial))
      or decision == :reopen_all
  }

  // The tab that decided may not have heard of a confirmation yet.
  match decision {
    :rule_out(object, entry) => if not @ledger.is_confirmed_within(object, entry) {
      @ledger.rule_out(object, entry)
    }
    :reconsider(object, entry) => @ledger.reconsider(object, entry)
    :reopen(held) => if @ledger.identities.get(held.object) == held.identity {
      @ledger.reopen(held.object)
    }
    :retire(serial) => @ledger.retire(serial)
    :reopen_all => @ledger.reopen_all()
  }
}

// The numbers above `floor`, up to and including `last`.
pub data Reserved { floor: Serial, last: Serial }

// Returns the numbers that were issued. It stops when the reserved ones run out.
pub fn Project.issue(edit self, issues: [Issue], reserved: Reserved) -> List<Serial> {
  spec used = max(old @ledger.highest, used_numbers.highest_in(old @lists))
  claim every serial in result { serial > used and not (old @ledger.issues).has(serial) }
  claim every serial in result { used_numbers.has_none_above(old @lists, serial - 1) }
  claim every serial, _ in @ledger.issues { (old @ledger.issues).has(serial) or result.has(serial) }
  claim every serial in result { reserved.floor < serial <= reserved.last }
  claim ascends(result)
  claim only_adds(old @ledger, @ledger)

  @ledger.reserve(max(reserved.floor, used_numbers.highest_in(@lists)))
  var serials = List<Serial>()
  for issue in issues {
    invariant ascends(serials) and every serial in serials { serial <= @ledger.highest }

    if @ledger.highest >= reserved.last { break }
    serials.push(@ledger.issue(issue) else continue)
  }

  serials
}

// The browser may know of used numbers that this book has lost, and a backup has to carry those.
pub fn Project.backup(self, used: Serial, used_by_pieces: Map<Text, Serial>) -> Project {
  claim result.ledger.highest >= used and never_reissues(@ledger, result.ledger)

  var copied = copy self
  copied.ledger.reserve(used)
  for entry, serial in used_by_pieces { copied.ledger.reserve_pieces(entry, serial) }

  copied
}

// Takes a backup's lists, and adds its decisions to these.
pub fn Project.restore(edit self, backup: Project) {
  allowed = itemised.itemisable(assembly.renumbered(backup.lists).listed.entries)
  @keep_guessed_order()
  @ledger.merge(backup.ledger, itemised.set_aside(@ledger.itemisings, allowed))
  @set_lists(backup.lists)
  @line_order = line_order.after_restoring(@order(), backup.order(), @ledger, backup.ledger)
}
