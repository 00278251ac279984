// The page's state, which is saved in the browser. Other files change it only through this one.
import json { Json }
import locale
import storage
import time
import ./example
import ./rules/inventory { Object }
import ./rules/itemised
import ./rules/itemising { Revision }
import ./rules/ledger { Holding, Issue, Revised, Serial, in_the_way, max_serial }
import ./rules/outcome { Outcome }
import ./rules/placing { Placement, Snapshot }
import ./rules/project { Decision, Project, Reserved }
import ./rules/proposals
import ./rules/register { Entry }
import ./rules/survey { Lists, Survey }
import ./rules/tagging { Tags }
import ./rules/used_numbers
import ./rules/t_number { temporary_number }

// The example has a ledger of its own, so that playing with it uses up no real numbers.
data Saved is Json { own: Project, example: Project, shows_example: Bool }

const first_visit = Saved { own: Project(), example: example.project(), shows_example: true }

live store = storage.slot("museum", first_visit, area: :unsent)

// A second record of how far the numbers have got. It's tiny, so it can still be saved when the
// store can't, and it survives if the store is damaged.
data Counters is Json {
  own: Serial = 0,
  example: Serial = 0,
  // For each entry of her own that has been itemised.
  pieces: Map<Text, Serial> = Map(),
}

live counters = storage.slot("highest-numbers", Counters {}, area: :unsent)

pub live is_unreadable = @store.is_unreadable
pub live shows_example = @store.value.shows_example
live project = if @shows_example { @store.value.example } else { @store.value.own }
pub live lists = @project.lists
pub live ledger_as_saved = @project.ledger
live itemisings = @ledger_as_saved.itemisings
live as_pasted = Survey(@lists, @itemisings)
live order = @project.order()
pub live survey = @as_pasted.in_order(@order)
pub live tags = Tags(@survey, @ledger_as_saved)

// The ledger as the screens read it, in which a number is with the object that bears its tag.
pub live ledger_after_tags = @ledger_as_saved.refiled(@tags.followed)
pub live outcome = Outcome(@survey, @ledger_after_tags)
pub live proposed = proposals.propose_all(@survey, @ledger_after_tags, @outcome)
pub live waiting = @outcome.standings.count(it => it.is_open())
pub live has_pieces = @survey.entries.any(it => it.is_itemised())
pub live has_both_lists = not @survey.entries.is_empty() and not @survey.objects.is_empty()

fn change<R: Owned>(make_change: pure fn(edit Project) -> R) -> R {
  is_example = @shows_example
  @store.change(saved => {
    edit changed = if is_example { saved.example } else { saved.own }
    changed.keep_guessed_order()
    make_change(edit changed)
  })
}

// If that would undo something that she hasn't `agreed` to, this returns it instead. The project
// looks again as it saves, since this tab may not have heard of another's decision yet.
pub fn confirm(object: Str, entry: Str, agreed: [Holding]) -> Holding? {
  holdings = @ledger_after_tags.holdings() + @outcome.automatic_holdings(@survey)
  if in_the_way(holdings, object, entry, agreed) is some(held) { return held }
  change(it => it.confirm(object, entry, agreed))
}

pub fn snapshot() -> Snapshot {
  Snapshot { survey: @survey, ledger: @ledger_after_tags, outcome: @outcome }
}

pub fn still_allowed(chosen: [Placement]) -> List<Placement> {
  now = snapshot()
  chosen.filter(it => now.allows(it))
}

// Confirms the choices in one save, and returns those that had to be left out.
pub fn place(chosen: [Placement], agreed: [Holding]) -> List<Placement> {
  allowed = still_allowed(chosen).map(it => it.holding())
  change(it => it.confirm_all(allowed, agreed))
  confirmed = @ledger_after_tags.holdings().filter(it => allowed.has(it))
  chosen.filter(it => not confirmed.has(it.holding()))
}

// Reads what other tabs have saved, which this one may not have heard of. Returns false if one has
// gone to or from the example.
pub fn catch_up(was_example: Bool) -> Bool {
  @store.read_again()
  @shows_example == was_example
}

// Whether it's a piece that has been removed, or an entry that has been itemised.
pub fn was_revised_away(entry: Entry) -> Bool {
  if entry.is_itemised() { return not @ledger_after_tags.may_have(entry.id()) }
  @survey.itemisable.has(entry.id()) and not @ledger_after_tags.pieces_of(entry.id()).is_empty()
}

live counted_pieces = if @shows_example { Map<Text, Serial>() } else { @counters.value.pieces }

pub fn highest_serial(whole: Entry) -> Serial {
  known = itemised.highest_serial(whole, @lists.renumberings, @itemisings)
  max(known, @counted_pieces.get(whole.number.key) else 0)
}

fn count_pieces() {
  if @shows_example { return }
  used = @itemisings.map((entry, it) => (copy entry, it.highest))
  @counters.change(
    it => for (entry, serial) in used {
      it.pieces[entry] = max(it.pieces.get(entry) else 0, serial)
    }
  )
}

// The lists may have changed since the pieces were numbered. An itemising can always be undone.
pub fn itemise(revision: Revision, agreed: [Holding]) -> Revised {
  if not revision.to.is_empty() {
    used = highest_serial(@survey.itemisable.get(revision.entry) else return :overtaken)
    if not revision.adds_only_above(used) { return :overtaken }
  }

  revised = change(it => it.itemise(revision, agreed))
  count_pieces()
  revised
}

pub fn decide(decision: Decision) { change(it => it.decide(decision)) }

// An earlier version of the page may have saved the lists without noticing one of their numbers.
live highest_listed = used_numbers.highest_in(@lists)
live counted = if @shows_example { @counters.value.example } else { @counters.value.own }
live highest = max(@highest_listed, max(@ledger_after_tags.highest, @counted))

pub live next_number = Serial.of(@highest + 1).map(serial => temporary_number(serial))

// Counts the next numbers above `used` as taken, or returns none if the browser wouldn't save that.
// They follow the newest saved count, which this tab may not have heard of yet.
fn reserve(count: Size, used: Serial) -> Reserved? {
  is_example = @shows_example
  reserved = @counters.change(it => {
    edit counter = if is_example { it.example } else { it.own }
    floor = max(counter, used)
    counter = min(floor + count, max_serial)
    Reserved { floor, last: counter }
  })

  if @counters.has_failed { none } else { reserved }
}

// The numbers are saved as used before anyone sees them. If they can't be, none is issued, since a
// reload would hand them out again.
pub fn issue_numbers(objects: [Object]) -> List<Serial> {
  reserved = reserve(objects.size, @highest) else return []
  date = locale.local_date(Clock.now()) else time.date(Clock.now())
  issues = objects.map(it => Issue { object: it.id, description: it.description, date })
  change(it => it.issue(issues, reserved))
}

// Returns false if they weren't saved. The example's never are, since real objects there would get
// numbers that her own series issues again.
pub fn set_lists(lists: Lists) -> Bool {
  if @shows_example { return false }
  count_up_to(@highest)
  change(it => it.set_lists(lists))
  count_up_to(@ledger_after_tags.highest)
  not @store.has_failed
}

fn count_up_to(used: Serial) { _ = reserve(0, used) }

pub fn show_example(is_shown: Bool) { @store.change(saved => saved.shows_example = is_shown) }

pub fn backup() -> Project { @project.backup(@highest, @counted_pieces) }

pub fn restore(restored: Project) {
  count_up_to(@highest)
  change(it => it.restore(restored))
  count_up_to(@ledger_after_tags.highest)
  count_pieces()
}

// Even here, the numbers that were issued stay used.
pub fn reset_example() {
  @store.change(saved => {
    saved.example.decide(:reopen_all)
    saved.example.set_lists(example.lists)
  })
}
