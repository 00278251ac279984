// Gathers all that's listed under a set's number into that set, wherever it is in the register.
import ./history { History, Moved }
import ./number { Number }
import ./register { Entry, Register, SetHeading }

// A set may have no part that's listed under a number which a renumbering gave it. So `part` is
// one of its entries, and `others` are the numbers that this one was before and after.
pub data SetNumber { number: Number, part: Int? = none, others: List<Number> = [] }

// The sets' numbers as the register itself gives them.
pub fn listed_numbers(listed: Register) -> List<SetNumber> {
  numbers = listed.heads + listed.entries.flat_map(it => it.wholes)
  Map.of(numbers, it => (it.key, SetNumber { number: it })).values()
}

// The numbers that several parts of one set have been under. That leaves out one that went on to
// another number without them, as 213 does when 212-213 → 213-214 hands it from set to set.
pub fn shared_numbers(entries: [Entry], history: History) -> List<SetNumber> {
  var found = List<SetNumber>(), counts = Map<(Int, Text), Int>()
  for position, entry in entries {
    for whole in entry.wholes {
      if history.later_numbers(whole).last() is some(end)
          and not entry.current_number().extends(end) {
        continue
      }

      edit count = counts.get_or_insert((entry.set, whole.key), 0)
      count += 1
      if count != 2 { continue }
      found.push(SetNumber { number: whole, part: position, others: history.other_numbers(whole) })
    }
  }

  found
}

// After 301-303 → C.31.1-3, the set has the number C.31, and any other that C.31 has had. Returns
// whether any set gained one.
pub fn gain_set_numbers(edit entries: List<Entry>, moved: [Moved], history: History) -> Bool {
  claim register.are_same_parts(old entries, entries)

  var has_gained = false
  for _, parts in moved.group_by(it => (it.set, it.line)) {
    for whole in number.sets_among(parts.map(it => it.number)) {
      others = history.other_numbers(whole)
      for part in parts {
        if part.number.extends(whole) and entries[part.entry].gain_whole(whole, others) {
          has_gained = true
        }
      }
    }
  }

  has_gained
}

// Returns whether any entry changed its set, or gained a number.
pub fn gather(edit listed: Register, numbers: [SetNumber]) -> Bool {
  claim only_joins(old listed, listed)
  claim every each in numbers { is_gathered(listed.entries, each.number) }

  under = positions_under(listed.entries)
  var has_changed = false
  for at, each in numbers {
    invariant only_joins(old listed, listed)
    invariant every done in 0..at { is_gathered(listed.entries, numbers[done].number) }

    if each.number.is_bare_year() { continue }
    parts = under.get(each.number.key) else continue
    if join(edit listed, parts, each) { has_changed = true }
    if give_number(edit listed.entries, parts, each) { has_changed = true }
  }

  name_by_titles(edit listed)
  has_changed
}

// The harm: a set is complete without something that's listed under its number.
spec fn is_gathered(entries: [Entry], whole: Number) -> Bool {
  whole.is_bare_year() or every one in entries {
    every other in entries {
      if is_under(one.number, whole.key) and is_under(other.number, whole.key) {
        one.set == other.set
      }
    }
  }
}

spec fn is_under(part: Number, key: Str) -> Bool {
  any start in part.starts() { start.key == key }
}

// No entry is lost, no set is split, and no unread line is forgotten.
pub spec fn only_joins(before: Register, after: Register) -> Bool {
  before.sets.size == after.sets.size
    and before.entries.size == after.entries.size
    and register.keeps(before.entries, after.entries)
    and every i, entry in before.entries {
      after.entries[i].number == entry.number
        and if before.sets.get(entry.set) is some(heading) {
          after.sets.get(after.entries[i].set) is some(now) and stays_held(heading, now)
        }
    }
}

spec fn stays_held(before: SetHeading, after: SetHeading) -> Bool {
  before.unread_lines.is_empty() or not after.unread_lines.is_empty()
}

pub spec fn all_stay_held(before: [SetHeading], after: [SetHeading]) -> Bool {
  before.size == after.size and every set, heading in before { stays_held(heading, after[set]) }
}

// For each number's key, the entries whose number is that one, or goes on from it.
pub fn positions_under(entries: [Entry]) -> Map<Text, List<Int>> {
  claim every position, entry in entries {
    every start in entry.number.starts() {
      result.get(start.key) is some(positions) and positions.has(position)
    }
  }

  var under = Map<Text, List<Int>>()
  for position, entry in entries {
    for start in entry.number.starts() { under.get_or_insert(start.key, []).push(position) }
  }

  under
}

// Makes one set of the number's own and those that these parts are in. Returns whether there were
// several.
fn join(edit listed: Register, parts: [Int], whole: SetNumber) -> Bool {
  claim only_joins(old listed, listed)
  claim every one in parts {
    every other in parts {
      listed.entries.get(one)?.set == listed.entries.get(other)?.set
    }
  }

  var sets = Set.of(parts.map(part => listed.entries[part].set))
  if whole.part is some(part) { sets.add(listed.entries[part].set) }
  if sets.size < 2 { return false }
  into = join_headings(edit listed.sets, (copy sets).into_list())
  for edit entry in listed.entries {
    if sets.has(entry.set) { entry.set = into }
  }

  prove every part in parts { listed.entries.get(part)?.set == into }

  // A range such as 301-303 keeps its own number when it gains 302.1-2.
  if listed.entries.count(entry => entry.set == into) == parts.size {
    listed.sets[into].number = whole.number.text
  }

  true
}

// Makes one set of those that these parts are in, and gives them its number. It keeps the name and
// the number that the first part's set is shown with.
pub fn take_in(edit listed: Register, parts: [Int], whole: Number, others: [Number]) {
  claim only_joins(old listed, listed)

  host = copy listed.sets[listed.entries[parts[0]].set]
  _ = join(edit listed, parts, SetNumber { number: whole })
  edit heading = listed.sets[listed.entries[parts[0]].set]
  (heading.name, heading.number) = (host.name, host.number)
  for part in parts {
    edit entry = listed.entries[part]
    if entry.own_numbers().any(it => it.extends(whole)) { _ = entry.gain_whole(whole, others) }
  }
}

// Returns the first of the sets, whose heading now stands for them all.
fn join_headings(edit headings: List<SetHeading>, sets: [Int]) -> Int {
  claim sets.has(result) and 0 <= result < headings.size and all_stay_held(old headings, headings)
  claim every set in sets {
    (old headings).get(set) is some(it) and stays_held(it, headings[result])
  }

  into = sets.min() else panic("there are several sets")
  for set in sets { headings[into].absorb(copy headings[set]) }

  into
}

// Returns whether any of the parts lacked it.
fn give_number(edit entries: List<Entry>, parts: [Int], whole: SetNumber) -> Bool {
  claim register.are_same_parts(old entries, entries)

  var has_gained = false
  for part in parts {
    edit entry = entries[part]
    if entry.number.extends(whole.number) and entry.gain_whole(whole.number, whole.others) {
      has_gained = true
    }
  }

  has_gained
}

// A title names a set if it's the title of every part, and not just of some.
fn name_by_titles(edit listed: Register) {
  claim identical(listed.entries, old listed.entries)
    and all_stay_held(old listed.sets, listed.sets)

  titles = Map.of(listed.titles.reversed(), title => (title.number.key, title))
  if titles.is_empty() { return }
  numbers = listed.entries.map(entry => (entry.set, [entry.number] + entry.wholes))
  for set, parts in numbers.group_by(it => it.0) {
    shared = parts[0].1.filter(whole => parts.all(part => part.1.any(it => it.key == whole.key)))
    named = shared.filter_map(it => copy titles.get(it.key))
    title = named.min_by(it => it.number.segments.size) else continue
    listed.sets[set].name = title.name
  }
}
