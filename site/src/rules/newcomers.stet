// Gathers into a set the entries that a renumbering has made more parts of it.
import ./gathering
import ./history { History }
import ./number { Number }
import ./register { Entry, Register }

// A number that a set has or has had, and the positions of its parts that have been under it.
pub data Host { number: Number, parts: List<Int> }

pub fn gather(edit listed: Register, hosts: [Host], history: History) {
  claim gathering.only_joins(old listed, listed)
  claim listed.problems == old listed.problems

  var now_under = Map<Text, List<Int>>()
  for position, entry in listed.entries {
    if entry.later.is_empty() { continue }
    for head in entry.current_number().heads() {
      now_under.get_or_insert(head.key, []).push(position)
    }
  }

  for host in hosts {
    invariant gathering.only_joins(old listed, listed)

    arrivals = now_under.get(host.number.key) else continue
    newcomers = newcomers_among(arrivals, host, listed.entries)
    if newcomers.is_empty() or history.hands_on(host.number) { continue }
    others = history.other_numbers(host.number)
    gathering.take_in(edit listed, host.parts + newcomers, host.number, others)
  }
}

// One that has the very number of a part is a clash, which is reported, and not one more part.
fn newcomers_among(arrivals: [Int], host: Host, entries: [Entry]) -> List<Int> {
  outside = arrivals.filter(it => entries[it].set != entries[host.parts[0]].set)
  if outside.is_empty() { return [] }
  taken = Set.of(host.parts.map(it => entries[it].current_number().key[..]))
  outside.filter(it => not taken.has(entries[it].current_number().key))
}

// The numbers under which a set's own parts stand side by side. A set that has become 1923.7.1a-b
// has 1923.7.1, and only shares 1923.7.
pub fn hosts_in(listed: Register, history: History) -> List<Host> {
  titles = Set.of(listed.heads.map(it => it.key[..]))
  var found = Map<(Int, Text), Branches>()
  for position, entry in listed.entries {
    // Of several numbers that it has had under one head, the last stays.
    for own in entry.aliases + [entry.number] + entry.later.map(it => it.number) {
      for head in own.heads() + [own] {
        edit branches = found.get_or_insert((entry.set, head.key), Branches { head })
        branches.endings[position] = own.segment_after(head)
      }
    }

    // A letter or a title shows a number to be a set's, even if it has only one part.
    for whole in entry.wholes {
      is_lettered = number.is_part_letter(entry.number.segment_after(whole))
      if not entry.number.extends(whole) or not (is_lettered or titles.has(whole.key)) { continue }
      for head in [whole] + history.later_numbers(whole) {
        if edit found.get((entry.set, head.key)) is some(branches) { branches.is_a_set = true }
      }
    }
  }

  hosts = found.values()
    .filter(it => it.is_a_set or Set.of(it.endings.values()).size > 1)
    .map(it => Host { number: it.head, parts: it.endings.keys() })

  // Of two sets that could each take in the other, the one that's listed under the number does.
  hosts.sorted_by(it => not listed.entries[it.parts[0]].number.extends(it.number))
}

// What follows a number in those of a set's parts, by their positions.
data Branches { head: Number, endings: Map<Int, Text> = Map(), is_a_set: Bool = false }
