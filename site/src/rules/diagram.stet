// Lays out one set: its parts in the register on the left, and their shelves on the right. Heights
// are in quarters of a rem, so that the threads between them need nothing measured.
import ./outcome { Outcome }
import ./survey { Survey }

pub const row_height = 11
pub const shelf_name_height = 7

pub data Shelf { key name: Text, objects: List<Int> }

pub data Thread { entry: Int, object: Int, is_found: Bool, from: F64 = 0.0, to: F64 = 0.0 }

pub data Diagram { shelves: List<Shelf>, threads: List<Thread>, part_height: Int, height: Int }

// With many possible objects, more threads than this to one part would only be a tangle.
const max_leads = 3

pub fn Diagram.new(
  survey: Survey,
  outcome: Outcome,
  proposed: Map<Int, Int>,
  parts: [Int],
) -> Diagram {
  var threads = parts.flat_map(entry => threads_from(outcome, proposed, entry))
  objects = Set.of(threads.map(it => it.object)).into_list().sorted()
  shelves = objects
    .group_by(object => copy survey.objects[object].shelf)
    .map((name, held) => { Shelf { name, objects: held } })

  var middles = Map<Int, F64>(), bottom = 0
  for shelf in shelves {
    bottom += shelf_name_height
    for object in shelf.objects {
      middles[object] = middle(bottom, row_height)
      bottom += row_height
    }
  }

  // The register's lines are spread out to match the shelves, up to a point.
  part_height = (bottom / max(parts.size, 1)).clamp(row_height, 16)
  for edit thread in threads {
    line = parts.find(thread.entry) else panic("every thread starts at a part")
    (thread.from, thread.to) = (middle(line * part_height, part_height), middles[thread.object])
  }

  Diagram { shelves, threads, part_height, height: max(bottom, parts.size * part_height) }
}

fn threads_from(outcome: Outcome, proposed: Map<Int, Int>, entry: Int) -> List<Thread> {
  if outcome.matches.by_entry.get(entry) is some(object) {
    return [Thread { entry, object, is_found: true }]
  }

  outcome.leads_for(entry, proposed)
    .first_items(max_leads)
    .map(object => Thread { entry, object, is_found: false })
}

fn middle(top: Int, height: Int) -> F64 { F64(top) + F64(height) / 2.0 }
