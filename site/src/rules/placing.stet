// What the registrar chooses from when she places a set's pieces, and which choices still stand.
import ./candidates
import ./inventory { Object }
import ./ledger { Holding, Ledger }
import ./outcome { Outcome }
import ./proposals { Choices }
import ./register { Entry }
import ./survey { Survey }

// The museum at one moment. Choices are positions in the one that she saw when she began.
pub data Snapshot { survey: Survey, ledger: Ledger, outcome: Outcome }

// A missing part, and the waiting objects that have it as a candidate. The likeliest comes first.
pub data Gap { key part: Int, objects: List<Int> }

pub fn Snapshot.gaps_in(self, set: Int) -> List<Gap> {
  parts = @outcome.missing.filter(part => @survey.entries[part].set == set)
  var options = Map.of(parts, part => (part, List<(Bool, Int, Int)>()))
  for object in @outcome.objects_where(it => it.is_open()) {
    for each in candidates.ranked(@survey, @ledger, @outcome.matches, object) {
      edit found = options.get(each.entry) else continue
      found.push((not each.is_plausible(), -each.evidence.score(), object))
    }
  }

  options.map((part, found) => Gap { part, objects: found.sorted().map(it => it.2) })
}

pub data Placement { object: Object, entry: Entry }

pub fn Placement.holding(self) -> Holding {
  Holding { object: @object.id, identity: :entry(@entry.id()) }
}

pub fn Snapshot.placements(self, choices: Choices) -> List<Placement> {
  choices.by_part.keys().sorted().map(part => Placement {
    object: @survey.objects[choices.by_part[part]],
    entry: @survey.entries[part],
  })
}

// The object still waits and the part is still missing, and both read as they did, though their
// lines may have moved.
pub fn Snapshot.allows(self, chosen: Placement) -> Bool {
  position = @survey.objects.find_where(it => it.id == chosen.object.id) else return false
  part = @survey.entries.find_where(it => it.id() == chosen.entry.id()) else return false
  (object, entry) = (@survey.objects[position], @survey.entries[part])
  @outcome.standings[position].is_open()
    and not @outcome.matches.by_entry.has(part)
    and not @ledger.is_ruled_out(object.id, entry.id())
    and Object { ..chosen.object, line: object.line, name: object.name } == object
    and Entry { ..chosen.entry, line: entry.line, set: entry.set } == entry
}

// The confirmations that these would replace. Those of a waiting object or a missing part have all
// been set aside.
pub fn Snapshot.replaced_by(self, placements: [Placement]) -> List<Holding> {
  objects = Set.of(placements.map(it => copy it.object.id))
  entries = Set.of(placements.map(it => Text(it.entry.id())))
  @ledger.holdings().filter(it => {
    objects.has(it.object) or (it.identity is :entry(id) and entries.has(id))
  })
}
