// All that follows from the three lists, before any decision is made.
import json { Json }
import ./evidence { fits }
import ./gathering
import ./inventory { Object }
import ./label { Label }
import ./register { Entry, Register, SetHeading }
import ./renumbering

// The lists as they were pasted.
pub data Lists is Json { register: Text = "", inventory: Text = "", renumberings: Text = "" }

pub type Survey {
  pub readonly entries: List<Entry>,
  pub readonly sets: List<SetHeading>,
  pub readonly objects: List<Object>,
  // For each object, the positions of the entries that its label fits.
  pub readonly fitting: List<List<Int>>,
  // For each object whose label fits none, the entries that it fits without its ending.
  pub readonly part_of: List<List<Int>>,
  pub readonly problem_count: Int,
  // Whether a line that couldn't be read may hide an entry, or another number for one.
  pub readonly may_hide_fits: Bool,
}
  claim register.has_no_repeats(@entries) and inventory.have_own_ids(@objects)
  claim every entry in @entries { 0 <= entry.set < @sets.size }
  claim @fitting.size == @objects.size and @part_of.size == @objects.size
  claim every i, object in @objects { lists_every_fit(@fitting[i], object.label, @entries) }
  claim every i, object in @objects {
    if @fitting[i].is_empty() {
      lists_every_fit(@part_of[i], object.label.without_ending(), @entries)
    } else {
      @part_of[i].is_empty()
    }
  }

pub spec fn lists_every_fit(positions: [Int], label: Label, entries: [Entry]) -> Bool {
  are_fits = every position in positions {
    0 <= position < entries.size and fits(label, entries[position])
  }

  are_fits and ascends(positions) and every position, entry in entries {
    if fits(label, entry) { positions.has(position) }
  }
}

pub spec fn ascends(positions: [Int]) -> Bool {
  every i in 1..positions.size { positions[i - 1] < positions[i] }
}

pub fn Survey.new(lists: Lists) -> Survey {
  spec as_read = register.read(lists.register)
  claim gathering.only_joins(as_read, Register { entries: result.entries, sets: result.sets })
  claim identical(result.objects, inventory.read(lists.inventory).objects)
  claim result.may_hide_fits
    == (as_read.problems.size + renumbering.read(lists.renumberings).problems.size > 0)

  var listed = register.read(lists.register)
  found = inventory.read(lists.inventory)
  renumbered = renumbering.read(lists.renumberings)
  clashes = renumbering.apply(renumbered.changes, edit listed)
  fitting = found.objects.map(object => positions_fitting(object.label, listed.entries))
  part_of = List.filled_by(fitting.size, i => {
    if not fitting[i].is_empty() { return [] }
    positions_fitting(found.objects[i].label.without_ending(), listed.entries)
  })

  Survey {
    problem_count: (listed.problems + found.problems + renumbered.problems + clashes).size,
    may_hide_fits: not listed.problems.is_empty() or not renumbered.problems.is_empty(),
    fitting,
    part_of,
    entries: listed.entries,
    sets: listed.sets,
    objects: found.objects,
  }
}

// The object's label has a number that leads nowhere, but a line is yet to be read.
pub fn Survey.waits_for_a_line(self, object: Int) -> Bool {
  @may_hide_fits
    and @objects[object].label.has_number()
    and @fitting[object].is_empty()
    and @part_of[object].is_empty()
}

fn positions_fitting(label: Label, entries: [Entry]) -> List<Int> {
  claim lists_every_fit(result, label, entries)

  var positions = List<Int>()
  for position, entry in entries {
    if fits(label, entry) { positions.push(position) }
  }

  positions
}
