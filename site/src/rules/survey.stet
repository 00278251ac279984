// All that follows from the three lists, before any decision is made.
import json { Json }
import ./evidence { fits }
import ./gathering
import ./inventory { Object }
import ./label { Label }
import ./register { Entry, Register, SetHeading }
import ./renumbering

// The lists as they were pasted.
pub data Lists is Json { register: Text = "", inventory: Text = "", renumberings: Text = "" }

// A word of a label, and the entries that it fits. If it fits none, it's cut, and they're those
// that it fits without its ending.
pub data Piece { label: Label, is_cut: Bool, entries: List<Int> }

pub type Survey {
  pub readonly entries: List<Entry>,
  pub readonly sets: List<SetHeading>,
  pub readonly objects: List<Object>,
  // For each object, the positions of the entries that its label fits.
  pub readonly fitting: List<List<Int>>,
  // For each object whose label fits none, the entries that it fits without its ending.
  pub readonly part_of: List<List<Int>>,
  // For each object whose label fits none, where its pieces lead.
  pub readonly pieces: List<List<Piece>>,
  pub readonly problem_count: Int,
  // Whether a line that couldn't be read may hide an entry, or another number for one.
  pub readonly may_hide_fits: Bool,
}
  claim register.has_no_repeats(@entries) and inventory.have_own_ids(@objects)
  claim every entry in @entries { 0 <= entry.set < @sets.size }
  claim @fitting.size == @objects.size and @part_of.size == @objects.size
  claim @pieces.size == @objects.size
  claim every i, object in @objects { lists_every_fit(@fitting[i], object.label, @entries) }
  claim every i, object in @objects {
    if @fitting[i].is_empty() {
      lists_every_fit(@part_of[i], object.label.without_ending(), @entries)
        and are_followed(@pieces[i], object.label.pieces(), @entries)
    } else {
      @part_of[i].is_empty() and @pieces[i].is_empty()
    }
  }

pub spec fn lists_every_fit(positions: [Int], label: Label, entries: [Entry]) -> Bool {
  are_fits = every position in positions {
    0 <= position < entries.size and fits(label, entries[position])
  }

  are_fits and ascends(positions) and every position, entry in entries {
    if fits(label, entry) { positions.has(position) }
  }
}

pub spec fn fits_none(label: Label, entries: [Entry]) -> Bool {
  every entry in entries { not fits(label, entry) }
}

// The label fits the entry or, if it fits none, does so without its ending.
pub spec fn leads_to(label: Label, entry: Entry, entries: [Entry]) -> Bool {
  fits(label, entry) or (fits_none(label, entries) and fits(label.without_ending(), entry))
}

pub spec fn are_followed(pieces: [Piece], labels: [Label], entries: [Entry]) -> Bool {
  pieces.size == labels.size and every i, piece in pieces { is_followed(piece, labels[i], entries) }
}

pub spec fn is_followed(piece: Piece, label: Label, entries: [Entry]) -> Bool {
  are_entries = every position in piece.entries { 0 <= position < entries.size }
  are_entries and every position, entry in entries {
    piece.entries.has(position) == leads_to(label, entry, entries)
  }
}

pub spec fn ascends(positions: [Int]) -> Bool {
  every i in 1..positions.size { positions[i - 1] < positions[i] }
}

pub fn Survey.new(lists: Lists) -> Survey {
  spec as_read = register.read(lists.register)
  claim gathering.only_joins(as_read, Register { entries: result.entries, sets: result.sets })
  claim identical(result.objects, inventory.read(lists.inventory).objects)
  claim result.may_hide_fits
    == (as_read.problems.size + renumbering.read(lists.renumberings).problems.size > 0)

  var listed = register.read(lists.register)
  found = inventory.read(lists.inventory)
  renumbered = renumbering.read(lists.renumberings)
  clashes = renumbering.apply(renumbered.changes, edit listed)
  fitting = found.objects.map(object => positions_fitting(object.label, listed.entries))
  part_of = List.filled_by(fitting.size, i => {
    if not fitting[i].is_empty() { return [] }
    positions_fitting(found.objects[i].label.without_ending(), listed.entries)
  })

  pieces = List.filled_by(fitting.size, i => {
    if not fitting[i].is_empty() { return [] }
    found.objects[i].label.pieces().map(piece => follow(piece, listed.entries))
  })

  Survey {
    problem_count: (listed.problems + found.problems + renumbered.problems + clashes).size,
    may_hide_fits: not listed.problems.is_empty() or not renumbered.problems.is_empty(),
    fitting,
    part_of,
    pieces,
    entries: listed.entries,
    sets: listed.sets,
    objects: found.objects,
  }
}

// The object's label has a number that leads nowhere as a whole, but a line is yet to be read.
pub fn Survey.waits_for_a_line(self, object: Int) -> Bool {
  @may_hide_fits
    and @objects[object].label.has_number()
    and @fitting[object].is_empty()
    and @part_of[object].is_empty()
}

fn follow(piece: Label, entries: [Entry]) -> Piece {
  claim is_followed(result, piece, entries)

  fitting = positions_fitting(piece, entries)
  if not fitting.is_empty() {
    return Piece { label: piece, is_cut: false, entries: fitting }
  }

  Piece { label: piece, is_cut: true, entries: positions_fitting(piece.without_ending(), entries) }
}

fn positions_fitting(label: Label, entries: [Entry]) -> List<Int> {
  claim lists_every_fit(result, label, entries)

  if not label.has_number() { return [] }
  var positions = List<Int>()
  for position, entry in entries {
    if fits(label, entry) { positions.push(position) }
  }

  positions
}
