// All that follows from the three lists and the itemisings, before any object is decided.
import json { Json }
import ./assembly { Assembly }
import ./evidence { fits, fits_as_listed }
import ./inventory { Object }
import ./itemising { Itemising, whole_of }
import ./label { Label }
import ./object_id
import ./register { Entry, SetHeading }
import ./renumbering

// The lists as they were pasted.
pub data Lists is Json { register: Text = "", inventory: Text = "", renumberings: Text = "" }

// A word of a label, and the entries that it fits. If it fits none that's listed, it's cut, and
// they include those that it fits without its ending.
pub data LabelWord { label: Label, entries: List<Int> }

pub type Survey {
  // An itemised entry isn't among these, but its pieces are.
  pub readonly entries: List<Entry>,
  // The entries that can be itemised, or have been, as the register lists them.
  pub readonly itemisable: Map<Text, Entry>,
  pub readonly sets: List<SetHeading>,
  pub readonly objects: List<Object>,
  // For each object, the positions of the entries that its label fits.
  pub readonly fitting: List<List<Int>>,
  // For each object whose label fits none that's listed, the entries that it fits without its
  // ending.
  pub readonly part_of: List<List<Int>>,
  // For each object whose label fits none that's listed, where its words lead.
  pub readonly words: List<List<LabelWord>>,
  pub readonly problem_count: Int,
  // Whether a line that couldn't be read may hide an entry, or another number for one.
  pub readonly may_hide_fits: Bool,
}
  claim have_own_ids(@entries) and object_id.are_distinct(@objects)
  claim every entry in @entries { 0 <= entry.set < @sets.size }
  claim @fitting.size == @objects.size and @part_of.size == @objects.size
  claim @words.size == @objects.size
  claim every i, object in @objects { lists_every_fit(@fitting[i], object.label, @entries) }
  claim every i, object in @objects {
    if fits_none(object.label, @entries) {
      lists_every_fit(@part_of[i], object.label.without_ending(), @entries)
        and are_followed(@words[i], object.label.numbered_words(), @entries)
    } else {
      @part_of[i].is_empty() and @words[i].is_empty()
    }
  }

// Two entries with one id would share their decisions.
spec fn have_own_ids(entries: [Entry]) -> Bool {
  every i, entry in entries {
    every j, other in entries { i == j or entry.id() != other.id() }
  }
}

pub spec fn lists_every_fit(positions: [Int], label: Label, entries: [Entry]) -> Bool {
  are_fits = every position in positions {
    0 <= position < entries.size and fits(label, entries[position])
  }

  are_fits and ascends(positions) and every position, entry in entries {
    if fits(label, entry) { positions.has(position) }
  }
}

// An itemised piece's own number doesn't count, so that itemising takes nothing from where a label
// leads.
pub spec fn fits_none(label: Label, entries: [Entry]) -> Bool {
  every entry in entries { not fits_as_listed(label, entry) }
}

// The label fits the entry or, if it fits none, does so without its ending.
pub spec fn leads_to(label: Label, entry: Entry, entries: [Entry]) -> Bool {
  fits(label, entry) or (fits_none(label, entries) and fits(label.without_ending(), entry))
}

// The label leads to the entry or, if it fits none as it stands, one of its words does.
pub spec fn is_on_label(label: Label, entry: Entry, entries: [Entry]) -> Bool {
  leads_to(label, entry, entries)
    or (fits_none(label, entries)
      and any word in label.numbered_words() { leads_to(word, entry, entries) })
}

pub spec fn are_followed(words: [LabelWord], labels: [Label], entries: [Entry]) -> Bool {
  words.size == labels.size and every i, word in words { is_followed(word, labels[i], entries) }
}

pub spec fn is_followed(word: LabelWord, label: Label, entries: [Entry]) -> Bool {
  are_entries = every position in word.entries { 0 <= position < entries.size }
  are_entries and every position, entry in entries {
    word.entries.has(position) == leads_to(label, entry, entries)
  }
}

pub spec fn ascends(positions: [Int]) -> Bool {
  every i in 1..positions.size { positions[i - 1] < positions[i] }
}

pub fn Survey.new(lists: Lists, itemisings: Map<Text, Itemising> = Map()) -> Survey {
  spec as_read = register.read(lists.register)
  spec assembled = assembly.finished(lists, itemisings).0.listed
  claim identical(result.entries, assembled.entries) and identical(result.sets, assembled.sets)
  claim identical(result.objects, inventory.read(lists.inventory).objects)
  claim result.may_hide_fits
    == (as_read.problems.size + renumbering.read(lists.renumberings).problems.size > 0)

  (Assembly { listed, renumberings, clashes }, itemisable) = assembly.finished(lists, itemisings)
  found = inventory.read(lists.inventory)
  check_ids(listed.entries)
  fitting = found.objects.map(object => positions_fitting(object.label, listed.entries))
  part_of = List.filled_by(fitting.size, i => {
    if has_listed_fit(found.objects[i].label, fitting[i], listed.entries) { return [] }
    positions_fitting(found.objects[i].label.without_ending(), listed.entries)
  })

  words = List.filled_by(fitting.size, i => {
    if has_listed_fit(found.objects[i].label, fitting[i], listed.entries) { return [] }
    found.objects[i].label.numbered_words().map(word => follow(word, listed.entries))
  })

  Survey {
    problem_count: (listed.problems + found.problems + renumberings.problems + clashes).size,
    may_hide_fits: not listed.problems.is_empty() or not renumberings.problems.is_empty(),
    fitting,
    part_of,
    words,
    itemisable,
    entries: listed.entries,
    sets: listed.sets,
    objects: found.objects,
  }
}

// The same survey, with the ids that twins keep in the saved `order`. That's a step of its own,
// since a survey takes seconds, and restoring a backup may change nothing but the order.
pub fn Survey.in_order(self, order: [Text]) -> Survey {
  claim identical(result, Survey { ..self, objects: result.objects })
  claim every i, object in result.objects {
    identical(object, Object { ..@objects[i], id: object.id })
  }

  Survey { ..self, objects: object_id.in_order(@objects, order) }
}

fn check_ids(entries: [Entry]) {
  claim have_own_ids(entries)

  var positions = Map<Text, Int>()
  for at, entry in entries {
    if positions.has(entry.id()) {
      panic("no listed number has a #, and no two pieces have one serial")
    }

    positions[entry.id()] = at
  }
}

// The entries that have these ids. One that's been itemised is there once, in place of its pieces.
pub fn Survey.entries_among(self, ids: Set<Text>) -> List<Entry> {
  found = @entries.filter_map(entry => {
    whole = whole_of(entry.id())
    if entry.is_itemised() and ids.has(whole) { return copy @itemisable.get(whole) }
    if ids.has(entry.id()) { entry } else { none }
  })

  Map.of(found, entry => (Text(entry.id()), entry)).values()
}

// The object's label has a number that leads nowhere as a whole, but a line is yet to be read.
pub fn Survey.waits_for_a_line(self, object: Int) -> Bool {
  @may_hide_fits
    and @objects[object].label.has_number()
    and @fitting[object].is_empty()
    and @part_of[object].is_empty()
}

fn follow(word: Label, entries: [Entry]) -> LabelWord {
  claim is_followed(result, word, entries)

  fitting = positions_fitting(word, entries)
  if has_listed_fit(word, fitting, entries) { return LabelWord { label: word, entries: fitting } }
  LabelWord { label: word, entries: fitting + positions_fitting(word.without_ending(), entries) }
}

fn has_listed_fit(label: Label, fitting: [Int], entries: [Entry]) -> Bool {
  proved require lists_every_fit(fitting, label, entries)
  claim result == not fits_none(label, entries)

  fitting.any(it => fits_as_listed(label, entries[it]))
}

// Every entry that the object's label, or one of its words, leads to. One may be there twice.
pub fn Survey.led_to_by(self, object: Int) -> List<Int> {
  require 0 <= object < @objects.size
  claim every position in result { 0 <= position < @entries.size }
  claim every position, entry in @entries {
    result.has(position) == is_on_label(@objects[object].label, entry, @entries)
  }

  @fitting[object] + @part_of[object] + @words[object].flat_map(it => it.entries)
}

fn positions_fitting(label: Label, entries: [Entry]) -> List<Int> {
  claim lists_every_fit(result, label, entries)

  if not label.has_number() { return [] }
  var positions = List<Int>()
  for position, entry in entries {
    if fits(label, entry) { positions.push(position) }
  }

  positions
}
