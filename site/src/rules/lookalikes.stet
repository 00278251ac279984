// Which of several lines that read the same, with no item code, has which id. One inventory can't
// show that, so it's settled as each is saved, by comparing it with the one before.
//
// An order is a list of ids. Lines that read the same take theirs from it in turn, and any that are
// left over belong to lines that have gone, with no tag to say which. A lone line that has the id
// which it was read with is left out.
import ./inventory { Object }
import ./ledger { Ledger }
import ./object_id { is_relabelled, wording_in }
import ./survey { Lists, Survey }
import ./tagging

// The order for the inventory `after`, which replaces `before`. Both are as they were read.
pub fn carried(order: [Text], before: [Object], after: [Object], book: Ledger) -> List<Text> {
  (was, now) = (lines_by_looks(before), lines_by_looks(after))
  saved = order.group_by(id => wording_in(id))
  listed = Set.of(before.map(it => it.id[..]))
  recorded = tags_on(after.filter(it => not listed.has(it.id)), book)
    .group_by(tag => Text(wording_in(tag.issued_to)))
  were_recorded = tags_on(before, book).group_by(tag => Text(wording_in(tag.issued_to)))
  held = Set.of(tags_on(after, book).filter(it => it.holds_its_id(book)).map(it => it.issued_to))
  unmoved = unmoved_lines(before, after)

  var next = List<Text>()
  for looks in Set.of(saved.keys() + was.keys() + now.keys()) {
    (had, lines) = (was.get(looks) else [], now.get(looks) else [])
    var known = copy saved.get(looks) else []
    if known.size < had.size { known = had.map(line => copy before[line].id) }
    (own, gone) = (known[..had.size], known[had.size..])
    ids = if lines.size < own.size {
      tags = (recorded.get(looks) else []).filter(it => own.has(it.issued_to))
      went = likeliest(tags, own.size - lines.size, before)
      own.filter(id => not went.has(id)) + gone
    } else {
      untagged = Set.of((were_recorded.get(looks) else []).map(it => it.issued_to))
      back = untagged.into_list().filter(id => not held.has(id) and not own.has(id))
      grown(looks, own, gone, back, held, lines.map(line => unmoved.has(line)))
    }

    is_needed = not lines.is_empty() or ids.any(id => book.identities.has(id))
    if is_needed and ids != [object_id.of_twin(looks, 1)] { next += ids }
  }

  next
}

// The ids for lines that are no fewer than those which had their `own`. A line that's added is one
// that's `back` without its tag, or else one that had `gone`, or else takes the first free id.
fn grown(
  looks: Str,
  own: [Text],
  gone: [Text],
  back: [Text],
  held: Set<Text>,
  is_unmoved: [Bool],
) -> List<Text> {
  require own.size <= is_unmoved.size

  // The harm: a line that's still listed loses its id, and its decisions with it.
  claim every id in own {
    any line in 0..is_unmoved.size { result.get(line) == id }
  }

  count = is_unmoved.size
  var ids = own + gone.filter(id => not held.has(id) and not back.has(id))
  var added = back.first_items(count - own.size).list(), fresh = object_id.of_twin(looks, 1)
  while ids.size + added.size < count {
    if not (held.has(fresh) or ids.has(fresh) or added.has(fresh)) { added.push(fresh) }
    fresh = object_id.next(fresh)
  }

  new_lines = List.filled_by(count, i => i).filter(i => not is_unmoved[i])
  for i, line in new_lines.last_items(added.size) {
    invariant every k, id in own {
      any at in k..=k + i { ids.get(at) == id }
    }

    ids.insert(line, added[i])
  }

  ids
}

// The positions of the lines that have no item code.
fn lines_by_looks(objects: [Object]) -> Map<Str, List<Int>> {
  positions = List.filled_by(objects.size, i => i).filter(i => not objects[i].has_code)
  positions.group_by(i => wording_in(objects[i].id))
}

// A whole tag whose number is in the book, and the id that the number was issued to.
data Tag { bearer: Object, issued_to: Text, is_in_use: Bool }

fn tags_on(objects: [Object], book: Ledger) -> List<Tag> {
  objects.filter_map(bearer => {
    :whole(serial) = try bearer.tag else return none
    issue = try book.issues.get(serial)
    Tag { bearer, issued_to: issue.object, is_in_use: book.is_in_use(serial) }
  })
}

// Whether a line that's added has to leave that id alone. It needn't if the tag is on an object
// that has an identity of its own, or if the id has been given another since its number was
// retired.
fn Tag.holds_its_id(self, book: Ledger) -> Bool {
  not book.identities.has(if @is_in_use { @bearer.id } else { @issued_to })
}

// Which lines went, if only `count` did. A tag is likeliest to be wrong if it's on a line that's
// another object's with only its label changed.
fn likeliest(tags: [Tag], count: Int, before: [Object]) -> List<Text> {
  if tags.size <= count { return tags.map(it => it.issued_to) }
  ranked = tags.sorted_by(tag => {
    if is_relabelled(tag.bearer, tag.issued_to) { return 0 }
    if before.any(other => is_relabelled(tag.bearer, other.id)) { 2 } else { 1 }
  })

  Set.of(ranked.map(it => it.issued_to)).into_list().first_items(count).list()
}

// The lines of `after` that are as far below a landmark as a line that read the same was. A
// landmark is a line that each inventory has just once.
fn unmoved_lines(before: [Object], after: [Object]) -> Set<Int> {
  landmarks = lone_lines(before).intersection(lone_lines(after))
  earlier = Set.of(places(before, landmarks))
  later = places(after, landmarks)
  Set.of(List.filled_by(later.size, i => i).filter(i => earlier.has(later[i])))
}

fn lone_lines(objects: [Object]) -> Set<Text> {
  var counts = Map<Text, Int>()
  for object in objects { counts.increment(reading_of(object)) }

  Set.of(counts.filter((_, count) => count == 1).keys())
}

data Place { reading: Text, landmark: Text, distance: Int }

fn places(objects: [Object], landmarks: Set<Text>) -> List<Place> {
  var found = List<Place>(), landmark = "", distance = 0
  for object in objects {
    reading = reading_of(object)
    distance += 1
    if landmarks.has(reading) { (landmark, distance) = (reading, 0) }
    found.push(Place { reading, landmark, distance })
  }

  found
}

fn reading_of(object: Object) -> Text {
  if object.has_code { object.id } else { wording_in(object.id) }
}

// The order for work that was saved without one, in which the tags alone said which lines had gone.
pub fn inferred(lists: Lists, book: Ledger) -> List<Text> {
  objects = inventory.read(lists.inventory).objects
  groups = lines_by_looks(objects)

  // A survey takes seconds in a large museum, so it's only made if it could matter.
  may_have_left = tags_on(objects, book).any(it => groups.has(wording_in(it.issued_to)))
  left = if may_have_left {
    tagging.vacated(Survey(lists, book.itemisings), book)
  } else {
    Set<Text>()
  }

  var order = List<Text>()
  for looks, lines in groups {
    var ids = List<Text>(), id = object_id.of_twin(looks, 1)
    while ids.size < lines.size {
      if not left.has(id) { ids.push(id) }
      id = object_id.next(id)
    }

    if ids != [object_id.of_twin(looks, 1)] { order += ids }
  }

  order
}

// The backup's own order, except among lines about which the `merged` book knows more than it does.
// There, `ours` stands, so that the restore moves none of those decisions.
pub fn restored(ours: [Text], theirs: [Text], merged: Ledger, backup: Ledger) -> List<Text> {
  unknown = merged.identities.filter((id, identity) => backup.identities.get(id) != identity)
  known_here = Set.of(unknown.keys().map(id => Text(wording_in(id))))
  ours.filter(id => known_here.has(wording_in(id)))
    + theirs.filter(id => not known_here.has(wording_in(id)))
}
