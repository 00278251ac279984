// Which twin has which id, where twins are lines with no item code that read the same. One
// inventory can't show that, so it's settled as each is saved, by comparing it with the one before.
//
// An order is a list of ids, which twins take in turn (`object_id.in_order`). Any that are left
// over are spare. They belong to lines that have gone, with no tag to say which. A lone line that
// has the id which it was read with is left out.
import ./inventory { Object }
import ./ledger { Ledger }
import ./object_id { is_relabelled, wording_in }

// The order for the inventory `after`, which replaces `before`. Both are as they were read.
pub fn after_saving(order: [Text], before: [Object], after: [Object], saved: Ledger) -> List<Text> {
  (lines_before, lines_after) = (lines_by_wording(before), lines_by_wording(after))
  ids_before = order.group_by(id => wording_in(id))
  clues = Clues(before, after, saved)
  unmoved = unmoved_lines(before, after)

  var next = List<Text>()
  for wording in Set.of(ids_before.keys() + lines_before.keys() + lines_after.keys()) {
    as_read = (lines_before.get(wording) else []).map(line => copy before[line].id)
    twins = Twins(wording, ids_before.get(wording) else [], as_read)
    lines = lines_after.get(wording) else []
    ids = if lines.size < twins.listed.size {
      twins.fewer(lines.size, clues, before)
    } else {
      twins.no_fewer(lines.map(line => unmoved.has(line)), clues)
    }

    // Spare ids alone are worth keeping only if one has a decision, for when its line is put back.
    is_needed = not lines.is_empty() or ids.any(id => saved.identities.has(id))
    if is_needed and ids != [object_id.of_twin(wording, 1)] { next += ids }
  }

  next
}

// The ids of one wording, before the save.
data Twins {
  wording: Text,
  // One for each line that was listed, from the top.
  listed: List<Text>,
  // Those of the lines that had already gone.
  spare: List<Text>,
}

fn Twins.new(wording: Str, in_order: [Text], as_read: [Text]) -> Twins {
  ids = if in_order.size < as_read.size { as_read } else { in_order }
  Twins { wording, listed: ids[..as_read.size], spare: ids[as_read.size..] }
}

// Only `count` lines are left. An id goes with the line that a new tag says has left. For each line
// that no tag accounts for, the last id is left over, and becomes spare.
fn Twins.fewer(self, count: Int, clues: Clues, before: [Object]) -> List<Text> {
  tags = (clues.new_tags.get(@wording) else []).filter(it => @listed.has(it.issued_to))
  left_with_tags = likeliest(tags, @listed.size - count, before)
  @listed.filter(id => not left_with_tags.has(id)) + @spare
}

// There's a line for each of `is_unmoved`, and every listed id stays. A line that's added takes the
// id of one that has lost its tag, or else a spare id, or else the first that's free.
fn Twins.no_fewer(self, is_unmoved: [Bool], clues: Clues) -> List<Text> {
  require @listed.size <= is_unmoved.size

  // The harm: a line that's still listed loses its id, and its decisions with it.
  claim every id in @listed {
    any line in 0..is_unmoved.size { result.get(line) == id }
  }

  count = is_unmoved.size
  untagged = clues.untagged_ids(@wording).filter(id => not @listed.has(id))
  var ids = @listed + @spare.filter(id => not clues.kept_by_tags.has(id) and not untagged.has(id))
  var added = untagged.first_items(count - @listed.size).list()
  var fresh = object_id.of_twin(@wording, 1)
  while ids.size + added.size < count {
    if not (clues.kept_by_tags.has(fresh) or ids.has(fresh) or added.has(fresh)) {
      added.push(fresh)
    }

    fresh = object_id.next(fresh)
  }

  new_lines = List.filled_by(count, i => i).filter(i => not is_unmoved[i])
  for i, line in new_lines.last_items(added.size) {
    invariant every k, id in @listed {
      any at in k..=k + i { ids.get(at) == id }
    }

    ids.insert(line, added[i])
  }

  ids
}

// What the tags say about a save. Each tag is under the wording that its number was issued to.
data Clues {
  // The tags on lines that weren't there before.
  new_tags: Map<Text, List<Tag>>,
  // All the tags that there were before.
  old_tags: Map<Text, List<Tag>>,
  // The ids that a tag still stands for, which no added line may take.
  kept_by_tags: Set<Text>,
}

fn Clues.new(before: [Object], after: [Object], saved: Ledger) -> Clues {
  old_ids = Set.of(before.map(it => it.id[..]))
  tags = tags_on(after, saved)
  Clues {
    new_tags: by_wording(tags.filter(it => not old_ids.has(it.bearer.id))),
    old_tags: by_wording(tags_on(before, saved)),
    kept_by_tags: Set.of(tags.filter(it => it.keeps_its_id(saved)).map(it => it.issued_to)),
  }
}

fn by_wording(tags: [Tag]) -> Map<Text, List<Tag>> {
  tags.group_by(tag => Text(wording_in(tag.issued_to)))
}

// The ids that a tag stood for before the save, and that none keeps now.
fn Clues.untagged_ids(self, wording: Str) -> List<Text> {
  tagged = Set.of((@old_tags.get(wording) else []).map(it => it.issued_to))
  tagged.into_list().filter(id => not @kept_by_tags.has(id))
}

// A whole tag whose number is in the book, and the id that the number was issued to.
pub data Tag { bearer: Object, issued_to: Text, is_in_use: Bool }

pub fn tags_on(objects: [Object], saved: Ledger) -> List<Tag> {
  objects.filter_map(bearer => {
    :whole(serial) = try bearer.tag else return none
    issue = try saved.issues.get(serial)
    Tag { bearer, issued_to: issue.object, is_in_use: saved.is_in_use(serial) }
  })
}

// Whether a line that's added has to leave that id alone. It needn't if the tag is on an object
// that has an identity of its own, or if the id has been given another since its number was
// retired.
fn Tag.keeps_its_id(self, saved: Ledger) -> Bool {
  not saved.identities.has(if @is_in_use { @bearer.id } else { @issued_to })
}

// Which lines went, if only `count` did. A tag is likeliest to be wrong if it's on a line that's
// another object's with only its label changed.
fn likeliest(tags: [Tag], count: Int, before: [Object]) -> List<Text> {
  if tags.size <= count { return tags.map(it => it.issued_to) }
  ranked = tags.sorted_by(tag => {
    if is_relabelled(tag.bearer, tag.issued_to) { return 0 }
    if before.any(other => is_relabelled(tag.bearer, other.id)) { 2 } else { 1 }
  })

  Set.of(ranked.map(it => it.issued_to)).into_list().first_items(count).list()
}

// The positions of the lines that have no item code.
pub fn lines_by_wording(objects: [Object]) -> Map<Str, List<Int>> {
  positions = List.filled_by(objects.size, i => i).filter(i => not objects[i].has_code)
  positions.group_by(i => wording_in(objects[i].id))
}

// The lines of `after` that are as far below a landmark as a line that read the same was. A
// landmark is a line that each inventory has just once.
fn unmoved_lines(before: [Object], after: [Object]) -> Set<Int> {
  landmarks = lone_lines(before).intersection(lone_lines(after))
  earlier = Set.of(places(before, landmarks))
  later = places(after, landmarks)
  Set.of(List.filled_by(later.size, i => i).filter(i => earlier.has(later[i])))
}

fn lone_lines(objects: [Object]) -> Set<Text> {
  var counts = Map<Text, Int>()
  for object in objects { counts.increment(text_of(object)) }

  Set.of(counts.filter((_, count) => count == 1).keys())
}

data Place { text: Text, landmark: Text, distance: Int }

fn places(objects: [Object], landmarks: Set<Text>) -> List<Place> {
  var found = List<Place>(), landmark = "", distance = 0
  for object in objects {
    text = text_of(object)
    distance += 1
    if landmarks.has(text) { (landmark, distance) = (text, 0) }
    found.push(Place { text, landmark, distance })
  }

  found
}

fn text_of(object: Object) -> Text {
  if object.has_code { object.id } else { wording_in(object.id) }
}

// The backup's own order, except among twins about which the `merged` ledger knows more than it
// does. There, `ours` stands, so that the restore moves none of those decisions.
pub fn after_restoring(ours: [Text], theirs: [Text], merged: Ledger, backup: Ledger) -> List<Text> {
  unknown = merged.identities.filter((id, identity) => backup.identities.get(id) != identity)
  known_here = Set.of(unknown.keys().map(id => Text(wording_in(id))))
  ours.filter(id => known_here.has(wording_in(id)))
    + theirs.filter(id => not known_here.has(wording_in(id)))
}
