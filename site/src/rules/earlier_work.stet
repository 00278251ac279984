// Opens work and backups that were saved before the order of twins was. The tags alone said then
// which twins had gone. That work was decided on this guess, so the guess mustn't change, and no
// other work needs it.
part of project

// The guess depends on the ledger, so it has to be kept before that changes.
pub fn Project.keep_guessed_order(edit self) {
  if @line_order is none { @line_order = guessed_order(@lists, @ledger) }
}

// Twins count up from the top, and pass over the ids that tagged objects have left.
fn guessed_order(lists: Lists, saved: Ledger) -> List<Text> {
  objects = inventory.read(lists.inventory).objects
  twins = line_order.lines_by_wording(objects)

  // A survey takes seconds in a large museum, so it's only made if it could matter.
  may_have_left = line_order.tags_on(objects, saved).any(it => twins.has(wording_in(it.issued_to)))
  left = if may_have_left { vacated(Survey(lists, saved.itemisings), saved) } else { Set<Text>() }

  var order = List<Text>()
  for wording, lines in twins {
    first = object_id.of_twin(wording, 1)
    var ids = List<Text>(), id = copy first
    while ids.size < lines.size {
      if not left.has(id) { ids.push(id) }
      id = object_id.next(id)
    }

    if ids != [first] { order += ids }
  }

  order
}

// The ids that tagged objects seem to have left behind among twins.
fn vacated(survey: Survey, saved: Ledger) -> Set<Text> {
  (bearers, refused) = tagging.bearers_in(survey, saved)
  var tagged = bearers.filter_map((serial, objects) => {
    (try tagging.choose(survey, objects, saved.issues[serial].object), serial)
  })

  for object, refusal in refused {
    if refusal is :retired(serial) and not saved.identities.has(saved.issues[serial].object) {
      tagged.push((object, serial))
    }
  }

  var ids = Set<Text>(), uncoded = Map<Text, Int>()
  if tagged.is_empty() { return ids }
  for position, object in survey.objects {
    if not object.has_code { uncoded[wording_in(object.id)] = position }
  }

  for (object, serial) in tagged {
    id = saved.issues[serial].object
    left = uncoded.get(wording_in(id)) else continue
    if could_have_been(survey.objects[object], survey.objects[left]) { ids.add(id) }
  }

  ids
}

// An object can be moved and described again, but a brass bell never was an iron key.
fn could_have_been(tagged: Object, other: Object) -> Bool {
  wording_in(tagged.id) != wording_in(other.id)
    and (tagged.material.compare(other.material) is :agrees | :unknown
      or evidence.share_a_word(tagged.description, other.description))
}
