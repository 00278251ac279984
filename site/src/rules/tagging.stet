// Knows a numbered object by its tag. Like an automatic match, that's worked out afresh and never
// written down, so the `saved` ledger still has each number under the id that it was issued to.
import ./ledger { Ledger, Serial }
import ./object_id { is_relabelled }
import ./survey { Survey, ascends }
import ./t_number { key_of, temporary_number }

// Why a tag isn't followed. Objects are named by their positions in the survey.
pub type Refusal =
  | damaged
  | several
  | in_register
  | not_issued(number: Text)
  | retired(Serial)
  | confirmed
  | has_another(own: Serial)
  | still_listed(serial: Serial, holder: Int)
  | shared(serial: Serial, rival: Int)

pub data Tags {
  // By the objects' ids. One that has the number anyway is in neither map.
  followed: Map<Text, Serial> = Map(),
  refused: Map<Int, Refusal> = Map(),
}

pub fn Tags.new(survey: Survey, saved: Ledger) -> Tags {
  claim are_justified(survey, saved, result.followed)
  claim every position, object in survey.objects {
    if object.tag is some(:whole(serial)) and is_clear(survey, saved, position, serial) {
      result.followed.get(object.id) == serial
    }
  }

  var (bearers, refused) = bearers_in(survey, saved)
  var followed = Map<Text, Serial>()
  positions =
    Map.of(List.filled_by(survey.objects.size, i => i), i => (survey.objects[i].id[..], i))
  prove every object in survey.objects { positions.has(object.id) }
  prove every id, i in positions { survey.objects.get(i)?.id == id }
  for serial, objects in bearers {
    invariant are_justified(survey, saved, followed)
    invariant every position, object in survey.objects {
      if object.tag is some(:whole(done)) and is_clear(survey, saved, position, done) {
        _rest.has(done) or followed.get(object.id) == done
      }
    }

    prove every position in 0..survey.objects.size {
      if is_clear(survey, saved, position, serial) { objects[0] == position and objects.size == 1 }
    } by {
      prove objects.size < 2 or objects[0] < objects[1]
    }

    issued_to = saved.issues[serial].object
    if positions.get(issued_to) is some(holder) {
      for object in objects { refused[object] = :still_listed(serial, holder) }
      continue
    }

    chosen = choose(survey, objects, issued_to)
    if chosen is some(object) { followed[survey.objects[object].id] = serial }
    for object in objects.filter(it => it != chosen) {
      rival = chosen else objects[if object == objects[0] { 1 } else { 0 }]
      refused[object] = :shared(serial, rival)
    }
  }

  Tags { followed, refused }
}

spec fn are_justified(survey: Survey, saved: Ledger, followed: Map<Text, Serial>) -> Bool {
  every id, serial in followed {
    has_left(survey, saved, serial) and any position, object in survey.objects {
      object.id == id and may_bear(survey, saved, position, serial)
    }
  }
}

// The object may bear the number, no other has that tag, and the line that had it has gone.
spec fn is_clear(survey: Survey, saved: Ledger, position: Int, serial: Serial) -> Bool {
  may_bear(survey, saved, position, serial)
    and has_left(survey, saved, serial)
    and every other, object in survey.objects { other == position or object.tag != :whole(serial) }
}

spec fn has_left(survey: Survey, saved: Ledger, serial: Serial) -> Bool {
  every object in survey.objects { object.id != saved.issues.get(serial)?.object }
}

// Its tag is whole, in use and not the register's, and it has no confirmation or number.
spec fn may_bear(survey: Survey, saved: Ledger, position: Int, serial: Serial) -> Bool {
  object = survey.objects.get(position) else return false
  object.tag == :whole(serial)
    and saved.is_in_use(serial)
    and not saved.identities.has(object.id)
    and not listed_keys(survey).has(key_of(serial))
    and not is_plain_fit(survey, position)
}

// For each number in use, the objects that bear its tag and are free to take it. And for each other
// object with a tag, what's in its way. earlier_work.stet rests on this, and on `choose`.
pub fn bearers_in(survey: Survey, saved: Ledger) -> (Map<Serial, List<Int>>, Map<Int, Refusal>) {
  claim lists_bearers(survey, saved, result.0, survey.objects.size)

  var bearers = Map<Serial, List<Int>>(), refused = Map<Int, Refusal>()
  listed = listed_keys(survey)
  for position, object in survey.objects {
    invariant lists_bearers(survey, saved, bearers, position)

    match object.tag else continue {
      :damaged => refused[position] = :damaged
      :several => refused[position] = :several
      :other(number) => refused[position] = if is_plain_fit(survey, position) {
        :in_register
      } else {
        :not_issued(number)
      }
      :whole(serial) if saved.identities.get(object.id) == :temporary(serial) => continue
      :whole(serial) => if listed.has(key_of(serial)) or is_plain_fit(survey, position) {
        refused[position] = :in_register
      } else if refusal_by(saved, object.id, serial) is some(refusal) {
        refused[position] = refusal
      } else {
        bearers.get_or_insert(serial, []).push(position)
      }
    }
  }

  (bearers, refused)
}

// It has just the objects before `end` that may bear each number, and each of them once.
spec fn lists_bearers(
  survey: Survey,
  saved: Ledger,
  bearers: Map<Serial, List<Int>>,
  end: Int,
) -> Bool {
  has_only_those = every serial, objects in bearers {
    not objects.is_empty()
      and ascends(objects)
      and every position in objects { position < end and may_bear(survey, saved, position, serial) }
  }

  has_only_those and every position in 0..end {
    every serial: Serial {
      if may_bear(survey, saved, position, serial) {
        bearers.get(serial) is some(objects) and objects.has(position)
      }
    }
  }
}

// Every T number that an entry or its set has had.
fn listed_keys(survey: Survey) -> Set<Text> {
  var keys = Set<Text>()
  for entry in survey.entries {
    for listed in entry.own_numbers() + entry.wholes {
      if listed.key.starts_with(t_number.prefix) { keys.add(listed.key) }
    }
  }

  keys
}

// The whole label is a number in the register, as "1911 T 4" may be.
fn is_plain_fit(survey: Survey, object: Int) -> Bool {
  not survey.objects[object].label.is_damaged and not survey.fitting[object].is_empty()
}

fn refusal_by(saved: Ledger, object: Str, serial: Serial) -> Refusal? {
  if not saved.issues.has(serial) { return :not_issued(temporary_number(serial)) }
  if not saved.is_in_use(serial) { return :retired(serial) }
  match try saved.identities.get(object) {
    :entry(_) => :confirmed
    :temporary(own) => :has_another(own)
  }
}

// Of several with one tag, it can only be the numbered line with nothing but its label changed.
pub fn choose(survey: Survey, bearers: [Int], issued_to: Str) -> Int? {
  claim if result is some(chosen) { bearers.has(chosen) } else { bearers.size != 1 }

  if bearers is [only] { return only }
  [only] = bearers.filter(it => is_relabelled(survey.objects[it], issued_to)) else return none
  only
}

// A clear tag gives its object the number, however the rest of its line reads.
pub proof fn keeps_its_number(survey: Survey, saved: Ledger, position: Int, serial: Serial) {
  require 0 <= position < survey.objects.size and is_clear(survey, saved, position, serial)

  claim if Tags(survey, saved) returns tags {
    saved.refiled(tags.followed).identities.get(survey.objects[position].id) == :temporary(serial)
  }
}

// The harms, in the words of the ticket and the brief.
pub proof fn takes_nothing(survey: Survey, saved: Ledger, followed: Map<Text, Serial>) {
  require are_justified(survey, saved, followed)

  spec after_tags = saved.refiled(followed)

  // A tag never makes, changes or takes back a confirmation.
  claim every id, identity in after_tags.identities {
    if identity is :entry(_) { saved.identities.get(id) == identity }
  }

  claim every id, identity in saved.identities {
    if identity is :entry(_) { after_tags.identities.get(id) == identity }
  }

  // No listed object loses its number, and none gains one but by a whole tag.
  claim every object in survey.objects {
    after_tags.identities.get(object.id) == saved.identities.get(object.id)
      or (not saved.identities.has(object.id)
        and object.tag is some(:whole(serial))
        and after_tags.identities.get(object.id) == :temporary(serial))
  }

  // No number comes out of retirement, or has its date changed.
  claim every serial: Serial {
    after_tags.is_in_use(serial) == saved.is_in_use(serial)
      and after_tags.issues.get(serial)?.date == saved.issues.get(serial)?.date
  }
}
