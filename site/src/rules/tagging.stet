// Knows a numbered object by its tag. Like an automatic match, that's worked out afresh and never
// saved, so the book still has each number under the id that it was issued to.
import ./evidence
import ./inventory { Object, looks_in }
import ./ledger { Ledger, Serial, temporary_number }
import ./survey { Survey }
import ./tag_reading { number_of }

// Why a tag isn't followed. Objects are named by their positions in the survey.
pub type Refusal =
  | damaged
  | several
  | in_register
  | not_issued(number: Text)
  | retired(Serial)
  | confirmed
  | has_another(own: Serial)
  | still_listed(serial: Serial, holder: Int)
  | shared(serial: Serial, rival: Int)

pub data Tags {
  // By the objects' ids. One that has the number anyway is in neither map.
  followed: Map<Text, Serial> = Map(),
  refused: Map<Int, Refusal> = Map(),
}

pub fn Tags.new(survey: Survey, book: Ledger) -> Tags {
  var (bearers, refused) = bearers_in(survey, book)
  var followed = Map<Text, Serial>()
  positions =
    Map.of(List.filled_by(survey.objects.size, i => i), i => (survey.objects[i].id[..], i))
  for serial, objects in bearers {
    issued_to = book.issues[serial].object
    chosen = choose(survey, objects, issued_to)
    for object in objects {
      if positions.get(issued_to) is some(holder) {
        refused[object] = :still_listed(serial, holder)
      } else if object == chosen {
        followed[survey.objects[object].id] = serial
      } else {
        rival = chosen else objects[if object == objects[0] { 1 } else { 0 }]
        refused[object] = :shared(serial, rival)
      }
    }
  }

  Tags { followed, refused }
}

// The ids that tagged objects have left behind among lines that read the same, which no other line
// should take. One stays vacant once its number is retired, so that retiring moves nothing.
pub fn vacated(survey: Survey, book: Ledger) -> Set<Text> {
  (bearers, refused) = bearers_in(survey, book)
  var tagged = bearers.filter_map((serial, objects) => {
    (try choose(survey, objects, book.issues[serial].object), serial)
  })

  for object, refusal in refused {
    if refusal is :retired(serial) and not book.identities.has(book.issues[serial].object) {
      tagged.push((object, serial))
    }
  }

  var ids = Set<Text>(), uncoded = Map<Text, Int>()
  if tagged.is_empty() { return ids }
  for position, object in survey.objects {
    if not object.has_code { uncoded[looks_in(object.id)] = position }
  }

  for (object, serial) in tagged {
    id = book.issues[serial].object
    left = uncoded.get(looks_in(id)) else continue
    if could_have_been(survey.objects[object], survey.objects[left]) { ids.add(id) }
  }

  ids
}

// An object can be moved and described again, but a brass bell never was an iron key.
fn could_have_been(tagged: Object, other: Object) -> Bool {
  looks_in(tagged.id) != looks_in(other.id)
    and (tagged.material.compare(other.material) is :agrees | :unknown
      or evidence.share_a_word(tagged.description, other.description))
}

// For each number in use, the objects that bear its tag and are free to take it. And for each other
// object with a tag, what's in its way.
fn bearers_in(survey: Survey, book: Ledger) -> (Map<Serial, List<Int>>, Map<Int, Refusal>) {
  var bearers = Map<Serial, List<Int>>(), refused = Map<Int, Refusal>()
  listed = listed_keys(survey)
  for position, object in survey.objects {
    match object.tag else continue {
      :damaged => refused[position] = :damaged
      :several => refused[position] = :several
      :other(number) => refused[position] = if is_plain_fit(survey, position) {
        :in_register
      } else {
        :not_issued(number)
      }
      :whole(serial) if book.identities.get(object.id) == :temporary(serial) => continue
      :whole(serial) => if listed.has(number_of(serial).key) or is_plain_fit(survey, position) {
        refused[position] = :in_register
      } else if refusal_by(book, object.id, serial) is some(refusal) {
        refused[position] = refusal
      } else {
        bearers.get_or_insert(serial, []).push(position)
      }
    }
  }

  (bearers, refused)
}

// Every T number that an entry or its set has had.
fn listed_keys(survey: Survey) -> Set<Text> {
  var keys = Set<Text>()
  for entry in survey.entries {
    for listed in entry.own_numbers() + entry.wholes {
      if listed.key.starts_with("t") { keys.add(listed.key) }
    }
  }

  keys
}

// The whole label is a number in the register, as "1911 T 4" may be.
fn is_plain_fit(survey: Survey, object: Int) -> Bool {
  not survey.objects[object].label.is_damaged and not survey.fitting[object].is_empty()
}

fn refusal_by(book: Ledger, object: Str, serial: Serial) -> Refusal? {
  if not book.issues.has(serial) { return :not_issued(temporary_number(serial)) }
  if not book.is_in_use(serial) { return :retired(serial) }
  match try book.identities.get(object) {
    :entry(_) => :confirmed
    :temporary(own) => :has_another(own)
  }
}

// Of several with one tag, it can only be the numbered line with nothing but its label changed.
fn choose(survey: Survey, bearers: [Int], issued_to: Str) -> Int? {
  if bearers is [only] { return only }
  [only] = bearers.filter(it => survey.objects[it].is_relabelled(issued_to)) else return none
  only
}
