// The id that an object's decisions are filed under. Only this file builds one or cuts one up. Ids
// are in saved work, in backups and in links, so their two forms can't change:
//
//   With an item code   code/description                                  s1/sword
//   With none           item/shelf/label/description/material/size#count  /top//key/iron/#1
//
// Cells are in lower case and without accents. Nothing is escaped, so a cell may have a / or a #,
// and only the last # begins the count.
//
// What comes before the count is the line's *wording*, and lines with the same wording are *twins*.
// A list is read with its twins counted from the top. Once some have come and gone, the counts that
// they keep are in the saved order, which `in_order` applies.
import text_search
import ./inventory { Object }
import ./sheet { Column, Row }

pub fn of_coded(code: Str, row: Row) -> Text { "{code}/{text_search.fold(row.cell(:description))}" }

// `counts` has how many lines of each wording have been read.
pub fn of_uncoded(row: Row, edit counts: Map<Text, Int>) -> Text {
  columns = [Column.item, :shelf, :label, :description, :material, :size]
  wording = columns.map(column => text_search.fold(row.cell(column))).join("/")
  counts.increment(wording)
  of_twin(wording, counts[wording])
}

pub fn of_twin(wording: Str, count: Int) -> Text { "{wording}#{count}" }

pub fn wording_in(id: Str) -> Str { id.cut_last('#').0 }

// The id with the same wording, and the next count.
pub fn next(id: Str) -> Text {
  (wording, count) = id.cut_last('#')
  of_twin(wording, (count?.to_int() else 1) + 1)
}

// All that's known of an object that has left the inventory, as in "s1, sword".
pub fn in_words(id: Str) -> Text {
  id.trim_suffix("#1").split('/').list().filter(cell => not cell.is_empty()).join(", ")
}

// Whether the object's line, but for its label, has the wording that's in the `earlier` id.
pub fn is_relabelled(object: Object, earlier: Str) -> Bool {
  label = "/{text_search.fold(object.label.written)}/"
  (before, some(after)) = wording_in(object.id).cut_text(label) else return false
  wording_in(earlier).starts_with("{before}/") and wording_in(earlier).ends_with("/{after}")
}

// Two objects with one id would share their decisions, and their temporary number.
pub spec fn are_distinct(objects: [Object]) -> Bool {
  every i, object in objects {
    every j, other in objects { i == j or object.id != other.id }
  }
}

// Twins take the ids that `order` has for their wording, in turn. A line for which it has none
// keeps the id that it was read with, or else takes the next that's free.
pub fn in_order(objects: [Object], order: [Text]) -> List<Object> {
  claim are_distinct(result) and result.size == objects.size
  claim every i, object in result { identical(object, Object { ..objects[i], id: object.id }) }

  var unused = order.reversed().group_by(id => Text(wording_in(id)))
  var ordered = List<Object>(), taken = Set<Text>()
  for object in objects {
    invariant are_distinct(ordered) and every done in ordered { taken.has(done.id) }

    var id = copy object.id
    if not object.has_code and edit unused.get(wording_in(object.id)) is some(ids) {
      id = ids.pop() else id
    }

    while taken.has(id) { id = next(id) }
    taken.add(id)
    ordered.push(Object { ..object, id })
  }

  ordered
}
