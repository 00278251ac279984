// Confirms that one object is an entry.
import widgets/dialog
import ../museum
import ../rules/inventory { Object }
import ../rules/itemising { text_of_id }
import ../rules/ledger { Holding }
import ../rules/object_id
import ../rules/register { Entry }
import ./desk { keep_on_desk }
import ./numbering { retirement }
import ../rules/t_number { temporary_number }

pub view ConfirmButton(object: Object, entry: Entry, ...button) {
  <button on.click={confirm(object, entry)} ...>"Confirm"</button>
}

// While a question is open, another tab may decide something, change the lists or pieces, or go to
// or from the example. So this looks again after each answer.
action confirm(object: Object, entry: Entry) {
  skip if running

  was_example = museum.shows_example
  var agreed = List<Holding>()
  while museum.catch_up(was_example)
      and museum.survey.objects.any(it => it.id == object.id)
      and not museum.was_revised_away(entry) {
    held = museum.confirm(object.id, entry.id(), agreed) else return keep_on_desk(object)
    if not await agrees_to_undo(held, object, entry.number.text) { return }
    agreed.push(held)
  }
}

fn agrees_to_undo(held: Holding, object: Object, wanted: Str) -> Bool {
  match held.identity {
    :temporary(serial) => await dialog.confirm(
      "Confirm {wanted}, and retire {temporary_number(serial)}?",
      detail: retirement,
      accept: "Confirm and retire",
    )
    :entry(key) if held.object == object.id => {
      had = text_of_id(key)
      how = if museum.ledger_after_tags.identities.has(object.id) {
        "confirmed as"
      } else {
        "matched with"
      }

      await agrees_to_replace(
        "{object.name} was {how} {had}. Confirm it as {wanted} instead?",
        "An object fills only one entry, so it will no longer be {had}.",
      )
    }
    :entry(_) => if museum.survey.objects.first_where(it => it.id == held.object)?.name
        is some(name) {
      await agrees_to_replace(
        "{wanted} is filled by {name}. Give it to {object.name} instead?",
        "An entry has only one object, so {name} will no longer fill it.",
      )
    } else {
      await agrees_to_replace(
        "{wanted} was confirmed for “{object_id.in_words(held.object)}”. Give it to {object.name} instead?",
        "That object's line was changed or removed. It will no longer fill {wanted} if the line is put back.",
      )
    }
  }
}

fn agrees_to_replace(question: Str, detail: Str) -> Bool {
  await dialog.confirm(question, detail: detail, accept: "Replace it")
}

// As in "S1 was confirmed as 212". Its object may have left the inventory.
pub fn describe(held: Holding) -> Text {
  name = museum.survey.objects.first_where(it => it.id == held.object)?.name
    else "“{object_id.in_words(held.object)}”"
  match held.identity {
    :entry(id) => "{name} was confirmed as {text_of_id(id)}"
    :temporary(serial) => "{name} has the number {temporary_number(serial)}"
  }
}
