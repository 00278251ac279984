// The one way to confirm that an object is an entry.
import widgets/dialog
import ../museum
import ../rules/inventory { Object }
import ../rules/ledger { temporary_number }
import ../rules/register { Entry }
import ./desk { keep_on_desk }
import ./numbering { retirement }

// `holder` names another object that fills the entry now.
pub view ConfirmButton(object: Object, entry: Entry, holder: Text? = none, ...button) {
  <button on.click={confirm(object, entry, holder)} ...>"Confirm"</button>
}

action confirm(object: Object, entry: Entry, holder: Text?) {
  skip if running

  if holder is some(name) {
    question = "{entry.number.text} is filled by {name}. Give it to {object.name} instead?"
    detail = "An entry has only one object, so {name} will no longer fill it."
    if not await dialog.confirm(question, detail: detail, accept: "Replace it") { return }
  }

  if museum.ledger.identities.get(object.id) is some(:temporary(serial)) {
    question = "Confirm {entry.number.text}, and retire {temporary_number(serial)}?"
    if not await dialog.confirm(question, detail: retirement, accept: "Confirm and retire") {
      return
    }
  }

  // Another tab may have changed the lists meanwhile, or gone to or from the example.
  if not museum.survey.objects.any(it => it.id == object.id) { return }
  keep_on_desk(object)
  museum.confirm(object.id, entry.number.key)
}
