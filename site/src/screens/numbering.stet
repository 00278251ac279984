// Issuing and retiring temporary numbers.
import router
import widgets/dialog
import widgets/toasts
import ../address
import ../museum
import ../parts/tag { Tag }
import ../rules/inventory { Object }
import ../rules/itemising { text_of_id }
import ../rules/label { Label }
import ../rules/ledger { Holding, Serial }
import ../rules/tagging { Refusal }
import ./desk { decide_about }
import ../rules/t_number { temporary_number }

pub const retirement = "A retired number stays in the book, and is never issued again."

// Leaves out any object that has been decided since it was asked about, as in another tab.
pub fn issue_to(ids: [Text]) {
  wanted = Set.of(ids)
  open = museum.outcome.objects_where(it => it.is_open()).map(it => copy museum.survey.objects[it])
  objects = open.filter(object => wanted.has(object.id))
  if museum.issue_numbers(objects).size < objects.size {
    toasts.show(
      "No number was issued, since the browser couldn't save it or none is left.",
      kind: :error,
    )
  }
}

pub view NumberOffer(position: Int, object: Object) {
  live has_candidates = museum.outcome.standings.get(position) == :doubtful

  action issue() {
    skip if running

    // An object that waits has a confirmation only if that has been set aside.
    if copy museum.ledger_after_tags.identities.get(object.id) is some(:entry(key)) {
      had = text_of_id(key)
      question = "{object.name} was confirmed as {had}. Give it a temporary number instead?"
      detail = "That entry's line was changed or removed. The confirmation will no longer count if the line is put back."
      if not await dialog.confirm(question, detail: detail, accept: "Issue a number") { return }
      museum.decide(:reopen(Holding { object: object.id, identity: :entry(key) }))
    } else if @has_candidates {
      question = "{object.name} might be in the register. Give it a temporary number anyway?"
      detail = "Its candidates stay, so you can still identify it later."
      if not await dialog.confirm(question, detail: detail, accept: "Issue a number") { return }
    }

    router.replace(address.of_object(object))
    issue_to([object.id])
    Window.focus("desk")
  }

  <div class="offer">
    <span>
      if @has_candidates {
        "None of these, or no way to tell?"
      } else {
        "No entry is left that it looks like."
      }
    </span>
    <button class.primary={not @has_candidates} on.click={issue()}>
      "Give it a temporary number"
    </button>
  </div>
}

pub view NumberHeld(object: Object, serial: Serial) {
  action retire() {
    skip if running

    (held, holder) = (serial, copy object)
    question = "Retire {temporary_number(held)}?"
    if await dialog.confirm(
      question,
      detail: retirement,
      accept: "Retire it",
      is_destructive: true,
    ) {
      decide_about(holder, :retire(held))
    }
  }

  <div class="offer held">
    <span role="status">
      "Its temporary number is " <Tag label={Label(temporary_number(serial))}/>
    </span>
    <button on.click={retire()}>"Retire this number"</button>
  </div>
}

pub view TagRefusal(position: Int) {
  refusal = museum.tags.refused.get(position) else return

  <p class="alert unfollowed">{explain(refusal)}</p>
}

table explain(refusal: Refusal) -> Text {
  :damaged                      => "Its tag is damaged, so it isn't followed."
  :several                      => "Its label has two different T numbers, so neither is followed."
  :in_register                  => "The register lists the T number on its label, so that isn't followed as a tag."
  :not_issued(number)           => "{number} wasn't issued here or in a restored backup, so its tag isn't followed."
  :retired(serial)              => "{temporary_number(serial)} is retired, so its tag isn't followed."
  :confirmed                    => "It has a confirmation, and keeps that, so its tag isn't followed."
  :has_another(own)             => "It already has {temporary_number(own)}, and keeps that, so its tag isn't followed."
  :still_listed(serial, holder) => "{temporary_number(serial)} belongs to {name_of(holder)}, which is still in the inventory, so this tag isn't followed."
  :shared(serial, rival)        => "{name_of(rival)} is tagged {temporary_number(serial)} too, so this tag isn't followed."
}

fn name_of(position: Int) -> Text { museum.survey.objects[position].name }
