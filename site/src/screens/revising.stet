// Saves an entry's pieces, after asking about any confirmation that would go.
import router
import widgets/dialog
import widgets/toasts
import ../address
import ../museum
import ../rules/itemising { Revision }
import ../rules/ledger { Holding, Revised }
import ../rules/number
import ./confirming { describe }

pub const overtaken = "Another tab has changed this entry, so nothing was saved."

// It's `would_undo` if she says no. While a question is open, another tab may confirm more, so this
// looks again after each answer.
pub fn save(revision: Revision, take agreed: List<Holding>) -> Revised {
  was_example = museum.shows_example
  while museum.catch_up(was_example) {
    revised = museum.itemise(revision, agreed)
    :would_undo(held) = revised else return revised
    if not await agrees_to(revision, held) { return revised }
    agreed += held
  }

  :overtaken
}

pub view UndoButton(entry: Str) {
  action undo() {
    skip if running

    was_example = museum.shows_example
    revision = Revision { entry, from: museum.ledger_after_tags.pieces_of(entry), to: [] }
    held = museum.ledger_after_tags.undone_by(revision)
    if not await agrees_to(revision, held) or museum.shows_example != was_example { return }
    match await save(revision, held) {
      :saved => router.push(address.of_screen(:sets))
      :would_undo(_) => {}
      :overtaken => toasts.show(overtaken, kind: :error)
    }
  }

  <button on.click={undo()}>"Undo the itemising"</button>
}

fn agrees_to(revision: Revision, held: [Holding]) -> Bool {
  whole = number.text_of_key(revision.entry)
  lost = held.map(it => "{describe(it)}. ").join("")
  wait = match held.size {
    0 => ""
    1 => "It will wait again. "
    else => "They will wait again. "
  }

  if revision.from.is_empty() {
    return await dialog.confirm("{lost}Itemise it anyway?", detail: wait, accept: "Itemise it")
  }

  (question, accept) = if revision.to.is_empty() {
    ("Undo the itemising of {whole}?", "Undo it")
  } else {
    ("Remove {held.size.with_noun("confirmed piece", "confirmed pieces")} of {whole}?", "Remove")
  }

  detail = "{lost}{wait}A removed piece's number is never used again."
  await dialog.confirm(question, detail: detail, accept: accept, is_destructive: true)
}
