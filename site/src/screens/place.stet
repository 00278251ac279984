// Where the registrar chooses an object for each of a set's missing parts, and confirms them all.
import widgets/dialog
import ../address
import ../museum
import ./desk { SetProgress }
import ../rules/placing { Placement, Snapshot }
import ../rules/proposals { Choices }
import ./confirming { describe }
import ./gap { GapChoices }

// What came of confirming.
data Placed { count: Int, left_out: List<Placement> }

// It shows the museum as it was when she began, so that nothing moves while she chooses.
pub view PlaceScreen(part: Str) {
  var seen = museum.snapshot()
  var placed: Placed? = none
  live set = @seen.survey.entries.first_where(it => it.id() == part)?.set

  if @placed is some(result) {
    <Result part={part} placed={result}/>
  } else if @set is some(set) {
    <Placing seen={@seen} set={set} part={part} on.placed={@placed = value}/>
  } else {
    <div class="empty">
      <h1>"That set isn't in the register"</h1>
      <a class="button" href={address.of_screen(:sets)}>"See the sets"</a>
    </div>
  }
}

view Placing(seen: Snapshot, set: Int, part: Str, on.placed: Placed) {
  var choices = proposals.propose(seen.survey, seen.ledger, seen.outcome, set)
  live gaps = seen.gaps_in(set)

  <header>
    <hgroup>
      <h1>"Place pieces: {seen.survey.sets[set].name}"</h1>
      <p>
        if @gaps.is_empty() {
          "No part of this set is missing."
        } else {
          "Choose an object for each missing part. Nothing counts until you confirm."
        }
      </p>
    </hgroup>
  </header>
  <div class="gaps">
    for gap in @gaps row_height 180 {
      <GapChoices seen={seen} gap={gap} choices={edit @choices}/>
    }
  </div>
  <footer>
    <a class="button ghost" href={address.of_set_with(part)}>"Leave"</a>
    <ConfirmChoices seen={seen} choices={@choices} on.placed={on.placed(value)}/>
  </footer>
}

// The one way to confirm several objects together.
pub view ConfirmChoices(seen: Snapshot, choices: Choices, on.placed: Placed) {
  action confirm() {
    skip if running

    (was_example, chosen) = (museum.shows_example, seen.placements(choices))
    if not museum.catch_up(was_example) { return }
    replaced = seen.replaced_by(museum.still_allowed(chosen))
    if not replaced.is_empty() {
      question = "Replace {replaced.size.with_noun("confirmation", "confirmations")} that had been set aside?"
      named = replaced.map(it => "{describe(it)}. ").join("")
      detail = "{named}One that's replaced won't count again if its line is put back."
      if not await dialog.confirm(question, detail: detail, accept: "Replace and confirm") {
        return
      }

      if not museum.catch_up(was_example) { return }
    }

    left_out = museum.place(chosen, replaced)
    await on.placed(Placed { count: chosen.size - left_out.size, left_out })
  }

  <button class="primary" disabled={choices.by_part.is_empty()} on.click={confirm()}>
    "Confirm {choices.by_part.size.with_noun("choice", "choices")}"
  </button>
}

view Result(part: Str, placed: Placed) {
  live entry = copy museum.survey.entries.first_where(it => it.id() == part)
  live next =
    proposals.next_set(museum.survey, museum.ledger_after_tags, museum.outcome, @entry?.set else -1)

  task announce {
    Window.scroll_to("top")
    Window.focus("placed")
  }

  <article id="placed" class="placed card" tabindex="-1">
    <h1>"{placed.count.with_noun("piece", "pieces")} placed"</h1>
    for choice in placed.left_out key choice.object.id {
      <p class="alert warning">
        "Your choice of {choice.object.name} for {choice.entry.number.text} was left out, since another tab has decided or changed one of them."
      </p>
    }
    if @entry is some(entry) { <SetProgress part={entry}/> }
    <div class="row">
      if museum.outcome.sets.first_where(it => it.set == @next) is some(tally) {
        heading = museum.survey.sets[tally.set]
        <a class="button primary" href={address.of_placing(museum.survey.entries[tally.parts[0]])}>
          "Next set: {heading.name}"
        </a>
      } else {
        <span class="muted">"No other set has proposals."</span>
      }
      <a class="button" href={address.of_set_with(part)}>"Back to the sets"</a>
    </div>
  </article>
}
