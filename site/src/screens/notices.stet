// What the registrar needs to know on every screen.
import router
import ../address { Screen }
import ../drafts
import ../museum
import ../rules/inventory
import ../rules/itemised
import ../rules/number
import ../rules/register

pub fn use_own_lists() {
  museum.show_example(false)
  router.push(address.of_screen(if museum.has_both_lists { :sets } else { :lists }))
}

pub view Notices(screen: Screen) {
  live set_aside = museum.outcome.set_aside(museum.ledger_after_tags)
  live itemisings =
    itemised.set_aside(museum.ledger_after_tags.itemisings, museum.survey.itemisable)

  <div class="notices">
    if museum.is_unreadable {
      <p role="alert">
        "The work that was saved in this browser couldn't be read. If you have a backup, choose “Use my own lists” and restore it."
      </p>
    }
    if museum.shows_example {
      <p class="example">
        <span>"This is an invented museum, to try things on."</span>
        if screen != :lists {
          <button class="small" on.click={use_own_lists()}>"Use my own lists"</button>
        }
      </p>
    }
    if screen != :lists and drafts.has_changes {
      <p>"Your changes to the lists aren't saved, so they aren't matched yet." <ToLists/></p>
    }
    if screen != :lists and museum.survey.problem_count > 0 {
      <p>
        "The lists have {museum.survey.problem_count.with_noun("problem", "problems")}, so these results may leave something out."
        <ToLists/>
      </p>
    }
    if screen is :sets | :lists { <ColumnsInDoubt is_draft={screen == :lists}/> }
    if screen is :sets | :lists and not @itemisings.is_empty() {
      <p>
        "Set aside: {@itemisings.size.with_noun("itemising", "itemisings")} whose entry is gone, or can no longer be itemised. One counts again, with its confirmations, if the lists are put back."
        for entry in @itemisings {
          <a href={address.of_itemising(entry)}>{number.text_of_key(entry)}</a>
        }
      </p>
    }
    if screen is :sets | :lists and @set_aside > 0 {
      <p>
        "Set aside: {@set_aside.with_noun("confirmation", "confirmations")} whose object or entry was changed or removed. One counts again if its line is put back."
      </p>
    }
  </div>
}

view ColumnsInDoubt(is_draft: Bool) {
  live entries = Text(if is_draft { drafts.lists.register } else { museum.lists.register })
  live objects = Text(if is_draft { drafts.lists.inventory } else { museum.lists.inventory })
  live numbers = register.rival_headings(@entries)
  live labels = inventory.rival_headings(@objects)

  <Rivals headings={@numbers} list="register" role="number" surest="Accession number"/>
  <Rivals headings={@labels} list="inventory" role="label" surest="Label"/>
}

view Rivals(headings: [Text], list: Str, role: Str, surest: Str) {
  [used, ..] = headings else return
  named = headings.map(it => "“{it}”").join(" and ")

  <p>
    "In the {list}, {named} could equally be the {role}. “{used}” is used, since it comes first. If that's wrong, head only the right one “{surest}”."
  </p>
}

view ToLists() { <a href={address.of_screen(:lists)}>"Open the lists"</a> }

pub view NothingToMatch() {
  <div class="empty">
    <h1>"Nothing to match yet"</h1>
    <p>"Paste the old register and the new inventory, and the sets will appear here."</p>
    <a class="button primary" href={address.of_screen(:lists)}>"Paste the lists"</a>
    <button on.click={museum.show_example(true)}>"See the example"</button>
  </div>
}
