// The book of temporary numbers, and tags to print for those in use.
import icons { Icon }
import extra/data_table { column }
import widgets/dialog
import ../address
import ../museum
import ../parts/report { Report }
import ../rules/reports { NumberRow }
import ./numbering

// One with a confirmation that's set aside is left out, since that has to be asked about by name.
fn stray_ids() -> List<Text> {
  strays = museum.outcome.objects_where(it => it is :no_history)
  ids = strays.map(it => copy museum.survey.objects[it].id)
  ids.filter(id => not museum.ledger_after_tags.identities.has(id))
}

action number_strays() {
  skip if running

  asked = stray_ids()
  question = "Issue {asked.size.with_noun("temporary number", "temporary numbers")}?"
  detail = "A number can be retired afterwards, but never used again."
  if await dialog.confirm(question, detail: detail, accept: "Issue") {
    numbering.issue_to(stray_ids().filter(id => asked.has(id)))
  }
}

pub view NumbersScreen() {
  live rows = reports.number_rows(museum.survey, museum.ledger_after_tags)
  live in_use = @rows.filter(row => not row.is_retired and row.object is not none)
  live strays = stray_ids().size
  live columns = [
    column("number", "Number", cell_class: "accession"),
    column("description", "Object"),
    column("item", "Item", cell_class: "accession"),
    column("shelf", "Shelf"),
    column("issued", "Issued"),
    column("status", "Status", filter: true),
  ]
  live table = data_table.table(@rows, row => row.number, @columns)

  <header class="screen-only">
    <hgroup>
      <h1>"Temporary numbers"</h1>
      <p>
        "For objects with no known history. "
        if museum.next_number is some(next) { "The next will be {next}." } else { "None is left." }
      </p>
    </hgroup>
    if museum.has_both_lists and @strays > 0 {
      <button class="primary" on.click={number_strays()}>
        "Number {@strays.with_noun("object", "objects")} with no history"
      </button>
    }
  </header>
  <div class="screen-only">
    <Report
      table={@table}
      label="Temporary numbers"
      empty="No temporary number has been issued here yet."
      file_name="temporary-numbers.csv"
    >
      view cell(row, field) {
        <Cell row={row} field={field} text={@table.cell_text(row, field)}/>
      }
    </Report>
  </div>
  if not @in_use.is_empty() { <Tags rows={@in_use}/> }
}

view Cell(row: NumberRow, field: Str, text: Str) {
  if field == "number" and row.is_retired {
    <del>{text}</del>
  } else if field == "description"
      and museum.survey.objects.get(row.object else -1) is some(object) {
    <a href={address.of_object(object)}>{text}</a>
  } else {
    {text}
  }
}

view Tags(rows: [NumberRow]) {
  <section>
    <header class="screen-only">
      <h2>"Tags to tie on"</h2>
      <button on.click={Window.print()}><Icon name={icons.printer}/>"Print tags"</button>
    </header>
    <ul class="tags">
      for row in rows key row.number {
        <li>
          <strong>{row.number}</strong>
          <span>{row.description}</span>
          <small>"{row.item} · {row.shelf}"</small>
        </li>
      }
    </ul>
  </section>
}
