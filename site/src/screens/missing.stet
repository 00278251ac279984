// The search list: every entry of the register that no object fills.
import extra/data_table { column }
import ../address
import ../museum
import ../parts/lineup { presence_of }
import ../parts/report { Report, note_columns }
import ../parts/silhouette { Silhouette }
import ../rules/reports { MissingRow }

pub view MissingScreen() {
  live rows = reports.missing_rows(museum.survey, museum.outcome, museum.proposed)
  live columns = [
    column("description", "Description"),
    column("number", "In the register", cell_class: "accession"),
    column("current", "Number now", cell_class: "accession"),
    column("set", "Set", filter: true),
    column("material", "Material"),
    column("size", "Size", sortable: false),
    column("leads", "Might be"),
  ] + note_columns(museum.has_pieces)
  live table = data_table.table(@rows, row => "{row.entry}", @columns)

  <header>
    <hgroup>
      <h1>"Still missing"</h1>
      <p>
        "Not yet found: {@rows.size} of the register's {museum.survey.entries.size.with_noun("entry", "entries")}."
      </p>
    </hgroup>
  </header>
  <Report
    table={@table}
    label="Missing entries"
    empty="Every entry has been found."
    file_name="missing.csv"
  >
    view cell(row, field) {
      match field {
        "description" => <Described row={row}/>
        "leads" => <Leads entry={row.entry}/>
        else => "{@table.cell_text(row, field)}"
      }
    }
  </Report>
}

view Described(row: MissingRow) {
  entry = museum.survey.entries.get(row.entry) else return

  <span class="pictured">
    <Silhouette
      description={entry.description}
      material={entry.material}
      presence={presence_of(row.entry)}
    />
    {entry.description}
  </span>
}

view Leads(entry: Int) {
  leads = museum.outcome.leads_for(entry, museum.proposed)

  for i, lead in leads.first_items(3) key lead {
    object = museum.survey.objects.get(lead) else continue
    if i > 0 { ", " }
    <a href={address.of_object(object)}>{object.name}</a>
  }
  if leads.size > 3 { " and {leads.size - 3} more" }
}
