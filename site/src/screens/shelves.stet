// Every object in the inventory, with what it turned out to be.
import extra/data_table { column }
import ../address
import ../museum
import ../parts/report { Report, note_columns }
import ../parts/silhouette { Silhouette }
import ../parts/tag { Tag }
import ../rules/reports { ShelfRow }

pub view ShelvesScreen() {
  live rows = reports.shelf_rows(museum.survey, museum.outcome)
  live columns = [
    column("description", "Object"),
    column("item", "Item", cell_class: "accession"),
    column("shelf", "Shelf", filter: true),
    column("label", "Label"),
    column("status", "Status", filter: true),
    column("listed", "In the register", cell_class: "accession"),
    column("current", "Number now", cell_class: "accession"),
    column("set", "Set"),
  ] + note_columns(museum.has_pieces)
  live table = data_table.table(@rows, row => "{row.object}", @columns)

  <header>
    <hgroup>
      <h1>"On the shelves"</h1>
      <p>"Every object in the inventory. Open one to check its match, or to change it."</p>
    </hgroup>
  </header>
  <Report
    table={@table}
    label="Objects"
    empty="The inventory has no objects."
    file_name="shelves.csv"
  >
    view cell(row, field) {
      <Cell row={row} field={field} text={@table.cell_text(row, field)}/>
    }
  </Report>
}

view Cell(row: ShelfRow, field: Str, text: Str) {
  object = museum.survey.objects.get(row.object) else return
  standing = museum.outcome.standings.get(row.object) else return

  match field {
    "description" => {
      <a class="pictured" href={address.of_object(object)}>
        <Silhouette description={object.description} material={object.material}/>
        {text}
      </a>
    }
    "label" => <Tag label={object.label}/>
    "status" => <span
      class="badge"
      class.success={standing is :matched(_)}
      class.warning={standing.is_open()}
    >
      {text}
    </span>
    else => "{text}"
  }
}
