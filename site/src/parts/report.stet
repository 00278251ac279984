// A table of results, which can be searched, sorted and downloaded.
import csv
import fields
import icons { Icon }
import extra/data_table { Column, DataTable }

// The column that marks itemised pieces, which a museum with none does without.
pub fn note_columns(has_pieces: Bool) -> List<Column> {
  if has_pieces { [data_table.column("note", "Note")] } else { [] }
}

pub view Report<T: fields.Fields + Owned + Copy>(
  table: data_table.table<T>,
  label: Str,
  empty: Str,
  file_name: Str,
  cell: view(T, Text),
) {
  // Every column is written as words, or a spreadsheet would turn 1911.10 into 1911.1.
  fn download() {
    columns = table.visible_columns
    var writer = csv.Writer.for_people(',', List.filled(columns.size, :words))
    writer.write_row(columns.map(it => it.label))
    for row in table.matching_rows() { writer.write_row(table.cell_texts(row, columns)) }

    Files.download(Files.from_bytes(file_name, "text/csv", "\u{feff}{writer.take_text()}"))
  }

  <DataTable table={table} label={label} empty={empty} cell={cell}>
    view buttons() {
      <button disabled={table.total == 0} on.click={download()}>
        <Icon name={icons.download}/>"Download CSV"
      </button>
    }
  </DataTable>
}
