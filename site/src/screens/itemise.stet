// Where the registrar divides one entry into pieces, and changes them later.
import icons { Icon }
import router
import ../address
import ../museum
import ../rules/itemising { Revision, piece_id }
import ../rules/number
import ../rules/piece_rows { PieceRow }
import ../rules/register { Entry }
import ./revising { UndoButton }

pub view ItemiseScreen(entry: Str) {
  if museum.survey.itemisable.get(entry) is some(whole) {
    <Editor key={(whole.number.key, museum.shows_example)} whole={whole}/>
    return
  }

  <div class="empty">
    if museum.ledger_after_tags.pieces_of(entry).is_empty() {
      <h1>"This entry can't be itemised"</h1>
      <p>"It has to be in the register, in no set, and with nothing listed under its number."</p>
    } else {
      <h1>"The itemising of {number.text_of_key(entry)} is set aside"</h1>
      <p>
        "Its entry is gone, is in a set, or has something listed under its number. It counts again, with its confirmations, if the lists are put back."
      </p>
      <UndoButton entry={entry}/>
    }
    <a class="button" href={address.of_screen(:sets)}>"See the sets"</a>
  </div>
}

fn new_row(whole: Entry) -> PieceRow {
  PieceRow { material: whole.material.written, size: whole.size.written }
}

fn saved_rows(whole: Entry) -> List<PieceRow> {
  pieces = museum.ledger_after_tags.pieces_of(whole.number.key)
  if pieces.is_empty() { [new_row(whole)] } else { pieces.map(it => piece_rows.row_of(it)) }
}

view Editor(whole: Entry) {
  // The saved pieces from which the rows started.
  var seen = museum.ledger_after_tags.pieces_of(whole.number.key)
  var rows = saved_rows(whole)
  var problem = ""
  live highest = museum.highest_serial(whole)
  live spans = piece_rows.spans_of(@rows, @highest)

  action save() {
    skip if running

    to = piece_rows.pieces_of(@rows, @highest) catch e {
      @problem = piece_rows.explain(e)
      if e is :blank_name(row) { Window.focus("name-{row}") }
      if e is :bad_count(row) { Window.focus("count-{row}") }
      return
    }

    @problem = ""
    revision = Revision { entry: whole.number.key, from: @seen, to }
    match await revising.save(revision, []) {
      :saved => router.push(address.of_set_with(piece_id(revision.entry, revision.to[0].serial)))
      :would_undo(_) => {}
      :overtaken => {
        @problem = "{revising.overtaken} Check the pieces and their numbers, and try again."
        saved = museum.ledger_after_tags.pieces_of(revision.entry)
        if saved != @seen { (@seen, @rows) = (saved, saved_rows(whole)) }
      }
    }
  }

  fn add_row() {
    @rows.push(new_row(whole))
    Window.focus("name-{@rows.size}")
  }

  <header>
    <hgroup>
      <h1>"{if @seen.is_empty() { "Itemise" } else { "The pieces of" }} {whole.number.text}"</h1>
      <p>
        "“{whole.description}”. The pieces are your own record, and the register stays as it is."
      </p>
    </hgroup>
    if not @seen.is_empty() { <UndoButton entry={whole.number.key}/> }
  </header>
  <form class="pieces card" on.submit={save()}>
    <ol>
      for i, _ in @rows key i {
        <Row
          row={edit @rows[i]}
          place={i + 1}
          numbers={@spans.get(i).map(span => numbers_in(span, whole)) else ""}
          on.remove={_ = @rows.remove(i)}
        />
      }
    </ol>
    if not @problem.is_empty() { <p class="alert danger" role="alert">{@problem}</p> }
    <footer>
      <button type="button" on.click={add_row()}><Icon name={icons.plus}/>"Add a row"</button>
      <a class="button ghost end" href={address.of_screen(:sets)}>"Leave"</a>
      <button class="primary">"Save the pieces"</button>
    </footer>
  </form>
}

fn numbers_in(span: (Int, Int), whole: Entry) -> Text {
  (first, last) = (whole.number.piece(span.0).text, whole.number.piece(span.1).text)
  if first == last { first } else { "{first} to {last}" }
}

view Row(edit row: PieceRow, place: Int, numbers: Str, on.remove) {
  <li>
    <span class="numbers accession">{numbers}</span>
    <label class="name">
      <span>"Name"</span>
      <input id="name-{place}" aria-label="Name in row {place}" value={edit @row.name}/>
    </label>
    <label>
      <span>"Count"</span>
      <input
        id="count-{place}"
        aria-label="Count in row {place}"
        inputmode="numeric"
        disabled={@row.serial is not none}
        value={edit @row.count}
      />
    </label>
    <label>
      <span>"Material"</span>
      <input aria-label="Material in row {place}" value={edit @row.material}/>
    </label>
    <label>
      <span>"Size"</span>
      <input aria-label="Size in row {place}" value={edit @row.size}/>
    </label>
    <button
      type="button"
      class="ghost"
      aria-label="Remove {if @row.serial is none { "row {place}" } else { numbers }}"
      on.click={on.remove()}
    >
      "Remove"
    </button>
  </li>
}
