// Where the lists are pasted, and checked against how they were read.
import router
import extra/code_view
import extra/data_table { Column, DataTable, column }
import widgets/dialog
import widgets/tabs
import widgets/toasts
import ../address
import ../drafts
import ../museum
import ../rules/reading { Kind, Reading, text_of }
import ./guide { Guide }
import ./keeping { Keeping }
import ./notices { use_own_lists }

action discard() {
  skip if running

  if await agrees_to("Discard your changes to the lists?", "Discard") { drafts.discard() }
}

// A yes doesn't count if another tab has gone to or from the example meanwhile.
fn agrees_to(question: Str, accept: Str) -> Bool {
  was_example = museum.shows_example
  await dialog.confirm(question, accept: accept, is_destructive: true)
    and museum.shows_example == was_example
}

pub view ListsScreen() {
  var kind = Kind.register

  action save() {
    skip if running

    question = "Another tab has saved a list that you were changing. Replace it with yours?"
    if drafts.is_overtaken and not await agrees_to(question, "Replace") { return }
    drafts.save()
    if museum.has_both_lists { return router.push(address.of_screen(:sets)) }
    toasts.show("Saved. Matching starts once there's a register and an inventory.")
    @kind = if museum.survey.entries.is_empty() { :register } else { :inventory }
  }

  <header>
    if museum.shows_example {
      <hgroup>
        <h1>"The example's lists"</h1>
        <p>"These can be read and copied, but not changed."</p>
      </hgroup>
      <button class="primary" on.click={use_own_lists()}>"Use my own lists"</button>
    } else {
      <hgroup>
        <h1>"Your lists"</h1>
        <p>"Paste from a spreadsheet, or type. Nothing leaves this browser."</p>
      </hgroup>
      <button class="ghost" disabled={not drafts.has_changes} on.click={discard()}>
        "Discard changes"
      </button>
      <button class="primary" disabled={not drafts.has_changes} on.click={save()}>
        "Save and match"
      </button>
    }
  </header>
  <tabs.Tabs
    id="lists"
    aria-label="Lists"
    items={Kind.all}
    selected={@kind}
    on.select={@kind = value}
  >
    view label(each) { "{each.title}" }
  </tabs.Tabs>
  <tabs.Panel id="lists"><Editor key={(@kind, museum.shows_example)} kind={@kind}/></tabs.Panel>
  <Keeping/>
}

view Editor(kind: Kind) {
  var text: Text = text_of(drafts.lists, kind)
  live drafted = Text(text_of(drafts.lists, kind))
  live found = reading.read(drafts.lists, kind)
  live marks = marks_on(@drafted, @found)

  task keep_the_draft {
    restart on @text

    drafts.write(kind, @text)
  }

  // The draft also changes when it's discarded, and when another tab saves.
  task follow_the_draft {
    restart on @drafted

    @text = @drafted
  }

  <div class="editor">
    <div class="stack">
      <code_view.CodeField
        aria-label="{kind.title} text"
        placeholder={guide.sample(kind)}
        marks={@marks}
        readonly={museum.shows_example}
        value={edit @text}
      />
      <Remarks reading={@found}/>
    </div>
    <Guide kind={kind}/>
  </div>
  if not @found.rows.is_empty() { <Preview kind={kind} reading={@found}/> }
}

fn marks_on(text: Str, found: Reading) -> List<code_view.Mark> {
  lines = text.lines()
  found.problems.filter_map(problem => {
    code_view.Mark { line: problem.line, start: 0, end: (try lines.get(problem.line - 1)).size }
  })
}

const max_problems_shown = 20

view Remarks(reading: Reading) {
  if not reading.problems.is_empty() {
    <ul class="problems" aria-label="Problems">
      for problem in reading.problems.first_items(max_problems_shown)
          key (problem.line, problem.message) {
        <li><strong>"Line {problem.line}. "</strong>{problem.message}</li>
      }
      if reading.problems.size > max_problems_shown {
        <li>"And {reading.problems.size - max_problems_shown} more."</li>
      }
    </ul>
  }
  if not reading.unused_headings.is_empty() {
    <p class="muted">"Columns that aren't used: {reading.unused_headings.join(", ")}."</p>
  }
}

view Preview(kind: Kind, reading: Reading) {
  live table = data_table.table(reading.rows, row => row.id, columns_for(kind))

  <h2>"Read as {reading.summary}"</h2>
  <DataTable table={@table} label="How the list was read"/>
}

fn columns_for(kind: Kind) -> List<Column> {
  line = column("line", "Line")
  looks = [
    column("description", "Description"),
    column("material", "Material"),
    column("size", "Size", sortable: false),
  ]
  match kind {
    :register =>
      [line, column("number", "Number", cell_class: "accession")] + looks + [column("place", "Set")]
    :inventory => [
      line,
      column("item", "Item"),
      column("place", "Shelf"),
      column("number", "Label", cell_class: "accession"),
    ] + looks
    :renumberings => [
      line,
      column("number", "Old number", cell_class: "accession"),
      column("successor", "New number", cell_class: "accession"),
      column("description", "Note"),
    ]
  }
}
