// Backups of the registrar's work, and the way to and from the example.
import icons { Icon }
import json
import router
import uploads
import widgets/dialog
import widgets/toasts
import ../address
import ../drafts
import ../museum
import ../rules/project { Project }

pub view Keeping() {
  <section class="row">
    if museum.shows_example {
      <button on.click={reset_example()}><Icon name={icons.rotate_ccw}/>"Reset the example"</button>
    } else {
      <button on.click={download_backup()}><Icon name={icons.download}/>"Download a backup"</button>
      <uploads.FileButton
        accept=".json"
        multiple={false}
        on.files={for file in value { restore(file) }}
      >
        <Icon name={icons.upload}/>
        "Restore a backup"
      </uploads.FileButton>
      <span class="muted">
        "Your work, and the record of used numbers, is kept only in this browser."
      </span>
      <button class="ghost end" on.click={see_example()}>"See the example"</button>
    }
  </section>
}

fn see_example() {
  museum.show_example(true)
  router.push(address.of_screen(:sets))
}

fn download_backup() {
  Files.download(
    Files.from_bytes("old-register-backup.json", "application/json", json.encode(museum.backup()))
  )
}

action restore(file: File) {
  skip if running

  backup = json.try_decode<Project>(await Files.read_text(file) else "") else return toasts.show(
    "That isn't a backup from this page, or it's damaged. Nothing was changed.",
    kind: :error,
  )

  detail = "Its lists replace yours, and its decisions are added to yours. Where they disagree, yours stand. Retired numbers stay retired."
  if not await dialog.confirm("Restore this backup?", detail: detail, accept: "Restore") { return }
  museum.show_example(false)
  museum.restore(backup)
  drafts.discard()
  left_out = museum.ledger_as_saved.count_lacking(backup.ledger)
  if left_out == 0 {
    return toasts.show("The backup was restored.", kind: :success)
  }

  toasts.show(
    "The backup was restored, apart from {left_out.with_noun("decision", "decisions")} that yours overrule."
  )
}

action reset_example() {
  skip if running

  detail = "Its lists and decisions go back to the start. Its temporary numbers are retired."
  if not await dialog.confirm("Reset the example?", detail: detail, accept: "Reset") { return }
  museum.reset_example()
  if museum.shows_example { drafts.discard() }
}
