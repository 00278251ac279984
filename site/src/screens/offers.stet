// The entries that may really be sets, and a search for any other that can be itemised.
import router
import widgets/combobox
import ../address
import ../museum
import ../rules/candidates
import ../rules/itemised

pub view Offers() {
  var typed = ""
  live likely = itemised.likely(museum.survey)
  live offered = @likely.filter(entry => not museum.outcome.is_confirmed(entry))
  live allowed = museum.survey.itemisable.values()
  live options = candidates.search(@allowed, @typed, 8)

  <section class="offers" aria-labelledby="offers">
    <h2 id="offers">"One number, several pieces"</h2>
    <p class="muted">
      "Where the register gives a whole service one line, itemise it, so that each piece can be found."
    </p>
    if not @offered.is_empty() {
      <ul>
        for position in @offered row_height 48 {
          entry = museum.survey.entries.get(position) else continue
          <li>
            <span class="accession">{entry.number.text}</span>
            <span class="words"><span>{entry.description}</span></span>
            <a
              class="button small"
              href={address.of_itemising(entry.id())}
              aria-label="Itemise {entry.number.text}"
            >
              "Itemise"
            </a>
          </li>
        }
      </ul>
    }
    <combobox.Combobox
      aria-label="Itemise another entry"
      placeholder="Find an entry to itemise: type a number or a word"
      text={@typed}
      options={@options}
      mode={:auto_highlight}
      no_options={if @typed.is_blank() { none } else { some(nothing_found) }}
      on.input={@typed = value}
      on.pick={
        if @allowed.get(value) is some(entry) { router.push(address.of_itemising(entry.id())) }
      }
    >
      view row(option) {
        if @allowed.get(option) is some(entry) { "{entry.number.text} {entry.description}" }
      }
    </combobox.Combobox>
  </section>
}

const nothing_found =
  "No such entry can be itemised. It has to be in no set, with nothing listed under its number."
