// The first screen, which has the totals and every set.
import ../address
import ../museum
import ../parts/lineup { Lineup }
import ../rules/sets { Tally }
import ./offers { Offers }
import ./set_diagram { SetDiagram }

table Shown | label: Str {
  every_set | "All"
  complete  | "Complete"
  short     | "Incomplete"
}

pub view SetsScreen(part: Str) {
  live asked_for = museum.survey.entries.first_where(entry => entry.id() == part)?.set
  live chosen = copy (museum.outcome.sets.first_where(it => it.set == @asked_for)
    else museum.outcome.sets.first())

  <header>
    <hgroup>
      <h1>"What the register lists, and where it is now"</h1>
      <p>"Ranges, parts and old numbers are followed to the shelves. Doubts are left to you."</p>
    </hgroup>
    if museum.waiting > 0 {
      <a class="button primary" href={address.of_screen(:identify)}>
        "Identify {museum.waiting.with_noun("object", "objects")}"
      </a>
    }
  </header>
  <Totals/>
  if @chosen is some(tally) {
    <div class="sets">
      <SetDiagram key={tally.set} tally={tally}/>
      <SetList chosen={tally.set}/>
    </div>
  } else {
    <p class="empty">
      "The register has no sets. A set is a number with parts, such as 212a-f, or a range, such as 301-306."
    </p>
  }
  <Offers/>
}

view Totals() {
  live complete = museum.outcome.sets.count(it => it.is_complete)
  live found = museum.outcome.matches.by_entry.size
  live numbered = museum.outcome.standings.count(it => it is :numbered(_))

  <dl class="totals">
    <div>
      <dt>"Sets complete"</dt><dd>"{@complete}" <small>" of {museum.outcome.sets.size}"</small></dd>
    </div>
    <div>
      <dt>"Entries found"</dt><dd>"{@found}" <small>" of {museum.survey.entries.size}"</small></dd>
    </div>
    <div>
      <dt>"Objects to identify"</dt>
      <dd>"{museum.waiting}" <small>" of {museum.survey.objects.size}"</small></dd>
    </div>
    <div><dt>"Temporary numbers"</dt><dd>"{@numbered}"</dd></div>
  </dl>
}

view SetList(chosen: Int) {
  var shown = Shown.every_set
  live listed = museum.outcome.sets.filter(
    it => @shown == :every_set or it.is_complete == (@shown == :complete)
  )

  <section class="set-list" aria-label="Sets">
    <div class="segmented" role="group" aria-label="Show">
      for choice in Shown.all {
        <button aria-pressed={@shown == choice} on.click={@shown = choice}>{choice.label}</button>
      }
    </div>
    if @listed.is_empty() {
      <p class="muted">
        if @shown == :complete { "No set is complete yet." } else { "Every set is complete." }
      </p>
    }
    <ul>
      for tally in @listed row_height 92 { <SetRow tally={tally} is_chosen={tally.set == chosen}/> }
    </ul>
  </section>
}

view SetRow(tally: Tally, is_chosen: Bool) {
  heading = museum.survey.sets.get(tally.set) else return
  first = museum.survey.entries.get(tally.parts[0]) else return

  <li>
    <a class="set" href={address.of_set(first)} aria-current={if is_chosen { "true" }}>
      <span class="name">{heading.name} <small class="accession">{heading.number}</small></span>
      if tally.is_complete {
        <span class="badge success">"Complete"</span>
      } else {
        <span class="badge">"{tally.found} of {tally.parts.size}"</span>
      }
      <Lineup parts={tally.parts}/>
    </a>
  </li>
}
