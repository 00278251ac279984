// The entries that an unmatched object might be.
import widgets/combobox
import ../museum
import ../rules/candidates { Candidate }
import ../rules/inventory { Object }
import ./comparison { Comparison }
import ./confirming { ConfirmButton }
import ./desk { decide_about }

const page_size = 12

pub view Choices(position: Int, object: Object) {
  var extra_shown = 0
  live ranked =
    candidates.ranked(museum.survey, museum.ledger_after_tags, museum.outcome.matches, position)
  live front_runners = candidates.front_runners(@ranked)
  live others = @ranked.filter(it => not @front_runners.any(runner => runner.entry == it.entry))
  live shown = (@front_runners + @others).first_items(
    @front_runners.size.clamp(1, page_size) + @extra_shown
  ).list()

  <p class="standing" role="status">{why_unmatched(position, object)}</p>
  for i, candidate in @shown {
    <Choice object={object} candidate={candidate} is_likeliest={i < @front_runners.size}/>
  }
  if @shown.size < @ranked.size {
    <button class="more ghost" on.click={@extra_shown += page_size}>
      "Show more candidates ({@ranked.size - @shown.size})"
    </button>
  }
  <RuledOut object={object}/>
  <EntrySearch position={position} object={object}/>
}

// The registrar may know better than both the label and the measurements.
view EntrySearch(position: Int, object: Object) {
  var typed = ""
  var picked_key: Text? = none
  live options = candidates.search(museum.survey.entries, @typed, 8)
  live picked = museum.survey.entries.find_where(entry => entry.id() == @picked_key)

  <div class="search">
    <combobox.Combobox
      aria-label="Compare with another entry"
      placeholder="Compare with another entry: type a number or a word"
      text={@typed}
      options={@options}
      mode={:auto_highlight}
      no_options={if @typed.is_blank() { none } else { some("Nothing in the register has that.") }}
      on.input={@typed = value}
      on.pick={(@typed, @picked_key) = ("", copy museum.survey.entries.get(value)?.id())}
    >
      view row(option) {
        if museum.survey.entries.get(option) is some(entry) {
          "{entry.number.text} {entry.description}"
          if entry.is_itemised() { " (itemised by you)" }
        }
      }
    </combobox.Combobox>
  </div>
  if @picked is some(entry) {
    candidate = candidates.candidate(museum.survey, museum.outcome.matches, position, entry)
    if not museum.ledger_after_tags.is_ruled_out(object.id, @picked_key else "") {
      <Choice object={object} candidate={candidate} is_likeliest={false}/>
    }
  }
}

fn why_unmatched(position: Int, object: Object) -> Text {
  if not object.label.has_number() { return "It has no number that can be read." }

  match museum.survey.fitting.get(position) else [] {
    [] => match candidates.numbers_with_part(museum.survey, position) {
      [] => why_no_fit(position)
      [only] => "The register has the number {only}, but not this part."
      several =>
        "The register has {several.size} numbers that its label could have, but not this part."
    }
    [only] => "Its label fits only {museum.survey.entries[only].number.text}, but {doubt_about(position, only)}."
    several => "Its label fits {several.size} entries, so only you can say which it is."
  }
}

fn why_no_fit(position: Int) -> Text {
  words = candidates.leading_words(museum.survey, position).map(it => "“{it}”")
  is_waiting = museum.survey.waits_for_a_line(position)
  if words.is_empty() {
    if not is_waiting { return "Its label fits nothing in the register." }
    return "Its label fits nothing so far, but it might fit a line that couldn't be read."
  }

  leads = "{words.join(" and ")} {if words.size == 1 { "leads" } else { "lead" }} to the register"
  also = if is_waiting { " It might also fit a line that couldn't be read." } else { "" }
  "Its label fits nothing as it stands, but {leads}.{also}"
}

fn doubt_about(position: Int, entry: Int) -> Text {
  objects = museum.survey.objects
  only = candidates.candidate(museum.survey, museum.outcome.matches, position, entry)
  if museum.ledger_after_tags.is_ruled_out(
    objects[position].id,
    museum.survey.entries[entry].id(),
  ) {
    return "you ruled that out"
  }

  if museum.survey.entries[entry].is_itemised() { return "you gave that number yourself" }
  if only.holder is some(holder) { return "{objects[holder].name} already fills that" }
  if only.evidence.material == :differs or only.evidence.size == :differs {
    return "the material or the size is against it"
  }

  if not only.evidence.is_convincing() {
    return "the material and the size aren't enough to be sure"
  }

  if museum.survey.may_hide_fits and only.evidence.is_partial() {
    return "it might also fit a line that couldn't be read"
  }

  for other, fitting in museum.survey.fitting {
    is_rival =
      other != position and fitting == [entry] and museum.outcome.standings[other].is_open()
    if is_rival { return "so does the label on {objects[other].name}" }
  }

  "you had decided otherwise"
}

view Choice(object: Object, candidate: Candidate, is_likeliest: Bool) {
  entry = museum.survey.entries.get(candidate.entry) else return
  holder = candidate.holder.map(other => copy museum.survey.objects[other].name)

  <Comparison object={object} entry={entry} evidence={candidate.evidence}>
    if holder is some(name) { <span class="badge">"Filled by {name}"</span> }
    <button
      class="ghost"
      aria-label="Rule out {entry.number.text}"
      on.click={decide_about(object, :rule_out(object.id, entry.id()))}
    >
      "Rule out"
    </button>
    <ConfirmButton
      object={object}
      entry={entry}
      class.primary={is_likeliest}
      aria-label="Confirm {entry.number.text}"
    />
  </Comparison>
}

view RuledOut(object: Object) {
  keys = museum.ledger_after_tags.ruled_out.get(object.id) else return
  entries = museum.survey.entries_among(keys)

  if entries.is_empty() { return }
  <p class="ruled-out">
    <span class="muted">"Ruled out:"</span>
    for entry in entries key entry.id() {
      <button class="small" on.click={decide_about(object, :reconsider(object.id, entry.id()))}>
        "Reconsider {entry.number.text}"
      </button>
    }
  </p>
}
