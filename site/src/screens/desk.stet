// One object, and what it is or might be.
import router
import ../address
import ../museum
import ../parts/lineup { Lineup }
import ../parts/silhouette { Silhouette }
import ../parts/tag { Tag }
import ../rules/candidates
import ../rules/inventory { Object }
import ../rules/ledger { Holding }
import ../rules/matching { Match }
import ../rules/project { Decision }
import ../rules/register { Entry }
import ./choices { Choices }
import ./comparison { Comparison }
import ./confirming { ConfirmButton }
import ./numbering { NumberOffer, NumberHeld, TagRefusal }

pub fn decide_about(object: Object, decision: Decision) {
  keep_on_desk(object)
  museum.decide(decision)
}

// The object stays on the desk after a decision, so that the registrar sees what came of it.
pub fn keep_on_desk(object: Object) {
  router.replace(address.of_object(object))
  Window.focus("desk")
}

pub view Desk(position: Int, object: Object, next: Int?) {
  live found = copy museum.outcome.matches.by_object.get(position)

  <article id="desk" class="desk card" tabindex="-1" aria-labelledby="object-name">
    <Exhibit object={object}/>
    <TagRefusal position={position}/>
    if @found is some(matched) {
      <Matched position={position} object={object} found={matched}/>
    } else if museum.outcome.standings.get(position) is some(:numbered(serial)) {
      <NumberHeld object={object} serial={serial}/>
      <Choices position={position} object={object}/>
    } else {
      <Choices position={position} object={object}/>
      <NumberOffer position={position} object={object}/>
    }
    if next is some(other) and museum.survey.objects.get(other) is some(following) {
      is_open = museum.outcome.standings.get(position)?.is_open() else false
      <a class="button next" class.primary={not is_open} href={address.of_object(following)}>
        if is_open { "Skip for now" } else { "Next object" }
      </a>
    }
  </article>
}

view Exhibit(object: Object) {
  <div class="exhibit">
    <span class="stand">
      <Silhouette description={object.description} material={object.material}/>
    </span>
    <div>
      <h2 id="object-name">{object.description}</h2>
      <p class="muted">"{object.name} · {object.shelf}"</p>
      <p class="facts">
        <Tag label={object.label}/>
        <span>{object.material.written}</span>
        <span>{object.size.written}</span>
      </p>
    </div>
  </div>
}

view Matched(position: Int, object: Object, found: Match) {
  entry = museum.survey.entries.get(found.entry) else return
  chosen = candidates.candidate(museum.survey, museum.outcome.matches, position, found.entry)

  <p class="standing success" role="status">
    match found.basis {
      :confirmed => "You confirmed that this is {entry.number.text}."
      :automatic => "Matched with {entry.number.text}, the only entry that its label fits."
    }
  </p>
  <Comparison object={object} entry={entry} evidence={chosen.evidence}>
    match found.basis {
      :confirmed => {
        held = Holding { object: object.id, identity: :entry(entry.id()) }
        <button on.click={decide_about(object, :reopen(held))}>"Take back"</button>
      }
      :automatic => {
        <button class="ghost" on.click={decide_about(object, :rule_out(object.id, entry.id()))}>
          "Rule out"
        </button>
        <ConfirmButton object={object} entry={entry}/>
      }
    }
  </Comparison>
  <SetProgress part={entry}/>
}

pub view SetProgress(part: Entry) {
  tally = museum.outcome.sets.first_where(it => it.set == part.set) else return
  heading = museum.survey.sets.get(part.set) else return

  <div class="progress">
    <p>
      <a href={address.of_set(part)}>{heading.name}</a>
      if tally.is_complete {
        " is complete."
      } else {
        " has {tally.found} of its {tally.parts.size} parts."
      }
    </p>
    <Lineup parts={tally.parts}/>
  </div>
}
