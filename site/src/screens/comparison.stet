// One register entry beside the object on the desk, with what speaks for it and against it.
import icons { Icon }
import ../museum
import ../rules/evidence { Evidence }
import ../rules/inventory { Object }
import ../rules/register { Entry }
import ../rules/reports { itemised_mark }
import ../rules/verdict { Verdict }

pub view Comparison(object: Object, entry: Entry, evidence: Evidence, children: view()) {
  <div class="comparison">
    <div class="entry">
      <h4><span class="number">{entry.number.text}</span> " " {entry.description}</h4>
      <small>{provenance(entry)}</small>
    </div>
    <div class="buttons">children()</div>
    <dl>
      <Point name="Label" verdict={evidence.label}>
        <LabelFit object={object} evidence={evidence}/>
      </Point>
      <Point name="Material" verdict={evidence.material}>
        {or_not_given(entry.material.written)}
      </Point>
      <Point name="Size" verdict={evidence.size}>
        {or_not_given(entry.size.written)}
        if not entry.size.extents.is_empty() and not entry.size.written.contains("cm") {
          " ({entry.size.in_centimetres()})"
        }
      </Point>
    </dl>
  </div>
}

fn provenance(entry: Entry) -> Text {
  var facts = List<Text>()
  if museum.survey.sets.get(entry.set) is some(set) and set.name != entry.description {
    facts.push("Part of {set.name}")
  }

  if entry.is_itemised() { facts.push(itemised_mark) }
  for step in entry.later {
    facts.push(
      if step.note.is_empty() {
        "Became {step.number.text}"
      } else {
        "Became {step.number.text} ({step.note})"
      }
    )
  }

  facts.push("Line {entry.line}")
  facts.join(" · ")
}

fn or_not_given(written: Str) -> Str {
  if written.is_empty() { "Not in the register" } else { written }
}

view Point(name: Str, verdict: Verdict, children: view()) {
  <div data-verdict={verdict}>
    <dt>
      <VerdictIcon verdict={verdict}/>
      "{name} {verdict.phrase}"
    </dt>
    <dd>children()</dd>
  </div>
}

pub view VerdictIcon(verdict: Verdict) {
  match verdict {
    :agrees => <Icon name={icons.check}/>
    :near => <Icon name={icons.equal_approximately}/>
    :unknown => <Icon name={icons.minus}/>
    :differs => <Icon name={icons.x}/>
  }
}

// The characters that the label lacks are filled in with red ink.
view LabelFit(object: Object, evidence: Evidence) {
  if evidence.fit is some(fit) {
    written = fit.word else object.label
    label = if fit.has_unlisted_part { written.without_ending() } else { written }
    <span class="accession">
      for i, stretch in label.restore(fit.number) key i {
        if stretch.is_supplied { <ins>{stretch.text}</ins> } else { {stretch.text} }
      }
    </span>
    match fit.kind {
      :listed => ""
      :alias => ", by a renumbering"
      :whole => ", the whole set's number"
    }
    if fit.has_unlisted_part { ", but this part isn't listed" }
    if fit.word is some(word) { " (from “{word.written}” on the label)" }
  } else if object.label.has_number() {
    "It's none of this entry's numbers"
  } else {
    "No number to go on"
  }
}
