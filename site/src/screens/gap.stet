// One missing part, and the objects that could be chosen for it.
import ../parts/silhouette { Silhouette }
import ../parts/tag { Tag }
import ../rules/candidates
import ../rules/placing { Gap, Snapshot }
import ../rules/proposals { Choices }
import ../rules/reports { itemised_mark }
import ../rules/verdict { Verdict }
import ./comparison { VerdictIcon }

const page_size = 6

pub view GapChoices(seen: Snapshot, gap: Gap, edit choices: Choices) {
  var limit = page_size
  live entry = copy seen.survey.entries[gap.part]
  live chosen = copy @choices.by_part.get(gap.part)
  live taken = Set.of(@choices.by_part.values())
  live free = gap.objects.filter(object => object == @chosen or not @taken.has(object))
  live shown =
    @free.first_items(@limit) + @free[min(@limit, @free.size)..].filter(it => it == @chosen)

  <fieldset class="gap">
    <legend>
      <strong>{@entry.number.text}</strong>
      " {@entry.description} "
      <small>
        {
          [
            @entry.material.written,
            @entry.size.written,
            if @entry.is_itemised() { itemised_mark } else { "" },
          ]
            .filter(it => not it.is_empty())
            .join(" · ")
        }
      </small>
    </legend>
    for object in @shown {
      <label class="option">
        <input
          type="radio"
          name="part-{gap.part}"
          aria-label="{seen.survey.objects[object].name} for {@entry.number.text}"
          checked={object == @chosen}
          on.change={@choices.choose(gap.part, object)}
        />
        <Candidate seen={seen} position={object} part={gap.part}/>
      </label>
    }
    <div class="rest">
      <label class="option">
        <input
          type="radio"
          name="part-{gap.part}"
          aria-label="None for {@entry.number.text}"
          checked={@chosen is none}
          on.change={@choices.clear(gap.part)}
        />
        "None"
      </label>
      if @shown.size < @free.size {
        <button class="ghost small" on.click={@limit += 4 * page_size}>
          "Show more for {@entry.number.text} ({@free.size - @shown.size})"
        </button>
      }
      if gap.objects.is_empty() {
        <small>"No waiting object has it as a candidate."</small>
      } else if @free.size < gap.objects.size {
        <small>
          "{(gap.objects.size - @free.size).with_noun("candidate is", "candidates are")} chosen for another part."
        </small>
      }
    </div>
  </fieldset>
}

view Candidate(seen: Snapshot, position: Int, part: Int) {
  object = seen.survey.objects[position]
  evidence = candidates.candidate(seen.survey, seen.outcome.matches, position, part).evidence

  <Silhouette description={object.description} material={object.material}/>
  <span class="words">
    <span>{object.description}</span>
    <small>"{object.name} · {object.shelf}"</small>
  </span>
  <span class="evidence">
    <Point name="Label" verdict={evidence.label}><Tag label={object.label}/></Point>
    <Point name="Material" verdict={evidence.material}>{object.material.written}</Point>
    <Point name="Size" verdict={evidence.size}>{object.size.written}</Point>
  </span>
}

view Point(name: Str, verdict: Verdict, children: view()) {
  <span data-verdict={verdict}>
    <small><VerdictIcon verdict={verdict}/>"{name} {verdict.phrase}"</small>
    <span>children()</span>
  </span>
}
