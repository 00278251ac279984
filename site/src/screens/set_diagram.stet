// One set, with a thread from each line of the register to its object on the shelves.
import ../address
import ../museum
import ../parts/lineup { presence_of }
import ../parts/silhouette { Silhouette }
import ../parts/tag { Tag }
import ../rules/diagram { Diagram, Shelf, Thread, row_height, shelf_name_height }
import ../rules/itemising { whole_of }
import ../rules/number
import ../rules/sets { Tally }

// What the pointer or the focus is on. Its threads stand out.
type Pointed = nothing | entry(Int) | object(Int)

fn is_lit(thread: Thread, pointed: Pointed) -> Bool {
  pointed == :entry(thread.entry) or pointed == :object(thread.object)
}

fn rems(quarters: Int) -> F64 { F64(quarters) / 4.0 }

pub view SetDiagram(tally: Tally) {
  var pointed = Pointed.nothing
  live drawn = Diagram(museum.survey, museum.outcome, museum.proposed, tally.parts)

  <article class="diagram card" aria-labelledby="set-name">
    <Heading tally={tally}/>
    <div class="sides" on.pointerleave={@pointed = :nothing}>
      <h3>"Old register"</h3>
      <h3>"Present shelves"</h3>
      <ol class="register">
        for part in tally.parts {
          <PartLine
            part={part}
            style.height="{rems(@drawn.part_height)}rem"
            on.pointerenter={@pointed = :entry(part)}
          />
        }
      </ol>
      <svg
        class="threads"
        class.pointing={@drawn.threads.any(it => is_lit(it, @pointed))}
        viewBox="0 0 100 {@drawn.height}"
        preserveAspectRatio="none"
        style.height="{rems(@drawn.height)}rem"
        aria-hidden="true"
      >
        for thread in @drawn.threads key (thread.entry, thread.object) {
          <path
            class.found={thread.is_found}
            class.lit={is_lit(thread, @pointed)}
            d="M0 {thread.from} C50 {thread.from} 50 {thread.to} 100 {thread.to}"
          />
        }
      </svg>
      <div>
        if @drawn.shelves.is_empty() {
          <p class="muted">"Nothing in the inventory looks like a part of this set."</p>
        }
        for shelf in @drawn.shelves {
          <ShelfBox shelf={shelf} on.point={@pointed = :object(value)}/>
        }
      </div>
    </div>
    <footer>
      <span class="key found">"Found"</span>
      <span class="key">"Possible, for you to decide"</span>
    </footer>
  </article>
}

view Heading(tally: Tally) {
  heading = museum.survey.sets.get(tally.set) else return
  shelves = Set.of(tally.parts.filter_map(part => {
    copy museum.survey.objects.get(try museum.outcome.matches.by_entry.get(part))?.shelf
  }))

  <header>
    <h2 id="set-name">{heading.name} <span class="accession">{heading.number}</span></h2>
    <p class="summary" class.success={tally.is_complete}>
      if tally.is_complete {
        "Complete. All {tally.parts.size} parts found"
      } else {
        "{tally.found} of {tally.parts.size} parts found"
      }
      if shelves.is_empty() { "." } else { ", on {shelves.size.with_noun("shelf", "shelves")}." }
    </p>
    if heading.unread_lines.first() is some(line) {
      <p class="alert warning">
        "Line {line} of the register couldn't be read, and may list more parts. This set can't be complete until it's corrected."
      </p>
    }
    <Actions tally={tally}/>
  </header>
}

view Actions(tally: Tally) {
  first = museum.survey.entries.get(tally.parts[0]) else return
  pieces = tally.parts.filter_map(part => copy museum.survey.entries.get(part)?.piece_id)
  wholes = Set.of(pieces.map(id => Text(whole_of(id)))).into_list()

  <div class="row actions">
    if tally.found < tally.parts.size {
      <a class="button" href={address.of_placing(first)}>"Place pieces"</a>
    }
    for whole in wholes {
      <a class="button" href={address.of_itemising(whole)}>
        "Change the pieces"
        if wholes.size > 1 { " of {number.text_of_key(whole)}" }
      </a>
    }
  </div>
}

view PartLine(part: Int, ...li) {
  entry = museum.survey.entries.get(part) else return
  presence = presence_of(part)
  <li data-presence={presence} ...>
    <span class="listed">{entry.number.text}</span>
    <span class="words">
      <span class="script">{entry.description} <span class="size">{entry.size.written}</span></span>
      <small>
        {presence.word}
        if entry.is_itemised() { " · itemised by you" }
        if not entry.later.is_empty() {
          <span class="now">" · now {entry.current_number().text}"</span>
        }
      </small>
    </span>
  </li>
}

view ShelfBox(shelf: Shelf, on.point: Int) {
  <h4 style.height="{rems(shelf_name_height)}rem">{shelf.name}</h4>
  <ul class="shelf">
    for position in shelf.objects {
      object = museum.survey.objects.get(position) else continue
      is_found = museum.outcome.matches.by_object.has(position)
      <li on.pointerenter={on.point(position)} on.focusin={on.point(position)}>
        <a
          href={address.of_object(object)}
          class.found={is_found}
          style.height="{rems(row_height)}rem"
        >
          <Silhouette description={object.description} material={object.material}/>
          <span class="words"><span>{object.description}</span><small>{object.name}</small></span>
          <Tag label={object.label}/>
        </a>
      </li>
    }
  </ul>
}
