import ../museum
import ./silhouette { Presence, Silhouette }

const max_shown = 24

pub fn presence_of(entry: Int) -> Presence {
  if museum.outcome.matches.by_entry.has(entry) { return :found }
  if museum.outcome.leads.has(entry) or museum.proposed.has(entry) { :possible } else { :missing }
}

// A set's parts, standing in a row.
pub view Lineup(parts: [Int]) {
  <span class="lineup">
    for part in parts.first_items(max_shown) {
      entry = museum.survey.entries.get(part) else continue
      presence = presence_of(part)
      <span role="img" aria-label="{entry.number.text} {entry.description}, {presence.word}">
        <Silhouette description={entry.description} material={entry.material} presence={presence}/>
      </span>
    }
    if parts.size > max_shown { <small>"and {parts.size - max_shown} more"</small> }
  </span>
}
