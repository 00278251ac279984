// Where the registrar decides what each object is. The queue is on the left, and one object is on
// the desk.
import ../address
import ../museum
import ../parts/silhouette { Silhouette }
import ../parts/tag { Tag }
import ./desk { Desk }

live doubtful = museum.outcome.objects_where(it => it is :doubtful)
live strays = museum.outcome.objects_where(it => it is :no_history)

pub view IdentifyScreen(id: Str) {
  live waiting = @doubtful + @strays
  live asked_for = museum.survey.objects.find_where(object => object.id == id)
  live chosen = @asked_for else @waiting.first()

  <header>
    <hgroup>
      <h1>"Identify"</h1>
      <p>
        if @waiting.is_empty() {
          "No object is waiting."
        } else {
          "{@waiting.size.with_noun("object is", "objects are")} waiting for your decision."
        }
      </p>
    </hgroup>
  </header>
  if not id.is_empty() and @asked_for is none {
    <p class="alert warning">"The object in that link isn't in the inventory."</p>
  }
  if @chosen is some(position) and museum.survey.objects.get(position) is some(object) {
    <div class="identify">
      <Desk key={object.id} position={position} object={object} next={after(position, @waiting)}/>
      <div class="queue">
        <Queue title="Might be in the register" objects={@doubtful} chosen={position}/>
        <Queue title="No known history" objects={@strays} chosen={position}/>
      </div>
    </div>
  } else {
    <div class="empty">
      <p>"Every object in the inventory has an entry or a temporary number."</p>
      <a class="button" href={address.of_screen(:sets)}>"See the sets"</a>
    </div>
  }
}

// The next waiting object in the inventory's order, going round to the start.
fn after(position: Int, waiting: [Int]) -> Int? {
  others = waiting.filter(other => other != position)
  others.filter(other => other > position).min() else others.min()
}

view Queue(title: Str, objects: [Int], chosen: Int) {
  if objects.is_empty() { return }
  <h2>"{title} ({objects.size})"</h2>
  <ul aria-label={title}>
    for position in objects row_height 48 {
      object = museum.survey.objects.get(position) else continue
      <li>
        <a href={address.of_object(object)} aria-current={if position == chosen { "true" }}>
          <Silhouette description={object.description} material={object.material}/>
          <span class="words"><span>{object.description}</span><small>{object.name}</small></span>
          <Tag label={object.label}/>
        </a>
      </li>
    }
  </ul>
}
