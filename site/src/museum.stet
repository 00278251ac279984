// The page's state, which is saved in the browser. Other files change it only through this one.
import json { Json }
import storage
import ./example
import ./rules/outcome { Outcome }
import ./rules/project { Decision, Project }
import ./rules/survey { Survey }

// The example has a ledger of its own, so that playing with it uses up no real numbers.
data Saved is Json { own: Project, example: Project, shows_example: Bool }

const first_visit = Saved { own: Project(), example: example.project(), shows_example: true }

live store = storage.slot("museum", first_visit, area: :unsent)

pub live shows_example = @store.value.shows_example
pub live project = if @shows_example { @store.value.example } else { @store.value.own }
pub live lists = @project.lists
pub live ledger = @project.ledger
pub live survey = Survey(@lists)
pub live outcome = Outcome(@survey, @ledger)

fn change<R: Owned>(make_change: pure fn(edit Project) -> R) -> R {
  is_example = @shows_example
  @store.change(saved => {
    if is_example { make_change(edit saved.example) } else { make_change(edit saved.own) }
  })
}

pub fn decide(decision: Decision) { change(it => it.decide(decision)) }
