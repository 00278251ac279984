// Changes to the lists that haven't been saved yet. They belong to this tab, and outlast a reload.
import json { Json }
import storage
import ./museum
import ./rules/reading { Kind, text_of }
import ./rules/survey { Lists }

data Drafts is Json {
  texts: Map<Text, Text> = Map(),
  // What was saved when each was begun.
  originals: Map<Text, Text> = Map(),
}

live drafts = storage.slot("drafts", Drafts {}, area: :session)

// An earlier version of the page may have left a draft of the example, which stays until it's
// reset.
fn key_for(kind: Kind) -> Text {
  "{if museum.shows_example { "example" } else { "own" }}/{kind.name}"
}

fn drafted(kind: Kind) -> Text {
  @drafts.value.texts.get(key_for(kind)) else text_of(museum.lists, kind)
}

pub live lists = Lists {
  register: drafted(:register),
  inventory: drafted(:inventory),
  renumberings: drafted(:renumberings),
}

pub live has_changes = @lists != museum.lists

// This counts her own drafts while the example is shown, and any that the browser wouldn't save.
pub live would_be_lost = not @drafts.value.texts.is_empty()

// Whether saving would replace a list that another tab has saved since its draft was begun.
pub live is_overtaken = Kind.all.any(kind => {
  saved = text_of(museum.lists, kind)
  drafted(kind) != saved and (@drafts.value.originals.get(key_for(kind)) else saved) != saved
})

pub fn write(kind: Kind, text: Str) {
  if museum.shows_example or text == drafted(kind) { return }
  (key, saved) = (key_for(kind), Text(text_of(museum.lists, kind)))
  is_new = drafted(kind) == saved
  @drafts.change(it => {
    if text == saved { return it.forget(key) }
    it.texts[key] = text
    if is_new { it.originals[key] = saved }
  })
}

pub fn save() {
  if museum.set_lists(copy @lists) { discard() }
}

pub fn discard() {
  keys = Kind.all.map(kind => key_for(kind))
  @drafts.change(it => for key in keys { it.forget(key) })
}

fn Drafts.forget(edit self, key: Str) {
  @texts.swap_remove(key)
  @originals.swap_remove(key)
}
