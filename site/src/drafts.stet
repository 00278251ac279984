// Changes to the lists that haven't been saved yet. They belong to this tab, and outlast a reload.
import json { Json }
import storage
import ./museum
import ./rules/reading { Kind, text_of }
import ./rules/survey { Lists }

data Drafts is Json { texts: Map<Text, Text> = Map() }

live drafts = storage.slot("drafts", Drafts {}, area: :session)

fn key_for(kind: Kind) -> Text {
  "{if museum.shows_example { "example" } else { "own" }}/{kind.name}"
}

fn drafted(kind: Kind) -> Text {
  @drafts.value.texts.get(key_for(kind)) else text_of(museum.lists, kind)
}

pub live lists = Lists {
  register: drafted(:register),
  inventory: drafted(:inventory),
  renumberings: drafted(:renumberings),
}

pub live has_changes = @lists != museum.lists

pub fn write(kind: Kind, text: Str) {
  if text == drafted(kind) { return }
  (key, is_saved) = (key_for(kind), text == text_of(museum.lists, kind))
  @drafts.change(it => if is_saved { _ = it.texts.swap_remove(key) } else { it.texts[key] = text })
}

pub fn save() {
  _ = museum.set_lists(copy @lists)
  discard()
}

pub fn discard() {
  keys = Kind.all.map(kind => key_for(kind))
  @drafts.change(it => it.texts.retain((key, _) => not keys.has(key)))
}
