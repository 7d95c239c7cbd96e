// The words and subjects that the diarist has set aside, and doesn't want drawn.
import json { Json }
import storage
import ./undo_offer { offer_undo }

data Unwanted { keys: List<Text> = [] }

// They were all words when this was first saved.
Unwanted is Json { keys as "words" }

live saved = storage.slot("set-aside", Unwanted {})
pub live keys = @saved.value.keys

pub action put(key: Text, label: Text) {
  overlap if running

  keep(key)
  if await offer_undo("“{label}” is set aside.") { bring_back(key) }
}

pub fn keep(key: Text) {
  @saved.change(it => if not it.keys.has(key) { it.keys.push(key) })
}

pub fn bring_back(key: Str) { @saved.change(it => it.keys.retain(other => other != key)) }

pub fn clear() { @saved.set(Unwanted {}) }
