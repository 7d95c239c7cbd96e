// The subjects that are kept in this browser.
import json { Json }
import page
import storage
import widgets/toasts
import ./journal
import ./subjects { Change, Subjects }

data Kept { subjects: Subjects = Map() }
Kept is Json

live saved = storage.slot("subjects", Kept {})
pub live all = @saved.value.subjects

// Another tab may have just changed them.
fn latest() -> Subjects {
  @saved.read_again()
  @all
}

fn keep(subjects: Subjects) { @saved.set(Kept { subjects }) }

// Gives these names to the subject that has this key, or else to a new one. Fails with a Refusal.
pub fn save(key: Str?, names: [Text]) {
  var changed = latest()
  its_key: Text = key else subjects.key_for(page.uuid())
  before = copy changed.get(its_key)
  subjects.put(edit changed, its_key, names)
  after = changed[its_key]
  if before == after { return }
  keep(changed)
  news = "{if before is none { "Made" } else { "Changed" }} the subject “{after.label()}”."
  offer_undo(Change { key: its_key, before, after }, news)
}

pub fn remove(key: Str) {
  var changed = latest()
  before = changed.swap_remove(key) else return
  keep(changed)
  offer_undo(Change { key, before, after: none }, "Removed the subject “{before.label()}”.")
}

action offer_undo(change: Change, news: Text) {
  overlap if running

  if await journal.offer_undo(news) { undo(change) }
}

fn undo(change: Change) {
  var changed = latest()
  subjects.undo(edit changed, change) catch refusal {
    toasts.show("That can’t be undone. {refusal.reason()}", kind: :warning)
    return
  }

  keep(changed)
}
