// The subjects that are kept in this browser.
import json { Json }
import page
import storage
import widgets/toasts
import ./journal
import ./subjects { Change, Subjects }
import ./undo_offer { offer_undo }

data Kept { subjects: Subjects = Map() }
Kept is Json

live saved = storage.slot("subjects", Kept {})

// While the saved diary can't be opened, changes are only kept here, as those to its entries are.
var unsaved: Subjects? = none

live kept = @unsaved else @saved.value.subjects
pub live all = if journal.is_sample { @kept } else { without_trials(@kept) }

fn without_trials(take subjects: Subjects) -> Subjects {
  subjects.retain((_, subject) => not subject.is_trial)
  subjects
}

// Her own entries may come by a paste, by an Undo or from another tab.
task end_trials {
  run while not journal.is_loading and @all.size < @kept.size

  keep(latest())
}

// Another tab may have just changed them.
fn latest() -> Subjects {
  @saved.read_again()
  @all
}

fn keep(subjects: Subjects) {
  if journal.keeps_saving() { @saved.set(Kept { subjects }) } else { @unsaved = subjects }
}

// Gives these names to the subject that has this key, or else to a new one. Fails with a Refusal.
pub fn save(key: Str?, names: [Text]) {
  var changed = latest()
  its_key: Text = key else subjects.key_for(page.uuid())
  before = copy changed.get(its_key)
  subjects.put(edit changed, its_key, names, is_trial: before?.is_trial else journal.is_sample)
  after = changed[its_key]
  if before == after { return }
  keep(changed)
  news = "{if before is none { "Made" } else { "Changed" }} the subject “{after.label()}”."
  announce(Change { key: its_key, before, after }, news)
}

pub fn remove(key: Str) {
  var changed = latest()
  before = changed.swap_remove(key) else return
  keep(changed)
  announce(Change { key, before, after: none }, "Removed the subject “{before.label()}”.")
}

// Returns the changes that it made, for Undo.
pub fn erase() -> List<Change> {
  changes = latest().map((key, subject) => Change { key, before: subject, after: none })

  // The slot would hold on to any text that it couldn't read in full, which may have names in it.
  for suffix in ["", ".unread", ".replaced"] { _ = Storage.set(:local, "subjects{suffix}", none) }

  @saved.read_again()
  changes
}

action announce(change: Change, news: Text) {
  overlap if running

  if await offer_undo(news) { undo([change]) }
}

pub fn undo(changes: [Change]) {
  if changes.is_empty() { return }
  var changed = latest()
  for change in changes {
    subjects.undo(edit changed, change) catch refusal {
      toasts.show("A change to a subject can’t be undone. {refusal.reason()}", kind: :warning)
    }
  }

  keep(changed)
}
