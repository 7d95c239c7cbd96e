// The changes that the diarist can make to her diary, each with what it says and how it's undone.
import time { Date }
import widgets/toasts
import ./aside
import ./dates
import ./diary { Passage }
import ./edits { Edit }
import ./journal
import ./moves
import ./roster
import ./undo_offer { offer_undo }

pub fn add(passages: [Passage]) {
  replaces_sample = journal.is_sample and not journal.is_unavailable
  edits = journal.add(passages)
  if edits.is_empty() {
    toasts.show("Your diary already has all of that.")
    return
  }

  // A word that was set aside in the sample may matter in a real diary.
  if replaces_sample { aside.clear() }
  new = edits.count((_, change) => change.before is none)
  announce(edits, describe_addition(new, edits.size - new))
}

fn describe_addition(new: Int, extended: Int) -> Text {
  added = "Added {new.with_noun("entry", "entries")}"
  if extended == 0 { return "{added}." }
  if new == 0 { return "Added to {extended.with_noun("entry", "entries")}." }
  "{added}, and added to {extended.with_noun("other", "others")}."
}

pub fn delete(date: Date) {
  announce(journal.delete(date), "Deleted the entry for {dates.long(date)}.")
}

action announce(edits: Map<Text, Edit>, news: Text) {
  overlap if running

  if await offer_undo(news) { journal.undo(edits) }
}

pub action move(from: Date, to: Date) {
  overlap if running

  edits = journal.move(from, to)
  if edits.is_empty() { return }
  if not await offer_undo("Moved the entry for {dates.long(from)} to {dates.long(to)}.") { return }
  if moves.can_undo(edits, journal.current) {
    journal.undo(edits)
  } else {
    toasts.show(
      "That move can’t be undone. The entry has been changed again since.",
      kind: :warning,
    )
  }
}

pub action erase() {
  overlap if running

  // What's set aside came from the diary, and may be its most private words.
  keys = copy aside.keys
  aside.clear()
  subjects = roster.erase()
  edits = journal.erase()
  if not await offer_undo("Your diary has been erased.") { return }

  journal.undo(edits)
  for key in keys { aside.keep(key) }

  roster.undo(subjects)
}
