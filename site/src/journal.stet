// The diary that's kept in this browser.
import storage
import time { Date }
import widgets/toasts
import ./aside
import ./dates
import ./diary { Diary, Passage }
import ./edits { Edit, to_add, undone }
import ./line_breaks
import ./moves
import ./roster
import ./sample
import ./subjects { Change }
import ./undo_offer { offer_undo }

// Each entry is saved under its date.
live saved = storage.records<Passage>("entries")

// While the saved entries can't be read, a change could replace one that the page never saw. So
// from then until a reload, changes are only kept here. None stands for a deleted entry.
var unsaved = Map<Text, Passage?>()

pub live is_loading = @saved.is_loading
pub live is_unavailable = @saved.is_unavailable or not @unsaved.is_empty() or roster.has_unsaved
live current = with_changes(with_plain_breaks(@saved.all), @unsaved)

// An earlier version of the page saved a file's own line breaks.
fn with_plain_breaks(take entries: Map<Text, Passage>) -> Map<Text, Passage> {
  for _, edit passage in entries { passage.text = line_breaks.plain(passage.text) }

  entries
}

fn with_changes(
  take entries: Map<Text, Passage>,
  changes: Map<Text, Passage?>,
) -> Map<Text, Passage> {
  for key, change in changes {
    if change is some(passage) { entries[key] = passage } else { _ = entries.swap_remove(key) }
  }

  entries
}

// The sample stands in for an empty diary. It's never saved, so it can't mix with a real one.
pub live is_sample = not @is_loading and @current.is_empty()
pub live shown = Diary(if @is_sample { sample.passages() } else { @current.values() })

pub fn add(passages: [Passage]) {
  edits = to_add(@current, passages)
  if edits.is_empty() {
    toasts.show("Your diary already has all of that.")
    return
  }

  // A word that was set aside in the sample may matter in a real diary.
  if @is_sample and not @is_unavailable { aside.clear() }
  new = edits.count((_, change) => change.before is none)
  apply(edits, describe_addition(new, edits.size - new))
}

fn describe_addition(new: Int, extended: Int) -> Text {
  added = "Added {new.with_noun("entry", "entries")}"
  if extended == 0 { return "{added}." }
  if new == 0 { return "Added to {extended.with_noun("entry", "entries")}." }
  "{added}, and added to {extended.with_noun("other", "others")}."
}

pub fn delete(date: Date) {
  var edits = Map<Text, Edit>()
  edits["{date}"] = Edit { before: @current.get("{date}"), after: none }
  apply(edits, "Deleted the entry for {dates.long(date)}.")
}

pub fn has_entry(date: Date) -> Bool { @current.has("{date}") }

pub fn move(from: Date, to: Date) {
  edits = moves.to_move(@current, from, to)
  if edits.is_empty() { return }
  apply(edits, "Moved the entry for {dates.long(from)} to {dates.long(to)}.", is_move: true)
}

pub fn erase() {
  var edits = Map<Text, Edit>()
  for key, passage in @current { edits[key] = Edit { before: passage, after: none } }

  for key in copy @saved.unreadable { @saved.remove(key) }

  // These words came from the diary, and may be its most private.
  forgotten = copy aside.keys
  aside.clear()
  apply(edits, "Your diary has been erased.", forgotten: forgotten, erased: roster.erase())
}

// `forgotten` has any words that the change stopped setting aside, and `erased` any subjects
// that went with it.
action apply(
  edits: Map<Text, Edit>,
  news: Text,
  forgotten: List<Text> = [],
  erased: List<Change> = [],
  is_move: Bool = false,
) {
  overlap if running

  for key, change in edits { put(key, change.after) }
  if not await offer_undo(news) { return }

  // It's read once, or else each `put` would have it worked out again.
  entries = copy @current
  if is_move and not moves.can_undo(edits, entries) {
    toasts.show(
      "That move can’t be undone. The entry has been changed again since.",
      kind: :warning,
    )
    return
  }

  for key, change in edits { put(key, undone(change, entries.get(key))) }

  for word in forgotten { aside.keep(word) }

  roster.undo(erased)
}

fn put(key: Str, passage: Passage?) {
  match passage {
    _ if @is_unavailable => @unsaved[key] = passage
    some(kept) => @saved.set(key, kept)
    none => @saved.remove(key)
  }
}
