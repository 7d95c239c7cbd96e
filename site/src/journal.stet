// The entries that are kept in this browser.
import storage
import time { Date }
import ./diary { Diary, Passage }
import ./edits { Edit, to_add, undone }
import ./line_breaks
import ./moves
import ./sample

// Each entry is saved under its date.
live saved = storage.records<Passage>("entries")

// While the saved entries can't be read, a change could replace one that the page never saw. So
// from then until a reload, changes are only kept here. None stands for a deleted entry.
var unsaved = Map<Text, Passage?>()
var has_stopped_saving = false

pub live is_loading = @saved.is_loading
pub live is_unavailable = @saved.is_unavailable or @has_stopped_saving
pub live current = with_changes(with_plain_breaks(@saved.all), @unsaved)

// An earlier version of the page saved a file's own line breaks.
fn with_plain_breaks(take entries: Map<Text, Passage>) -> Map<Text, Passage> {
  for _, edit passage in entries { passage.text = line_breaks.plain(passage.text) }

  entries
}

fn with_changes(
  take entries: Map<Text, Passage>,
  changes: Map<Text, Passage?>,
) -> Map<Text, Passage> {
  for key, change in changes {
    if change is some(passage) { entries[key] = passage } else { _ = entries.swap_remove(key) }
  }

  entries
}

// The sample stands in for an empty diary. It's never saved, so it can't mix with a real one.
pub live is_sample = not @is_loading and @current.is_empty()
pub live shown = Diary(if @is_sample { sample.passages() } else { @current.values() })

pub fn has_entry(date: Date) -> Bool { @current.has("{date}") }

// This and the three below return the edits that they made, for `undo`.
pub fn add(passages: [Passage]) -> Map<Text, Edit> { apply(to_add(@current, passages)) }

pub fn move(from: Date, to: Date) -> Map<Text, Edit> { apply(moves.to_move(@current, from, to)) }

pub fn delete(date: Date) -> Map<Text, Edit> {
  var edits = Map<Text, Edit>()
  edits["{date}"] = Edit { before: @current.get("{date}"), after: none }
  apply(edits)
}

pub fn erase() -> Map<Text, Edit> {
  var edits = Map<Text, Edit>()
  for key, passage in @current { edits[key] = Edit { before: passage, after: none } }

  for key in copy @saved.unreadable { @saved.remove(key) }

  apply(edits)
}

fn apply(take edits: Map<Text, Edit>) -> Map<Text, Edit> {
  for key, change in edits { put(key, change.after) }

  edits
}

pub fn undo(edits: Map<Text, Edit>) {
  // It's read once, or else each `put` would have it worked out again.
  entries = copy @current
  for key, change in edits { put(key, undone(change, entries.get(key))) }
}

fn put(key: Str, passage: Passage?) {
  if not keeps_saving() {
    @unsaved[key] = passage
  } else if passage is some(kept) {
    @saved.set(key, kept)
  } else {
    @saved.remove(key)
  }
}

// Ask this before each change to an entry or a subject. Once it has said no, it does until a
// reload.
pub fn keeps_saving() -> Bool {
  if @saved.is_unavailable { @has_stopped_saving = true }
  not @has_stopped_saving
}
