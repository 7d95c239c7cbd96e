// What pasting, and undoing a change, do to the saved entries. Each is saved under its date.
import ./diary { Passage }

// What a change does to one date's entry.
pub data Edit { before: Passage?, after: Passage? }

spec fn holds(entry: Passage?, passage: Passage) -> Bool {
  entry is some(kept) and kept.date == passage.date and kept.text.contains(passage.text)
}

spec fn saved_after(saved: Map<Text, Passage>, edits: Map<Text, Edit>, key: Str) -> Passage? {
  if edits.get(key) is some(change) { change.after } else { saved.get(key) }
}

// It's for a date that was pasted, and loses none of what was saved for that date.
spec fn only_adds(change: Edit, key: Str, saved: Map<Text, Passage>, passages: [Passage]) -> Bool {
  change.before == saved.get(key)
    and change.after is some(after)
    and key == "{after.date}"
    and (any passage in passages { passage.date == after.date })
    and if change.before is some(before) { after.text.contains(before.text) }
}

// Returns the edits that add these passages, apart from those that would change nothing.
pub fn to_add(saved: Map<Text, Passage>, passages: [Passage]) -> Map<Text, Edit> {
  claim every passage in passages { holds(saved_after(saved, result, "{passage.date}"), passage) }
  claim every key, change in result {
    only_adds(change, key, saved, passages) and change.after != change.before
  }

  var edits = Map<Text, Edit>()
  for at, passage in passages {
    invariant every done in 0..at {
      holds(edits.get("{passages[done].date}")?.after, passages[done])
    }

    invariant every key, change in edits { only_adds(change, key, saved, passages) }

    key = "{passage.date}"
    latest = if edits.get(key) is some(change) { change.after } else { saved.get(key) }
    edits[key] = Edit { before: saved.get(key), after: extended(latest, passage) }
  }

  edits.retain((_, change) => change.after != change.before)
  edits
}

fn extended(entry: Passage?, passage: Passage) -> Passage {
  claim holds(result, passage)
  claim if entry is some(kept) {
    every part: Text {
      if kept.text.contains(part) { result.text.contains(part) }
    }
  }

  claim if entry is some(kept) { result.text.contains(kept.text) }

  Passage { ..passage, text: diary.joined(entry?.text else "", passage.text) }
}

// The entry may have changed again since, here or in another tab, and that isn't taken back.
pub fn undone(change: Edit, current: Passage?) -> Passage? {
  claim if current == change.after { result == change.before }
  claim if current != change.after {
    if current is some(now) { result == now or holds(result, now) } else { result is none }
  }

  claim if change.before is some(before) and current is not none {
    result == before or result is some(restored) and restored.text.contains(before.text)
  }

  if current == change.after { return change.before }
  (some(before), some(now)) = (change.before, current) else return current
  Passage { ..now, text: diary.joined(before.text, now.text) }
}
