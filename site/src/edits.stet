// What pasting, and undoing a change, do to the saved entries. Each is saved under its date.
import unicode
import ./diary { Passage }

// What a change does to one date's entry.
pub data Edit { before: Passage?, after: Passage? }

spec fn holds(entry: Passage?, passage: Passage) -> Bool {
  entry is some(kept) and kept.date == passage.date and kept.text.contains(passage.text)
}

spec fn saved_after(saved: Map<Text, Passage>, edits: Map<Text, Edit>, key: Str) -> Passage? {
  if edits.get(key) is some(change) { change.after } else { saved.get(key) }
}

// It's for a date that was pasted, and loses none of what was saved for that date.
spec fn only_adds(change: Edit, key: Str, saved: Map<Text, Passage>, passages: [Passage]) -> Bool {
  change.before == saved.get(key)
    and change.after is some(after)
    and key == "{after.date}"
    and (any passage in passages { passage.date == after.date })
    and if change.before is some(before) { after.text.contains(before.text) }
}

// Returns the edits that add these passages, apart from those that would change nothing.
pub fn to_add(saved: Map<Text, Passage>, passages: [Passage]) -> Map<Text, Edit> {
  claim every passage in passages { holds(saved_after(saved, result, "{passage.date}"), passage) }
  claim every key, change in result {
    only_adds(change, key, saved, passages) and change.after != change.before
  }

  var edits = Map<Text, Edit>()
  for at, passage in passages {
    invariant every done in 0..at {
      holds(edits.get("{passages[done].date}")?.after, passages[done])
    }

    invariant every key, change in edits { only_adds(change, key, saved, passages) }

    key = "{passage.date}"
    latest = if edits.get(key) is some(change) { change.after } else { saved.get(key) }
    edits[key] = Edit { before: saved.get(key), after: extended(latest, passage) }
  }

  edits.retain((_, change) => change.after != change.before)
  edits
}

fn extended(entry: Passage?, passage: Passage) -> Passage {
  claim holds(result, passage)
  claim if entry is some(kept) {
    every part: Text {
      if kept.text.contains(part) { result.text.contains(part) }
    }
  }

  claim if entry is some(kept) { result.text.contains(kept.text) }

  Passage { ..passage, text: joined(entry?.text else "", passage.text) }
}

// The entry may have changed again since, here or in another tab, and that isn't taken back.
pub fn undone(change: Edit, current: Passage?) -> Passage? {
  claim if current == change.after { result == change.before }
  claim if current != change.after {
    if current is some(now) { result == now or holds(result, now) } else { result is none }
  }

  claim if change.before is some(before) and current is not none {
    result == before or result is some(restored) and restored.text.contains(before.text)
  }

  if current == change.after { return change.before }
  (some(before), some(now)) = (change.before, current) else return current
  Passage { ..now, text: joined(before.text, now.text) }
}

// Returns a day's text once more has been pasted for that day. People paste their whole diary again
// as it grows, so what's already there isn't added twice.
pub fn joined(kept: Str, added: Str) -> Text {
  // Nothing that was written is lost.
  claim result.contains(kept) and result.contains(added)

  if already_has(kept, added) { return kept }
  if kept.is_empty() or already_has(added, kept) { return added }

  // The day's last passage may have grown, and it could begin at any paragraph.
  for at in starts_after(kept, "\n\n") {
    if opens_with(added, kept[at..]) { return "{kept[..at]}{added}" }
  }

  "{kept}\n\n{added}"
}

fn already_has(text: Str, passage: Str) -> Bool {
  claim if result { text.contains(passage) }

  starts_after(text, "\n").any(at => opens_with(text[at..], passage))
}

// "Ann, at last" opens with "Ann", but "Anna" doesn't, and nor does "5.5" with "5".
fn opens_with(text: Str, opening: Str) -> Bool {
  claim if result { text.starts_with(opening) }

  rest = text.strip_prefix(opening) else return false
  attached = unicode.split_prefix_where(rest, char => not char.is_space()).0
  not attached.char_list().any(unicode.is_word_char)
}

// Returns where the text starts, and where it starts again after each gap.
fn starts_after(text: Str, gap: Str) -> List<Size> {
  var starts = List<Size>(), at = 0
  for part in text.split_text(gap) {
    starts.push(at)
    at += part.size + gap.size
  }

  starts
}
