// What pasting, and undoing a change, do to the saved entries. Each is saved under its date.
import unicode
import ./diary { Passage }

// What a change does to one date's entry.
pub data Edit { before: Passage?, after: Passage? }

pub spec fn holds(entry: Passage?, passage: Passage) -> Bool {
  entry is some(kept) and kept.date == passage.date and kept.text.contains(passage.text)
}

pub spec fn saved_after(saved: Map<Text, Passage>, edits: Map<Text, Edit>, key: Str) -> Passage? {
  if edits.get(key) is some(change) { change.after } else { saved.get(key) }
}

// It's for a date that was pasted, and loses none of what was saved for that date.
spec fn only_adds(change: Edit, key: Str, saved: Map<Text, Passage>, passages: [Passage]) -> Bool {
  change.before == saved.get(key)
    and change.after is some(after)
    and key == "{after.date}"
    and (any passage in passages { passage.date == after.date })
    and if change.before is some(before) { after.text.contains(before.text) }
}

// It's what comes of merging each of the key's passages in turn with what was kept.
spec fn comes_of(text: Str, kept: Str, key: Str, passages: [Passage]) -> Bool {
  last = passages.last() else return text == kept
  earlier = passages[..passages.size - 1]
  if "{last.date}" != key { return comes_of(text, kept, key, earlier) }
  any before: Text {
    comes_of(before, kept, key, earlier) and is_merged(text, before, last.text)
  }
}

spec fn is_new_to(entry: Passage?, passage: Passage) -> Bool {
  not (entry is some(kept) and kept.date == passage.date and has_passage(kept.text, passage.text))
}

// Returns the edits that add these passages, apart from those that would change nothing.
pub fn to_add(saved: Map<Text, Passage>, passages: [Passage]) -> Map<Text, Edit> {
  claim every passage in passages { holds(saved_after(saved, result, "{passage.date}"), passage) }
  claim every key, change in result {
    only_adds(change, key, saved, passages) and change.after != change.before
  }

  // A day gets nothing but its own passages, and is left alone unless one of those is new to it.
  claim every key, change in result {
    comes_of(change.after?.text else "", change.before?.text else "", key, passages)
  }

  claim every key, change in result {
    any passage in passages {
      "{passage.date}" == key and is_new_to(change.before, passage)
    }
  }

  var edits = Map<Text, Edit>()
  for at, passage in passages {
    invariant every done in 0..at {
      holds(edits.get("{passages[done].date}")?.after, passages[done])
    }

    invariant every key, change in edits { only_adds(change, key, saved, passages) }
    invariant every key: Text {
      comes_of(
        saved_after(saved, edits, key)?.text else "",
        saved.get(key)?.text else "",
        key,
        passages[..at],
      )
    }

    invariant every key, change in edits {
      change.after == change.before
        or any pasted in passages { "{pasted.date}" == key and is_new_to(change.before, pasted) }
    }

    key = "{passage.date}"
    latest = if edits.get(key) is some(change) { change.after } else { saved.get(key) }
    edits[key] = Edit { before: saved.get(key), after: extended(latest, passage) }
  }

  edits.retain((_, change) => change.after != change.before)
  edits
}

// A lone passage loses none of what its day had, and becomes a new day's entry byte for byte.
pub proof fn adding_one(saved: Map<Text, Passage>, passage: Passage) {
  spec key = "{passage.date}"
  spec after = saved_after(saved, to_add(saved, [passage]), key)
  claim match saved.get(key) {
    some(kept) => after is some(both) and both.text.contains(kept.text)
    none => after == passage
  }

  if saved.get(key) is some(kept) { prove appears_at(kept.text.bytes, kept.text.bytes, 0) }
}

fn extended(entry: Passage?, passage: Passage) -> Passage {
  claim holds(result, passage) and is_merged(result.text, entry?.text else "", passage.text)
  claim is_new_to(entry, passage) or entry == result
  claim if entry is some(kept) {
    every part: Text {
      if kept.text.contains(part) { result.text.contains(part) }
    }
  }

  claim if entry is some(kept) { result.text.contains(kept.text) }

  Passage { ..passage, text: merged(entry?.text else "", passage.text) }
}

// The entry may have changed again since, here or in another tab, and that isn't taken back.
pub fn undone(change: Edit, current: Passage?) -> Passage? {
  claim if current == change.after { result == change.before }
  claim if current != change.after {
    if current is some(now) { result == now or holds(result, now) } else { result is none }
  }

  claim if change.before is some(before) and current is not none {
    result == before or result is some(restored) and restored.text.contains(before.text)
  }

  // Nothing else is put in.
  claim result == change.before
    or result == current
    or ((change.before, current, result) is (some(before), some(now), some(restored))
      and is_merged(restored.text, before.text, now.text))

  if current == change.after { return change.before }
  (some(before), some(now)) = (change.before, current) else return current
  Passage { ..now, text: merged(before.text, now.text) }
}

// `at` is where the text starts, or where it starts again after the gap.
spec fn is_start(text: Str, gap: Str, at: Int) -> Bool {
  at == 0 or appears_at(text.bytes, gap.bytes, at - gap.size)
}

// The text has the passage in whole words, from the start of a line.
spec fn has_passage(text: Str, passage: Str) -> Bool {
  any at in 0..=text.size {
    is_start(text, "\n", at)
      and text.slice(at, text.size) is some(rest)
      and opens_with(rest, passage)
  }
}

// What's added opens with the last paragraphs of what was kept, which begin at `at`.
spec fn has_grown(kept: Str, added: Str, at: Int) -> Bool {
  is_start(kept, "\n\n", at) and kept.slice(at, kept.size) is some(rest) and opens_with(added, rest)
}

// The text is made of just what was kept and what was added, with at most a blank line between.
// Neither is repeated where the other already has it.
spec fn is_merged(text: Str, kept: Str, added: Str) -> Bool {
  opaque
  if has_passage(kept, added) { return text == kept }
  if kept.is_empty() or has_passage(added, kept) { return text == added }
  if every at in 0..=kept.size { not has_grown(kept, added, at) } {
    return text.bytes == kept.bytes + "\n\n" + added.bytes
  }

  any at in 0..=kept.size {
    has_grown(kept, added, at) and text.bytes == kept.bytes[..at] + added.bytes
  }
}

// Returns a day's text once more has been pasted for that day. People paste their whole diary again
// as it grows, so what's already there isn't added twice.
pub fn merged(kept: Str, added: Str) -> Text {
  // Nothing that was written is lost.
  claim result.contains(kept) and result.contains(added)

  // Nothing is put in that wasn't written, and pasting what the day already has changes nothing.
  claim is_merged(result, kept, added)
  claim has_passage(result, added)

  if already_has(kept, added) { return kept }
  if kept.is_empty() or already_has(added, kept) {
    proof has_last_lines(added, added, 0)
    return added
  }

  // The day's last passage may have grown, and it could begin at any paragraph.
  for at in starts_after(kept, "\n\n") {
    if opens_with(added, kept[at..]) {
      grown = "{kept[..at]}{added}"
      proof has_last_lines(grown, added, at)
      prove appears_at(grown.bytes, kept.bytes, 0)
      return grown
    }
  }

  both = "{kept}\n\n{added}"
  proof has_last_lines(both, added, kept.size + 2)
  both
}

proof fn has_last_lines(text: Str, lines: Str, at: Int) {
  require 0 <= at <= text.size and is_start(text, "\n", at) and text.bytes[at..] == lines.bytes
  claim has_passage(text, lines) and text.contains(lines)
}

fn already_has(text: Str, passage: Str) -> Bool {
  claim if result { text.contains(passage) }
  claim result == has_passage(text, passage)

  starts_after(text, "\n").any(at => opens_with(text[at..], passage))
}

// White space, or the end, comes before any more of a word.
spec fn ends_word(after: [Char]) -> Bool {
  next = after.first() else return true
  next.is_space() or not unicode.is_word_char(next) and ends_word(after[1..])
}

// "Ann, at last" opens with "Ann", but "Anna" doesn't, and nor does "5.5" with "5".
fn opens_with(text: Str, opening: Str) -> Bool {
  claim if result { text.starts_with(opening) }
  claim result == (text.strip_prefix(opening) is some(after) and ends_word(after.chars.remaining()))

  rest = text.strip_prefix(opening) else return false
  for char in rest.chars {
    invariant ends_word(_rest.chars.remaining()) == ends_word(rest.chars.remaining())

    if char.is_space() { return true }
    if unicode.is_word_char(char) { return false }
  }

  true
}

// Returns where the text starts, and where it starts again after each gap.
fn starts_after(text: Str, gap: Str) -> List<Size> {
  proved require gap.size > 0
  claim every at in result { is_start(text, gap, at) }
  claim every at in 0..=text.size { result.has(at) or not is_start(text, gap, at) }

  var starts: List<Size> = [0], from = 0
  loop {
    invariant 0 <= from <= text.size
    invariant every at in starts { is_start(text, gap, at) }
    invariant every at in 0..from + gap.size { starts.has(at) or not is_start(text, gap, at) }

    rest = text.bytes[from..]
    prove every at in from + gap.size..=text.size {
      is_start(text, gap, at) == appears_at(rest, gap.bytes, at - gap.size - from)
    }

    skipped = rest.find_bytes(gap) else return starts
    starts.push(from + skipped + gap.size)
    from += skipped + 1
  }
}
