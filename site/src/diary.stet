// A diary has one entry for each date, and knows how often each entry uses each word.
import json { Json }
import time { Date }
import ./shares { Share }
import ./words

// Some writing and its date, as it's pasted and as it's saved.
pub data Passage { date: Date, text: Text }
pub Passage is Json

// A day's writing, with its words counted.
pub type Entry {
  pub readonly date: Date,
  pub readonly text: Text,
  pub readonly length: Size,
  pub readonly counts: Map<Text, Size>,
}
  claim @length == words.keys(@text).size
  claim every _, uses in @counts { uses > 0 }
  claim every word: Text {
    (@counts.get(word) else 0) == words.keys(@text).count_of(word)
  }

pub fn Entry.new(date: Date, text: Str) -> Entry {
  claim result.date == date and result.text == text

  keys = words.keys(text)
  var counts = Map<Text, Size>()
  for key in keys { counts.get_or_insert(key, 0) += 1 }

  Entry { date, text, length: keys.size, counts }
}

pub spec fn Entry.share_of(self, word: Str) -> Share {
  Share { uses: @counts.get(word) else 0, words: @length }
}

pub fn Entry.share(self, word: Str) -> Share {
  claim result.uses == words.keys(@text).count_of(word) and result.words == words.keys(@text).size

  Share { uses: @counts.get(word) else 0, words: @length }
}

pub type Diary { pub readonly entries: List<Entry> }
  claim every later in 1..@entries.size { @entries[later - 1].date < @entries[later].date }

// The passages may come in any order. Those that share a date become one entry.
pub fn Diary.new(passages: [Passage]) -> Diary {
  var entries = List<Entry>()
  for passage in passages.sorted_by(it => it.date) {
    if entries.last() is some(latest) and latest.date >= passage.date {
      entries[entries.size - 1] = Entry(latest.date, joined(latest.text, passage.text))
    } else {
      entries.push(Entry(passage.date, passage.text))
    }
  }

  Diary { entries }
}

pub spec fn Diary.shares_of(self, word: Str) -> [Share] {
  @entries.map(entry => entry.share_of(word))
}

// Returns the word's share of each entry.
pub fn Diary.trail(self, word: Str) -> List<Share> {
  claim result == @shares_of(word)
  claim result.size == @entries.size
  claim every at, entry in @entries {
    result[at].uses == words.keys(entry.text).count_of(word)
      and result[at].words == words.keys(entry.text).size
  }

  @entries.map(entry => entry.share(word))
}

// Returns a day's text once more has been pasted for that day. People paste their whole diary again
// as it grows, so lines that are already there aren't added twice.
pub fn joined(kept: Str, added: Str) -> Text {
  // Nothing that was written is lost.
  claim result.contains(kept) and result.contains(added)

  if has_lines(kept, added) { return kept }
  if added.starts_with(kept) or has_lines(added, kept) { return added }
  "{kept}\n\n{added}"
}

fn has_lines(text: Str, lines: Str) -> Bool {
  text.contains(lines) and "\n{text}\n".contains("\n{lines}\n")
}
