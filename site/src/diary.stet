// A diary has one entry for each date, and knows how often each entry uses each word.
import json { Json }
import time { Date }
import ./counts { Counts }
import ./lexicon { Lexicon, Term, is_covered }
import ./shares { Share }
import ./weights { Weight }
import ./words

// Some writing and its date, as it's pasted and as it's saved.
pub data Passage { date: Date, text: Text }
pub Passage is Json

// What an entry's counts are of, and what's kept beside them.
type Reading =
  // Each word is itself. This has the spelling with the fewest capitals, of each word for which
  // that isn't its key.
  | plain(spellings: Map<Text, Text>)
  // The lexicon's terms are counted, so a subject stands wherever a word does. `named` has the
  // terms that are uses of subjects.
  | joined(lexicon: Frozen<Lexicon>, named: List<Term>)

// A day's writing, with its words counted. The counts add up to less than its length if a name of
// several words is used.
pub type Entry {
  pub readonly date: Date,
  pub readonly text: Text,
  pub readonly length: Size,
  pub readonly counts: Counts,
  reading: Reading,
}
  claim @length == words.keys(@text).size
  claim @counts.total == keys_of(@text, @reading.lexicon()).size and @counts.total <= @length
  claim every word: Text {
    (@counts.uses.get(word) else 0) == keys_of(@text, @reading.lexicon()).count_of(word)
  }
  claim match @reading {
    :plain(spellings) => every word, _ in @counts.uses {
      words.is_spelled_in(@text, word, spellings.get(word) else word)
    }
    :joined(lexicon, named) => named == lexicon.terms(@text).filter(term => term.name is not none)
  }

fn Reading.lexicon(self) -> Frozen<Lexicon>? {
  if self is :joined(lexicon, _) { lexicon } else { none }
}

pub fn Entry.lexicon(self) -> Frozen<Lexicon>? { @reading.lexicon() }

// Returns the terms that are uses of subjects.
pub fn Entry.named(self) -> [Term] {
  if @reading is :joined(_, named) { named } else { [] }
}

// The key of each thing that's counted in the text.
pub spec fn keys_of(text: Str, lexicon: Frozen<Lexicon>?) -> [Text] {
  if lexicon is some(names) { names.terms(text).map(term => term.key) } else { words.keys(text) }
}

pub fn Entry.new(date: Date, text: Str) -> Entry {
  claim result.date == date and result.text == text and result.lexicon() is none

  places = words.spans(text)
  keys = words.keys_at(text, places)
  var counts = Map<Text, Size>(), spellings = Map<Text, Text>()
  for at, key in keys {
    invariant every word, _ in counts {
      words.is_spelled_in(text, word, spellings.get(word) else word)
    }

    invariant every word: Text { (counts.get(word) else 0) == keys[..at].count_of(word) }
    invariant every word, _ in spellings { counts.has(word) }

    spelling = words.spelling(text[places[at].start..places[at].end])
    prove words.is_spelled_in(text, key, spelling)
    edit uses = counts.get_or_insert(key, 0)
    uses += 1

    // Small letters sort after capitals.
    is_better = if uses == 1 { spelling != key } else { spelling > (spellings.get(key) else key) }
    if is_better { spellings[key] = spelling }
  }

  Entry {
    date,
    text,
    length: keys.size,
    counts: Counts(counts, keys.size),
    reading: :plain(spellings),
  }
}

// Returns the same entry, counted again with the subjects' names joined up.
fn Entry.with_names_joined(self, lexicon: Frozen<Lexicon>) -> Entry {
  claim result.date == @date and result.text == @text and result.length == @length
  claim identical(result.lexicon(), some(lexicon))

  terms = lexicon.terms(@text)
  keys = terms.map(term => term.key)
  if keys.size > @length { panic("an entry's sentences have only its words") }
  var counts = Map<Text, Size>()
  for at, key in keys {
    invariant every word: Text { (counts.get(word) else 0) == keys[..at].count_of(word) }

    counts.get_or_insert(key, 0) += 1
  }

  named = terms.filter(term => term.name is not none)
  Entry {
    date: @date,
    text: @text,
    length: @length,
    counts: Counts(counts, keys.size),
    reading: :joined(lexicon, named),
  }
}

pub spec fn Entry.share_of(self, word: Str) -> Share {
  rarest_uses = if @counts.rarest_word == word { @counts.next_fewest } else { @counts.fewest }
  Share { uses: @counts.uses.get(word) else 0, words: @length, rarest_uses }
}

pub fn Entry.share(self, word: Str) -> Share {
  claim result == @share_of(word)
  claim result.uses == keys_of(@text, @lexicon()).count_of(word)
  claim result.words == words.keys(@text).size

  rarest_uses = if @counts.rarest_word == word { @counts.next_fewest } else { @counts.fewest }
  Share { uses: @counts.uses.get(word) else 0, words: @length, rarest_uses }
}

// Returns the entry's spelling of the word that has the fewest capitals.
pub fn Entry.spelling(self, word: Str) -> Text {
  proved require @share_of(word).uses > 0
  claim words.is_spelled_in(@text, word, result)

  match @reading {
    :plain(spellings) => spellings.get(word) else word
    :joined(lexicon, _) => spelling_outside_names(@text, word, lexicon)
  }
}

// Where a name has taken the word, it may be spelled the name's way. This is seldom asked, so the
// answers aren't kept.
fn spelling_outside_names(text: Str, word: Str, lexicon: Lexicon) -> Text {
  claim words.is_spelled_in(text, word, result)

  own = Set.of(lexicon.places(text, word))
  var best: Text? = none
  for place in words.spans(text) {
    invariant best is not some(spelled) or words.is_spelled_in(text, word, spelled)

    written = text[place.start..place.end]
    if not own.has(place) or words.key(written) != word { continue }
    spelling = words.spelling(written)
    prove words.is_spelled_in(text, word, spelling)
    if spelling > (best else "") { best = spelling }
  }

  best else panic("a word of a sentence is a word of its entry")
}

// `weights` has how long each entry stands for.
pub type Diary {
  pub readonly entries: List<Entry>,
  pub readonly weights: List<Weight>,
  pub readonly lexicon: Frozen<Lexicon>?,
}
  claim every entry in @entries { identical(entry.lexicon(), @lexicon) }
  claim every later in 1..@entries.size { @entries[later - 1].date < @entries[later].date }
  claim @weights.size == @entries.size
  claim every at, weight in @weights { weight == weights.weight_at(dates_of(@entries), at) }

pub spec fn dates_of(entries: [Entry]) -> [Date] { entries.map(entry => entry.date) }

// It's one or more whole passages of that date, with a blank line between them.
spec fn is_made_of(text: [u8], date: Date, passages: [Passage]) -> Bool {
  decreases text.size

  any passage in passages {
    rest = text.size - passage.text.size - 2
    passage.date == date
      and (text == passage.text.bytes
        or rest >= 0
          and text[rest..] == "\n\n" + passage.text.bytes
          and is_made_of(text[..rest], date, passages))
  }
}

spec fn is_lone_or_merged(entry: Entry, passages: [Passage]) -> Bool {
  passages.has(Passage { date: entry.date, text: entry.text })
    or passages.count(passage => passage.date == entry.date) >= 2
}

spec fn keeps(entries: [Entry], passage: Passage) -> Bool {
  opaque
  any entry in entries {
    entry.date == passage.date and entry.text.contains(passage.text)
  }
}

// The passages may come in any order. Those that share a date become one entry.
pub fn Diary.new(passages: [Passage]) -> Diary {
  claim result.lexicon is none

  // Every passage is kept whole, under its own date.
  claim every passage in passages { keeps(result.entries, passage) }

  // An entry has nothing else, and a date's only passage is its entry, byte for byte.
  claim every entry in result.entries { is_made_of(entry.text, entry.date, passages) }
  claim every entry in result.entries { is_lone_or_merged(entry, passages) }

  var entries = List<Entry>()
  sorted = passages.sorted_by(it => it.date)
  for at, passage in sorted {
    invariant (at == 0) == entries.is_empty()
    invariant at == 0 or entries[entries.size - 1].date == sorted[at - 1].date
    invariant every done in 0..at { keeps(entries, sorted[done]) }
    invariant every entry in entries { is_lone_or_merged(entry, sorted[..at]) }

    if entries.last() is some(latest) and latest.date >= passage.date {
      prove latest.date == passage.date
      entries[entries.size - 1] = Entry(latest.date, one_below_other(latest.text, passage.text))
    } else {
      entries.push(Entry(passage.date, passage.text))
      prove appears_at(entries[entries.size - 1].text.bytes, passage.text.bytes, 0)
    }
  }

  prove every entry in entries { is_lone_or_merged(entry, passages) } by {
    in_any_order(entry, sorted, passages)
  }

  Diary { weights: weights.of_dates(entries.map(entry => entry.date)), entries, lexicon: none }
}

// Returns the same diary, counted again with the subjects' names joined up.
pub fn Diary.with_names_joined(self, lexicon: Lexicon) -> Diary {
  claim result.lexicon is some(names) and identical(names.value, lexicon)
  claim result.entries.size == @entries.size and result.weights == @weights
  claim every at, entry in @entries {
    result.entries[at].date == entry.date
      and result.entries[at].text == entry.text
      and result.entries[at].length == entry.length
  }

  shared = Frozen.of(lexicon)
  Diary {
    entries: @entries.map(entry => entry.with_names_joined(shared)),
    weights: @weights,
    lexicon: shared,
  }
}

proof fn in_any_order(entry: Entry, sorted: [Passage], passages: [Passage]) {
  require is_permutation(sorted, passages) and is_lone_or_merged(entry, sorted)
  claim is_lone_or_merged(entry, passages)
}

// A diary with a lexicon is only there for what that covers. Other words are judged without it.
pub fn Diary.is_for(self, word: Str) -> Bool {
  claim result == (@lexicon is not some(names) or is_covered(word, names.subjects))

  @lexicon is not some(lexicon) or lexicon.covers(word)
}

pub spec fn Diary.shares_of(self, word: Str) -> [Share] {
  @entries.map(entry => entry.share_of(word))
}

// Returns the trail of a word that no entry uses.
pub fn Diary.blank_trail(self) -> List<Share> {
  claim @is_blank_trail(result)

  @entries.map(entry => Share { uses: 0, words: entry.length, rarest_uses: entry.counts.fewest })
}

// It has every word's share of each entry that doesn't use it.
pub spec fn Diary.is_blank_trail(self, blank: [Share]) -> Bool {
  blank.size == @entries.size and every at, entry in @entries {
    every word: Text {
      entry.share_of(word).uses > 0 or entry.share_of(word) == blank[at]
    }
  }
}

// Returns the word's share of each entry.
pub fn Diary.trail(self, word: Str) -> List<Share> {
  claim result == @shares_of(word)
  claim result.size == @entries.size
  claim every at, entry in @entries {
    result[at].uses == keys_of(entry.text, @lexicon).count_of(word)
      and result[at].words == words.keys(entry.text).size
  }

  @entries.map(entry => entry.share(word))
}

fn one_below_other(first: Str, second: Str) -> Text {
  claim result.contains(first) and result.contains(second)
  claim result == first.bytes + "\n\n" + second.bytes

  "{first}\n\n{second}"
}
