// Finds a diary's obsessions. Each is one burst of one word or subject, with all that the page says
// about it.
import time { Date }
import ./bursts { Burst, Stretch }
import ./counts { is_fewest }
import ./diary { Diary, Entry, dates_of }
import ./dull_words
import ./lexicon { is_covered }
import ./quotations { Quotation }
import ./search { Backdrop, Goal, Mention }
import ./shares { Share, tally_between }
import ./swell
import ./weights { Weight }
import ./words { is_spelled_in }

part bursts_due, one_entry, writing_more

// The word's share of the writing around a date.
pub data Level { date: Date, share: F64 }

// A time when a word burst again, compared with the rest of its own obsession.
pub data Flare { burst: Burst, from: Date, to: Date }

pub type Obsession {
  // The key of its word, or of its subject.
  pub readonly word: Text,
  pub readonly label: Text,
  pub readonly burst: Burst,
  pub readonly flares: List<Flare>,
  pub readonly levels: List<Level>,
  // The positions of the burst's entries that use the word.
  pub readonly entries: List<Size>,
  pub readonly beginning: Quotation,
  pub readonly peak: Quotation,
  pub readonly end: Quotation,
}

pub fn Obsession.id(self) -> Text { "{@word} {@beginning.date}" }

// How many days of the calendar it lasted, counting both ends.
pub fn Obsession.days(self) -> Int { time.days_between(@beginning.date, @end.date) + 1 }

// What the page promises of each obsession that it shows.
pub spec fn Obsession.is_true_of(self, diary: Diary, trail: [Share]) -> Bool {
  opaque
  (entries, stretch) = (diary.entries, @burst.stretch)
  trail.size == entries.size
    and @burst.is_true_of(trail, diary.weights)
    and @burst.within.first == 0
    and @burst.within.last == entries.size - 1
    and (every flare in @flares {
      flare.is_true_of(diary, trail) and flare.burst.within == stretch
    })
    and are_all_mentions(@entries, trail, stretch)
    and runs_along(@levels, entries, stretch)
    and is_label(@label, diary, @word, @entries)
    and @beginning.is_from(entries[stretch.first], @word, :first)
    and @end.is_from(entries[stretch.last], @word, :last)
    and any at in stretch.first..=stretch.last {
      trail[at].uses > 0 and @peak.is_from(entries[at], @word, :fullest)
    }
}

// A subject goes by its first name, and a word is spelled as one of these entries has it.
spec fn is_label(label: Str, diary: Diary, word: Str, positions: [Size]) -> Bool {
  if diary.lexicon is some(lexicon) and lexicon.subjects.get(word) is some(subject) {
    return label == subject.names[0]
  }

  any at in positions {
    at < diary.entries.size and is_spelled_in(diary.entries[at].text, word, label)
  }
}

spec fn Flare.is_true_of(self, diary: Diary, trail: [Share]) -> Bool {
  trail.size == diary.entries.size
    and @burst.is_true_of(trail, diary.weights)
    and @from == diary.entries[@burst.stretch.first].date
    and @to == diary.entries[@burst.stretch.last].date
}

// They're the positions of the stretch's entries that use the word, once each and in order.
spec fn are_all_mentions(positions: [Size], trail: [Share], stretch: Stretch) -> Bool {
  require stretch.last < trail.size

  (every at in positions { stretch.first <= at <= stretch.last and trail[at].uses > 0 })
    and (every at in stretch.first..=stretch.last { trail[at].uses == 0 or positions.has(at) })
    and every later in 1..positions.size { positions[later - 1] < positions[later] }
}

// A stroke is drawn through these, so it begins and ends on the burst's own dates.
spec fn runs_along(levels: [Level], entries: [Entry], stretch: Stretch) -> Bool {
  require stretch.last < entries.size

  levels.size >= 2
    and levels[0].date == entries[stretch.first].date
    and levels[levels.size - 1].date == entries[stretch.last].date
    and every level in levels {
      any at in stretch.first..=stretch.last { level.date == entries[at].date }
    }
}

pub fn find(diary: Diary) -> List<Obsession> {
  claim every found in result { found.is_true_of(diary, diary.trail(found.word)) }
  claim every found in result { diary.is_for(found.word) }

  // Nothing that's due is left out, and nothing is added. writing_more.stet builds on these.
  claim every found in result { found.has_flares_due(diary) }
  claim every word: Text { bursts_in(result, word) == bursts_due(diary, word) }

  if diary.entries.is_empty() { return [] }
  backdrop = Backdrop(diary.entries.map(entry => entry.counts.uses.size), diary.weights)
  var obsessions = List<Obsession>()
  blank = diary.blank_trail()
  mentioned = concordance(diary)
  for word, mentions in mentioned {
    invariant every found in obsessions { found.is_true_of(diary, diary.trail(found.word)) }
    invariant every found in obsessions { diary.is_for(found.word) }
    invariant every found in obsessions { found.has_flares_due(diary) }
    invariant every key: Text {
      bursts_in(obsessions, key) == if _rest.has(key) { [] } else { bursts_due(diary, key) }
    }

    obsessions.append(find_word(diary, word, mentions, backdrop, blank))
  }

  obsessions
}

// Given what was found with no subjects, returns what there is with those of the joined diary.
pub fn with_subjects(plain: [Obsession], joined: Diary) -> List<Obsession> {
  // A word that's in no subject's names keeps just the obsessions that it had, with all their
  // figures and quotations. Any other has those of the joined diary.
  claim if joined.lexicon is some(lexicon) {
    identical(result, plain.filter(it => not is_covered(it.word, lexicon.subjects)) + find(joined))
      and every found in find(joined) { is_covered(found.word, lexicon.subjects) }
  }

  lexicon = joined.lexicon else panic("the diary has been joined")
  proof filter_same(
    plain,
    it => not lexicon.covers(it.word),
    it => not is_covered(it.word, lexicon.subjects),
  )
  plain.filter(it => not lexicon.covers(it.word)) + find(joined)
}

fn find_word(
  diary: Diary,
  word: Str,
  mentions: [Mention],
  backdrop: Backdrop,
  blank: [Share],
) -> List<Obsession> {
  proved require diary.entries.size > 0 and is_judged(diary, word)
  proved require mentions.size > 0
    and mentions == mentions_of(diary.shares_of(word), 0, diary.entries.size)
  proved require is_backdrop_of(backdrop, diary) and diary.is_blank_trail(blank)
  claim every found in result {
    found.word == word and found.is_true_of(diary, diary.trail(word))
  }

  claim every found in result { found.has_flares_due(diary) }
  claim result.map(it => it.burst.stretch) == bursts_due(diary, word)

  whole = Stretch { first: 0, last: diary.entries.size - 1 }
  var obsessions = List<Obsession>()
  proposed = search.propose(:burst, mentions, whole, backdrop)
  if proposed.is_empty() { return [] }
  trail = filled_in(blank, diary, word, mentions)
  for at, stretch in proposed {
    invariant obsessions.map(it => it.burst.stretch) == proposed[..at].filter(
      it => bursts.is_burst(diary.shares_of(word), diary.weights, it, whole)
    )
    invariant every found in obsessions {
      found.word == word and found.is_true_of(diary, diary.trail(word))
    }

    invariant every found in obsessions { found.has_flares_due(diary) }

    burst = bursts.judge(trail, diary.weights, stretch, whole) else continue
    obsessions.push(describe(diary, word, trail, burst, backdrop))
  }

  obsessions
}

// Returns the word's trail, without looking it up in the entries that don't use it.
fn filled_in(blank: [Share], diary: Diary, word: Str, mentions: [Mention]) -> List<Share> {
  proved require diary.is_blank_trail(blank)
  proved require mentions == mentions_of(diary.shares_of(word), 0, diary.entries.size)
  claim result == diary.shares_of(word)

  var trail: List<Share> = blank
  proof lists_every_use(diary.shares_of(word), diary.entries.size)
  for done, it in mentions {
    invariant every at, share in trail {
      share == blank[at] and diary.entries[at].share_of(word).uses > 0
        or share == diary.entries[at].share_of(word)
    }

    invariant every earlier in mentions[..done] {
      trail[earlier.entry] == diary.entries[earlier.entry].share_of(word)
    }

    trail[it.entry] = diary.entries[it.entry].share(word)
  }

  trail
}

// Returns where each word is used, apart from the dull ones and those that the diary isn't for.
fn concordance(diary: Diary) -> Map<Text, List<Mention>> {
  claim every word, mentions in result { mentions.size > 0 and is_judged(diary, word) }
  claim every word: Text {
    not is_judged(diary, word)
      or (result.get(word) else []) == mentions_of(diary.shares_of(word), 0, diary.entries.size)
  }

  var mentions = Map<Text, List<Mention>>()
  for at, entry in diary.entries {
    invariant every key, listed in mentions { listed.size > 0 and diary.is_for(key) }
    invariant every key: Text {
      not diary.is_for(key)
        or (mentions.get(key) else []) == mentions_of(diary.shares_of(key), 0, at)
    }

    for word, _ in entry.counts.uses {
      invariant every key, listed in mentions { listed.size > 0 and diary.is_for(key) }
      invariant every key: Text {
        not diary.is_for(key)
          or (mentions.get(key) else [])
            == mentions_of(diary.shares_of(key), 0, if _rest.has(key) { at } else { at + 1 })
      }

      if not diary.is_for(word) { continue }
      mentions.get_or_insert(word, []).push(mention(at, entry.share(word)))
    }
  }

  mentions.retain((word, _) => not dull_words.is_dull(word))
  mentions
}

fn mention(entry: Size, share: Share) -> Mention {
  Mention { entry, parts: share.parts(), tally: share.tally() }
}

fn describe(
  diary: Diary,
  word: Str,
  trail: [Share],
  burst: Burst,
  backdrop: Backdrop,
) -> Obsession {
  proved require trail.size == diary.entries.size and burst.is_true_of(trail, diary.weights)
  proved require burst.within.first == 0 and burst.within.last == trail.size - 1
  proved require trail == diary.shares_of(word) and is_backdrop_of(backdrop, diary)
  claim result.word == word and result.burst == burst
  claim result.is_true_of(diary, trail) and result.has_flares_due(diary)

  (entries, stretch) = (diary.entries[..], burst.stretch)
  mentions = mentions_in(trail, stretch)
  positions = mentions.map(it => it.entry)
  readings = swell.readings(trail, stretch)
  levels = readings.map(it => Level { date: entries[it.entry].date, share: it.share })

  // Showing this first keeps the search for the rest short.
  prove runs_along(levels, entries, stretch)
  Obsession {
    word,
    label: label_of(diary, word, positions),
    burst,
    flares: flares(diary, trail, mentions, stretch, backdrop),
    levels,
    entries: positions,
    beginning: quote(entries[stretch.first], word, :first),
    peak: quote(entries[swell.peak(trail, stretch, readings)], word, :fullest),
    end: quote(entries[stretch.last], word, :last),
  }
}

fn mentions_in(trail: [Share], stretch: Stretch) -> List<Mention> {
  proved require stretch.last < trail.size
  claim are_all_mentions(result.map(it => it.entry), trail, stretch)
  claim result == mentions_of(trail, stretch.first, stretch.last + 1)

  var mentions = List<Mention>()
  for entry in stretch.first..=stretch.last {
    if trail[entry].uses > 0 { mentions.push(mention(entry, trail[entry])) }
  }

  mentions
}

fn flares(
  diary: Diary,
  trail: [Share],
  mentions: [Mention],
  within: Stretch,
  backdrop: Backdrop,
) -> List<Flare> {
  proved require trail.size == diary.entries.size and within.last < trail.size
  proved require is_backdrop_of(backdrop, diary)
  proved require mentions.size > 0 and mentions == mentions_of(trail, within.first, within.last + 1)
  claim every flare in result {
    flare.is_true_of(diary, trail) and flare.burst.within == within
  }

  claim stretches_of(result)
    == accepted(:flare, trail, diary.weights, within, vocabularies_of(diary))

  var found = List<Flare>()
  proposed = search.propose(:flare, mentions, within, backdrop)
  for at, stretch in proposed {
    invariant stretches_of(found)
      == proposed[..at].filter(it => bursts.is_burst(trail, diary.weights, it, within))

    burst = bursts.judge(trail, diary.weights, stretch, within) else continue
    (from, to) = (diary.entries[stretch.first].date, diary.entries[stretch.last].date)
    found.push(Flare { burst, from, to })
  }

  found
}

fn quote(entry: Entry, word: Str, choice: quotations.Choice) -> Quotation {
  claim result.is_from(entry, word, choice)

  quotations.quote(entry, word, choice) else panic("every word of an entry is in a sentence")
}

fn label_of(diary: Diary, word: Str, positions: [Size]) -> Text {
  proved require every at in positions {
    at < diary.entries.size and diary.entries[at].share_of(word).uses > 0
  }

  claim is_label(result, diary, word, positions)

  subject = diary.lexicon?.subjects.get(word) else return usual_spelling(diary, word, positions)
  subject.label()
}

// Returns the spelling with the fewest capitals, so a name keeps its own, and a word that only
// began a sentence doesn't. Small letters sort after capitals, and a dozen entries are enough.
fn usual_spelling(diary: Diary, word: Str, positions: [Size]) -> Text {
  proved require every at in positions {
    at < diary.entries.size and diary.entries[at].share_of(word).uses > 0
  }

  claim any at in positions { is_spelled_in(diary.entries[at].text, word, result) }

  spellings = positions[..min(positions.size, 12)].map(at => diary.entries[at].spelling(word))
  spellings.max() else panic("a burst has mentions")
}
