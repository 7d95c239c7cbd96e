// Proves the cases in which writing more creates no burst, of all that `find` returns and not just
// of one stretch.
part of obsessions

// Each entry is some whole number of times longer, with the same mix of words. The words may be in
// any order. Where the two have subjects, those are the same, and the mix takes in their uses.
spec fn is_wordier(longer: Diary, diary: Diary, times: [Size]) -> Bool {
  identical(longer.lexicon, diary.lexicon)
    and longer.entries.size == diary.entries.size
    and (every at, entry in diary.entries { longer.entries[at].date == entry.date })
    and times.size == diary.entries.size
    and every at, entry in diary.entries { has_same_mix(longer.entries[at], entry, times[at]) }
}

spec fn has_same_mix(longer: Entry, entry: Entry, times: Size) -> Bool {
  times > 0
    and longer.length == entry.length * times
    and longer.counts.total == entry.counts.total * times
    and every word: Text {
      longer.share_of(word).uses == entry.share_of(word).uses * times
    }
}

// The word has the same bursts in both, with the same flares.
spec fn are_alike(before: [Obsession], after: [Obsession], word: Str) -> Bool {
  bursts_in(after, word) == bursts_in(before, word) and every one in before {
    every other in after {
      if one.word == word and other.word == word and one.burst.stretch == other.burst.stretch {
        stretches_of(one.flares) == stretches_of(other.flares)
      }
    }
  }
}

// Writing more of the same makes no obsession or flare appear, and none goes or moves.
pub proof fn writing_more_finds_the_same(diary: Diary, longer: Diary, times: [Size], word: Text) {
  require is_wordier(longer, diary, times)
  claim if find(diary) returns before and find(longer) returns after {
    are_alike(before, after, word)
  }

  same_vocabularies(diary, longer, times)
  prove every at, entry in diary.entries {
    bursts.is_multiple(longer.entries[at].share_of(word), entry.share_of(word), times[at])
  } by {
    multiplied_share(entry, longer.entries[at], times[at], word)
  }

  prove longer.weights == diary.weights
  prove every within: Stretch {
    if within.last < diary.entries.size {
      flares_due(longer, word, within) == flares_due(diary, word, within)
    }
  } by {
    same_accepted(
      :flare,
      diary.shares_of(word),
      longer.shares_of(word),
      times,
      diary.weights,
      within,
      vocabularies_of(diary),
    )
  }

  if diary.entries.size > 0 {
    spec whole = Stretch { first: 0, last: diary.entries.size - 1 }
    same_accepted(
      :burst,
      diary.shares_of(word),
      longer.shares_of(word),
      times,
      diary.weights,
      whole,
      vocabularies_of(diary),
    )
  }
}

proof fn same_vocabularies(diary: Diary, longer: Diary, times: [Size]) {
  require is_wordier(longer, diary, times)
  claim vocabularies_of(longer) == vocabularies_of(diary)

  prove every at, entry in diary.entries {
    longer.entries[at].counts.uses.size == entry.counts.uses.size
  } by {
    same_vocabulary(entry, longer.entries[at], times[at])
  }
}

proof fn same_vocabulary(entry: Entry, longer: Entry, times: Size) {
  require has_same_mix(longer, entry, times)
  claim longer.counts.uses.size == entry.counts.uses.size
}

// The rarest word's uses are multiplied along with all the others.
proof fn multiplied_share(entry: Entry, longer: Entry, times: Size, word: Text) {
  require has_same_mix(longer, entry, times)
  claim bursts.is_multiple(longer.share_of(word), entry.share_of(word), times)

  spec (fewest, longer_fewest) =
    (entry.share_of(word).rarest_uses, longer.share_of(word).rarest_uses)
  rarest_is_fewest(entry, word)
  rarest_is_fewest(longer, word)
  prove every other, uses in entry.counts.uses {
    longer.counts.uses.get(other) == some(uses * times)
  }

  prove every other, uses in longer.counts.uses {
    entry.counts.uses.has(other) and uses == entry.counts.uses[other] * times
  }

  // Each entry's rarest word is in the other too, where nothing is rarer than that one's own.
  prove longer_fewest <= fewest * times
  prove longer_fewest >= fewest * times
}

proof fn rarest_is_fewest(entry: Entry, word: Text) {
  claim is_fewest(entry.share_of(word).rarest_uses, entry.counts.uses, entry.counts.total, word)
}

proof fn same_accepted(
  goal: Goal,
  trail: [Share],
  longer: [Share],
  times: [Size],
  weights: [Weight],
  within: Stretch,
  vocabularies: [Size],
) {
  require longer.size == trail.size and times.size == trail.size and within.last < trail.size
  require every at in 0..trail.size { bursts.is_multiple(longer[at], trail[at], times[at]) }
  claim accepted(goal, longer, weights, within, vocabularies)
    == accepted(goal, trail, weights, within, vocabularies)

  same_mentions(trail, longer, times, within.first, within.last + 1)
  prove every stretch: Stretch {
    bursts.is_burst(longer, weights, stretch, within)
      == bursts.is_burst(trail, weights, stretch, within)
  } by {
    bursts.writing_more_changes_nothing(trail, longer, times, weights, stretch, within)
  }

  spec proposed = proposals(
    goal,
    mentions_of(trail, within.first, within.last + 1),
    weights,
    within,
    vocabularies,
  )
  filter_same(
    proposed,
    it => bursts.is_burst(longer, weights, it, within),
    it => bursts.is_burst(trail, weights, it, within),
  )
}

proof fn same_mentions(trail: [Share], longer: [Share], times: [Size], from: Size, to: Size) {
  require longer.size == trail.size and times.size == trail.size and to <= trail.size
  require every at in 0..trail.size { bursts.is_multiple(longer[at], trail[at], times[at]) }
  claim mentions_of(longer, from, to) == mentions_of(trail, from, to)

  if from < to {
    same_mentions(trail, longer, times, from, to - 1)
    bursts.same_parts(longer[to - 1], trail[to - 1], times[to - 1])
  }
}

// A season with no silence in it counts for the days from its first entry to its last, however many
// entries it has. Beyond those it counts for 1 to 31 days more, from the gaps on either side.
pub proof fn season_counts_by_its_days(diary: Diary, season: Stretch) {
  require season.last < diary.entries.size
  require every at in season.first..season.last { days_apart(diary, at, at + 1) <= 31 }

  spec days = days_apart(diary, season.first, season.last)
  claim 2 * (days + 1) <= diary.weights[season.first..season.last + 1].sum() <= 2 * (days + 31)

  weights.weights_add_up(dates_of(diary.entries), diary.weights, season.first, season.last)
}

spec fn days_apart(diary: Diary, earlier: Int, later: Int) -> Int {
  require 0 <= earlier <= later < diary.entries.size

  time.days_between(diary.entries[earlier].date, diary.entries[later].date)
}

// However many entries a season has, a word isn't an obsession if its share of an entry never
// reaches three times its lowest.
pub proof fn steady_word_is_not_found(diary: Diary, word: Text, lowest: Size) {
  require every entry in diary.entries { lowest <= entry.share_of(word).billionths() < 3 * lowest }
  claim every found in find(diary) { found.word != word }

  prove every found in find(diary) {
    not bursts.is_burst(
      diary.shares_of(word),
      diary.weights,
      found.burst.stretch,
      found.burst.within,
    )
  } by {
    bursts.steady_is_no_burst(
      diary.shares_of(word),
      diary.weights,
      lowest,
      found.burst.stretch,
      found.burst.within,
    )
  }
}

// Each entry that uses the word has some other just once, as all but the most repetitive do.
spec fn has_lone_words(diary: Diary, word: Str) -> Bool {
  every entry in diary.entries {
    entry.share_of(word).uses == 0
      or any other, uses in entry.counts.uses { other != word and uses == 1 }
  }
}

// The word's uses in the entries `from..to`, each times how long its entry stands for.
spec fn uses_between(diary: Diary, word: Str, from: Int, to: Int) -> Int {
  require 0 <= from <= to <= diary.entries.size

  if from == to { return 0 }
  uses_between(diary, word, from, to - 1)
    + diary.entries[to - 1].share_of(word).uses * diary.weights[to - 1]
}

// Entry for entry, the word comes up at least twice as often in the burst as in the rest of what
// that was compared with. This goes by plain counts, and knows nothing of an entry's length.
spec fn comes_up_twice_as_often(diary: Diary, word: Str, burst: Burst) -> Bool {
  (stretch, within) = (burst.stretch, burst.within)
  if not within.covers(stretch) or within.last >= diary.entries.size { return false }
  uses = uses_between(diary, word, stretch.first, stretch.last + 1)
  other_uses = uses_between(diary, word, within.first, within.last + 1) - uses
  uses * burst.outside.time >= 2 * other_uses * burst.inside.time
}

// Short entries alone make no obsession or flare, however much she wrote about other things in the
// rest.
pub proof fn routine_word_is_not_found(diary: Diary, word: Text) {
  require has_lone_words(diary, word)
  claim every found in find(diary) {
    if found.word == word {
      comes_up_twice_as_often(diary, word, found.burst)
        and every flare in found.flares { comes_up_twice_as_often(diary, word, flare.burst) }
    }
  }

  prove every burst: Burst {
    if burst.is_true_of(diary.shares_of(word), diary.weights) {
      comes_up_twice_as_often(diary, word, burst)
    }
  } by {
    tally_is_uses(diary, word, burst.stretch.first, burst.stretch.last + 1)

    // The rest is what it was compared with, less the burst.
    tally_is_uses(diary, word, burst.within.first, burst.within.last + 1)
  }
}

proof fn tally_is_uses(diary: Diary, word: Text, from: Size, to: Size) {
  require from <= to <= diary.entries.size and has_lone_words(diary, word)
  claim tally_between(diary.shares_of(word), diary.weights, from, to)
    == 100 * uses_between(diary, word, from, to)

  if from < to {
    tally_is_uses(diary, word, from, to - 1)
    spec share = diary.entries[to - 1].share_of(word)
    prove share.uses == 0 or share.rarest_uses == 1
  }
}
