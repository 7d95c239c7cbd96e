// Says, a word at a time and with no index, which bursts and flares `find` has to return. The
// search is taken as it is, so these pin down what it's told and what's done with its answer.
part of obsessions

// The entries in `from..to` that use the word.
spec fn mentions_of(trail: [Share], from: Size, to: Size) -> [Mention] {
  require to <= trail.size
  claim result.size <= to

  if to <= from { return [] }
  earlier = mentions_of(trail, from, to - 1)
  share = trail[to - 1]
  if share.uses == 0 { return earlier }
  earlier + [Mention { entry: to - 1, parts: share.billionths(), tally: share.hundredths() }]
}

proof fn lists_every_use(trail: [Share], to: Size) {
  require to <= trail.size
  claim every it in mentions_of(trail, 0, to) { it.entry < to }
  claim every at in 0..to {
    trail[at].uses == 0 or any it in mentions_of(trail, 0, to) { it.entry == at }
  }

  if to > 0 { lists_every_use(trail, to - 1) }
}

// The stretches that the search proposes and that meet the rule.
spec fn accepted(
  goal: Goal,
  trail: [Share],
  weights: [Weight],
  within: Stretch,
  vocabularies: [Size],
) -> [Stretch] {
  opaque

  require within.last < trail.size

  mentions = mentions_of(trail, within.first, within.last + 1)
  if mentions.is_empty() { return [] }
  proposals(goal, mentions, weights, within, vocabularies)
    .filter(stretch => bursts.is_burst(trail, weights, stretch, within))
}

spec fn proposals(
  goal: Goal,
  mentions: [Mention],
  weights: [Weight],
  within: Stretch,
  vocabularies: [Size],
) -> [Stretch] {
  opaque
  search.propose(goal, mentions, within, Backdrop(vocabularies, weights))
}

spec fn vocabularies_of(diary: Diary) -> [Size] {
  diary.entries.map(entry => entry.counts.uses.size)
}

spec fn is_backdrop_of(backdrop: Backdrop, diary: Diary) -> Bool {
  Backdrop(vocabularies_of(diary), diary.weights) returns _
    and identical(Backdrop(vocabularies_of(diary), diary.weights), backdrop)
}

spec fn is_judged(diary: Diary, word: Str) -> Bool {
  not dull_words.is_dull(word) and diary.is_for(word)
}

// The bursts that `find` should return for a word.
spec fn bursts_due(diary: Diary, word: Str) -> [Stretch] {
  if diary.entries.is_empty() or not is_judged(diary, word) { return [] }
  whole = Stretch { first: 0, last: diary.entries.size - 1 }
  accepted(:burst, diary.shares_of(word), diary.weights, whole, vocabularies_of(diary))
}

spec fn flares_due(diary: Diary, word: Str, within: Stretch) -> [Stretch] {
  require within.last < diary.entries.size

  accepted(:flare, diary.shares_of(word), diary.weights, within, vocabularies_of(diary))
}

spec fn bursts_in(found: [Obsession], word: Str) -> [Stretch] {
  found.filter(it => it.word == word).map(it => it.burst.stretch)
}

spec fn stretches_of(found: [Flare]) -> [Stretch] { found.map(flare => flare.burst.stretch) }

spec fn Obsession.has_flares_due(self, diary: Diary) -> Bool {
  @burst.stretch.last < diary.entries.size
    and stretches_of(@flares) == flares_due(diary, @word, @burst.stretch)
}
