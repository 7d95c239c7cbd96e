// Says, a word at a time and with no index, which bursts and flares `find` has to return. The
// search is taken as it is, so these pin down what it's told and what's done with its answer.
part of obsessions

// The entries in `from..to` that use the word.
spec fn mentions_of(trail: [Share], from: Size, to: Size) -> [Mention] {
  require to <= trail.size
  claim result.size <= to

  if to <= from { return [] }
  earlier = mentions_of(trail, from, to - 1)
  if trail[to - 1].uses == 0 { return earlier }
  earlier + [Mention { entry: to - 1, parts: trail[to - 1].billionths() }]
}

// The stretches that the search proposes and that meet the rule.
spec fn accepted(goal: Goal, trail: [Share], within: Stretch, sizes: [Size]) -> [Stretch] {
  opaque

  require within.last < trail.size

  mentions = mentions_of(trail, within.first, within.last + 1)
  if mentions.is_empty() { return [] }
  proposals(goal, mentions, within, sizes)
    .filter(stretch => bursts.is_burst(trail, stretch, within))
}

spec fn proposals(goal: Goal, mentions: [Mention], within: Stretch, sizes: [Size]) -> [Stretch] {
  opaque
  search.propose(goal, mentions, within, Vocabularies(sizes))
}

spec fn vocabulary_sizes(diary: Diary) -> [Size] { diary.entries.map(entry => entry.counts.size) }

spec fn are_vocabularies_of(vocabularies: Vocabularies, diary: Diary) -> Bool {
  Vocabularies(vocabulary_sizes(diary)) returns _
    and identical(Vocabularies(vocabulary_sizes(diary)), vocabularies)
}

// The bursts that `find` should return for a word.
spec fn bursts_due(diary: Diary, word: Str) -> [Stretch] {
  if diary.entries.is_empty() or dull_words.is_dull(word) { return [] }
  whole = Stretch { first: 0, last: diary.entries.size - 1 }
  accepted(:burst, diary.shares_of(word), whole, vocabulary_sizes(diary))
}

spec fn flares_due(diary: Diary, word: Str, within: Stretch) -> [Stretch] {
  require within.last < diary.entries.size

  accepted(:flare, diary.shares_of(word), within, vocabulary_sizes(diary))
}

spec fn bursts_in(found: [Obsession], word: Str) -> [Stretch] {
  found.filter(it => it.word == word).map(it => it.burst.stretch)
}

spec fn stretches_of(found: [Flare]) -> [Stretch] { found.map(flare => flare.burst.stretch) }

spec fn Obsession.has_flares_due(self, diary: Diary) -> Bool {
  @burst.stretch.last < diary.entries.size
    and stretches_of(@flares) == flares_due(diary, @word, @burst.stretch)
}
