// What a burst is. A search may propose any stretch that it likes, but only `judge` makes a Burst.
// A trail is one word's share of each entry of the diary, in order.
import ./shares { Share, total }

// A run of entries, by their positions in the diary. Both ends are included.
pub data Stretch { first: Size, last: Size } where first <= last

pub fn Stretch.length(self) -> Int { @last - @first + 1 }

pub fn Stretch.covers(self, other: Stretch) -> Bool {
  @first <= other.first and other.last <= @last
}

// `within` is the stretch that it was compared with, which is the whole diary or a longer burst of
// the same word. `outside` is the word's share of the rest of that, and so is its usual rate.
pub type Burst {
  pub readonly stretch: Stretch,
  pub readonly within: Stretch,
  pub readonly inside: Share,
  pub readonly outside: Share,
}

// A word crowds a stretch if it takes at least three times its usual share of the words.
pub fn crowds(inside: Share, outside: Share) -> Bool {
  inside.uses > 0
    and outside.words > 0
    and inside.uses * outside.words >= 3 * outside.uses * inside.words
}

spec fn uses_in(trail: [Share], stretch: Stretch) -> Int {
  require stretch.last < trail.size

  trail[stretch.first..stretch.last + 1].sum(share => share.uses)
}

spec fn words_in(trail: [Share], stretch: Stretch) -> Int {
  require stretch.last < trail.size

  trail[stretch.first..stretch.last + 1].sum(share => share.words)
}

// A burst begins and ends at two different entries that use the word, and the word's share of it is
// at least three times its share of the rest.
pub spec fn is_burst(trail: [Share], stretch: Stretch, within: Stretch) -> Bool {
  if within.last >= trail.size or stretch.first < within.first or stretch.last > within.last {
    return false
  }

  (uses, words) = (uses_in(trail, stretch), words_in(trail, stretch))
  (other_uses, other_words) = (uses_in(trail, within) - uses, words_in(trail, within) - words)
  stretch.first != stretch.last
    and trail[stretch.first].uses > 0
    and trail[stretch.last].uses > 0
    and other_words > 0
    and uses * other_words >= 3 * other_uses * words
}

// It's a burst of this trail, and its figures are the trail's own.
pub spec fn Burst.is_true_of(self, trail: [Share]) -> Bool {
  is_burst(trail, @stretch, @within)
    and @inside.uses == uses_in(trail, @stretch)
    and @inside.words == words_in(trail, @stretch)
    and @inside.uses + @outside.uses == uses_in(trail, @within)
    and @inside.words + @outside.words == words_in(trail, @within)
}

pub fn judge(trail: [Share], stretch: Stretch, within: Stretch) -> Burst? {
  require within.covers(stretch) and within.last < trail.size
  claim (result is not none) == is_burst(trail, stretch, within)
  claim if result is some(burst) {
    burst.stretch == stretch and burst.within == within and burst.is_true_of(trail)
  }

  if stretch.first == stretch.last { return none }
  if trail[stretch.first].uses == 0 or trail[stretch.last].uses == 0 { return none }
  inside = total(trail[stretch.first..stretch.last + 1])
  outside = total(trail[within.first..within.last + 1]).without(inside)
  if crowds(inside, outside) { Burst { stretch, within, inside, outside } } else { none }
}

// A word that's used in only one entry can't define an era, however often it's used there.
pub proof fn one_entry_is_never_a_burst(
  trail: [Share],
  only: Size,
  stretch: Stretch,
  within: Stretch,
) {
  require every at in 0..trail.size { at == only or trail[at].uses == 0 }
  claim not is_burst(trail, stretch, within)
}

// Say that a word takes between one and two parts in `per` of every entry. Then it has no burst,
// however long some of the entries are, and however many there are.
pub proof fn a_steady_word_never_bursts(
  trail: [Share],
  per: Size,
  stretch: Stretch,
  within: Stretch,
) {
  require per > 0
  require every share in trail { share.words <= share.uses * per <= 2 * share.words }
  claim not is_burst(trail, stretch, within)

  if within.covers(stretch) and within.last < trail.size {
    steady_total(trail[within.first..stretch.first], per)
    steady_total(trail[stretch.first..stretch.last + 1], per)
    steady_total(trail[stretch.last + 1..within.last + 1], per)
    spec uses = uses_in(trail, stretch)
    spec words = words_in(trail, stretch)
    spec other_uses = uses_in(trail, within) - uses
    spec other_words = words_in(trail, within) - words
    prove uses * per <= 2 * words and other_words <= other_uses * per
    prove uses * other_words <= uses * other_uses * per <= 2 * other_uses * words
  }
}

proof fn steady_total(shares: [Share], per: Size) {
  require every share in shares { share.words <= share.uses * per <= 2 * share.words }
  claim shares.sum(share => share.words) <= shares.sum(share => share.uses) * per
  claim shares.sum(share => share.uses) * per <= 2 * shares.sum(share => share.words)

  if shares.size > 0 { steady_total(shares[1..], per) }
}

// Writing several times as much of the same, in a stretch or outside it, doesn't change whether a
// word crowds that stretch.
pub proof fn writing_more_changes_nothing(share: Share, more: Share, times: Size, other: Share) {
  require times > 0 and more.uses == share.uses * times and more.words == share.words * times
  claim crowds(more, other) == crowds(share, other)
  claim crowds(other, more) == crowds(other, share)
}
