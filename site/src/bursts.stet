// What a burst is. A search may propose any stretch that it likes, but only `judge` makes a Burst.
// A trail is one word's share of each entry of the diary, in order.
import ./shares { Average, Share, average }

// A run of entries, by their positions in the diary. Both ends are included.
pub data Stretch { first: Size, last: Size } where first <= last

pub fn Stretch.length(self) -> Int { @last - @first + 1 }

pub fn Stretch.covers(self, other: Stretch) -> Bool {
  @first <= other.first and other.last <= @last
}

// `within` is the stretch that it was compared with, which is the whole diary or a longer burst of
// the same word. `outside` is the word's average in the rest of that, which is its usual share.
pub type Burst {
  pub readonly stretch: Stretch,
  pub readonly within: Stretch,
  pub readonly inside: Average,
  pub readonly outside: Average,
}

// A word crowds a stretch if it takes at least three times its usual share of the words.
pub fn crowds(inside: Average, outside: Average) -> Bool {
  inside.parts > 0
    and outside.entries > 0
    and inside.parts * outside.entries >= 3 * outside.parts * inside.entries
}

spec fn parts_in(trail: [Share], stretch: Stretch) -> Int {
  require stretch.last < trail.size

  trail[stretch.first..stretch.last + 1].sum(share => share.billionths())
}

// A burst begins and ends at two different entries that use the word, and the word's average share
// of its entries is at least three times its average share of the others.
pub spec fn is_burst(trail: [Share], stretch: Stretch, within: Stretch) -> Bool {
  if within.last >= trail.size or stretch.first < within.first or stretch.last > within.last {
    return false
  }

  (parts, entries) = (parts_in(trail, stretch), stretch.last - stretch.first + 1)
  other_parts = parts_in(trail, within) - parts
  other_entries = within.last - within.first + 1 - entries
  entries >= 2
    and trail[stretch.first].uses > 0
    and trail[stretch.last].uses > 0
    and parts > 0
    and other_entries > 0
    and parts * other_entries >= 3 * other_parts * entries
}

// It's a burst of this trail, and its figures are the trail's own.
pub spec fn Burst.is_true_of(self, trail: [Share]) -> Bool {
  is_burst(trail, @stretch, @within)
    and @inside.parts == parts_in(trail, @stretch)
    and @inside.entries == @stretch.last - @stretch.first + 1
    and @inside.parts + @outside.parts == parts_in(trail, @within)
    and @inside.entries + @outside.entries == @within.last - @within.first + 1
}

pub fn judge(trail: [Share], stretch: Stretch, within: Stretch) -> Burst? {
  require within.covers(stretch) and within.last < trail.size
  claim (result is not none) == is_burst(trail, stretch, within)
  claim if result is some(burst) {
    burst.stretch == stretch and burst.within == within and burst.is_true_of(trail)
  }

  if stretch.first == stretch.last { return none }
  if trail[stretch.first].uses == 0 or trail[stretch.last].uses == 0 { return none }
  inside = average(trail[stretch.first..stretch.last + 1])
  outside = average(trail[within.first..within.last + 1]).without(inside)
  if crowds(inside, outside) { Burst { stretch, within, inside, outside } } else { none }
}

// A word that's used in only one entry can't define an era, however often it's used there.
pub proof fn one_entry_is_no_era(trail: [Share], only: Size, stretch: Stretch, within: Stretch) {
  require every at in 0..trail.size { at == only or trail[at].uses == 0 }
  claim not is_burst(trail, stretch, within)
}

// A word whose share of an entry never reaches three times its lowest has no burst, however long
// some of the entries are, and however many there are.
pub proof fn steady_is_no_burst(trail: [Share], lowest: Size, stretch: Stretch, within: Stretch) {
  require every share in trail { lowest <= share.billionths() < 3 * lowest }
  claim not is_burst(trail, stretch, within)

  if within.covers(stretch) and within.last < trail.size {
    steady_total(trail[within.first..stretch.first], lowest)
    steady_total(trail[stretch.first..stretch.last + 1], lowest)
    steady_total(trail[stretch.last + 1..within.last + 1], lowest)
    spec parts = parts_in(trail, stretch)
    spec entries = stretch.last - stretch.first + 1
    spec other_parts = parts_in(trail, within) - parts
    spec other_entries = within.last - within.first + 1 - entries
    prove parts < 3 * lowest * entries and lowest * other_entries <= other_parts
    prove other_entries == 0 or parts * other_entries < 3 * lowest * entries * other_entries
  }
}

proof fn steady_total(shares: [Share], lowest: Size) {
  require every share in shares { lowest <= share.billionths() < 3 * lowest }
  claim lowest * shares.size <= shares.sum(share => share.billionths())
  claim shares.sum(share => share.billionths()) <= (3 * lowest - 1) * shares.size

  if shares.size > 0 { steady_total(shares[1..], lowest) }
}

// Make each entry as many times longer as you like, with the same mix of words. No burst appears,
// and none goes.
pub proof fn writing_more_changes_nothing(
  trail: [Share],
  longer: [Share],
  times: [Size],
  stretch: Stretch,
  within: Stretch,
) {
  require longer.size == trail.size and times.size == trail.size
  require every at in 0..trail.size { is_multiple(longer[at], trail[at], times[at]) }
  claim is_burst(longer, stretch, within) == is_burst(trail, stretch, within)

  prove every at in 0..trail.size { longer[at].billionths() == trail[at].billionths() } by {
    same_parts(longer[at], trail[at], times[at])
  }
}

pub spec fn is_multiple(longer: Share, share: Share, times: Size) -> Bool {
  times > 0 and longer.uses == share.uses * times and longer.words == share.words * times
}

pub proof fn same_parts(longer: Share, share: Share, times: Size) {
  require is_multiple(longer, share, times)
  claim longer.billionths() == share.billionths()
}
