// What a burst is. A search may propose any stretch that it likes, but only `judge` makes a Burst.
// A trail is one word's share of each entry of the diary, in order, and `weights` has how long each
// of those entries stands for.
import ./shares { Average, Share, average, parts_between, tally_between }
import ./weights { Weight }

// A run of entries, by their positions in the diary. Both ends are included.
pub data Stretch { first: Size, last: Size } where first <= last

pub fn Stretch.length(self) -> Int { @last - @first + 1 }

pub fn Stretch.covers(self, other: Stretch) -> Bool {
  @first <= other.first and other.last <= @last
}

// `within` is the stretch that it was compared with, which is the whole diary or a longer burst of
// the same word. `outside` is the word's average in the rest of that, which is its usual share.
pub type Burst {
  pub readonly stretch: Stretch,
  pub readonly within: Stretch,
  pub readonly inside: Average,
  pub readonly outside: Average,
}

// A word crowds a stretch if it takes at least three times its usual share of the words. Shorter
// entries would be enough for that, so it needs twice its usual tally too.
pub fn crowds(inside: Average, outside: Average) -> Bool {
  inside.parts > 0
    and outside.time > 0
    and i128(inside.parts) * outside.time >= 3 * i128(outside.parts) * inside.time
    and i128(inside.tally) * outside.time >= 2 * i128(outside.tally) * inside.time
}

spec fn parts_in(trail: [Share], weights: [Weight], stretch: Stretch) -> Int {
  require stretch.last < trail.size and weights.size == trail.size

  parts_between(trail, weights, stretch.first, stretch.last + 1)
}

spec fn tally_in(trail: [Share], weights: [Weight], stretch: Stretch) -> Int {
  require stretch.last < trail.size and weights.size == trail.size

  tally_between(trail, weights, stretch.first, stretch.last + 1)
}

spec fn time_in(weights: [Weight], stretch: Stretch) -> Int {
  require stretch.last < weights.size

  weights[stretch.first..stretch.last + 1].sum()
}

// A burst begins and ends at two different entries that use the word, and the word's average share
// over its time is at least three times its average share over the rest. Its average tally is at
// least twice that of the rest.
pub spec fn is_burst(trail: [Share], weights: [Weight], stretch: Stretch, within: Stretch) -> Bool {
  if weights.size != trail.size or within.last >= trail.size { return false }
  if stretch.first < within.first or stretch.last > within.last { return false }

  (parts, time) = (parts_in(trail, weights, stretch), time_in(weights, stretch))
  other_parts = parts_in(trail, weights, within) - parts
  other_time = time_in(weights, within) - time
  tally = tally_in(trail, weights, stretch)
  other_tally = tally_in(trail, weights, within) - tally
  stretch.first < stretch.last
    and trail[stretch.first].uses > 0
    and trail[stretch.last].uses > 0
    and parts > 0
    and other_time > 0
    and parts * other_time >= 3 * other_parts * time
    and tally * other_time >= 2 * other_tally * time
}

// It's a burst of this trail, and its figures are the trail's own.
pub spec fn Burst.is_true_of(self, trail: [Share], weights: [Weight]) -> Bool {
  is_burst(trail, weights, @stretch, @within)
    and @inside.parts == parts_in(trail, weights, @stretch)
    and @inside.time == time_in(weights, @stretch)
    and @inside.parts + @outside.parts == parts_in(trail, weights, @within)
    and @inside.time + @outside.time == time_in(weights, @within)
}

pub fn judge(trail: [Share], weights: [Weight], stretch: Stretch, within: Stretch) -> Burst? {
  require within.covers(stretch) and within.last < trail.size and weights.size == trail.size
  claim (result is not none) == is_burst(trail, weights, stretch, within)
  claim if result is some(burst) {
    burst.stretch == stretch and burst.within == within and burst.is_true_of(trail, weights)
  }

  if stretch.first == stretch.last { return none }
  if trail[stretch.first].uses == 0 or trail[stretch.last].uses == 0 { return none }
  inside = average(trail, weights, stretch.first, stretch.last + 1)
  outside = average(trail, weights, within.first, within.last + 1).without(inside)
  if crowds(inside, outside) { Burst { stretch, within, inside, outside } } else { none }
}

// A word that's used in only one entry can't define an era, however often it's used there, and
// however long that entry stands for.
pub proof fn one_entry_is_no_era(
  trail: [Share],
  weights: [Weight],
  only: Size,
  stretch: Stretch,
  within: Stretch,
) {
  require every at in 0..trail.size { at == only or trail[at].uses == 0 }
  claim not is_burst(trail, weights, stretch, within)
}

// A word whose share of an entry never reaches three times its lowest has no burst, however long
// some of the entries are, and however many there are.
pub proof fn steady_is_no_burst(
  trail: [Share],
  weights: [Weight],
  lowest: Size,
  stretch: Stretch,
  within: Stretch,
) {
  require every share in trail { lowest <= share.billionths() < 3 * lowest }
  claim not is_burst(trail, weights, stretch, within)

  if within.covers(stretch) and within.last < trail.size and weights.size == trail.size {
    steady_total(trail, weights, lowest, within.first, stretch.first)
    steady_total(trail, weights, lowest, stretch.first, stretch.last + 1)
    steady_total(trail, weights, lowest, stretch.last + 1, within.last + 1)
    parts_add_up(trail, weights, within.first, stretch.first, stretch.last + 1)
    parts_add_up(trail, weights, within.first, stretch.last + 1, within.last + 1)
    spec parts = parts_in(trail, weights, stretch)
    spec time = time_in(weights, stretch)
    spec other_parts = parts_in(trail, weights, within) - parts
    spec other_time = time_in(weights, within) - time
    prove parts < 3 * lowest * time and lowest * other_time <= other_parts
    prove other_time == 0 or parts * other_time < 3 * lowest * time * other_time
  }
}

proof fn steady_total(trail: [Share], weights: [Weight], lowest: Size, from: Size, to: Size) {
  require from <= to <= trail.size and weights.size == trail.size
  require every share in trail { lowest <= share.billionths() < 3 * lowest }
  claim lowest * weights[from..to].sum() <= parts_between(trail, weights, from, to)
  claim parts_between(trail, weights, from, to) <= (3 * lowest - 1) * weights[from..to].sum()

  if from < to { steady_total(trail, weights, lowest, from, to - 1) }
}

proof fn parts_add_up(trail: [Share], weights: [Weight], from: Size, middle: Size, to: Size) {
  require from <= middle <= to <= trail.size and weights.size == trail.size
  claim parts_between(trail, weights, from, to)
    == parts_between(trail, weights, from, middle) + parts_between(trail, weights, middle, to)

  if middle < to { parts_add_up(trail, weights, from, middle, to - 1) }
}

// Make each entry as many times longer as you like, with the same mix of words. No burst appears,
// and none goes.
pub proof fn writing_more_changes_nothing(
  trail: [Share],
  longer: [Share],
  times: [Size],
  weights: [Weight],
  stretch: Stretch,
  within: Stretch,
) {
  require longer.size == trail.size and times.size == trail.size
  require every at in 0..trail.size { is_multiple(longer[at], trail[at], times[at]) }
  claim is_burst(longer, weights, stretch, within) == is_burst(trail, weights, stretch, within)

  prove every at in 0..trail.size {
    longer[at].billionths() == trail[at].billionths()
      and longer[at].hundredths() == trail[at].hundredths()
  } by {
    same_parts(longer[at], trail[at], times[at])
  }

  if within.covers(stretch) and within.last < trail.size and weights.size == trail.size {
    same_total(trail, longer, weights, stretch.first, stretch.last + 1)
    same_total(trail, longer, weights, within.first, within.last + 1)
  }
}

proof fn same_total(trail: [Share], longer: [Share], weights: [Weight], from: Size, to: Size) {
  require from <= to <= trail.size and longer.size == trail.size and weights.size == trail.size
  require every at in 0..trail.size { longer[at].billionths() == trail[at].billionths() }
  require every at in 0..trail.size { longer[at].hundredths() == trail[at].hundredths() }
  claim parts_between(longer, weights, from, to) == parts_between(trail, weights, from, to)
  claim tally_between(longer, weights, from, to) == tally_between(trail, weights, from, to)

  if from < to { same_total(trail, longer, weights, from, to - 1) }
}

pub spec fn is_multiple(longer: Share, share: Share, times: Size) -> Bool {
  times > 0
    and longer.uses == share.uses * times
    and longer.words == share.words * times
    and longer.rarest_uses == share.rarest_uses * times
}

pub proof fn same_parts(longer: Share, share: Share, times: Size) {
  require is_multiple(longer, share, times)
  claim longer.billionths() == share.billionths()
  claim longer.hundredths() == share.hundredths()

  if share.words > 0 {
    same_quotient(share.uses * 1_000_000_000, share.words, times)
  }

  if share.rarest_uses > 0 { same_quotient(share.uses * 100, share.rarest_uses, times) }
}

proof fn same_quotient(top: Int, bottom: Int, times: Int) {
  require top >= 0 and bottom > 0 and times > 0
  claim (top * times + bottom * times - 1) / (bottom * times) == (top + bottom - 1) / bottom
}
