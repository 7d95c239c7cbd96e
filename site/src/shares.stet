// A word's share of an entry and its tally there, and their averages over several.
import ./weights { Weight }

const billion = 1_000_000_000

// How many times an entry uses a word, how many words it has in all, and how many times it uses the
// rarest of its other words.
pub data Share { uses: Size, words: Size, rarest_uses: Size = 1 } where uses <= words

// The share in billionths, rounded up.
pub spec fn Share.billionths(self) -> Int {
  claim 0 <= result <= billion

  if @words == 0 { 0 } else { (@uses * billion + @words - 1) / @words }
}

pub fn Share.parts(self) -> Size {
  claim result == @billionths()

  if @words == 0 { 0 } else { (Int(@uses) * billion).ceil_div(@words) }
}

// The tally is how often the word comes up, whatever else the entry says. It's the uses divided by
// those of the rarest other word, in hundredths and rounded up. That's nearly always by 1, but it
// makes an entry that's written out twice count the same.
pub spec fn Share.hundredths(self) -> Int {
  claim 0 <= result <= 100 * @uses

  if @rarest_uses == 0 { 0 } else { (@uses * 100 + @rarest_uses - 1) / @rarest_uses }
}

pub fn Share.tally(self) -> Int {
  claim result == @hundredths()

  if @rarest_uses == 0 { 0 } else { (Int(@uses) * 100).ceil_div(@rarest_uses) }
}

// An entry counts for as long as it stands for, however many words it has. If longer entries or
// more of them counted for more, a busy season would drag down the usual rate of each word that it
// happened to leave out, and so make bursts elsewhere. `time` is the sum of the entries' weights,
// and `parts` and `tally` are the sums of each share, and of each tally, times its weight.
pub data Average { parts: Size, tally: Size, time: Size }

pub spec fn parts_between(shares: [Share], weights: [Weight], from: Int, to: Int) -> Int {
  require 0 <= from <= to <= shares.size and weights.size == shares.size
  claim result >= 0

  if from == to { return 0 }
  parts_between(shares, weights, from, to - 1) + shares[to - 1].billionths() * weights[to - 1]
}

pub spec fn tally_between(shares: [Share], weights: [Weight], from: Int, to: Int) -> Int {
  require 0 <= from <= to <= shares.size and weights.size == shares.size
  claim result >= 0

  if from == to { return 0 }
  tally_between(shares, weights, from, to - 1) + shares[to - 1].hundredths() * weights[to - 1]
}

// Returns the average of the entries in `from..to`.
pub fn average(shares: [Share], weights: [Weight], from: Size, to: Size) -> Average {
  require from <= to <= shares.size and weights.size == shares.size
  claim result.parts == parts_between(shares, weights, from, to)
  claim result.tally == tally_between(shares, weights, from, to)
  claim result.time == weights[from..to].sum()

  var parts = 0, tally = 0, time = 0
  for at in from..to {
    time += weights[at]
    if shares[at].uses == 0 { continue }
    parts += Int(shares[at].parts()) * weights[at]
    tally += shares[at].tally() * weights[at]
  }

  Average { parts, tally, time }
}

// Returns the average of what's left when some of the entries are taken out.
pub fn Average.without(self, taken: Average) -> Average {
  Average { parts: @parts - taken.parts, tally: @tally - taken.tally, time: @time - taken.time }
}

pub fn Average.billionths(self) -> F64 { F64(@parts) / F64(@time) }

pub fn Average.fraction(self) -> F64 { as_fraction(@billionths()) }

pub fn as_fraction(billionths: F64) -> F64 { billionths / F64(billion) }

test "an average goes by the entries' weights, and not by their lengths" {
  shares = [Share { uses: 1, words: 2 }, Share { uses: 0, words: 900 }]
  expect average(shares, [2, 2], 0, 2).fraction() == 0.25
  expect average(shares, [6, 2], 0, 2).fraction() == 0.375
}

expect Share { uses: 1, words: 3 }.parts() == Share { uses: 100, words: 300 }.parts()
