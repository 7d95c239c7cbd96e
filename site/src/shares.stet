// A word's share of an entry, and its average share of several.
import ./spans { Span }

const billion = 1_000_000_000

// How many times an entry uses a word, and how many words it has in all.
pub data Share { uses: Size, words: Size } where uses <= words

// The share in billionths, rounded up. Bursts are judged by this, and never by the counts.
pub spec fn Share.billionths(self) -> Int {
  claim 0 <= result <= billion

  if @words == 0 { 0 } else { (@uses * billion + @words - 1) / @words }
}

pub fn Share.parts(self) -> Size {
  claim result == @billionths()

  if @words == 0 { 0 } else { (Int(@uses) * billion).ceil_div(@words) }
}

// An entry counts for as long as it stands for, however many words it has. If longer entries or
// more of them counted for more, a busy season would drag down the usual rate of each word that it
// happened to leave out, and so make bursts elsewhere. `time` is the sum of the entries' spans, and
// `parts` is the sum of each share times its span.
pub data Average { parts: Size, time: Size }

pub spec fn parts_between(shares: [Share], spans: [Span], from: Int, to: Int) -> Int {
  require 0 <= from <= to <= shares.size and spans.size == shares.size
  claim result >= 0

  if from == to { return 0 }
  parts_between(shares, spans, from, to - 1) + shares[to - 1].billionths() * spans[to - 1]
}

// Returns the average of the entries in `from..to`.
pub fn average(shares: [Share], spans: [Span], from: Size, to: Size) -> Average {
  require from <= to <= shares.size and spans.size == shares.size
  claim result.parts == parts_between(shares, spans, from, to)
  claim result.time == spans[from..to].sum()

  var parts = 0, time = 0
  for at in from..to {
    parts += Int(shares[at].parts()) * spans[at]
    time += spans[at]
  }

  Average { parts, time }
}

// Returns the average of what's left when some of the entries are taken out.
pub fn Average.without(self, taken: Average) -> Average {
  Average { parts: @parts - taken.parts, time: @time - taken.time }
}

pub fn Average.billionths(self) -> F64 { F64(@parts) / F64(@time) }

pub fn Average.fraction(self) -> F64 { @billionths() / F64(billion) }

test "an average goes by the entries' spans, and not by their lengths" {
  shares = [Share { uses: 1, words: 2 }, Share { uses: 0, words: 900 }]
  expect average(shares, [2, 2], 0, 2).fraction() == 0.25
  expect average(shares, [6, 2], 0, 2).fraction() == 0.375
}

expect Share { uses: 1, words: 3 }.parts() == Share { uses: 100, words: 300 }.parts()
