// A word's share of an entry, and its average share of several.
const billion = 1_000_000_000

// How many times an entry uses a word, and how many words it has in all.
pub data Share { uses: Size, words: Size } where uses <= words

// The share in billionths, rounded up. Bursts are judged by this, and never by the counts.
pub spec fn Share.billionths(self) -> Int {
  claim 0 <= result <= billion

  if @words == 0 { 0 } else { (@uses * billion + @words - 1) / @words }
}

pub fn Share.parts(self) -> Size {
  claim result == @billionths()

  if @words == 0 { 0 } else { (Int(@uses) * billion).ceil_div(@words) }
}

// Every entry has the same weight in an average. If long ones had more, a wordy season would drag
// down the usual rate of each word that it happened to leave out, and so make bursts elsewhere.
pub data Average { parts: Size, entries: Size }

pub fn average(shares: [Share]) -> Average {
  claim result.parts == shares.sum(share => share.billionths()) and result.entries == shares.size

  var parts = 0
  for share in shares { parts += share.parts() }

  Average { parts, entries: shares.size }
}

// Returns the average of what's left when some of the entries are taken out.
pub fn Average.without(self, taken: Average) -> Average {
  Average { parts: @parts - taken.parts, entries: @entries - taken.entries }
}

pub fn Average.fraction(self) -> F64 { F64(@parts) / F64(@entries) / F64(billion) }

expect average([Share { uses: 1, words: 2 }, Share { uses: 0, words: 900 }]).fraction() == 0.25
expect Share { uses: 1, words: 3 }.parts() == Share { uses: 100, words: 300 }.parts()
