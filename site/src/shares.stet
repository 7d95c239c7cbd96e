// A word's share of some writing. Shares are compared as exact fractions, and never rounded first.

// How many times a word was used, among how many words in all.
pub data Share { uses: Size, words: Size }

pub fn total(shares: [Share]) -> Share {
  Share { uses: shares.sum(share => share.uses), words: shares.sum(share => share.words) }
}

// Returns what's left when a part of this writing is taken out.
pub fn Share.without(self, part: Share) -> Share {
  Share { uses: @uses - part.uses, words: @words - part.words }
}

pub fn Share.exceeds(self, other: Share) -> Bool { @uses * other.words > other.uses * @words }

pub fn Share.fraction(self) -> F64 {
  if @words == 0 { 0.0 } else { F64(@uses) / F64(@words) }
}

expect Share { uses: 1, words: 10 }.exceeds(Share { uses: 9, words: 100 })
expect not Share { uses: 10, words: 100 }.exceeds(Share { uses: 1, words: 10 })
