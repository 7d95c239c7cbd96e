// How many times an entry uses each word, and which are the least used. A word may be a subject.

pub type Counts {
  pub readonly uses: Map<Text, Size>,
  // The sum of the uses.
  pub readonly total: Size,
  // The least used word, the uses of that, and those of the least used of the rest.
  pub readonly rarest_word: Text?,
  pub readonly fewest: Size,
  pub readonly next_fewest: Size,
}
  claim every _, times in @uses { times > 0 }
  claim if @rarest_word is some(word) { @uses.has(word) }
  claim every word: Text {
    is_fewest(if @rarest_word == word { @next_fewest } else { @fewest }, @uses, @total, word)
  }

// It's the lowest count of any word but `beside`, or the sum of the counts if there's no other
// word.
pub spec fn is_fewest(fewest: Size, counts: Map<Text, Size>, total: Size, beside: Text?) -> Bool {
  fewest <= total
    and (every word, uses in counts { beside == word or fewest <= uses })
    and (fewest == total or any word, uses in counts { beside != word and fewest == uses })
}

pub fn Counts.new(take uses: Map<Text, Size>, total: Size) -> Counts {
  proved require every _, times in uses { times > 0 }
  claim identical(result.uses, uses) and result.total == total

  (rarest_word, fewest) = least_used(uses, total, none)
  (_, next_fewest) = least_used(uses, total, rarest_word)
  Counts { uses, total, rarest_word, fewest, next_fewest }
}

fn least_used(counts: Map<Text, Size>, total: Size, beside: Text?) -> (Text?, Size) {
  claim is_fewest(result.1, counts, total, beside)
  claim if result.0 is some(word) { counts.get(word) == result.1 } else { result.1 == total }

  var rarest_word: Text? = none, fewest = total
  for word, uses in counts {
    if uses < fewest and beside != word { (rarest_word, fewest) = (word, uses) }
  }

  (rarest_word, fewest)
}
