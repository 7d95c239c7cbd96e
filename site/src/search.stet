// Looks for the stretches that a word crowds by more than chance would explain. Nothing here is
// proved, so each stretch that it proposes still has to get past `bursts.judge`. It's never told
// how long an entry is, so writing more of the same can't change what it finds.
import ./bursts { Stretch, crowds }
import ./shares { Average }

// The search begins by supposing that a word has doubled its rate, which finds the longest
// stretches. Where one of those falls short, it looks inside for something steeper.
const gentlest_rise = 2.0
const steepest_rise = 512.0

// A stretch isn't cut in two at a silence of fewer entries than this.
const shortest_silence = 10

// An entry that uses a word, by its position in the diary, and the word's share of it.
pub data Mention { entry: Size, parts: Size }

// How likely each entry is to mention a rare word by chance, as a running total. That goes by how
// many different words it has, and grows faster than their number, since the common ones run out.
pub type Vocabularies { sum_before: List<F64> }

pub fn Vocabularies.new(sizes: [Size]) -> Vocabularies {
  var sum_before: List<F64> = [0.0]
  for at, size in sizes { sum_before.push(sum_before[at] + F64(size).pow(1.5)) }

  Vocabularies { sum_before }
}

fn Vocabularies.sum(self, stretch: Stretch) -> F64 {
  @sum_before[stretch.last + 1] - @sum_before[stretch.first]
}

// Every word is tried against the whole diary, so luck has thousands of chances there. Only a few
// are tried for a flare, which is a burst within a burst, so less evidence will do.
pub table Goal | caution: F64 {
  burst        | 2.3
  flare        | 1.4
}

// The entries that a stretch is compared with, and the evidence that it needs to stand out there.
type Search {
  within: Stretch,
  overall: Average,
  vocabularies: read Vocabularies,
  evidence_needed: F64,
}

// Returns stretches that don't overlap, in order. `mentions` are all of the word's in `within`.
pub fn propose(
  goal: Goal,
  mentions: [Mention],
  within: Stretch,
  vocabularies: Vocabularies,
) -> List<Stretch> {
  // A longer diary has more coincidences, so it needs more evidence.
  evidence_needed = max(1.0, goal.caution * F64(within.length()).ln() - 2.2)
  search = Search { within, overall: average_of(mentions, within), vocabularies, evidence_needed }
  var stretches = search.look_in(mentions, gentlest_rise)
  for at in 0..stretches.size {
    first = if at == 0 { within.first } else { stretches[at - 1].last + 1 }
    last = if stretches.get(at + 1) is some(next) { next.first - 1 } else { within.last }
    stretches[at] = search.widen(stretches[at], mentions.filter(it => first <= it.entry <= last))
  }

  stretches
}

// A long obsession raises its word's overall share, beside which its own thin ends look ordinary.
// This takes in each further mention that isn't much more remote than those in the stretch, and
// that still crowds the entries leading to it.
fn Search.widen(self, stretch: Stretch, nearby: [Mention]) -> Stretch {
  var from = nearby.partition_point(it => it.entry < stretch.first)
  var to = nearby.partition_point(it => it.entry <= stretch.last)
  usual = @overall.without(average_of(nearby[from..to], stretch))
  var longest = 1
  for at in from + 1..to { longest = max(longest, step_to(nearby, at)) }

  while from > 0 and belongs(nearby[from - 1], step_to(nearby, from), longest, usual) { from -= 1 }
  while to < nearby.size and belongs(nearby[to], step_to(nearby, to), longest, usual) { to += 1 }
  stretch_of(nearby[from..to])
}

fn step_to(mentions: [Mention], at: Int) -> Int { mentions[at].entry - mentions[at - 1].entry }

fn belongs(mention: Mention, step: Int, longest_step: Int, usual: Average) -> Bool {
  step <= 2 * longest_step and crowds(Average { parts: mention.parts, entries: step }, usual)
}

fn Search.look_in(self, mentions: [Mention], rise: F64) -> List<Stretch> {
  var found = List<Stretch>(), rest = mentions
  while rest.size >= 2 and rise <= steepest_rise {
    size = @run_size(rest, rise)
    if size >= 2 { found.append(@examine(rest[..size], rise)) }
    rest = rest[size..]
  }

  found
}

// Returns how many of the first mentions are best explained by a share of `rise` times the overall
// one. Each mention counts for that, and each entry that passes counts against it, as in a Poisson
// likelihood ratio.
fn Search.run_size(self, mentions: [Mention], rise: F64) -> Size {
  (gain, cost) = (rise.ln(), (rise - 1.0) * F64(@overall.parts) / F64(@overall.entries))
  var earned = 0.0, best_score = 0.0, best_size = 1
  for at, mention in mentions {
    spent = F64(mention.entry - mentions[0].entry) * cost

    // Once the score has run out, what follows does better as a run of its own.
    if earned < spent { break }
    earned += F64(mention.parts) * gain
    score = earned - spent - cost
    if score > best_score { (best_score, best_size) = (score, at + 1) }
  }

  best_size
}

fn Search.examine(self, run: [Mention], rise: F64) -> List<Stretch> {
  if end_of_silence(run) is some(at) {
    return @look_in(run[..at], rise) + @look_in(run[at..], rise)
  }

  stretch = stretch_of(run)
  inside = average_of(run, stretch)
  if crowds(inside, @overall.without(inside)) and @evidence(run) >= @evidence_needed {
    return [stretch]
  }

  @look_in(run, rise * 2.0)
}

// A run that's mostly one long silence is really two runs. Returns where the second begins.
fn end_of_silence(run: [Mention]) -> Size? {
  for at in 1..run.size {
    silence = run[at].entry - run[at - 1].entry - 1
    if silence >= shortest_silence and silence * 2 > stretch_of(run).length() { return at }
  }

  none
}

// The largest share is cut down to the next largest, so that one extraordinary entry can't carry
// the others.
fn Search.evidence(self, run: [Mention]) -> F64 {
  var shares = run.map(mention => mention.parts).sorted()
  excess = shares[run.size - 1] - shares[run.size - 2]
  shares[run.size - 1] -= excess
  part_of_uses = F64(shares.sum()) / F64(@overall.parts - excess)

  stretch = stretch_of(run)
  part_of_entries = F64(stretch.length()) / F64(@within.length())
  part_of_vocabulary = @vocabularies.sum(stretch) / @vocabularies.sum(@within)
  witnesses(shares) * surprise(part_of_uses, max(part_of_entries, part_of_vocabulary))
}

// An entry counts as one witness, however often it repeats the word. It counts for less if its
// share is under a third of what's typical, as a passing mention in a very long entry is.
fn witnesses(shares: [Size]) -> F64 {
  typical = shares.sum(parts => F64(parts) * F64(parts)) / F64(shares.sum())
  shares.sum(parts => min(1.0, 3.0 * F64(parts) / typical))
}

// How surprising each use in a stretch is, when the stretch has one part of all the uses and
// chance would give it another. It's the G-test's log-likelihood ratio, divided among those uses.
fn surprise(actual: F64, expected: F64) -> F64 {
  if actual <= expected { return 0.0 }
  rest = 1.0 - actual
  shortfall = if rest > 0.0 { rest * (rest / (1.0 - expected)).ln() } else { 0.0 }
  (actual / expected).ln() + shortfall / actual
}

fn stretch_of(run: [Mention]) -> Stretch {
  Stretch { first: run[0].entry, last: run[run.size - 1].entry }
}

fn average_of(mentions: [Mention], stretch: Stretch) -> Average {
  Average { parts: mentions.sum(mention => mention.parts), entries: stretch.length() }
}
