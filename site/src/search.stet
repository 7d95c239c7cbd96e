// Looks for the stretches that a word crowds by more than chance would explain. Nothing here is
// proved, so each stretch that it proposes still has to get past `bursts.judge`.
import ./bursts { Stretch, crowds }
import ./shares { Share }

// The search begins by supposing that a word has doubled its rate, which finds the longest
// stretches. Where one of those falls short, it looks inside for something steeper.
const gentlest_rise = 2.0
const steepest_rise = 512.0

// A stretch isn't cut in two at a silence of fewer entries than this.
const shortest_silence = 10

// An entry that uses a word, by its position in the diary.
pub data Mention { entry: Size, uses: Size }

// How long each entry is, as a running total, so that any stretch is measured at once.
pub type Lengths { words_before: List<Size> }

pub fn Lengths.new(lengths: [Size]) -> Lengths {
  var words_before: List<Size> = [0]
  for at, length in lengths { words_before.push(words_before[at] + length) }

  Lengths { words_before }
}

fn Lengths.words(self, first: Size, last: Size) -> Size {
  @words_before[last + 1] - @words_before[first]
}

// Every word is tried against the whole diary, so luck has thousands of chances there. Only a few
// are tried for a flare, which is a burst within a burst, so less evidence will do.
pub table Goal | caution: F64 {
  burst        | 2.3
  flare        | 1.4
}

// The writing that a stretch is compared with, and the evidence that it needs to stand out there.
type Backdrop { within: Stretch, share: Share, evidence_needed: F64 }

// Returns stretches that don't overlap, in order. `mentions` are all of the word's in `within`.
pub fn propose(
  goal: Goal,
  mentions: [Mention],
  within: Stretch,
  lengths: Lengths,
) -> List<Stretch> {
  if mentions.size < 2 { return [] }
  backdrop = Backdrop {
    within,
    share: share_of(mentions, within, lengths),
    // A longer diary has more coincidences, so it needs more evidence.
    evidence_needed: max(1.0, goal.caution * F64(within.length()).ln() - 2.2),
  }

  look_in(mentions, gentlest_rise, backdrop, lengths)
}

fn look_in(mentions: [Mention], rise: F64, backdrop: Backdrop, lengths: Lengths) -> List<Stretch> {
  var found = List<Stretch>(), rest = mentions
  while rest.size >= 2 and rise <= steepest_rise {
    size = run_size(rest, rise, backdrop.share.fraction(), lengths)
    if size >= 2 { found.append(examine(rest[..size], rise, backdrop, lengths)) }
    rest = rest[size..]
  }

  found
}

// Returns how many of the first mentions are best explained by a rate of `rise` times the usual
// one. Each use counts for that, and each word written counts against it, as in a Poisson
// likelihood ratio.
fn run_size(mentions: [Mention], rise: F64, usual_rate: F64, lengths: Lengths) -> Size {
  (gain, cost) = (rise.ln(), (rise - 1.0) * usual_rate)
  var uses = 0, best_score = 0.0, best_size = 1
  for at, mention in mentions {
    words = lengths.words(mentions[0].entry, mention.entry)
    words_before = words - lengths.words(mention.entry, mention.entry)

    // Once the score has run out, what follows does better as a run of its own.
    if F64(uses) * gain < F64(words_before) * cost { break }
    uses += mention.uses
    score = F64(uses) * gain - F64(words) * cost
    if score > best_score { (best_score, best_size) = (score, at + 1) }
  }

  best_size
}

fn examine(run: [Mention], rise: F64, backdrop: Backdrop, lengths: Lengths) -> List<Stretch> {
  if end_of_silence(run) is some(at) {
    return look_in(run[..at], rise, backdrop, lengths) + look_in(run[at..], rise, backdrop, lengths)
  }

  if stands_out(run, backdrop, lengths) { return [stretch_of(run)] }
  look_in(run, rise * 2.0, backdrop, lengths)
}

// A run that's mostly one long silence is really two runs. Returns where the second begins.
fn end_of_silence(run: [Mention]) -> Size? {
  for at in 1..run.size {
    silence = run[at].entry - run[at - 1].entry - 1
    if silence >= shortest_silence and silence * 2 > stretch_of(run).length() { return at }
  }

  none
}

// Each entry counts once as evidence, however often it repeats the word, since a diarist who
// writes a name once is likely to write it again that day.
fn stands_out(run: [Mention], backdrop: Backdrop, lengths: Lengths) -> Bool {
  stretch = stretch_of(run)
  inside = share_of(run, stretch, lengths)
  if not crowds(inside, backdrop.share.without(inside)) { return false }

  // If only its words were counted, a stretch would seem more remarkable whenever the entries
  // elsewhere grew longer.
  part_of_words = F64(inside.words) / F64(backdrop.share.words)
  part_of_entries = F64(stretch.length()) / F64(backdrop.within.length())
  part_of_uses = F64(inside.uses) / F64(backdrop.share.uses)
  evidence = F64(run.size) * surprise(part_of_uses, max(part_of_words, part_of_entries))
  evidence >= backdrop.evidence_needed
}

// How surprising each use in a stretch is, when the stretch has one part of all the uses and
// chance would give it another. It's the G-test's log-likelihood ratio, divided among those uses.
fn surprise(actual: F64, expected: F64) -> F64 {
  if actual <= expected { return 0.0 }
  rest = 1.0 - actual
  shortfall = if rest > 0.0 { rest * (rest / (1.0 - expected)).ln() } else { 0.0 }
  (actual / expected).ln() + shortfall / actual
}

fn stretch_of(run: [Mention]) -> Stretch {
  Stretch { first: run[0].entry, last: run[run.size - 1].entry }
}

fn share_of(mentions: [Mention], stretch: Stretch, lengths: Lengths) -> Share {
  Share { uses: mentions.sum(it => it.uses), words: lengths.words(stretch.first, stretch.last) }
}
