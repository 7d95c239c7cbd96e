// Looks for the stretches that a word crowds by more than chance would explain. Nothing here is
// proved, so each stretch that it proposes still has to get past `bursts.judge`. It's never told
// how long an entry is, so writing more of the same can't change what it finds.
//
// Whether a word crowds a stretch goes by time. Whether that could be chance goes by entries, since
// an entry is one witness however long it stands for. Both have to hold of its share and of its
// tally, since short entries raise the one and long entries the other.
import ./bursts { Stretch, crowds }
import ./shares { Average }
import ./weights { Weight }

// The search begins by supposing that a word has doubled its rate, which finds the longest
// stretches. Where one of those falls short, it looks inside for something steeper.
const gentlest_rise = 2.0
const steepest_rise = 512.0

// A stretch isn't cut in two at a silence of fewer entries than this.
const shortest_silence = 10

// How many mentions' worth a rate by time may be short by luck alone. See `Backdrop.usual`.
const leeway = 1.5

// Entries' lengths always vary, so a share is believed up to this many times what the tally says.
const most_overstated = 1.5

// Entries with up to this many different words need no more evidence for their length.
const small_vocabulary = 20.0

// An entry that uses a word, by its position in the diary, and the word's share and tally there.
pub data Mention { entry: Size, parts: Size, tally: Int }

type Measure = share | tally

fn Measure.of_mention(self, mention: Mention) -> Size {
  if self == :share { mention.parts } else { mention.tally }
}

fn Measure.of_average(self, average: Average) -> F64 {
  F64(if self == :share { average.parts } else { average.tally }) / F64(average.time)
}

// What the search knows of the entries whatever the word, mostly as running totals.
pub type Backdrop {
  // How likely each entry is to mention a rare word by chance. That goes by how many different
  // words it has, and grows faster than their number, since the common ones run out.
  vocabulary_before: List<F64>,
  time_before: List<Size>,
  heaviest: F64,
  // How many different words an entry has, on average.
  usual_vocabulary: F64,
}

// An entry's vocabulary is how many different words it has, and not how long it is.
pub fn Backdrop.new(vocabularies: [Size], weights: [Weight]) -> Backdrop {
  var vocabulary_before: List<F64> = [0.0], time_before: List<Size> = [0], heaviest = 0
  for at, vocabulary in vocabularies {
    vocabulary_before.push(vocabulary_before[at] + F64(vocabulary).pow(1.5))
    time_before.push(time_before[at] + weights[at])
    heaviest = max(heaviest, weights[at])
  }

  usual_vocabulary = F64(vocabularies.sum()) / F64(vocabularies.size)
  Backdrop { vocabulary_before, time_before, heaviest: F64(heaviest), usual_vocabulary }
}

fn Backdrop.vocabulary(self, stretch: Stretch) -> F64 {
  @vocabulary_before[stretch.last + 1] - @vocabulary_before[stretch.first]
}

// Returns how long the entries in `from..to` stand for.
fn Backdrop.time(self, from: Size, to: Size) -> Size { @time_before[to] - @time_before[from] }

fn Backdrop.weight(self, mention: Mention) -> Size { @time(mention.entry, mention.entry + 1) }

fn Backdrop.average(self, mentions: [Mention], stretch: Stretch) -> Average {
  Average {
    parts: mentions.sum(mention => mention.parts * @weight(mention)),
    tally: mentions.sum(mention => mention.tally * @weight(mention)),
    time: @time(stretch.first, stretch.last + 1),
  }
}

// The share or tally that chance would give a word in each of some entries, given its averages
// there by time and by entries. It's never below the one by time, so a busy season that leaves the
// word out can't make it look rare. But where entries are few, that one is often low by luck. So
// the one by entries is believed, as far as a missed mention or two would explain the difference.
fn Backdrop.usual(
  self,
  measure: Measure,
  by_time: Average,
  by_entries: F64,
  typical_mention: F64,
) -> F64 {
  luck = leeway * typical_mention * @heaviest / F64(by_time.time)
  by_entries.clamp(measure.of_average(by_time), measure.of_average(by_time) + luck)
}

// What's ordinary for a word by one measure. `total` is the plain sum over its mentions.
type Norm { measure: Measure, total: Size, usual: F64 }

fn Backdrop.norm(
  self,
  measure: Measure,
  mentions: [Mention],
  overall: Average,
  entries: Int,
) -> Norm {
  total = mentions.sum(mention => measure.of_mention(mention))
  usual = @usual(measure, overall, F64(total) / F64(entries), F64(total) / F64(mentions.size))
  Norm { measure, total, usual }
}

// Every word is tried against the whole diary, so luck has thousands of chances there, and more
// with each further word that the entries use. Only a few are tried for a flare, which is a burst
// within a burst, so less evidence will do.
pub table Goal | for_entries: F64 | for_words: F64 | least_evidence: F64 {
  burst        | 2.3              | 0.8            | 4.0
  flare        | 1.4              | 0.0            | 1.0
}

// More entries have more coincidences, and so do entries with more words. The figures are fitted to
// diaries of random words, such as those in chance.tests.
fn Goal.evidence_needed(self, within: Stretch, backdrop: Backdrop) -> F64 {
  wordiness = max(1.0, backdrop.usual_vocabulary / small_vocabulary)
  by_size = @for_entries * F64(within.length()).ln() + @for_words * wordiness.ln() - 2.2
  max(@least_evidence, by_size)
}

// The entries that a stretch is compared with, and the evidence that it needs to stand out there.
type Search {
  within: Stretch,
  overall: Average,
  share: Norm,
  tally: Norm,
  backdrop: read Backdrop,
  evidence_needed: F64,
}

// Returns stretches that don't overlap, in order. `mentions` are all of the word's in `within`.
pub fn propose(
  goal: Goal,
  mentions: [Mention],
  within: Stretch,
  backdrop: Backdrop,
) -> List<Stretch> {
  if mentions.size < 2 { return [] }
  evidence_needed = goal.evidence_needed(within, backdrop)
  overall = backdrop.average(mentions, within)
  share = backdrop.norm(:share, mentions, overall, within.length())
  tally = backdrop.norm(:tally, mentions, overall, within.length())
  search = Search { within, overall, share, tally, backdrop, evidence_needed }
  var stretches = search.look_in(mentions, gentlest_rise)
  for at in 0..stretches.size {
    first = if at == 0 { within.first } else { stretches[at - 1].last + 1 }
    last = if stretches.get(at + 1) is some(next) { next.first - 1 } else { within.last }
    stretches[at] = search.widen(stretches[at], mentions.filter(it => first <= it.entry <= last))
  }

  stretches
}

// A long obsession raises its word's overall share, beside which its own thin ends look ordinary.
// This takes in each further mention that isn't much more remote than those in the stretch, and
// that still crowds the entries leading to it.
fn Search.widen(self, stretch: Stretch, nearby: [Mention]) -> Stretch {
  var from = nearby.partition_point(it => it.entry < stretch.first)
  var to = nearby.partition_point(it => it.entry <= stretch.last)
  usual = @overall.without(@backdrop.average(nearby[from..to], stretch))
  var longest = 1
  for at in from + 1..to {
    longest = max(longest, nearby[at].entry - nearby[at - 1].entry)
  }

  while from > 0 {
    leading = Stretch { first: nearby[from - 1].entry, last: nearby[from].entry - 1 }
    if not @belongs(nearby[from - 1], leading, longest, usual) { break }
    from -= 1
  }

  while to < nearby.size {
    leading = Stretch { first: nearby[to - 1].entry + 1, last: nearby[to].entry }
    if not @belongs(nearby[to], leading, longest, usual) { break }
    to += 1
  }

  stretch_of(nearby[from..to])
}

fn Search.belongs(
  self,
  mention: Mention,
  leading: Stretch,
  longest_step: Int,
  usual: Average,
) -> Bool {
  leading.length() <= 2 * longest_step and crowds(@backdrop.average([mention], leading), usual)
}

fn Search.look_in(self, mentions: [Mention], rise: F64) -> List<Stretch> {
  var found = List<Stretch>(), rest = mentions
  while rest.size >= 2 and rise <= steepest_rise {
    size = @run_size(rest, rise)
    if size >= 2 { found.append(@examine(rest[..size], rise)) }
    rest = rest[size..]
  }

  found
}

// Returns how many of the first mentions are best explained by a rate of `rise` times the usual
// one. Each mention counts for that, and the time that passes counts against it, as in a Poisson
// likelihood ratio.
fn Search.run_size(self, mentions: [Mention], rise: F64) -> Size {
  (gain, cost) = (rise.ln(), rise - 1.0)
  var earned = 0.0, best_score = 0.0, best_size = 1
  for at, mention in mentions {
    spent = F64(@backdrop.time(mentions[0].entry, mention.entry)) * cost

    // Once the score has run out, what follows does better as a run of its own.
    if earned < spent { break }
    earned += @worth(mention) * F64(@backdrop.weight(mention)) * gain
    score = earned - F64(@backdrop.time(mentions[0].entry, mention.entry + 1)) * cost
    if score > best_score { (best_score, best_size) = (score, at + 1) }
  }

  best_size
}

// Returns how many usual entries' worth a mention is. That goes by its share, unless the entry is
// so short that the share overstates it.
fn Search.worth(self, mention: Mention) -> F64 {
  (by_share, by_tally) = (F64(mention.parts) / @share.usual, F64(mention.tally) / @tally.usual)
  if by_share > most_overstated * by_tally { by_tally } else { by_share }
}

fn Search.examine(self, run: [Mention], rise: F64) -> List<Stretch> {
  if @end_of_silence(run) is some(at) {
    return @look_in(run[..at], rise) + @look_in(run[at..], rise)
  }

  stretch = stretch_of(run)
  inside = @backdrop.average(run, stretch)
  outside = @overall.without(inside)
  if crowds(inside, outside)
      and [@share, @tally].all(norm => @evidence(norm, run, outside) >= @evidence_needed) {
    return [stretch]
  }

  @look_in(run, rise * 2.0)
}

// A run that's mostly one long silence is really two runs. Returns where the second begins.
fn Search.end_of_silence(self, run: [Mention]) -> Size? {
  whole = @backdrop.time(run[0].entry, run[run.size - 1].entry + 1)
  for at in 1..run.size {
    (from, to) = (run[at - 1].entry + 1, run[at].entry)
    if to - from >= shortest_silence and 2 * @backdrop.time(from, to) > whole { return at }
  }

  none
}

// The largest mention is cut down to the next largest, so that one extraordinary entry can't carry
// the others.
fn Search.evidence(self, norm: Norm, run: [Mention], outside: Average) -> F64 {
  var amounts = run.map(mention => norm.measure.of_mention(mention)).sorted()
  other_total = F64(norm.total - amounts.sum())
  amounts[run.size - 1] = amounts[run.size - 2]
  total = F64(amounts.sum())

  stretch = stretch_of(run)
  others = F64(@within.length() - stretch.length())
  usual = @backdrop.usual(norm.measure, outside, other_total / others, total / F64(run.size))
  part_of_uses = total / (total + usual * others)
  part_of_entries = F64(stretch.length()) / F64(@within.length())
  part_of_vocabulary = @backdrop.vocabulary(stretch) / @backdrop.vocabulary(@within)
  witnesses(amounts) * surprise(part_of_uses, max(part_of_entries, part_of_vocabulary))
}

// An entry counts as one witness, however often it repeats the word. It counts for less if it has
// under a third of what's typical, as a passing mention in a very long entry is.
fn witnesses(amounts: [Size]) -> F64 {
  typical = amounts.sum(amount => F64(amount) * F64(amount)) / F64(amounts.sum())
  amounts.sum(amount => min(1.0, 3.0 * F64(amount) / typical))
}

// How surprising each use in a stretch is, when the stretch has one part of all the uses and
// chance would give it another. It's the G-test's log-likelihood ratio, divided among those uses.
fn surprise(actual: F64, expected: F64) -> F64 {
  if actual <= expected { return 0.0 }
  rest = 1.0 - actual
  shortfall = if rest > 0.0 { rest * (rest / (1.0 - expected)).ln() } else { 0.0 }
  (actual / expected).ln() + shortfall / actual
}

fn stretch_of(run: [Mention]) -> Stretch {
  Stretch { first: run[0].entry, last: run[run.size - 1].entry }
}
