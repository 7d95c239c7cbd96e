// Looks for the stretches that a word crowds by more than chance would explain. Nothing here is
// proved, so each stretch that it proposes still has to get past `bursts.judge`. It's never told
// how long an entry is, so writing more of the same can't change what it finds.
//
// Whether a word crowds a stretch goes by time. Whether that could be chance goes by entries, since
// an entry is one witness however long it stands for.
import ./bursts { Stretch, crowds }
import ./shares { Average }
import ./spans { Span }

// The search begins by supposing that a word has doubled its rate, which finds the longest
// stretches. Where one of those falls short, it looks inside for something steeper.
const gentlest_rise = 2.0
const steepest_rise = 512.0

// A stretch isn't cut in two at a silence of fewer entries than this.
const shortest_silence = 10

// How many mentions' worth a rate by time may be short by luck alone. See `Backdrop.usual_share`.
const leeway = 1.5

// An entry that uses a word, by its position in the diary, and the word's share of it.
pub data Mention { entry: Size, parts: Size }

// What the search knows of the entries whatever the word, mostly as running totals.
pub type Backdrop {
  // How likely each entry is to mention a rare word by chance. That goes by how many different
  // words it has, and grows faster than their number, since the common ones run out.
  vocabulary_before: List<F64>,
  time_before: List<Size>,
  longest_span: F64,
}

pub fn Backdrop.new(sizes: [Size], spans: [Span]) -> Backdrop {
  var vocabulary_before: List<F64> = [0.0], time_before: List<Size> = [0], longest = 0
  for at, size in sizes {
    vocabulary_before.push(vocabulary_before[at] + F64(size).pow(1.5))
    time_before.push(time_before[at] + spans[at])
    longest = max(longest, spans[at])
  }

  Backdrop { vocabulary_before, time_before, longest_span: F64(longest) }
}

fn Backdrop.vocabulary(self, stretch: Stretch) -> F64 {
  @vocabulary_before[stretch.last + 1] - @vocabulary_before[stretch.first]
}

// Returns how long the entries in `from..to` stand for.
fn Backdrop.time(self, from: Size, to: Size) -> Size { @time_before[to] - @time_before[from] }

fn Backdrop.weigh(self, mention: Mention) -> Size {
  mention.parts * @time(mention.entry, mention.entry + 1)
}

fn Backdrop.average(self, mentions: [Mention], stretch: Stretch) -> Average {
  Average {
    parts: mentions.sum(mention => @weigh(mention)),
    time: @time(stretch.first, stretch.last + 1),
  }
}

// The share that chance would give a word in each of some entries, given its averages there by time
// and by entries. It's never below the one by time, so a busy season that leaves the word out can't
// make it look rare. But where entries are few, that one is often low by luck. So the one by
// entries is believed, as far as a missed mention or two would explain the difference.
fn Backdrop.usual_share(self, by_time: Average, by_entries: F64, typical_mention: F64) -> F64 {
  luck = leeway * typical_mention * @longest_span / F64(by_time.time)
  by_entries.clamp(by_time.billionths(), by_time.billionths() + luck)
}

// Every word is tried against the whole diary, so luck has thousands of chances there. Only a few
// are tried for a flare, which is a burst within a burst, so less evidence will do.
pub table Goal | caution: F64 {
  burst        | 2.3
  flare        | 1.4
}

// The entries that a stretch is compared with, and the evidence that it needs to stand out there.
// `parts` is the plain sum of the word's shares of them.
type Search {
  within: Stretch,
  overall: Average,
  parts: Size,
  usual_share: F64,
  backdrop: read Backdrop,
  evidence_needed: F64,
}

// Returns stretches that don't overlap, in order. `mentions` are all of the word's in `within`.
pub fn propose(
  goal: Goal,
  mentions: [Mention],
  within: Stretch,
  backdrop: Backdrop,
) -> List<Stretch> {
  if mentions.size < 2 { return [] }

  // A longer diary has more coincidences, so it needs more evidence.
  evidence_needed = max(1.0, goal.caution * F64(within.length()).ln() - 2.2)
  (overall, parts) = (backdrop.average(mentions, within), mentions.sum(mention => mention.parts))
  by_entries = F64(parts) / F64(within.length())
  usual_share = backdrop.usual_share(overall, by_entries, F64(parts) / F64(mentions.size))
  search = Search { within, overall, parts, usual_share, backdrop, evidence_needed }
  var stretches = search.look_in(mentions, gentlest_rise)
  for at in 0..stretches.size {
    first = if at == 0 { within.first } else { stretches[at - 1].last + 1 }
    last = if stretches.get(at + 1) is some(next) { next.first - 1 } else { within.last }
    stretches[at] = search.widen(stretches[at], mentions.filter(it => first <= it.entry <= last))
  }

  stretches
}

// A long obsession raises its word's overall share, beside which its own thin ends look ordinary.
// This takes in each further mention that isn't much more remote than those in the stretch, and
// that still crowds the entries leading to it.
fn Search.widen(self, stretch: Stretch, nearby: [Mention]) -> Stretch {
  var from = nearby.partition_point(it => it.entry < stretch.first)
  var to = nearby.partition_point(it => it.entry <= stretch.last)
  usual = @overall.without(@backdrop.average(nearby[from..to], stretch))
  var longest = 1
  for at in from + 1..to {
    longest = max(longest, nearby[at].entry - nearby[at - 1].entry)
  }

  while from > 0 {
    leading = Stretch { first: nearby[from - 1].entry, last: nearby[from].entry - 1 }
    if not @belongs(nearby[from - 1], leading, longest, usual) { break }
    from -= 1
  }

  while to < nearby.size {
    leading = Stretch { first: nearby[to - 1].entry + 1, last: nearby[to].entry }
    if not @belongs(nearby[to], leading, longest, usual) { break }
    to += 1
  }

  stretch_of(nearby[from..to])
}

fn Search.belongs(
  self,
  mention: Mention,
  leading: Stretch,
  longest_step: Int,
  usual: Average,
) -> Bool {
  leading.length() <= 2 * longest_step and crowds(@backdrop.average([mention], leading), usual)
}

fn Search.look_in(self, mentions: [Mention], rise: F64) -> List<Stretch> {
  var found = List<Stretch>(), rest = mentions
  while rest.size >= 2 and rise <= steepest_rise {
    size = @run_size(rest, rise)
    if size >= 2 { found.append(@examine(rest[..size], rise)) }
    rest = rest[size..]
  }

  found
}

// Returns how many of the first mentions are best explained by a share of `rise` times the usual
// one. Each mention counts for that, and the time that passes counts against it, as in a Poisson
// likelihood ratio.
fn Search.run_size(self, mentions: [Mention], rise: F64) -> Size {
  (gain, cost) = (rise.ln(), (rise - 1.0) * @usual_share)
  var earned = 0.0, best_score = 0.0, best_size = 1
  for at, mention in mentions {
    spent = F64(@backdrop.time(mentions[0].entry, mention.entry)) * cost

    // Once the score has run out, what follows does better as a run of its own.
    if earned < spent { break }
    earned += F64(@backdrop.weigh(mention)) * gain
    score = earned - F64(@backdrop.time(mentions[0].entry, mention.entry + 1)) * cost
    if score > best_score { (best_score, best_size) = (score, at + 1) }
  }

  best_size
}

fn Search.examine(self, run: [Mention], rise: F64) -> List<Stretch> {
  if @end_of_silence(run) is some(at) {
    return @look_in(run[..at], rise) + @look_in(run[at..], rise)
  }

  stretch = stretch_of(run)
  inside = @backdrop.average(run, stretch)
  outside = @overall.without(inside)
  if crowds(inside, outside) and @evidence(run, outside) >= @evidence_needed { return [stretch] }

  @look_in(run, rise * 2.0)
}

// A run that's mostly one long silence is really two runs. Returns where the second begins.
fn Search.end_of_silence(self, run: [Mention]) -> Size? {
  whole = @backdrop.time(run[0].entry, run[run.size - 1].entry + 1)
  for at in 1..run.size {
    (from, to) = (run[at - 1].entry + 1, run[at].entry)
    if to - from >= shortest_silence and 2 * @backdrop.time(from, to) > whole { return at }
  }

  none
}

// The largest share is cut down to the next largest, so that one extraordinary entry can't carry
// the others.
fn Search.evidence(self, run: [Mention], outside: Average) -> F64 {
  var shares = run.map(mention => mention.parts).sorted()
  other_parts = F64(@parts - shares.sum())
  shares[run.size - 1] = shares[run.size - 2]
  parts = F64(shares.sum())

  stretch = stretch_of(run)
  others = F64(@within.length() - stretch.length())
  usual = @backdrop.usual_share(outside, other_parts / others, parts / F64(run.size))
  part_of_uses = parts / (parts + usual * others)
  part_of_entries = F64(stretch.length()) / F64(@within.length())
  part_of_vocabulary = @backdrop.vocabulary(stretch) / @backdrop.vocabulary(@within)
  witnesses(shares) * surprise(part_of_uses, max(part_of_entries, part_of_vocabulary))
}

// An entry counts as one witness, however often it repeats the word. It counts for less if its
// share is under a third of what's typical, as a passing mention in a very long entry is.
fn witnesses(shares: [Size]) -> F64 {
  typical = shares.sum(parts => F64(parts) * F64(parts)) / F64(shares.sum())
  shares.sum(parts => min(1.0, 3.0 * F64(parts) / typical))
}

// How surprising each use in a stretch is, when the stretch has one part of all the uses and
// chance would give it another. It's the G-test's log-likelihood ratio, divided among those uses.
fn surprise(actual: F64, expected: F64) -> F64 {
  if actual <= expected { return 0.0 }
  rest = 1.0 - actual
  shortfall = if rest > 0.0 { rest * (rest / (1.0 - expected)).ln() } else { 0.0 }
  (actual / expected).ln() + shortfall / actual
}

fn stretch_of(run: [Mention]) -> Stretch {
  Stretch { first: run[0].entry, last: run[run.size - 1].entry }
}
