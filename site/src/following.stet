// Where a subject is used, whether or not it has an obsession. Each of these takes the joined
// diary.
import time { Date }
import ./bursts { Stretch }
import ./diary { Diary, Entry }
import ./quotations { Quotation }
import ./sentences
import ./words { Span }

// `entries` is how many have it, and the dates are those of the first and the last of them.
pub data Totals { uses: Size = 0, entries: Size = 0, first: Date? = none, last: Date? = none }

pub fn totals(diary: Diary, subject: Str) -> Totals {
  claim result.uses == diary.entries.sum(entry => entry.share_of(subject).uses)
  claim result.entries == diary.entries.count(entry => entry.share_of(subject).uses > 0)
  claim result.first == diary.entries.filter(it => it.share_of(subject).uses > 0).first()?.date
  claim result.last == diary.entries.filter(it => it.share_of(subject).uses > 0).last()?.date

  var totals = Totals {}
  for at, entry in diary.entries {
    invariant totals.uses == diary.entries[..at].sum(it => it.share_of(subject).uses)
    invariant totals.entries == diary.entries[..at].count(it => it.share_of(subject).uses > 0)
    invariant totals.first
      == diary.entries[..at].filter(it => it.share_of(subject).uses > 0).first()?.date
    invariant totals.last
      == diary.entries[..at].filter(it => it.share_of(subject).uses > 0).last()?.date

    uses = entry.counts.uses.get(subject) else continue
    totals.uses += uses
    totals.entries += 1
    if totals.first is none { totals.first = entry.date }
    totals.last = entry.date
  }

  totals
}

// Returns how many times one of the subject's names is used in these entries.
pub fn uses_of_name(diary: Diary, subject: Str, name: Str, stretch: Stretch) -> Int {
  diary.entries[stretch.first..stretch.last + 1].sum(entry => {
    entry.named().count(term => term.key == subject and term.name?.typed == name)
  })
}

// A sentence, and the position of its entry. There may be thousands, so each is only quoted when
// it's shown.
pub data Citation { entry: Size, sentence: Span }

pub fn Citation.quote(self, diary: Diary, subject: Str) -> Quotation {
  claim result.is_copy_of(diary.entries[@entry], @sentence, subject)

  quotations.quote_sentence(diary.entries[@entry], @sentence, subject)
}

// It's one of the entry's sentences, and one of the subject's names is taken in it.
spec fn is_use(entry: Entry, sentence: Span, subject: Str) -> Bool {
  entry.lexicon() is some(lexicon)
    and sentences.spans(entry.text).has(sentence)
    and any term in lexicon.terms_in(entry.text, sentence) {
      term.name is not none and term.key == subject
    }
}

spec fn Citation.is_before(self, other: Citation) -> Bool {
  @entry < other.entry or @entry == other.entry and @sentence.start < other.sentence.start
}

// Returns every sentence that uses the subject, once each and oldest first.
pub fn citations(diary: Diary, subject: Str) -> List<Citation> {
  claim every it in result {
    it.entry < diary.entries.size and is_use(diary.entries[it.entry], it.sentence, subject)
  }

  claim every at, entry in diary.entries {
    every term in entry.named() {
      if term.key == subject { result.has(Citation { entry: at, sentence: term.sentence }) }
    }
  }

  claim every later in 1..result.size { result[later - 1].is_before(result[later]) }

  var found = List<Citation>()
  for at, entry in diary.entries {
    invariant every done in 0..at {
      every term in diary.entries[done].named() {
        if term.key == subject { found.has(Citation { entry: done, sentence: term.sentence }) }
      }
    }

    found.append(sentences_with(entry, subject).map(sentence => Citation { entry: at, sentence }))
  }

  found
}

fn sentences_with(entry: Entry, subject: Str) -> List<Span> {
  claim every sentence in result { is_use(entry, sentence, subject) }
  claim every term in entry.named() { term.key != subject or result.has(term.sentence) }

  claim every later in 1..result.size { result[later - 1].start < result[later].start }

  var found = List<Span>()
  for at, term in entry.named() {
    invariant every sentence in found {
      any it in entry.named()[..at] { it.key == subject and it.sentence == sentence }
    }

    invariant every later in 1..found.size { found[later - 1].start < found[later].start }

    if term.key == subject and found.last() != term.sentence { found.push(term.sentence) }
  }

  found
}
