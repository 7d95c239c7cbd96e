// Only this file can make a Quotation, and it always takes the text and the date from one entry.
// If that has a lexicon, a word here may be a subject, and isn't used where a name has taken it.
import time { Date }
import ./diary { Entry }
import ./sentences
import ./words { Span }

// A text is shown in pieces, so that a word can be marked wherever it's used.
pub data Piece { text: Text, is_marked: Bool }

pub type Quotation { pub readonly date: Date, pub readonly pieces: List<Piece> }

// Which of an entry's sentences to quote. The fullest is the one that uses the word most often.
pub type Choice = first | fullest | last

spec fn as_read(pieces: [Piece]) -> [u8] { pieces.flat_map(piece => piece.text.bytes) }

// It carries the entry's date, and is one whole sentence of the entry, byte for byte. That sentence
// uses the word, which is marked in it.
pub spec fn Quotation.is_from(self, entry: Entry, word: Str, choice: Choice) -> Bool {
  opaque
  any sentence in sentences.spans(entry.text) {
    is_chosen(entry, sentence, word, choice) and @is_copy_of(entry, sentence, word)
  }
}

pub spec fn Quotation.is_copy_of(self, entry: Entry, sentence: Span, word: Str) -> Bool {
  @date == entry.date
    and entry.text.slice(sentence.start, sentence.end) is some(text)
    and is_marked_copy(@pieces, text, places_in(entry, sentence, word))
    and marks_only(@pieces, entry, word)
}

spec fn is_chosen(entry: Entry, sentence: Span, word: Str, choice: Choice) -> Bool {
  times = uses_in(entry, sentence, word)
  times > 0 and every other in sentences.spans(entry.text) {
    uses_in(entry, other, word) == 0 or match choice {
      :first => sentence.start <= other.start
      :fullest => times >= uses_in(entry, other, word)
      :last => sentence.start >= other.start
    }
  }
}

spec fn uses_in(entry: Entry, sentence: Span, word: Str) -> Int {
  places_in(entry, sentence, word).size
}

// The pieces spell out the text. There's a mark for each of the places, and none on anything else.
spec fn is_marked_copy(pieces: [Piece], text: Str, places: [Span]) -> Bool {
  as_read(pieces) == text.bytes
    and pieces.count(piece => piece.is_marked) == places.size
    and pieces.size == 2 * places.size + 1
    and (every at, piece in pieces { piece.is_marked == (at % 2 == 1) })
    and every at, place in places {
      text.slice(place.start, place.end) == pieces[2 * at + 1].text
    }
}

// Where there are no subjects, a mark is on one word.
spec fn marks_only(pieces: [Piece], entry: Entry, word: Str) -> Bool {
  entry.lexicon() is not none or every piece in pieces {
    if piece.is_marked { words.key(piece.text) == word }
  }
}

// Quotes a sentence that uses the word, or returns none if the entry has no such sentence.
pub fn quote(entry: Entry, word: Str, choice: Choice) -> Quotation? {
  claim if result is some(quotation) { quotation.is_from(entry, word, choice) }
  claim (result is none)
    == every sentence in sentences.spans(entry.text) { uses_in(entry, sentence, word) == 0 }

  // Whatever is taken for a sentence, no slip is blank or has words that the diarist didn't write.
  claim if result is some(quotation) {
    as_read(quotation.pieces).size > 0 and entry.text.bytes.contains(as_read(quotation.pieces))
  }

  span = try choose_sentence(entry, word, choice)

  // This says where the sentence is to be found, which saves the prover a long search.
  prove appears_at(entry.text.bytes, entry.text.bytes[span.start..span.end], span.start)
  quote_sentence(entry, span, word)
}

pub fn quote_sentence(entry: Entry, sentence: Span, word: Str) -> Quotation {
  claim result.is_copy_of(entry, sentence, word)

  pieces = marked(entry.text[sentence.start..sentence.end], places_in(entry, sentence, word))
  Quotation { date: entry.date, pieces }
}

pub fn quote_whole(entry: Entry, word: Str) -> Quotation {
  claim result.date == entry.date
    and is_marked_copy(result.pieces, entry.text, all_places(entry, word))
  claim marks_only(result.pieces, entry, word)

  Quotation { date: entry.date, pieces: marked(entry.text, all_places(entry, word)) }
}

fn all_places(entry: Entry, word: Str) -> List<Span> {
  claim match entry.lexicon() {
    some(names) => result == names.places(entry.text, word)
    none => result == words.places(entry.text, word)
  }

  lexicon = entry.lexicon() else return words.places(entry.text, word)
  lexicon.places(entry.text, word)
}

// Returns where the word is used, from the start of the sentence.
fn places_in(entry: Entry, sentence: Span, word: Str) -> List<Span> {
  claim match entry.lexicon() {
    some(names) => result
      == names.terms_in(entry.text, sentence).filter(it => it.key == word).map(it => it.place)
    none => result == words.places(entry.text[sentence.start..sentence.end], word)
  }

  lexicon = entry.lexicon() else return words.places(entry.text[sentence.start..sentence.end], word)
  lexicon.terms_in(entry.text, sentence).filter(term => term.key == word).map(term => term.place)
}

fn choose_sentence(entry: Entry, word: Str, choice: Choice) -> Span? {
  claim match result {
    some(sentence) =>
      sentences.spans(entry.text).has(sentence) and is_chosen(entry, sentence, word, choice)
    none => every sentence in sentences.spans(entry.text) { uses_in(entry, sentence, word) == 0 }
  }

  all = sentences.spans(entry.text)
  match choice {
    :first => all.first_where(span => uses(entry, span, word) > 0)
    :fullest =>
      all.filter(span => uses(entry, span, word) > 0).min_by(span => -uses(entry, span, word))
    :last => all.last_where(span => uses(entry, span, word) > 0)
  }
}

fn uses(entry: Entry, sentence: Span, word: Str) -> Int {
  claim result == uses_in(entry, sentence, word)

  places_in(entry, sentence, word).size
}

fn marked(text: Str, places: [Span]) -> List<Piece> {
  claim is_marked_copy(result, text, places)

  var pieces = List<Piece>(), done = 0
  for at, place in places {
    invariant pieces.count(piece => piece.is_marked) == at
    invariant 0 <= done <= text.size and as_read(pieces) == text.bytes[..done]

    pieces.push(Piece { text: text[done..place.start], is_marked: false })
    pieces.push(Piece { text: text[place.start..place.end], is_marked: true })
    done = place.end
  }

  pieces.push(Piece { text: text[done..], is_marked: false })
  pieces
}
