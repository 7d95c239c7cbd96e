// Only this file can make a Quotation, and it always takes the text and the date from one entry.
import time { Date }
import ./diary { Entry }
import ./sentences
import ./words { Span }

// A text is shown in pieces, so that a word can be marked wherever it's used.
pub data Piece { text: Text, is_marked: Bool }

pub type Quotation { pub readonly date: Date, pub readonly pieces: List<Piece> }

// Which of an entry's sentences to quote. The fullest is the one that uses the word most often.
pub type Choice = first | fullest | last

spec fn as_read(pieces: [Piece]) -> [u8] { pieces.flat_map(piece => piece.text.bytes) }

// It carries the entry's date, and is one whole sentence of the entry, byte for byte. That sentence
// uses the word, which is marked in it.
pub spec fn Quotation.is_from(self, entry: Entry, word: Str, choice: Choice) -> Bool {
  opaque
  @date == entry.date and any sentence in sentences.spans(entry.text) {
    is_chosen(entry.text, sentence, word, choice)
      and is_marked_copy(@pieces, entry.text[sentence.start..sentence.end], word)
  }
}

spec fn is_chosen(text: Str, sentence: Span, word: Str, choice: Choice) -> Bool {
  times = uses_in(text, sentence, word)
  times > 0 and every other in sentences.spans(text) {
    uses_in(text, other, word) == 0 or match choice {
      :first => sentence.start <= other.start
      :fullest => times >= uses_in(text, other, word)
      :last => sentence.start >= other.start
    }
  }
}

spec fn uses_in(text: Str, sentence: Span, word: Str) -> Int {
  words.places(text[sentence.start..sentence.end], word).size
}

// The pieces spell out the text. There's a mark for each use of the word, and none on anything
// else.
spec fn is_marked_copy(pieces: [Piece], text: Str, word: Str) -> Bool {
  as_read(pieces) == text.bytes
    and pieces.count(piece => piece.is_marked) == words.places(text, word).size
    and every piece in pieces {
      if piece.is_marked { words.key(piece.text) == word }
    }
}

// Quotes a sentence that uses the word, or returns none if the entry has no such sentence.
pub fn quote(entry: Entry, word: Str, choice: Choice) -> Quotation? {
  claim if result is some(quotation) { quotation.is_from(entry, word, choice) }
  claim (result is none)
    == every sentence in sentences.spans(entry.text) { uses_in(entry.text, sentence, word) == 0 }

  // Whatever is taken for a sentence, no slip is blank or has words that the diarist didn't write.
  claim if result is some(quotation) {
    as_read(quotation.pieces).size > 0 and entry.text.bytes.contains(as_read(quotation.pieces))
  }

  span = try choose_sentence(entry.text, word, choice)
  sentence = entry.text[span.start..span.end]

  // This says where the sentence is to be found, which saves the prover a long search.
  prove appears_at(entry.text.bytes, sentence.bytes, span.start)
  Quotation { date: entry.date, pieces: marked(sentence, word) }
}

pub fn quote_whole(entry: Entry, word: Str) -> Quotation {
  claim result.date == entry.date and is_marked_copy(result.pieces, entry.text, word)

  Quotation { date: entry.date, pieces: marked(entry.text, word) }
}

fn choose_sentence(text: Str, word: Str, choice: Choice) -> Span? {
  claim match result {
    some(sentence) =>
      sentences.spans(text).has(sentence) and is_chosen(text, sentence, word, choice)
    none => every sentence in sentences.spans(text) { uses_in(text, sentence, word) == 0 }
  }

  all = sentences.spans(text)
  match choice {
    :first => all.first_where(span => uses(text, span, word) > 0)
    :fullest =>
      all.filter(span => uses(text, span, word) > 0).min_by(span => -uses(text, span, word))
    :last => all.last_where(span => uses(text, span, word) > 0)
  }
}

fn uses(text: Str, sentence: Span, word: Str) -> Int {
  claim result == uses_in(text, sentence, word)

  words.places(text[sentence.start..sentence.end], word).size
}

fn marked(text: Str, word: Str) -> List<Piece> {
  claim is_marked_copy(result, text, word)

  var pieces = List<Piece>(), done = 0
  for at, place in words.places(text, word) {
    invariant pieces.count(piece => piece.is_marked) == at
    invariant 0 <= done <= text.size and as_read(pieces) == text.bytes[..done]

    pieces.push(Piece { text: text[done..place.start], is_marked: false })
    pieces.push(Piece { text: text[place.start..place.end], is_marked: true })
    done = place.end
  }

  pieces.push(Piece { text: text[done..], is_marked: false })
  pieces
}
