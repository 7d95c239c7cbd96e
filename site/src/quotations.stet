// Only this file can make a Quotation, and it always takes the text and the date from one entry.
import time { Date }
import ./diary { Entry }
import ./sentences
import ./words

// A text is shown in pieces, so that a word can be marked wherever it's used.
pub data Piece { text: Text, is_marked: Bool }

pub type Quotation { pub readonly date: Date, pub readonly pieces: List<Piece> }

// Which of an entry's sentences to quote. The fullest is the one that uses the word most often.
pub type Choice = first | fullest | last

spec fn as_read(pieces: [Piece]) -> [u8] { pieces.flat_map(piece => piece.text.bytes) }

// The quotation carries the entry's date, and is found in the entry byte for byte.
pub spec fn Quotation.is_from(self, entry: Entry) -> Bool {
  @date == entry.date and entry.text.bytes.contains(as_read(@pieces))
}

// Quotes a sentence that uses the word, or returns none if the entry has no such sentence.
pub fn quote(entry: Entry, word: Str, choice: Choice) -> Quotation? {
  claim if result is some(quotation) { quotation.is_from(entry) }

  span = try choose_sentence(entry.text, word, choice)
  sentence = entry.text[span.start..span.end]

  // This says where the sentence is to be found, which saves the prover a long search.
  prove appears_at(entry.text.bytes, sentence.bytes, span.start)
  Quotation { date: entry.date, pieces: marked(sentence, word) }
}

pub fn quote_whole(entry: Entry, word: Str) -> Quotation {
  claim result.date == entry.date and as_read(result.pieces) == entry.text.bytes

  Quotation { date: entry.date, pieces: marked(entry.text, word) }
}

fn choose_sentence(text: Str, word: Str, choice: Choice) -> words.Span? {
  candidates = sentences.spans(text).filter(span => uses(text, span, word) > 0)
  match choice {
    :first => candidates.first()
    :fullest => candidates.min_by(span => -uses(text, span, word))
    :last => candidates.last()
  }
}

fn uses(text: Str, sentence: words.Span, word: Str) -> Int {
  words.places(text[sentence.start..sentence.end], word).size
}

fn marked(text: Str, word: Str) -> List<Piece> {
  claim as_read(result) == text.bytes

  var pieces = List<Piece>(), done = 0
  for place in words.places(text, word) {
    invariant 0 <= done <= text.size and as_read(pieces) == text.bytes[..done]

    pieces.push(Piece { text: text[done..place.start], is_marked: false })
    pieces.push(Piece { text: text[place.start..place.end], is_marked: true })
    done = place.end
  }

  pieces.push(Piece { text: text[done..], is_marked: false })
  pieces
}
