// What counts as a word, and when two spellings are the same word.
import unicode

// A part of a text, in bytes.
pub data Span { start: Size, end: Size } where start <= end

// Returns where each word is. An apostrophe between two letters is part of its word.
pub fn spans(text: Str) -> List<Span> {
  var found = List<Span>(), start: Size? = none
  for (at, char) in unicode.char_indices(text) {
    if is_invisible(char) { continue }
    if unicode.is_word_char(char) {
      // An accent needs a letter to go on.
      if start is none and unicode.mark_category(char) is none { start = at }
    } else if start is some(from) and not is_inner_apostrophe(text[at..]) {
      found.push(Span { start: from, end: at })
      start = none
    }
  }

  if start is some(from) { found.push(Span { start: from, end: text.size }) }
  found
}

// A soft hyphen, or the mark that colors an emoji, neither begins a word nor ends one. A space of
// no width is still a space.
fn is_invisible(char: Char) -> Bool {
  char >= '\u{ad}' and char != '\u{200b}' and unicode.is_default_ignorable(char)
}

fn is_inner_apostrophe(rest: Str) -> Bool {
  var after = rest.strip_prefix("'") else rest.strip_prefix("’") else return false
  after.next_char() is some(next) and unicode.is_letter(next)
}

// Returns a word as it would stand in an index, so that "Marta’s" becomes "Marta".
pub fn spelling(written: Str) -> Str {
  unicode.trim_where(written, is_invisible).trim_suffix("'s").trim_suffix("’s")
}

// Returns what all the ways of writing a word have in common.
pub fn key(written: Str) -> Text {
  // This is the same, but much quicker.
  if written.is_ascii() { return written.lower_ascii().trim_suffix("'s") }
  spelling(unicode.nfc(unicode.lower(visible(written)))).replace("’", "'")
}

fn visible(written: Str) -> Text { unicode.split_where(written, is_invisible).join("") }

// Returns the key of each word of the text, in order.
pub fn keys(text: Str) -> List<Text> { keys_at(text, spans(text)) }

pub fn keys_at(text: Str, places: [Span]) -> List<Text> {
  places.map(place => key(text[place.start..place.end]))
}

// One of the text's words has this key, and is spelled this way.
pub spec fn is_spelled_in(text: Str, word: Str, spelled: Str) -> Bool {
  opaque
  any place in spans(text) {
    text.slice(place.start, place.end) is some(written)
      and key(written) == word
      and spelling(written) == spelled
  }
}

// Returns the places where the text uses the word that has this key.
pub fn places(text: Str, word: Str) -> List<Span> {
  claim every place in result { key(text[place.start..place.end]) == word }
  claim if keys(text) returns all { result.size == all.count_of(word) }

  spans(text).filter(span => key(text[span.start..span.end]) == word)
}
