// Finds where sentences begin and end. It only ever cuts at white space, so no word is cut in two.
import unicode
import ./words { Span }

const blank = ascii_set(" \t\r\n")
const closers = ["\"", "'", "”", "’", ")", "]", "»", "*", "_"]

const abbreviations = [
  "mr", "mrs", "ms", "dr", "st", "prof", "mt", "vs", "e.g", "i.e", "a.m", "p.m",
]

// A line of at least this many bytes may have been broken by an editor, and not by the diarist.
const wrapped_line = 55

// It isn't empty, and begins and ends with writing that has white space or nothing beyond it.
spec fn is_cut_cleanly(text: [u8], span: Span) -> Bool {
  span.start < span.end <= text.size
    and not blank.has(text[span.start])
    and not blank.has(text[span.end - 1])
    and (span.start == 0 or blank.has(text[span.start - 1]))
    and (span.end == text.size or blank.has(text[span.end]))
}

// What comes before `end` closes with a stop, a quotation mark or the like, or it ends its line.
spec fn may_end_at(text: [u8], end: Size) -> Bool {
  require end <= text.size

  next = text.skip(end, blank)
  next == text.size or text[end..next].has('\n') or closes(text[..end])
}

spec fn closes(text: [u8]) -> Bool {
  (any mark in [".", "!", "?", "…"] { text.ends_with(mark) })
    or any mark in closers { text.ends_with(mark) }
}

pub fn spans(text: Str) -> List<Span> {
  claim every span in result {
    is_cut_cleanly(text.bytes, span) and may_end_at(text.bytes, span.end)
  }

  // The sentences are in order, and there's only white space before, between and after them.
  claim every later, span in result {
    every at in 0..later { result[at].end < span.start }
  }

  claim every at, span in result { span.start == text.bytes.skip(end_of(result[..at]), blank) }
  claim text.bytes.skip(end_of(result), blank) == text.size

  var found = List<Span>(), start = text.bytes.skip(0, blank)
  var at = start, line_start = start
  while at < text.size {
    invariant 0 <= start <= at <= text.size
    invariant at == text.size or not blank.has(text[at])
    invariant at < text.size or start == text.size
    invariant end_of(found) <= text.size and start == text.bytes.skip(end_of(found), blank)

    end = at + text.bytes[at..].find_in_or_end(blank)
    next = text.bytes.skip(end, blank)
    (gap, rest) = (text[end..next], text[next..])
    if rest.is_empty()
        or is_full_stop(text[at..end], rest)
        or is_break(end - line_start, gap, rest) {
      found.push(Span { start, end })
      start = next
    }

    if gap.has('\n') { line_start = next }
    at = next
  }

  found
}

spec fn end_of(sentences: [Span]) -> Size { sentences.last()?.end else 0 }

fn is_full_stop(chunk: Str, rest: Str) -> Bool {
  claim if result { closes(chunk.bytes) }

  // Most chunks are plain words, which this passes over quickly.
  if chunk.bytes.last() is some('a'..='z' | '0'..='9') { return false }
  var bare = chunk
  while closers.first_where(mark => bare.ends_with(mark)) is some(closer) {
    invariant bare == chunk or closes(chunk.bytes)

    bare = bare.trim_suffix(closer)
  }

  // In `"Why?" she asked` and `well... perhaps`, the sentence goes on.
  if ["!", "?", "…", "..."].any(mark => bare.ends_with(mark)) { return not starts_lowercase(rest) }
  bare.strip_suffix(".") is some(stopped) and not ends_in_short_form(stopped)
}

// Whether the stop after this belongs to an abbreviation, or to the last of some initials.
fn ends_in_short_form(chunk: Str) -> Bool {
  (before, word) = unicode.split_suffix_where(chunk, it => it == '.' or unicode.is_word_char(it))
  is_initials = word != "I" and word.split_text(".").all(is_one_capital)
  (is_initials or abbreviations.has(word.lower_ascii())) and sets_off_word(before)
}

// Its accent may be a character of its own.
fn is_one_capital(text: Str) -> Bool {
  var rest = text
  rest.next_char() is some(first)
    and unicode.is_upper(first)
    and rest.char_list().all(it => unicode.mark_category(it) is not none)
}

// A quotation mark, a bracket, a star or a dash does, unlike what's before the last letter of
// "5°C" or "DON'T".
fn sets_off_word(before: Str) -> Bool {
  var rest = before
  mark = rest.next_back() else return true
  if mark is '\'' | '’' {
    return not (rest.next_back() is some(last) and unicode.is_word_char(last))
  }

  mark is '"' | '`' | '<' | '>' | '*' | '_' | '−'
    or unicode.category(mark) is :initial_punctuation | :final_punctuation | :open_punctuation
      | :close_punctuation | :dash_punctuation | :space_separator
}

pub fn starts_lowercase(text: Str) -> Bool {
  var rest = text
  rest.next_char() is some(first) and unicode.is_lower(first)
}

// A paragraph, a short line and an item of a list each end a sentence, with or without a stop.
fn is_break(line_length: Int, gap: Str, rest: Str) -> Bool {
  claim if result { gap.has('\n') }

  match gap.count("\n") {
    0 => false
    1 => line_length < wrapped_line or ["- ", "* ", "•"].any(bullet => rest.starts_with(bullet))
    else => true
  }
}

// Whether a line seems to have been wrapped in the middle of a sentence.
pub fn runs_on(line: Str) -> Bool {
  var rest = line.trim_end()
  rest.size >= wrapped_line
    and rest.next_back() is some(last)
    and (unicode.is_letter(last) or last == ',')
}
