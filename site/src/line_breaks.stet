// Each system has its own line break, and a text field changes some of them. The diary has only one
// kind, so that the same writing is the same text wherever it came from.

const others = ["\r\n", "\r", "\u{b}", "\u{85}", "\u{2028}", "\u{2029}"]

pub fn plain(text: Str) -> Text {
  var changed = Text(text)
  for other in others {
    if changed.contains(other) { changed = changed.replace(other, "\n") }
  }

  changed
}

// It has its line break, if there is one.
pub fn first_line(text: Str) -> Str {
  claim text.is_empty() or is_within_first_line(result.bytes, text.bytes)

  if text.find('\n') is some(end) { text[..=end] } else { text }
}

pub spec fn is_within_first_line(line: [u8], text: [u8]) -> Bool {
  line.size > 0 and text.starts_with(line) and not line[..line.size - 1].has('\n')
}

expect plain("a\r\n\r\nb\r\rc\u{2028}d \t\n") == "a\n\nb\n\nc\nd \t\n"
