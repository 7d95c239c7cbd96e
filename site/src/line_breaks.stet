// Each system has its own line break, and a text field changes some of them. The diary has only one
// kind, so that the same writing is the same text wherever it came from.

const others = ["\r\n", "\r", "\u{b}", "\u{85}", "\u{2028}", "\u{2029}"]

pub fn plain(text: Str) -> Text {
  var changed = Text(text)
  for other in others {
    if changed.contains(other) { changed = changed.replace(other, "\n") }
  }

  changed
}

expect plain("a\r\n\r\nb\r\rc\u{2028}d \t\n") == "a\n\nb\n\nc\nd \t\n"
