// A line is judged by how it looks. Text from other programs has marks that can't be seen, and
// spaces that only look like the usual one.
import unicode

// Returns the line without those marks, and with plain spaces.
pub fn as_seen(line: Str) -> Text {
  var seen = "", rest = line
  loop {
    (usual, after) = unicode.split_prefix_where(rest, it => not (is_unseen(it) or is_odd_space(it)))
    seen.add(usual)
    rest = after
    char = rest.next_char() else return seen
    if is_odd_space(char) { seen.add(" ") }
  }
}

pub fn is_blank(text: Str) -> Bool {
  unicode.trim_where(text, it => it.is_space() or is_unseen(it)).is_empty()
}

// Returns how many of the line's bytes it takes to show that many characters.
pub fn size_showing(line: Str, characters: Size) -> Size {
  claim result <= line.size

  var shown = 0
  for (at, char) in unicode.char_indices(line) {
    if is_unseen(char) { continue }
    if shown == characters { return at }
    shown += 1
  }

  line.size
}

// These are the soft hyphen, the spaces of no width and the marks of direction. The joiners aren't
// here, since they change how an emoji or a word looks.
fn is_unseen(char: Char) -> Bool {
  char is '\u{ad}' | '\u{200b}' | '\u{2060}' | '\u{feff}'
    or char is '\u{61c}' | '\u{200e}' | '\u{200f}' | '\u{202a}'..='\u{202e}'
      | '\u{2066}'..='\u{2069}'
}

// The first is a page break.
fn is_odd_space(char: Char) -> Bool {
  char is '\u{c}' | '\u{a0}' | '\u{2000}'..='\u{200a}' | '\u{202f}' | '\u{205f}' | '\u{3000}'
}

expect as_seen("\u{feff}4\u{a0}März\u{200e}: x") == "4 März: x"
expect size_showing("\u{feff}4\u{a0}März\u{200e}: x", 7) == 15
