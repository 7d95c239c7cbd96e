// A link is whatever stands in double square brackets, as in [[2019-03-04]], or is written as
// Markdown has it, as in [4 March](2019-03-04.md).
import ./words { Span }

const digits = ascii_set("0123456789")

pub fn may_be_in(line: Str) -> Bool { line.contains("[[") or line.contains("](") }

// Returns what's inside each of a line's double brackets, and the whole of each Markdown link.
pub fn targets(line: Str) -> List<Str> {
  doubled = line.split_text("[[")[1..].filter_map(rest => {
    (target, after) = rest.cut_text("]]")
    if after is none { none } else { some(target) }
  })

  doubled + in_markdown(line).map(link => line[link.start..link.end])
}

// If so, a date that begins the line is a link's.
pub fn has_first_digit(line: Str) -> Bool {
  line.bytes.find_in(digits) is some(at) and is_inside(line, at)
}

// If so, a date that ends the line is a link's.
pub fn has_last_digit(line: Str) -> Bool {
  line.bytes.find_last_where(byte => digits.has(byte)) is some(at) and is_inside(line, at)
}

fn is_inside(line: Str, at: Size) -> Bool {
  if in_markdown(line).any(link => link.start <= at < link.end) { return true }
  line[..at].cut_last_text("[[").1 is some(opened)
    and not opened.contains("]]")
    and line[at..].contains("]]")
}

// Returns where each Markdown link is, with its address. Either part may have brackets of its own.
fn in_markdown(line: Str) -> List<Span> {
  var found = List<Span>(), squares = List<Size>(), just_closed: Size? = none

  // For each round bracket that's open, this has the start of the link whose address it begins.
  var rounds = List<Size?>()
  for at, byte in line.bytes {
    match byte {
      '[' => squares.push(at)
      '(' => rounds.push(just_closed)
      ')' => if rounds.pop() is some(some(start)) { found.push(Span { start, end: at + 1 }) }
      else => {}
    }

    just_closed = if byte == ']' { squares.pop() } else { none }
  }

  found
}

expect targets("[[a]] | [b] [[c|d]] [[e") == ["a", "c|d"]
expect targets("[a [b]](c(d)) [e] (f) g](h) ([i](j)) [k](l") == ["[a [b]](c(d))", "[i](j)"]
