// A link is whatever stands in double square brackets, as in [[2019-03-04]].

const digits = ascii_set("0123456789")

// Returns what's inside each of a line's links.
pub fn targets(line: Str) -> List<Str> {
  line.split_text("[[")[1..].filter_map(rest => {
    (target, after) = rest.cut_text("]]")
    if after is none { none } else { some(target) }
  })
}

// If so, a date that begins the line is a link's.
pub fn has_first_digit(line: Str) -> Bool {
  line.bytes.find_in(digits) is some(at) and is_inside(line, at)
}

// If so, a date that ends the line is a link's.
pub fn has_last_digit(line: Str) -> Bool {
  line.bytes.find_last_where(byte => digits.has(byte)) is some(at) and is_inside(line, at)
}

fn is_inside(line: Str, at: Size) -> Bool {
  line[..at].cut_last_text("[[").1 is some(opened)
    and not opened.contains("]]")
    and line[at..].contains("]]")
}

expect targets("[[a]] | [b] [[c|d]] [[e") == ["a", "c|d"]
