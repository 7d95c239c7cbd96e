// Cuts pasted text into dated passages. A date is never guessed: writing under a date that can't be
// read is handed back, since the entry above it would give it the wrong one.
import unicode
import ./copy_marks
import ./dates { Order, Written }
import ./diary { Passage }
import ./headings { Above, Heading, Line, Origin }
import ./line_breaks
import ./looks

part pasting_claims

pub table Trouble | reason: Str {
  no_date         | "has no date above it"
  no_such_day     | "isn’t a day in the calendar"
  mistyped        | "seems to have a slip in its month or year"
  no_year         | "needs a day, a month and a year in four figures"
  range           | "is a range of days, and needs a single date"
}

// Writing that couldn't be dated, just as it was pasted, with its heading if it has one.
pub data Leftover { text: Text, trouble: Trouble }

pub data Paste { passages: List<Passage> = [], leftovers: List<Leftover> = [] }

// A piece of what was pasted, from the start of one heading to the start of the next.
type Section { heading: Heading?, text: Text } where text.is_boundary(heading?.size else 0)

// `origins` has one for each line, unless they were all pasted.
pub fn read(text: Str, order: Order, origins: [Origin] = []) -> Paste {
  // No section's writing is dropped. It's under its own heading's date, or else it's handed back.
  claim every section in sections(text, order, origins) {
    section.is_empty()
      or (any passage in result.passages { section.gives(passage) })
      or any leftover in result.leftovers { section.hands_back(leftover) }
  }

  // Nothing is made up or repeated.
  claim every passage in result.passages {
    any section in sections(text, order, origins) { section.gives(passage) }
  }

  claim every leftover in result.leftovers {
    any section in sections(text, order, origins) { section.hands_back(leftover) }
  }

  claim result.passages.size + result.leftovers.size
    == sections(text, order, origins).count(it => not it.is_empty())

  var paste = Paste {}
  for section in sections(text, order, origins) { paste.add(section) }

  paste
}

fn sections(pasted: Str, order: Order, origins: [Origin]) -> List<Section> {
  claim result.flat_map(section => section.text.bytes) == line_breaks.plain(pasted).bytes
  claim every section in result { section.is_well_headed(order) }

  text = line_breaks.plain(pasted)
  var found = List<Section>(), above = Above {}
  var start = 0, at = 0, number = 0
  while at < text.size {
    invariant found.flat_map(section => section.text.bytes) == text.bytes[..start]
    invariant if above.heading is some(heading) { heads(heading, text.bytes[start..at], order) }

    line = Line(line_breaks.first_line(text[at..]), origins.get(number) else Origin {})
    role = headings.role_of(line, order, above)
    if role != :writing {
      found.push(Section { heading: above.heading, text: text[start..at] })
      start = at
    }

    above.add(line, role)
    at += line.text.size
    number += 1
  }

  found.push(Section { heading: above.heading, text: text[start..] })
  found
}

fn Paste.add(edit self, section: Section) {
  claim if section.is_empty() {
    self == old self
  } else if section.heading?.date is some(:whole(_)) {
    @leftovers == old @leftovers
      and @passages.last() is some(last)
      and section.gives(last)
      and @passages == old @passages + [last]
  } else {
    @passages == old @passages
      and @leftovers.last() is some(last)
      and section.hands_back(last)
      and @leftovers == old @leftovers + [last]
  }

  heading = section.heading
  writing = unicode.trim(section.text[(heading?.size else 0)..])
  label = heading?.label else ""
  body = if label.is_empty() or writing.is_empty() {
    "{label}{writing}"
  } else {
    "{label}\n{writing}"
  }

  has_nothing = label.is_empty() and looks.is_blank(writing)
  if has_nothing and heading?.date is none | some(:whole(_)) { return }
  text = unicode.trim(section.text)
  match heading?.date {
    some(:whole(date)) =>
      @passages.push(Passage { date, text: copy_marks.unquoted(date, section.text) else body })
    some(:no_such_day) => @leftovers.push(Leftover { text, trouble: :no_such_day })
    some(:mistyped) => @leftovers.push(Leftover { text, trouble: :mistyped })
    some(:no_year) => @leftovers.push(Leftover { text, trouble: :no_year })
    some(:range) => @leftovers.push(Leftover { text, trouble: :range })
    none => @leftovers.push(Leftover { text, trouble: :no_date })
  }
}

// Returns the order that makes real days of more of the text's dates, or none if it's a tie.
pub fn likelier_order(day_first: Paste, month_first: Paste) -> Order? {
  if day_first.leftovers.size < month_first.leftovers.size { return :day_first }
  if month_first.leftovers.size < day_first.leftovers.size { return :month_first }
  none
}
