// Makes a file ready to go at the end of the form, so that it gives its own days whatever is above.
import time { Date }
import unicode
import ./headings { Heading, Line, Origin }
import ./line_breaks
import ./links
import ./looks
import ./sentences

// The text has plain line breaks, and there is an origin for each of its lines.
pub data Opened { text: Text, origins: List<Origin> }

// `is_first` says that the form is blank. Returns none if the file's first lines would fall under
// the date above them.
pub fn prepare(name: Str, contents: Str, is_first: Bool) -> Opened? {
  // A daily note is dated by its name, as in 2019-03-04.md.
  note_date = Date.parse(name.first_bytes(10))
  is_note = note_date is not none

  var text = line_breaks.plain(unicode.trim(contents))
  opening = Line(line_breaks.first_line(text), Origin { has_links: is_note })
  heading = headings.by_itself(opening, :day_first)
  if heading is some(found) and found.date != :no_year {
    if not is_first and could_be_sentence(text, found) { text = with_colon(text, found) }
  } else if note_date is some(date) {
    text = "{date}\n{text}"
  } else if heading is none and not is_first {
    return none
  }

  origins =
    text.split_text("\n").map(line => Origin { has_links: is_note and links.may_be_in(line) })
  Opened { text, origins }
}

// Below another file, "9 July 2019 saw Marta" could be a sentence, unless it has a colon.
fn could_be_sentence(text: Str, heading: Heading) -> Bool {
  heading.beside != :nothing and sentences.starts_lowercase(text[heading.size..])
}

fn with_colon(text: Str, heading: Heading) -> Text {
  seen = looks.as_seen(text[..heading.size])
  date = unicode.split_suffix_where(seen, char => not char.is_digit()).0
  "{date}: {text[heading.size..]}"
}
