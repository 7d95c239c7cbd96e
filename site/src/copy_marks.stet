// The ">" marks that a saved copy puts on an entry, and that pasting takes off again.
import time { Date }
import unicode
import ./diary { Passage }

// No line of a quoted passage is blank or begins with a date, so none is a heading.
pub fn quoted(passage: Passage) -> Text {
  "{passage.date} >\n> {passage.text.replace("\n", "\n> ")}\n\n"
}

// The mark after the date tells a quoted passage from a diarist's own quotation, which is kept.
pub fn unquoted(date: Date, section: Str) -> Text? {
  (opening, some(rest)) = section.cut_text("\n> ") else return none
  if opening.trim() != "{date} >" { return none }
  Text(unicode.trim(rest.replace("\n> ", "\n")))
}
