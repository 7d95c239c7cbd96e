// The terms in which `read` says that no writing is lost, or put under another heading's date.
part of pasting

// A heading takes nothing from beyond its section's first line, and a whole date is read from
// there.
spec fn Section.is_well_headed(self, order: Order) -> Bool {
  if @heading is some(heading) { heads(heading, @text.bytes, order) }
}

spec fn heads(heading: Heading, section: [u8], order: Order) -> Bool {
  any line: Text {
    line_breaks.is_within_first_line(line.bytes, section)
      and heading.size <= line.size
      and headings.is_dated_by(heading, looks.as_seen(line), order)
  }
}

// All that follows the heading, without the white space around it.
spec fn Section.writing(self) -> Str { unicode.trim(@text[(@heading?.size else 0)..]) }

// There's nothing to be seen in it, but for a whole date.
spec fn Section.is_empty(self) -> Bool {
  looks.is_blank(@writing())
    and if @heading is some(heading) { heading.date is :whole(_) and heading.label.is_empty() }
}

// The passage has the heading's date. Its text is the writing, below any label, byte for byte. Only
// the ">" marks of a saved copy are taken out.
spec fn Section.gives(self, passage: Passage) -> Bool {
  heading = @heading else return false
  if heading.date != Written.whole(passage.date) { return false }
  if copy_marks.unquoted(passage.date, @text) is some(text) { return passage.text == text }
  gap = if heading.label.is_empty() or @writing().is_empty() { "" } else { "\n" }
  passage.text.bytes == heading.label.bytes + gap.bytes + @writing().bytes
}

spec fn Section.hands_back(self, leftover: Leftover) -> Bool {
  @heading?.date is not some(:whole(_)) and leftover.text == unicode.trim(@text)
}
