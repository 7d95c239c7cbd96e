// The form's text. It remembers which of its lines have a daily note's links, since the same lines
// would be headings if they were pasted or came from another file.
import ./dates { Order }
import ./line_breaks
import ./links
import ./pasting { Leftover, Paste }

// The text has plain line breaks, and `is_linked` has an answer for each of its lines.
pub type Draft { pub readonly text: Text, is_linked: List<Bool> }

pub fn Draft.new() -> Draft { Draft { text: "", is_linked: [false] } }

pub fn Draft.read(self, order: Order) -> Paste { pasting.read(@text, order, is_linked: @is_linked) }

// Returns false if the file is left out.
pub fn Draft.add_file(edit self, name: Str, text: Str) -> Bool {
  longer = pasting.with_file(@text, name, text) else return false

  // The file takes a blank draft's place, or else begins on the line after its last.
  if @text.is_blank() { @is_linked.clear() }
  added = if @text.is_blank() { longer[..] } else { longer[@text.size + 1..] }
  is_note = pasting.date_in_name(name) is not none
  for line in added.split('\n') { @is_linked.push(is_note and links.may_be_in(line)) }

  @text = longer
  true
}

// Leaves only what couldn't be dated, for her to mend.
pub fn Draft.hand_back(edit self, leftovers: [Leftover]) {
  @rewrite(leftovers.map(leftover => leftover.text).join("\n\n"))
}

// Puts another text in its place. The lines at each end that haven't changed are read as they were,
// and so is a line that's being typed in. Between those, a note's line is known by its links.
pub fn Draft.rewrite(edit self, text: Str) {
  plain = line_breaks.plain(text)
  (before, after) = (@text.split_text("\n"), plain.split_text("\n"))
  var from = 0, to = before.size, new_to = after.size
  while from < min(to, new_to) and before[from] == after[from] { from += 1 }

  while from < min(to, new_to) and before[to - 1] == after[new_to - 1] {
    (to, new_to) = (to - 1, new_to - 1)
  }

  var known = Set<Str>()
  for at in from..to {
    if not @is_linked[at] { continue }
    for target in links.targets(before[at]) { known.add(target) }
  }

  is_retyped = to == from + 1 and new_to == to and @is_linked[from]
  changed =
    after[from..new_to].map(line => is_retyped or links.targets(line).any(it => known.has(it)))
  @is_linked = @is_linked[..from] + changed + @is_linked[to..]
  @text = plain
}
