// The form's text. It remembers what the text alone doesn't show. A daily note's links would be
// headings if they were pasted or came from another file, and a "Tuesday" that was handed back
// would be no heading at all below a Tuesday's date.
import unicode
import ./dates { Order }
import ./line_breaks
import ./links
import ./pasting { Leftover, Paste }

// The text has plain line breaks, and the two lists have an answer for each of its lines.
pub type Draft {
  pub readonly text: Text,
  is_linked: List<Bool>,
  // Whether the line begins a piece that was handed back.
  is_handed_back: List<Bool>,
  // Where such lines have stood, so that one is known if she takes it out and puts it back.
  settings: Set<Setting> = Set(),
}

pub fn Draft.new() -> Draft {
  Draft { text: "", is_linked: [false], is_handed_back: [false] }
}

pub fn Draft.read(self, order: Order) -> Paste {
  pasting.read(@text, order, is_linked: @is_linked, is_handed_back: @is_handed_back)
}

// Returns false if the file is left out.
pub fn Draft.add_file(edit self, name: Str, text: Str) -> Bool {
  longer = pasting.with_file(@text, name, text) else return false

  // The file takes a blank draft's place, or else begins on the line after its last.
  if @text.is_blank() { (@is_linked, @is_handed_back) = ([], []) }
  added = if @text.is_blank() { longer[..] } else { longer[@text.size + 1..] }
  is_note = pasting.date_in_name(name) is not none
  for line in added.split('\n') {
    @is_linked.push(is_note and links.may_be_in(line))
    @is_handed_back.push(false)
  }

  @text = longer
  true
}

// Leaves only what couldn't be dated, for her to mend.
pub fn Draft.hand_back(edit self, leftovers: [Leftover]) {
  @rewrite(leftovers.map(leftover => leftover.text).join("\n\n"))
  @is_handed_back.fill(false)
  @settings.clear()
  lines = @text.split_text("\n")
  var at = 0
  for leftover in leftovers {
    @is_handed_back[at] = true
    @settings.add(setting_of(lines, at))
    at += leftover.text.count("\n") + 2
  }
}

// Puts another text in its place. The lines at each end that haven't changed are read as they were.
pub fn Draft.rewrite(edit self, text: Str) {
  plain = line_breaks.plain(text)
  if plain == @text { return }
  previous = replace(edit @text, "")
  (before, after) = (previous.split_text("\n"), plain.split_text("\n"))
  shorter = min(before.size, after.size)
  var top = 0, bottom = 0
  while top < shorter and before[top] == after[top] { top += 1 }

  while bottom < shorter and before[before.size - 1 - bottom] == after[after.size - 1 - bottom] {
    bottom += 1
  }

  // Where lines repeat, the two ends can overlap, and the change may be anywhere in what they
  // share.
  (earliest, below) = (min(top, shorter - bottom), min(bottom, shorter - top))
  @follow_links(before, after, top, below)
  @follow_headings(before, after, earliest, below)
  @text = plain
}

// The change is from line `from`, and has `below` lines after it. A line that's being typed in is
// read as it was, and any other of a note's is known by its links.
fn Draft.follow_links(edit self, before: [Str], after: [Str], from: Size, below: Size) {
  (to, new_to) = (before.size - below, after.size - below)
  var known = Set<Str>()
  for at in from..to {
    if not @is_linked[at] { continue }
    for target in links.targets(before[at]) { known.add(target) }
  }

  is_retyped = to == from + 1 and new_to == to and @is_linked[from]
  changed =
    after[from..new_to].map(line => is_retyped or links.targets(line).any(it => known.has(it)))
  @is_linked = @is_linked[..from] + changed + @is_linked[to..]
}

// A heading that was handed back is known by its words and those of either neighbor. Once it has
// gone, it needs both neighbors to be known again.
fn Draft.follow_headings(edit self, before: [Str], after: [Str], from: Size, below: Size) {
  (to, new_to) = (before.size - below, after.size - below)
  var with_above = Set<(Text, Text)>(), with_below = Set<(Text, Text)>()
  for at in from..to {
    if not @is_handed_back[at] { continue }
    setting = setting_of(before, at)
    with_above.add((setting.above, setting.line))
    with_below.add((setting.line, setting.below))
    @settings.add(setting)
  }

  @is_handed_back =
    @is_handed_back[..from] + List.filled(new_to - from, false) + @is_handed_back[to..]
  if @settings.is_empty() { return }

  // The line on each side of the change has a new neighbor.
  for at in max(from - 1, 0)..min(new_to + 1, after.size) {
    setting = setting_of(after, at)
    if @settings.has(setting)
        or with_above.has((setting.above, setting.line))
        or with_below.has((setting.line, setting.below)) {
      @is_handed_back[at] = true
    }
  }
}

// A line and its neighbors. Beyond the text's ends, those are blank.
data Setting { above: Text, line: Text, below: Text }

fn setting_of(lines: [Str], at: Size) -> Setting {
  Setting {
    above: unicode.trim(lines.get(at - 1) else ""),
    line: unicode.trim(lines[at]),
    below: unicode.trim(lines.get(at + 1) else ""),
  }
}
