// The form's text. It remembers what the text alone doesn't show. A daily note's links would be
// headings if they were pasted or came from another file, and a "Tuesday" that was handed back
// would be no heading at all below a Tuesday's date.
import unicode
import ./dates { Order }
import ./headings { Origin }
import ./line_breaks
import ./links
import ./opened_files
import ./pasting { Leftover, Paste }

// The text has plain line breaks, and there is an origin for each of its lines.
pub type Draft {
  pub readonly text: Text,
  origins: List<Origin>,
  // Where the headings that were handed back have stood, so that one is known if she takes it out
  // and puts it back.
  settings: Set<Setting> = Set(),
}

pub fn Draft.new() -> Draft { Draft { text: "", origins: [Origin {}] } }

pub fn Draft.read(self, order: Order) -> Paste { pasting.read(@text, order, origins: @origins) }

// Returns false if the file is left out.
pub fn Draft.add_file(edit self, name: Str, text: Str) -> Bool {
  is_first = @text.is_blank()
  file = opened_files.prepare(name, text, is_first) else return false
  if is_first {
    (@text, @origins) = (file.text, file.origins)
  } else {
    // A blank line comes between.
    @text.add("\n\n{file.text}")
    @origins.push(Origin {})
    @origins.extend(file.origins)
  }

  true
}

// Leaves only what couldn't be dated, for her to mend.
pub fn Draft.hand_back(edit self, leftovers: [Leftover]) {
  @rewrite(leftovers.map(leftover => leftover.text).join("\n\n"))
  for edit origin in @origins { origin.is_handed_back = false }

  @settings.clear()
  lines = @text.split_text("\n")
  var at = 0
  for leftover in leftovers {
    @origins[at].is_handed_back = true
    @settings.add(setting_of(lines, at))
    at += leftover.text.count("\n") + 2
  }
}

// Puts another text in its place. The lines at each end that haven't changed are read as they were.
pub fn Draft.rewrite(edit self, text: Str) {
  plain = line_breaks.plain(text)
  if plain == @text { return }
  previous = replace(edit @text, "")
  (before, after) = (previous.split_text("\n"), plain.split_text("\n"))
  change = Change(before, after)
  released = @release_headings(before, change)
  @origins.replace_range(change.from, change.to, @new_origins(before, after, change))
  @hold_headings(after, change, released)
  @text = plain
}

// The lines `from..to` have been replaced by those in `from..new_to`. Where lines repeat, the
// change could as well have begun at `earliest`.
type Change { earliest: Size, from: Size, to: Size, new_to: Size }

fn Change.new(before: [Str], after: [Str]) -> Change {
  shorter = min(before.size, after.size)
  var top = 0, bottom = 0
  while top < shorter and before[top] == after[top] { top += 1 }

  while bottom < shorter and before[before.size - 1 - bottom] == after[after.size - 1 - bottom] {
    bottom += 1
  }

  below = min(bottom, shorter - top)
  Change {
    earliest: min(top, shorter - bottom),
    from: top,
    to: before.size - below,
    new_to: after.size - below,
  }
}

// Returns an origin for each new line. One that's being typed in keeps its links, and any other of
// a note's is known by them.
fn Draft.new_origins(self, before: [Str], after: [Str], change: Change) -> List<Origin> {
  Change { from, to, new_to, .. } = change
  var known = Set<Str>()
  for at in from..to {
    if not @origins[at].has_links { continue }
    for target in links.targets(before[at]) { known.add(target) }
  }

  is_retyped = to == from + 1 and new_to == to and @origins[from].has_links
  after[from..new_to].map(line => Origin {
    has_links: is_retyped or links.targets(line).any(it => known.has(it)),
  })
}

// Lets go of each heading that was handed back and may have changed. Returns where they stood.
fn Draft.release_headings(edit self, before: [Str], change: Change) -> List<Setting> {
  var released = List<Setting>()
  for at in change.earliest..change.to {
    if not @origins[at].is_handed_back { continue }
    @origins[at].is_handed_back = false
    released.push(setting_of(before, at))
  }

  @settings.extend(released)
  released
}

// A heading that has just been released is known by its words and those of either neighbor. Once it
// has gone, it needs both neighbors to be known again.
fn Draft.hold_headings(edit self, after: [Str], change: Change, released: [Setting]) {
  if @settings.is_empty() { return }
  with_above = Set.of(released.map(it => (it.above, it.line)))
  with_below = Set.of(released.map(it => (it.line, it.below)))

  // The line on each side of the change has a new neighbor.
  for at in max(change.earliest - 1, 0)..min(change.new_to + 1, after.size) {
    setting = setting_of(after, at)
    if @settings.has(setting)
        or with_above.has((setting.above, setting.line))
        or with_below.has((setting.line, setting.below)) {
      @origins[at].is_handed_back = true
    }
  }
}

// A line and its neighbors. Beyond the text's ends, those are blank.
data Setting { above: Text, line: Text, below: Text }

fn setting_of(lines: [Str], at: Size) -> Setting {
  Setting {
    above: unicode.trim(lines.get(at - 1) else ""),
    line: unicode.trim(lines[at]),
    below: unicode.trim(lines.get(at + 1) else ""),
  }
}
