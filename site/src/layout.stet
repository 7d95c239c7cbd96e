// Arranges families of strokes on the sheet, so that no stroke or name runs into another.
import page { Rect }
import unicode
import ./ink { Stroke }
import ./nesting { Family }
import ./obsessions { Obsession }
import ./scale { Scale }

// Sizes here are in pixels.
const top_margin = 48.0
const family_gap = 20.0
const lane_height = 37.0
const label_margin = 12.0
pub const hues = 6

pub table Role | font_size: F64 | girth: F64 {
  host         | 30.0           | 30.0
  alone        | 21.0           | 17.0
  guest        | 17.0           | 11.0
}

// An obsession as it's drawn. `label` is the box for its name, and `box` is around all of it.
pub data Mark { obsession: Obsession, font_size: F64, stroke: Stroke, label: Rect, box: Rect }

// A family as it's drawn, in one color of ink.
pub data Bloom { host: Mark, guests: List<Mark>, box: Rect, hue: Int }

pub fn Bloom.marks(self) -> List<Mark> { [@host] + @guests }

// Each family goes as high up the sheet as it fits.
pub fn arrange(families: [Family], scale: Scale) -> List<Bloom> {
  var blooms = List<Bloom>()
  for family in families {
    var bloom = gather(family, scale)
    bloom.lower(free_top(bloom.box, blooms.map(it => it.box)) - bloom.box.y)
    blooms.push(bloom)
  }

  blooms.sorted_by(bloom => bloom.host.obsession.beginning.date)
}

// Returns an obsession's mark, with its hue.
pub fn find(blooms: [Bloom], id: Str) -> (Mark, Int)? {
  for bloom in blooms {
    if bloom.marks().first_where(it => it.obsession.id() == id) is some(found) {
      return (found, bloom.hue)
    }
  }

  none
}

pub fn height(blooms: [Bloom]) -> F64 {
  max(blooms.map(bloom => bottom(bloom.box)).max() else 0.0, 150.0) + family_gap
}

fn free_top(box: Rect, taken: [Rect]) -> F64 {
  tops = ([top_margin] + taken.map(other => bottom(other) + family_gap)).sorted()
  tops.first_where(y => is_clear(Rect { ..box, y }, taken)) else panic("the lowest top is clear")
}

fn is_clear(box: Rect, taken: [Rect]) -> Bool {
  roomy = Rect { ..box, x: box.x - family_gap, width: box.width + 2.0 * family_gap }
  not taken.any(other => other.overlaps(roomy))
}

// The host lies along y = 0, and each guest takes the nearest free lane below or above it.
fn gather(family: Family, scale: Scale) -> Bloom {
  host = mark(family.host, if family.guests.is_empty() { :alone } else { :host }, scale)
  var guests = List<Mark>(), box = host.box
  for obsession in family.guests.sorted_by(it => it.beginning.date) {
    var guest = mark(obsession, :guest, scale)
    var lane = guests.size % 2
    taken = guests.map(it => it.box)
    while not is_clear(Rect { ..guest.box, y: lane_top(lane, guest.box, host.box) }, taken) {
      lane += 1
    }

    guest.lower(lane_top(lane, guest.box, host.box) - guest.box.y)
    box = around(box, guest.box)
    guests.push(guest)
  }

  Bloom { host, guests, box, hue: hue_of(family.host.word) }
}

// The color comes from the word, so it stays the same when the word returns or the sheet is zoomed.
fn hue_of(word: Str) -> Int { word.bytes.sum(byte => Int(byte) + 1) % hues }

// The even lanes are below the host, and the odd ones above.
fn lane_top(lane: Int, guest: Rect, host: Rect) -> F64 {
  distance = 1.0 + F64(lane / 2) * lane_height
  if lane % 2 == 0 { bottom(host) + distance } else { host.y - distance - guest.height }
}

fn mark(obsession: Obsession, role: Role, scale: Scale) -> Mark {
  stroke = Stroke(obsession.levels, scale, role.girth)
  (left, right) = (max(stroke.left, 0.0), min(stroke.right, scale.width))
  reach = max(stroke.girth + ink.wave_height, 16.0)
  inked = Rect { x: left, y: -reach, width: right - left, height: 2.0 * reach }

  // A subject's label may be five words long, and is written smaller if the sheet is too narrow.
  font_size = min(role.font_size, (scale.width - label_margin) / ems(obsession.label))
  label = place_label(obsession.label, role, font_size, inked, scale.width)
  Mark { obsession, font_size, stroke, label, box: around(inked, label) }
}

fn ems(text: Str) -> F64 { F64(unicode.display_width(text)) * 0.52 }

// A name runs into its stroke, as if the quill had never lifted. A guest has its stem on that side,
// so its name follows it. With no room on either side, a name goes above.
fn place_label(text: Str, role: Role, font_size: F64, inked: Rect, sheet_width: F64) -> Rect {
  height = font_size * 1.2
  width = ems(text) * font_size + label_margin
  before = Rect { x: inked.x - width, y: -height / 2.0, width, height }
  after = Rect { ..before, x: inked.x + inked.width }
  above = Rect { ..before, x: max(0.0, min(inked.x, sheet_width - width)), y: inked.y - height }
  before_stem = Rect { ..before, x: before.x - 14.0 }
  choices = if role == :guest { [after, before_stem] } else { [before, after] }
  choices.first_where(it => it.x >= 0.0 and it.x + width <= sheet_width) else above
}

fn Mark.lower(edit self, distance: F64) {
  @stroke.y += distance
  @label.y += distance
  @box.y += distance
}

fn Bloom.lower(edit self, distance: F64) {
  @host.lower(distance)
  for edit guest in @guests { guest.lower(distance) }
  @box.y += distance
}

pub fn bottom(box: Rect) -> F64 { box.y + box.height }

fn around(a: Rect, b: Rect) -> Rect {
  (x, y) = (min(a.x, b.x), min(a.y, b.y))
  Rect { x, y, width: max(a.x + a.width, b.x + b.width) - x, height: max(bottom(a), bottom(b)) - y }
}
