// The shape of a stroke of ink. It follows a gently waving spine, and swells with its word's share.
import ./obsessions { Level }
import ./scale { Scale }

// The briefest obsession is still a drop that can be seen and touched. Sizes here are in pixels.
const shortest = 16.0
const hairline = 0.45
pub const wave_height = 7.0

// A stroke is cut off this far past the edge of the sheet.
const overhang = 80.0

// A broad nib is held at a slant, so the upper edge of its ink runs ahead of the lower.
const slant = 0.28

pub data Point { x: F64, y: F64 }

// How hard the quill presses at some point of the timeline, from 0 to 1.
type Pressure { x: F64, force: F64 }

// `girth` is the furthest that the ink gets from the spine, which waves around the height `y`.
pub type Stroke {
  pub readonly left: F64,
  pub readonly right: F64,
  pub readonly girth: F64,
  pub y: F64 = 0.0,
  pressures: List<Pressure>,
}

pub fn Stroke.new(levels: [Level], scale: Scale, most_girth: F64) -> Stroke {
  (start, end) = (scale.x(levels[0].date), scale.x(levels[levels.size - 1].date))
  (middle, length) = ((start + end) / 2.0, max(end - start, shortest))
  highest = levels.map(level => level.share).max() else panic("an obsession has levels")
  Stroke {
    left: max(middle - length / 2.0, -overhang),
    right: min(middle + length / 2.0, scale.width + overhang),
    girth: min(most_girth, 3.5 + length * 0.17),
    pressures: levels.map(level => Pressure {
      x: middle + (scale.x(level.date) - middle) * length / (end - start),
      force: level.share / highest,
    }),
  }
}

pub fn Stroke.spine(self, x: F64) -> Point {
  Point { x, y: @y - wave_height * ((x - @left) / 36.0 - 0.5).sin() }
}

// Returns the point that's a fraction of the way along the spine.
pub fn Stroke.along(self, fraction: F64) -> Point { @spine(@left + (@right - @left) * fraction) }

fn Stroke.force_at(self, x: F64) -> F64 {
  next = Int(@pressures.partition_point(it => it.x < x)).clamp(1, @pressures.size - 1)
  (before, after) = (@pressures[next - 1], @pressures[next])
  between = ((x - before.x) / (after.x - before.x)).clamp(0.0, 1.0)
  before.force + (after.force - before.force) * between
}

// Returns an SVG path that comes to a point at each end, where the quill lands and lifts.
pub fn Stroke.outline(self) -> Text {
  length = @right - @left
  steps = (length / 7.0).to_int_clamped(8, 1000)
  (step, taper) = (length / F64(steps), min(length / 2.0, 40.0))
  var upper = List<Point>(), lower = List<Point>()
  for at in 0..=steps {
    x = @left + step * F64(at)
    force = (@force_at(x - step / 2.0) + @force_at(x) + @force_at(x + step / 2.0)) / 3.0
    contact = min(1.0, step * F64(min(at, steps - at)) / taper)
    reach = hairline + @girth * force * contact * (2.0 - contact)
    lean = (reach - hairline) * slant
    upper.push(Point { x: x + lean, y: @spine(x).y - reach })
    lower.push(Point { x: x - lean, y: @spine(x).y + reach })
  }

  "M{curve(upper)}L{curve(lower.reversed())}Z"
}

// Where a word flares, the ink gathers in an oval pool.
pub data Pool { center: Point, radius_x: F64, radius_y: F64 }

pub fn Stroke.pool(self, from: F64, to: F64) -> Pool {
  (x, radius_x) = ((from + to) / 2.0, max(to - from, shortest) / 2.0)
  Pool { center: @spine(x), radius_x, radius_y: @girth * @force_at(x) }
}

// Rounds off each corner between the first point and the last.
fn curve(points: [Point]) -> Text {
  var path = points[0].text()
  for at in 1..points.size - 1 {
    (corner, next) = (points[at], points[at + 1])
    halfway = Point { x: (corner.x + next.x) / 2.0, y: (corner.y + next.y) / 2.0 }
    path.add("Q{corner.text()} {halfway.text()}")
  }

  "{path}L{points[points.size - 1].text()}"
}

// Returns an SVG path for the stem by which a brief stroke grows out of a longer one.
pub fn stem(host: Stroke, guest: Stroke) -> Text {
  tip = guest.along(0.0)
  root = host.spine(max(host.left, tip.x - 36.0))
  (out, back) = (Point { x: root.x + 22.0, y: root.y }, Point { x: tip.x - 20.0, y: tip.y })
  "M{root.text()}C{out.text()} {back.text()} {tip.text()}"
}

pub fn Point.text(self) -> Text { "{@x.to_fixed(1)},{@y.to_fixed(1)}" }
