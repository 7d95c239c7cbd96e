// What's on the timeline's sheet.
import ./findings
import ./layout { Mark }
import ./nesting
import ./scale { Scale }
import ./zoom

const strokes_at_a_time = 30

var most_strokes = strokes_at_a_time
var window_width = Window.size().0

// The id of the obsession whose sentences are fanned out.
var touched_id: Text? = none

// The id of the last one that was chosen from the index, which is drawn however faint it is.
var summoned_id: Text? = none

// This follows the width that style.css gives the page, so that a unit of the drawing is a pixel.
live width = (F64(@window_width) * 0.94).clamp(280.0, 1320.0)

pub live axis = Scale { from: zoom.from, to: zoom.to, width: @width }

live in_view = findings.wanted.filter(obsession => zoom.shows(obsession))
live strongest = nesting.strongest(@in_view, @most_strokes)
live drawn = @strongest + @in_view.filter(it => it.id() == @summoned_id and not @strongest.has(it))

// How many more strokes `draw_more` would add.
pub live next_batch = min(@in_view.size - @drawn.size, strokes_at_a_time)

live families = nesting.families(@drawn)
pub live blooms = layout.arrange(@families, @axis)
pub live height = layout.height(@blooms)

// The mark that was touched and its hue, for as long as it's on the sheet.
pub live touched: (Mark, Int)? = if @touched_id is some(id) {
  layout.find(@blooms, id)
} else {
  none
}

pub fn draw_more() { @most_strokes += strokes_at_a_time }

pub fn is_touched(id: Str) -> Bool { @touched_id == id }

// Touching a stroke again folds its fan away.
pub fn touch(id: Str) {
  if is_touched(id) { fold() } else { unfold(id) }
}

pub fn summon(id: Str) {
  if not @in_view.any(it => it.id() == id) { zoom.show_all() }
  @summoned_id = id
  unfold(id)
}

pub action unfold(id: Text) {
  restart if running

  @touched_id = id
  await next_draw()
  Window.scroll_into_view("fan")
  Window.focus("fan")
}

pub fn fold() {
  if @touched_id is some(id) { Window.focus_match(".mark[data-id=\"{id}\"]", 0) }
  @touched_id = none
}

// A change to a subject can take away the stroke that's fanned out, and the focus with it.
pub action settle_fan() {
  restart if running

  await next_draw()
  if @touched is not none { return }
  @touched_id = none
  Window.focus("sheet")
}

task follow_window {
  loop {
    await Window.wait_for(["resize"])
    @window_width = Window.size().0
  }
}
