// What's on the timeline's sheet.
import time
import ./journal
import ./layout { Mark }
import ./nesting
import ./scale { Scale }

const strokes_at_a_time = 30

var window_width = Window.size().0

// The id of the obsession whose sentences are fanned out.
var touched_id: Text? = none

// This follows the width that style.css gives the page, so that a unit of the drawing is a pixel.
live width = (F64(@window_width) * 0.94).clamp(280.0, 1320.0)

// The diary has no entries only while it's loading, when nothing is drawn.
live first_month = (journal.shown.entries.first()?.date else time.date(Moment.epoch())).year_month()
live last_month = journal.shown.entries.last()?.date.year_month() else @first_month

pub live axis = Scale { from: @first_month.first_day(), to: @last_month.last_day(), width: @width }

live families = nesting.families(nesting.strongest(journal.found, strokes_at_a_time))
pub live blooms = layout.arrange(@families, @axis)
pub live height = layout.height(@blooms)

// The mark that was touched and its hue, for as long as it's on the sheet.
pub live touched: (Mark, Int)? = if @touched_id is some(id) {
  layout.find(@blooms, id)
} else {
  none
}

pub fn is_touched(id: Str) -> Bool { @touched_id == id }

// Touching a stroke again folds its fan away.
pub fn touch(id: Str) {
  if is_touched(id) { fold() } else { unfold(id) }
}

pub action unfold(id: Text) {
  restart if running

  @touched_id = id
  await next_draw()
  Window.scroll_into_view("fan")
  Window.focus("fan")
}

pub fn fold() {
  if @touched_id is some(id) { Window.focus_match(".mark[data-id=\"{id}\"]", 0) }
  @touched_id = none
}

task follow_window {
  loop {
    await Window.wait_for(["resize"])
    @window_width = Window.size().0
  }
}
