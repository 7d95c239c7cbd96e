// What's on the timeline's sheet.
import ./journal
import ./layout
import ./nesting
import ./scale { Scale }

const strokes_at_a_time = 30

var window_width = Window.size().0

// This follows the width that style.css gives the page, so that a unit of the drawing is a pixel.
live width = (F64(@window_width) * 0.94).clamp(280.0, 1320.0)

pub live axis = Scale {
  from: journal.shown.entries[0].date.year_month().first_day(),
  to: journal.shown.entries[journal.shown.entries.size - 1].date.year_month().last_day(),
  width: @width,
}

live families = nesting.families(nesting.strongest(journal.found, strokes_at_a_time))
pub live blooms = layout.arrange(@families, @axis)
pub live height = layout.height(@blooms)

task follow_window {
  loop {
    await Window.wait_for(["resize"])
    @window_width = Window.size().0
  }
}
