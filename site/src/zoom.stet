// The months that the timeline shows, and the slider that chooses them.
import widgets/range_slider { Range }
import ./dates
import ./journal
import ./months
import ./obsessions { Obsession }

live extent = months.extent(journal.shown)
var chosen = Range { low: 0, high: 0 }

pub live from = months.numbered(@chosen.low).first_day()
pub live to = months.numbered(@chosen.high).last_day()
pub live shows_all = @chosen == @extent

task follow_diary {
  restart on @extent

  show_all()
}

pub fn show_all() { @chosen = @extent }

pub fn close_in_on(obsession: Obsession) { @chosen = around(obsession) }

pub fn can_close_in_on(obsession: Obsession) -> Bool { @chosen != around(obsession) }

pub fn shows(obsession: Obsession) -> Bool {
  obsession.beginning.date <= @to and obsession.end.date >= @from
}

// A month on each side leaves room for its name.
fn around(obsession: Obsession) -> Range {
  Range {
    low: max(@extent.low, months.number(obsession.beginning.date) - 1),
    high: min(@extent.high, months.number(obsession.end.date) + 1),
  }
}

pub view ZoomSlider() {
  if @extent.low == @extent.high { return }
  <div class="zoom">
    <WordsWritten/>
    <range_slider.Slider
      aria-label="Months to show"
      low_label="First month"
      high_label="Last month"
      min={@extent.low}
      max={@extent.high}
      value={edit @chosen}
    />
    <p>
      <span class="period">"{dates.month_and_year(@from)} to {dates.month_and_year(@to)}"</span>
      <span class="wide-only">
        "The bars are the words written each month. If you write at least monthly, writing more makes no burst of a word that comes up as often as ever, entry for entry. It can reveal a faint one."
      </span>
    </p>
  </div>
}

view WordsWritten() {
  live totals = months.words_written(journal.shown)
  live most = max(1, @totals.values().max() else 0)

  <svg
    viewBox="0 0 {@extent.high - @extent.low + 1} {@most}"
    preserveAspectRatio="none"
    aria-hidden="true"
  >
    for month, words in @totals {
      <rect
        class.chosen={@chosen.low <= month <= @chosen.high}
        x={month - @extent.low}
        y={@most - words}
        width="0.8"
        height={words}
      />
    }
  </svg>
}
