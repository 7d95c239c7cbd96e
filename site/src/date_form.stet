// The form in which an entry's date is corrected.
import time { Date, Month }
import widgets/dialog
import ./changes
import ./dates
import ./journal
import ./typed_date

// The browser's own date field can't tell 29 February 2019 from no date, and so can't say why it's
// refused.
pub view DateForm(date: Date, on.save, on.cancel) {
  var day = "{date.day}"
  var month: Month = date.month
  var year = "{date.year}"
  var trouble: Text? = none
  live chosen: Date? = typed_date.read(@day, @month, @year) catch _ { none }

  fn save() {
    corrected = typed_date.read(@day, @month, @year) catch refusal {
      @trouble = refusal.reason
      return
    }

    changes.move(date, corrected)
    on.save()
  }

  <dialog.Dialog class="date-form" aria-labelledby="date-title" on.close={on.cancel()}>
    <form on.submit={save()} on.input={@trouble = none}>
      <h2 id="date-title">"Move {dates.long(date)} to…"</h2>
      <div class="parts">
        <label>
          "Day" <input inputmode="numeric" autocomplete="off" autofocus value={edit @day}/>
        </label>
        <label>
          "Month"
          <select value={edit @month}>
            for at, name in time.month_names key at { <option value={at + 1}>{name}</option> }
          </select>
        </label>
        <label>"Year" <input inputmode="numeric" autocomplete="off" value={edit @year}/></label>
      </div>
      <p class="muted" role="status">
        if @chosen is some(other) and other != date and journal.has_entry(other) {
          "{dates.long(other)} already has an entry, so the two will be joined."
        }
      </p>
      if @trouble is some(trouble) { <p class="alert danger" role="alert">{trouble}</p> }
      <footer>
        <button type="button" on.click={on.cancel()}>"Cancel"</button>
        <button class="primary">"Save"</button>
      </footer>
    </form>
  </dialog.Dialog>
}
