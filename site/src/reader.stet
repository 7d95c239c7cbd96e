// Shows one whole entry, with a word or a subject marked wherever it's used.
import time { Date }
import widgets/dialog
import ./date_form { DateForm }
import ./dates
import ./diary { Diary }
import ./findings
import ./journal
import ./quotations
import ./quoted { Quoted }

data Bookmark { date: Date, word: Text }

var bookmark: Bookmark? = none

pub fn open(date: Date, word: Str = "") { @bookmark = Bookmark { date, word } }

// The entry may be removed in another tab while it's being read.
live whole = if @bookmark is some(place) { read_at(place) } else { none }

fn read_at(place: Bookmark) -> quotations.Quotation? {
  if findings.with_names_joined is some(joined) { return read_in(joined, place) }
  read_in(journal.shown, place)
}

fn read_in(diary: Diary, place: Bookmark) -> quotations.Quotation? {
  entry = try diary.entries.first_where(it => it.date == place.date)
  quotations.quote_whole(entry, place.word)
}

task forget_lost_entry {
  run while @bookmark is not none and @whole is none

  @bookmark = none
}

pub view Reader() {
  quotation = @whole else return

  <dialog.Dialog class="reader" aria-label="Entry" on.close={@bookmark = none}>
    <h2>{dates.long(quotation.date)}</h2>
    <Quoted quotation={quotation}/>
    <footer>
      <button on.click={@bookmark = none}>"Close"</button>
      if not journal.is_sample { <DateButton date={quotation.date}/> }
    </footer>
  </dialog.Dialog>
}

view DateButton(date: Date) {
  var is_asking = false

  <button on.click={@is_asking = true}>"Change date"</button>
  if @is_asking {
    <DateForm date={date} on.save={@bookmark = none} on.cancel={@is_asking = false}/>
  }
}
