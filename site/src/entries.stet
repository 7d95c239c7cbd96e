// A table of the diary's entries, to search, read, delete or take a copy of.
import fields
import icons { Icon }
import time { Date }
import extra/data_table { DataTable, column }
import widgets/dialog
import ./changes
import ./copies
import ./dates
import ./diary { Passage }
import ./findings
import ./journal
import ./reader

// `text` is searched but not shown, since a quotation is never cut short. `date_shown` is for the
// search too, which would otherwise only know a date in figures.
data Row { date: Date, date_shown: Text, obsessions: Text, words: Int, text: Text }
pub Row is fields.Fields

fn list_rows() -> List<Row> {
  var rows = journal.shown.entries.map(it => Row {
    date: it.date,
    date_shown: dates.long(it.date),
    obsessions: "",
    words: it.length,
    text: it.text,
  })

  for found in findings.wanted {
    for at in found.entries {
      edit names = rows[at].obsessions
      names += if names.is_empty() { found.label } else { ", {found.label}" }
    }
  }

  rows
}

pub view Entries() {
  live rows = list_rows()
  live columns = [
    column("date", "Date", also_shows: ["date_shown", "text"]),
    column("obsessions", "Obsessions", cell_class: "wrap"),
    column("words", "Words", searchable: false),
    data_table.actions_column("Delete"),
  ]
  live table = data_table.table(@rows, row => "{row.date}", @columns, default_sort: "date")

  <DataTable table={@table} label="Entries" cards={false}>
    view cell(row, field) {
      match field {
        "date" => <button class="link" on.click={reader.open(row.date)}>{row.date_shown}</button>
        "obsessions" => "{row.obsessions}"
        "words" => "{row.words.with_commas()}"
        else => <DeleteButton date={row.date}/>
      }
    }
    view buttons() {
      <button on.click={download()}><Icon name={icons.download}/>"Save a copy"</button>
      if not journal.is_sample and not journal.is_unavailable {
        <button on.click={erase()}>"Erase my diary"</button>
      }
    }
  </DataTable>
}

view DeleteButton(date: Date) {
  if journal.is_sample { return }
  <button
    class="ghost icon small"
    aria-label="Delete {dates.long(date)}"
    on.click={changes.delete(date)}
  >
    <Icon name={icons.trash}/>
  </button>
}

fn download() {
  passages = journal.shown.entries.map(entry => Passage { date: entry.date, text: entry.text })
  Files.download(Files.from_bytes("diary.txt", "text/plain", copies.write(passages)))
}

action erase() {
  skip if running

  detail = "Every entry and subject will be removed from this browser."
  if await dialog.confirm(
    "Erase your diary?",
    detail: detail,
    accept: "Erase",
    is_destructive: true,
  ) {
    changes.erase()
  }
}
