// A table of every obsession, including those too faint to have been drawn.
import fields
import time { Date }
import extra/data_table { DataTable, column }
import ./aside
import ./dates
import ./findings
import ./roster
import ./sheet
import ./subjects
import ./wording

// `dates_shown` is for the search, which would otherwise only know a date in figures. So are
// `names`, which are a subject's.
data Row {
  id: Text,
  word: Text,
  names: Text,
  began: Date,
  peaked: Date,
  ended: Date,
  dates_shown: Text,
  days: Int,
  entries: Int,
}

pub Row is fields.Fields

pub view Index() {
  live rows = findings.wanted.map(found => Row {
    id: found.id(),
    word: found.label,
    names: roster.all.get(found.word)?.names.join(" ") else "",
    began: found.beginning.date,
    peaked: found.peak.date,
    ended: found.end.date,
    dates_shown: [found.beginning.date, found.peak.date, found.end.date].map(dates.long).join(" "),
    days: found.days(),
    entries: found.entries.size,
  })

  live columns = [
    column("word", "Word", also_shows: ["names", "dates_shown"]),
    column("began", "Began"),
    column("peaked", "Peaked"),
    column("ended", "Ended"),
    column("days", "Lasted", searchable: false),
    column("entries", "Entries that use it", searchable: false),
  ]
  live table = data_table.table(@rows, row => row.id, @columns, default_sort: "began")

  <SetAside/>
  <DataTable table={@table} label="Obsessions" empty="There are no obsessions to list yet.">
    view cell(row, field) {
      match field {
        "word" => <button class="link" on.click={sheet.summon(row.id)}>{row.word}</button>
        "began" => "{dates.long(row.began)}"
        "peaked" => "{dates.long(row.peaked)}"
        "ended" => "{dates.long(row.ended)}"
        "days" => "{wording.duration(row.days)}"
        else => "{row.entries.with_commas()}"
      }
    }
  </DataTable>
}

view SetAside() {
  // A subject that's been removed stays set aside, unseen, in case Undo brings it back.
  live keys = Set.of(aside.keys.filter(it => roster.all.has(it) or not subjects.is_key(it)))

  if @keys.is_empty() { return }
  <p class="row set-aside">
    for key in @keys {
      <button class="small" on.click={aside.bring_back(key)}>
        "Bring back “{roster.all.get(key)?.label() else key}”"
      </button>
    }
  </p>
}
