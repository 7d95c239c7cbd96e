// A table of the subjects, to make, change, remove or follow.
import fields
import icons { Icon }
import time { Date }
import extra/data_table { DataTable, column }
import ./dates
import ./findings
import ./following
import ./roster
import ./subject_form
import ./subject_sentences { SubjectSentences }

// `dates_shown` is for the search, which would otherwise only know a date in figures.
data Row {
  id: Text,
  label: Text,
  names: Text,
  uses: Int,
  entries: Int,
  first: Date?,
  last: Date?,
  dates_shown: Text,
  obsessions: Int,
}

pub Row is fields.Fields

fn list_rows() -> List<Row> {
  diary = findings.with_names_joined else return []
  roster.all.map((key, subject) => {
    totals = following.totals(diary, key)
    Row {
      id: key,
      label: subject.label(),
      names: subject.names.join(", "),
      uses: totals.uses,
      entries: totals.entries,
      first: totals.first,
      last: totals.last,
      dates_shown: "{shown(totals.first)} {shown(totals.last)}",
      obsessions: findings.all.count(found => found.word == key),
    }
  })
}

fn shown(date: Date?) -> Text {
  if date is some(day) { dates.long(day) } else { "—" }
}

pub view SubjectList() {
  var followed: Text? = none
  live rows = list_rows()
  live columns = [
    column("label", "Subject", cell_class: "names", also_shows: ["dates_shown"]),
    column("names", "Names", cell_class: "names"),
    column("uses", "Uses", searchable: false),
    column("entries", "Entries", searchable: false),
    column("first", "First"),
    column("last", "Last"),
    column("obsessions", "Obsessions", searchable: false),
    data_table.actions_column("Change or remove", width: 96),
  ]
  live table = data_table.table(@rows, row => row.id, @columns, default_sort: "label")

  // It may be removed in another tab while it's being read.
  task forget_lost_subject {
    run while @followed is some(key) and not roster.all.has(key)

    @followed = none
  }

  <DataTable
    table={@table}
    label="Subjects"
    empty="A subject joins the names of one thing, such as Dad, Father and Papa, and lets you follow it."
  >
    view cell(row, field) {
      match field {
        "label" => <button class="link" on.click={@followed = row.id}>{row.label}</button>
        "names" => "{row.names}"
        "uses" => "{row.uses.with_commas()}"
        "entries" => "{row.entries.with_commas()}"
        "first" => "{shown(row.first)}"
        "last" => "{shown(row.last)}"
        "obsessions" => "{row.obsessions.with_commas()}"
        else => <Buttons row={row}/>
      }
    }
    view buttons() {
      <button class="new-subject" on.click={subject_form.open_new()}>
        <Icon name={icons.plus}/>"New subject"
      </button>
    }
  </DataTable>
  if @followed is some(key) {
    <SubjectSentences subject={key} on.close={@followed = none}/>
  }
}

view Buttons(row: Row) {
  <div class="buttons">
    <button
      class="ghost icon small"
      aria-label="Change {row.label}"
      on.click={subject_form.open(row.id)}
    >
      <Icon name={icons.pencil}/>
    </button>
    <button
      class="ghost icon small"
      aria-label="Remove {row.label}"
      on.click={roster.remove(row.id)}
    >
      <Icon name={icons.trash}/>
    </button>
  </div>
}
