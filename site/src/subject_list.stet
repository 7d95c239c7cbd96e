// A table of the subjects, to make, change, remove or follow.
import fields
import icons { Icon }
import extra/data_table { DataTable, column }
import ./roster
import ./subject_form

data Row { id: Text, label: Text, names: Text }
pub Row is fields.Fields

pub view SubjectList() {
  live rows = roster.all.map((key, subject) => Row {
    id: key,
    label: subject.label(),
    names: subject.names.join(", "),
  })

  live columns = [
    column("label", "Subject", cell_class: "wrap"),
    column("names", "Names", cell_class: "wrap"),
    data_table.actions_column("Change or remove"),
  ]
  live table = data_table.table(@rows, row => row.id, @columns, default_sort: "label")

  <DataTable
    table={@table}
    label="Subjects"
    empty="A subject joins the names of one thing, such as Dad, Father and Papa, and lets you follow it."
  >
    view cell(row, field) {
      match field {
        "label" => <span class="link">{row.label}</span>
        "names" => "{row.names}"
        else => <Buttons row={row}/>
      }
    }
    view buttons() {
      <button class="new-subject" on.click={subject_form.open_new()}>
        <Icon name={icons.plus}/>"New subject"
      </button>
    }
  </DataTable>
}

view Buttons(row: Row) {
  <button
    class="ghost icon small"
    aria-label="Change {row.label}"
    on.click={subject_form.open(row.id)}
  >
    <Icon name={icons.pencil}/>
  </button>
  <button class="ghost icon small" aria-label="Remove {row.label}" on.click={roster.remove(row.id)}>
    <Icon name={icons.trash}/>
  </button>
}
