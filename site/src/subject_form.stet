// The form in which a subject is made or changed.
import widgets/combobox { MultiSelect, Option }
import widgets/dialog
import ./obsessions { Obsession }
import ./roster
import ./sheet

// `key` is none for a new subject.
data Start { key: Text?, names: List<Text>, is_from_fan: Bool = false }

var start: Start? = none

pub fn open_new() { @start = Start { key: none, names: [] } }

// Opens the form on the subject that has this key.
pub fn open(key: Str) { @start = Start { key, names: roster.all[key].names } }

pub fn open_from_fan(obsession: Obsession) {
  @start = match roster.all.get(obsession.word) {
    some(subject) => Start { key: obsession.word, names: subject.names, is_from_fan: true }
    none => Start { key: none, names: [obsession.label], is_from_fan: true }
  }
}

pub view SubjectForm() {
  if @start is some(start) { <Form start={start} on.close={@start = none}/> }
}

view Form(start: Start, on.close) {
  var names = start.names.map(name => Option { value: name, label: name })
  var trouble: Text? = none
  live title = if start.key is none { "New subject" } else { "Change this subject" }

  fn save() {
    roster.save(start.key, @names.map(name => name.value)) catch refusal {
      @trouble = refusal.reason()
      return
    }

    on.close()
    if start.is_from_fan { sheet.settle_fan() }
  }

  <dialog.Dialog class="subject-form" aria-labelledby="subject-title" on.close={on.close()}>
    <form on.submit={save()}>
      <h2 id="subject-title">{@title}</h2>
      <div>
        <label for="subject-names">"Names"</label>
        <MultiSelect
          id="subject-names"
          aria-describedby="subject-hint"
          autofocus
          allows_custom={true}
          options={[]}
          chosen={@names}
          on.change={(@names, @trouble) = (value, none)}
        />
        <small id="subject-hint" class="muted">
          "Put a comma between them, as in Dad, Father, Papa. Each may have up to five words, and the first is the subject’s label."
        </small>
      </div>
      if @trouble is some(trouble) { <p class="alert danger" role="alert">{trouble}</p> }
      <footer>
        <button type="button" on.click={on.close()}>"Cancel"</button>
        <button class="primary">"Save"</button>
      </footer>
    </form>
  </dialog.Dialog>
}
