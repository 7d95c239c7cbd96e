// Shows every sentence that uses a subject.
import widgets/dialog
import ./dates
import ./findings
import ./following
import ./quoted { Quoted }
import ./reader
import ./roster

pub view SubjectSentences(subject: Str, on.close) {
  live citations = if findings.with_names_joined is some(diary) {
    following.citations(diary, subject)
  } else {
    []
  }

  label = roster.all.get(subject)?.label() else return
  diary = findings.with_names_joined else return

  <dialog.Dialog class="following" aria-label="Sentences that use {label}" on.close={on.close()}>
    <h2>{label}</h2>
    <p class="muted">
      if @citations.is_empty() {
        "No sentence uses it yet."
      } else {
        "{Int(@citations.size).with_noun("sentence", "sentences")}, oldest first."
      }
    </p>
    <ol tabindex="0" aria-label="Sentences">
      for at, citation in @citations key at row_height 72 {
        quotation = citation.quote(diary, subject)
        date = dates.long(quotation.date)
        <li class="sentence">
          <button
            class="link"
            aria-label="Read all of {date}"
            on.click={reader.open(quotation.date, word: subject)}
          >
            {date}
          </button>
          <Quoted quotation={quotation}/>
        </li>
      }
    </ol>
    <footer><button on.click={on.close()}>"Close"</button></footer>
  </dialog.Dialog>
}
