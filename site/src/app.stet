import ./journal
import ./sheet
import ./timeline { Timeline }

view Page() {
  <main on.keydown.escape={sheet.fold()}>
    <header class="masthead">
      <hgroup>
        <h1>"The Diary’s Passing Obsessions"</h1>
        <Summary/>
      </hgroup>
    </header>
    <Timeline/>
  </main>
}

view Summary() {
  entries = journal.shown.entries.size.with_noun("entry", "entries")
  words = journal.shown.entries.sum(entry => entry.length).with_noun("word", "words")

  <p class="summary">
    "{journal.found.size.with_noun("obsession", "obsessions")} in {entries} and {words}"
  </p>
}
