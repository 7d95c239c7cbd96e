import icons { Icon }
import widgets/toasts
import ./index { Index }
import ./journal
import ./paste_form { PasteForm }
import ./reader { Reader }
import ./sheet
import ./timeline { Timeline }

view Page() {
  var is_pasting = false

  <main on.keydown.escape={sheet.fold()}>
    <header class="masthead">
      <hgroup>
        <h1>"The Diary’s Passing Obsessions"</h1>
        <Summary/>
      </hgroup>
      <button class="primary" disabled={journal.is_loading} on.click={@is_pasting = true}>
        <Icon name={icons.feather}/>
        if journal.is_sample { "Paste your own diary" } else { "Paste more entries" }
      </button>
    </header>
    if journal.is_unavailable {
      <p class="alert warning" role="alert">
        "This browser won’t let the page keep anything, so what you paste will be gone when you leave."
      </p>
    }
    if not journal.is_loading {
      <Timeline/>
      <section class="appendix"><Index/></section>
    }
    if @is_pasting { <PasteForm on.close={@is_pasting = false}/> }
    <Reader/>
    <toasts.ToastList/>
  </main>
}

view Summary() {
  <p class="summary">
    if journal.is_loading {
      "Opening the diary…"
    } else {
      whose = if journal.is_sample { "This is a made-up diary, with" } else { "Your diary has" }
      found = journal.found.size.with_noun("obsession", "obsessions")
      entries = journal.shown.entries.size.with_noun("entry", "entries")
      words = journal.shown.entries.sum(entry => entry.length).with_noun("word", "words")
      "{whose} {found} in {entries} and {words}."
    }
  </p>
}
