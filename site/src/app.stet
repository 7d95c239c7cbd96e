import icons { Icon }
import widgets/dialog
import widgets/tabs
import widgets/toasts
import ./changes
import ./entries { Entries }
import ./findings
import ./index { Index }
import ./journal
import ./paste_form { PasteForm }
import ./reader { Reader }
import ./sheet
import ./subject_form { SubjectForm }
import ./subject_list { SubjectList }
import ./timeline { Timeline }
import ./typed_date

claim before changes.erase() { dialog.confirm returned true }
claim before journal.erase() { dialog.confirm returned true }

// A date that's refused moves nothing.
claim before journal.move(_, to) { typed_date.read returned to }

// A change has the whole diary read again, which mustn't use up the time that's given to undo it.
claim before toasts.show_with_button(_, _, _, _) { next_draw returned _ }

view Page() {
  var is_pasting = false

  <main on.keydown.escape={sheet.fold()}>
    <header class="masthead">
      <hgroup>
        <h1>"The Diary’s Passing Obsessions"</h1>
        <Summary/>
      </hgroup>
      <button class="primary" disabled={journal.is_loading} on.click={@is_pasting = true}>
        <Icon name={icons.feather}/>
        if journal.is_sample { "Paste your own diary" } else { "Paste more entries" }
      </button>
    </header>
    if journal.is_unavailable {
      <p class="alert warning" role="alert">
        "This browser wouldn’t open the saved diary, so nothing that you change here will be saved. Try reloading."
      </p>
    }
    if not journal.is_loading {
      <Timeline/>
      <Appendix/>
    }
    if @is_pasting { <PasteForm on.close={@is_pasting = false}/> }
    <SubjectForm/>
    <Reader/>
    <dialog.ConfirmDialog/>
    <toasts.ToastList/>
  </main>
}

view Summary() {
  <p class="summary">
    if journal.is_loading {
      "Opening the diary…"
    } else {
      whose = if journal.is_sample { "This is a made-up diary, with" } else { "Your diary has" }
      found = findings.wanted.size.with_noun("obsession", "obsessions")
      days = journal.shown.entries.size.with_noun("entry", "entries")
      words = journal.shown.entries.sum(entry => entry.length).with_noun("word", "words")
      "{whose} {found} in {days} and {words}."
    }
  </p>
}

table Listing | title: Str {
  obsessions  | "Index of obsessions"
  subjects    | "Subjects"
  entries     | "Entries"
}

view Appendix() {
  var listing = Listing.obsessions

  <section class="appendix">
    <tabs.Tabs
      id="appendix"
      aria-label="Lists"
      items={Listing.all}
      selected={@listing}
      on.select={@listing = value}
    >
      view label(item) { {item.title} }
    </tabs.Tabs>
    <tabs.Panel id="appendix">
      match @listing {
        :obsessions => <Index key={journal.is_sample}/>
        :subjects => <SubjectList key={journal.is_sample}/>
        :entries => <Entries key={journal.is_sample}/>
      }
    </tabs.Panel>
  </section>
}
