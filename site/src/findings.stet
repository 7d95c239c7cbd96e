// What's been found in the diary that's shown. None of it is stored.
import ./aside
import ./diary { Diary }
import ./journal
import ./lexicon { Lexicon }
import ./obsessions
import ./roster

// The diary with the subjects' names joined up, if there are any subjects.
pub live with_names_joined: Diary? = if roster.all.is_empty() {
  none
} else {
  journal.shown.with_names_joined(Lexicon(roster.all))
}

live plain = obsessions.find(journal.shown)

pub live all = if @with_names_joined is some(diary) {
  obsessions.with_subjects(@plain, diary)
} else {
  @plain
}

// The obsessions that haven't been set aside.
pub live wanted = @all.filter(obsession => not aside.keys.has(obsession.word))
