// Proves of all that `find` returns that a word used in only one entry can't define an era.
part of obsessions

// However often a word is used on one date, it's no obsession unless it's used on another.
pub proof fn word_of_one_entry_is_not_found(diary: Diary, word: Text, only: Date) {
  require every entry in diary.entries { entry.date == only or entry.share_of(word).uses == 0 }
  claim every found in find(diary) { found.word != word }

  prove every found in find(diary) {
    (first, last) = (found.burst.stretch.first, found.burst.stretch.last)
    first < last < diary.entries.size
      and diary.entries[first].share_of(found.word).uses > 0
      and diary.entries[last].share_of(found.word).uses > 0
  }
}
