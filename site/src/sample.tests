import ./diary { Diary }
import ./obsessions

test "every story is found, at its own three dates, and nothing else is" {
  stories = stories_text.split_text("\n\n").filter_map(text => read_story(text))
  planted = stories.map(
    it => "{it.subject.trim_prefix("the ")} {it.first.date} {it.best.date} {it.last.date}"
  )
  found = obsessions.find(Diary(passages()))
    .map(it => "{it.label} {it.beginning.date} {it.peak.date} {it.end.date}")
  expect found.filter(it => not planted.has(it)) == []
  expect found.sorted() == planted.sorted()
}
