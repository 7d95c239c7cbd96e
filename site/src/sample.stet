// Makes up seven years of a diary, for the page to show until someone pastes their own. Each
// story's first, best and last lines are written by hand, and the days between are dealt from
// stock.
import random
import time { Date }
import ./diary { Passage }

const stories_text: Str = embed "sample/stories.txt"
const everyday_text: Str = embed "sample/everyday.txt"

const first_day = Date { year: 2012, month: 1, day: 1 }
const last_day = Date { year: 2018, month: 12, day: 31 }

// In a remark, % stands for its subject. `others` are the subjects on days that have no story,
// which keeps the remarks' own words from bursting.
table Mood | remarks: Str | others: Str {
  person   | "Thought of % on the way home.|An hour with %, doing very little.|Saved the last biscuit for %.|I never know what % makes of me.|Sat with % until the light went." | "Priya|my sister|the neighbour"
  worry    | "Tried not to think about %.|Lay awake over %.|Still fretting about %.|Everyone has advice about %.|Made a list, and % was most of it." | "money|the roof|the office"
  delight  | "Bored everyone at lunch with %.|Cheered myself up with %.|Kept smiling about %.|Could talk about % all night.|The best of today was %." | "the garden|the film|the seaside"
}

type Line { date: Date, text: Str }

// `host` is the subject of the longer story that this one is part of.
type Story { subject: Str, mood: Mood, host: Str?, first: Line, best: Line, last: Line }

pub fn passages() -> List<Passage> {
  stories = stories_text.split_text("\n\n").map(text => read_story(text) else panic("a bad story"))
  var writer = Writer { rng: random.new(2012), urges: List.filled(stories.size, 0.0) }
  var written = List<Passage>()
  for date in first_day.through(last_day) {
    has_line = stories.any(story => story.line_on(date) is not none)
    if has_line or writer.rng.chance(0.66) {
      written.push(Passage { date, text: writer.entry(date, stories) })
    }
  }

  written
}

fn read_story(text: Str) -> Story? {
  [heading, first, best, last] = text.lines() else return none
  fields = heading.split_text(" | ")
  Story {
    subject: fields[0],
    mood: try Mood.from_name(try fields.get(1)),
    host: fields.get(2),
    first: try read_line(first),
    best: try read_line(best),
    last: try read_line(last),
  }
}

fn read_line(line: Str) -> Line? {
  (date, text) = line.cut(' ')
  Line { date: try Date.parse(date), text: try text }
}

fn Story.line_on(self, date: Date) -> Str? {
  [@first, @best, @last].first_where(line => line.date == date)?.text
}

// Rises from 0 at the story's first line to 1 at its best, and falls to 0 again at its last.
fn Story.nearness(self, date: Date) -> F64 {
  if date <= @first.date or date >= @last.date { return 0.0 }
  edge = if date < @best.date { @first.date } else { @last.date }
  F64(time.days_between(edge, date)) / F64(time.days_between(edge, @best.date))
}

// How many times an entry on this date mentions the story, on average.
fn Story.heat(self, date: Date, stories: [Story]) -> F64 {
  nearness = @nearness(date)
  if nearness == 0.0 { return 0.0 }
  if time.days_between(@first.date, @last.date) < 150 { return 0.5 + 1.5 * nearness }
  is_stirred = stories.any(part => part.host == @subject and part.nearness(date) > 0.0)
  if is_stirred { 1.0 + 2.5 * nearness.powi(8) } else { 0.2 + 0.35 * nearness }
}

// A story's urge builds up from day to day, and each mention spends some of it.
type Writer {
  rng: random.Rng,
  urges: List<F64>,
  deck: List<Text> = [],
  remarks_made: [Int; 3] = [0; 3],
}

fn Writer.entry(edit self, date: Date, stories: [Story]) -> Text {
  if stories.first_where(story => story.best.date == date) is some(story) {
    return "{@everyday()} {story.best.text}"
  }

  // For one spring she wrote far more, about nothing in particular.
  is_wordy = date.year == 2014 and date.month is 3..=4
  var lines = List.filled_by(if is_wordy { 12 } else { 2 + @rng.below(2) }, _ => @everyday())
  var subjects = @subjects(date, stories)
  for mood in Mood.all {
    if subjects.any(((used, _)) => used == mood) or @rng.chance(0.4) { continue }
    subjects.push((mood, mood.others.split_text("|")[@remarks_made[Int(mood)] % 3]))
  }

  for (mood, subject) in subjects { lines.push(@remark(mood, subject)) }
  for story in stories {
    if story.line_on(date) is some(line) { lines.push(line) }
  }

  @rng.shuffle(edit lines)
  lines.join(" ")
}

fn Writer.subjects(edit self, date: Date, stories: [Story]) -> List<(Mood, Text)> {
  var subjects = List<(Mood, Text)>()
  for at, story in stories {
    @urges[at] += story.heat(date, stories)
    while @urges[at] >= 1.0 {
      @urges[at] -= 1.0
      subjects.push((story.mood, story.subject))
    }
  }

  subjects
}

fn Writer.remark(edit self, mood: Mood, subject: Str) -> Text {
  remarks = mood.remarks.split_text("|")
  @remarks_made[Int(mood)] += 1
  remarks[@remarks_made[Int(mood)] % remarks.size].replace("%", subject)
}

// Dealing from a deck spreads the everyday sentences evenly.
fn Writer.everyday(edit self) -> Text {
  if @deck.is_empty() {
    @deck = everyday_text.lines().map(line => Text(line))
    @rng.shuffle(edit @deck)
  }

  @deck.pop() else panic("the deck was just filled")
}
