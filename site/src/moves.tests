import ./diary { Diary }
import ./helpers { day }

type Day = Int where 0 <= it <= 3

fn applied(take saved: Map<Text, Passage>, edits: Map<Text, Edit>) -> Map<Text, Passage> {
  for key, change in edits {
    if change.after is some(after) { saved[key] = after } else { _ = saved.swap_remove(key) }
  }

  saved
}

fn pasted(passages: [Passage]) -> Map<Text, Passage> { applied(Map(), to_add(Map(), passages)) }

// Each text is for one day, from the first. An empty one stands for no entry.
fn saved_of(texts: [Text]) -> Map<Text, Passage> {
  passages = List.filled_by(texts.size, at => Passage { date: day(at), text: texts[at] })
  pasted(passages.filter(passage => not passage.text.is_empty()))
}

fn moved(texts: List<Text>, from: Int, to: Int) -> List<Text> {
  saved = saved_of(texts)
  after = applied(saved, to_move(saved, day(from), day(to)))
  List.filled_by(texts.size, at => after.get("{day(at)}")?.text else "")
}

test moved {
  ["Rain,  then\n\nsun.", "", "Snow."], 0, 1 => ["", "Rain,  then\n\nsun.", "Snow."]
  ["", "Rain."], 1, 0                        => ["Rain.", ""]
  ["Rain.", "Snow."], 0, 1                   => ["", "Snow.\n\nRain."]
  ["Rain.", "Rain. Then sun."], 0, 1         => ["", "Rain. Then sun."]
  ["Rain. Then sun.", "Rain."], 0, 1         => ["", "Rain. Then sun."]
  ["Rain.", "Snow."], 0, 0                   => ["Rain.", "Snow."]
  ["", "Snow."], 0, 1                        => ["", "Snow."]
}

table Note   | text: Str {
  rain       | "Rain."
  grown      | "Rain. Then sun."
  paragraphs | "Rain.\n\nZoë  rang."
  snow       | "Snow."
}

test "a corrected diary is the one that the right heading would have given" (
  others: List<(Day, Note)>,
  note: Note,
  right: Day,
) {
  passages = others.map(((number, other)) => Passage { date: day(number), text: other.text })
  wrong = day(each(-6000, 6000))
  saved = pasted(passages + [Passage { date: wrong, text: note.text }])
  corrected = applied(saved, to_move(saved, wrong, day(right)))
  rightly = pasted(passages + [Passage { date: day(right), text: note.text }])
  expect corrected == rightly and Diary(corrected.values()) == Diary(rightly.values())
}
