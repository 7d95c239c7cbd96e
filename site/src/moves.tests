import ./diary { Diary }
import ./helpers { applied, day, with_pasted }

type Day = Int where 0 <= it <= 3

// Each text is for one day, from the first. An empty one stands for no entry.
fn saved_of(texts: [Text]) -> Map<Text, Passage> {
  passages = List.filled_by(texts.size, at => Passage { date: day(at), text: texts[at] })
  with_pasted(Map(), passages.filter(passage => not passage.text.is_empty()))
}

fn moved(texts: List<Text>, from: Int, to: Int) -> List<Text> {
  saved = saved_of(texts)
  after = applied(saved, to_move(saved, day(from), day(to)))
  List.filled_by(texts.size, at => after.get("{day(at)}")?.text else "")
}

test moved {
  ["Rain,  then\n\nsun.", "", "Snow."], 0, 1 => ["", "Rain,  then\n\nsun.", "Snow."]
  ["", "Rain."], 1, 0                        => ["Rain.", ""]
  ["Rain.", "Snow."], 0, 1                   => ["", "Snow.\n\nRain."]
  ["Rain.", "Rain. Then sun."], 0, 1         => ["", "Rain. Then sun."]
  ["Rain. Then sun.", "Rain."], 0, 1         => ["", "Rain. Then sun."]
  ["Rain.", "Snow."], 0, 0                   => ["Rain.", "Snow."]
  ["", "Snow."], 0, 1                        => ["", "Snow."]
}

table Note   | text: Str {
  rain       | "Rain."
  grown      | "Rain. Then sun."
  paragraphs | "Rain.\n\nZoë  rang."
  snow       | "Snow."
}

test "a corrected diary is the one that the right heading would have given" (
  others: List<(Day, Note)>,
  note: Note,
  right: Day,
) {
  passages = others.map(((number, other)) => Passage { date: day(number), text: other.text })
  wrong = day(each(-6000, 6000))
  saved = with_pasted(Map(), passages + [Passage { date: wrong, text: note.text }])
  corrected = applied(saved, to_move(saved, wrong, day(right)))
  rightly = with_pasted(Map(), passages + [Passage { date: day(right), text: note.text }])
  expect corrected == rightly and Diary(corrected.values()) == Diary(rightly.values())
}

test "a move to a day that already had the writing can be undone even once that day has gone" {
  saved = saved_of(["Rain.", "Rain."])
  move = to_move(saved, day(0), day(1))
  expect can_undo(move, applied(saved, move)) and can_undo(move, Map())
}

type Moves = List<(Day, Day)> where it.size <= 6

test "undoing moves in any order neither loses nor repeats any writing" (
  steps: Moves,
  order: List<u8>,
) {
  texts: List<Text> = ["Rain.", "Snow.", "Hail."]
  var saved = saved_of(texts), offers = List<Map<Text, Edit>>()
  for (from, to) in steps {
    offers.push(to_move(saved, day(from), day(to)))
    saved = applied(saved, offers[offers.size - 1])
  }

  for choice in order {
    if offers.is_empty() { break }
    move = offers.remove(Int(choice) % offers.size)
    if not can_undo(move, saved) { continue }
    back = Map.of(
      move.keys(),
      key => (key, Edit { before: none, after: undone(move[key], saved.get(key)) }),
    )
    saved = applied(saved, back)
  }

  written = saved.values().map(entry => entry.text).join("\n\n")
  expect written.split_text("\n\n").map(it => Text(it)).sorted() == texts.sorted()
}
