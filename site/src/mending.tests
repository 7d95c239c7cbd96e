// A made-up diarist mends what the form has handed back. She knows which pieces she has given a
// date, so she can say what the form should add and list after each thing that she does.
import time { Date }
import ./diary { Passage }
import ./draft { Draft }
import ./pasting { Leftover, Paste, Trouble }

table Fault    | heading: Str               | trouble: Trouble {
  weekday      | "Tuesday"                  | :no_year
  titled       | "## Tuesday"               | :no_year
  with_its_day | "Tuesday 5th"              | :no_year
  no_year      | "March 5"                  | :no_year
  slip         | "5 Marhc 2019"             | :mistyped
  no_such_day  | "30 February 2019, cold"   | :no_such_day
  labeled      | "Lisbon, 30 February 2019" | :no_such_day
  range        | "5–6 March 2019"           | :range
}

// In each of these, % stands for a number that's the piece's own.
table Writing | text: Str {
  nothing     | ""
  plain       | "\nSnow %."
  spaced      | "\n\nSnow %.\n\nMore snow."
  unfinished  | "\nWalked all the way to the harbour and back again with % dogs and"
}

// Every date that she gives is this one, which all the headings above could be taken to repeat.
const tuesday = Date { year: 2019, month: 3, day: 5 }
const mended = "Tuesday 5 March 2019"

// `gap` is what comes before it, unless it's the first.
type Piece { fault: Fault?, writing: Text, gap: Text = "\n\n" }

fn Piece.text(self) -> Text { "{@fault?.heading else mended}{@writing}" }

fn text_of(pieces: [Piece]) -> Text { pieces.map(it => it.gap + it.text()).join("").trim_start() }

fn due(pieces: [Piece]) -> Paste {
  Paste {
    passages: pieces
      .filter(it => it.fault is none and not it.writing.is_empty())
      .map(it => Passage { date: tuesday, text: it.writing.trim() }),
    leftovers: pieces.filter_map(it => Leftover {
      text: it.text(),
      trouble: try it.fault?.trouble,
    }),
  }
}

type Change = mend | delete | write_more | close_up | mistype | paste_day_above | open_file | add

test "a piece that's handed back stays listed and undated, whatever she does but mend it" (
  written: List<(Fault, Writing)>,
  changes: List<(Change, u8)>,
) {
  var draft = Draft(), pieces = List<Piece>()
  for at, (fault, writing) in written {
    pieces.push(Piece { fault, writing: writing.text.replace("%", "{at}") })
  }

  draft.rewrite(pieces.map(it => "Monday 4 March 2019\nRain.\n\n{it.text()}").join("\n\n"))
  draft.hand_back(draft.read(:day_first).leftovers)
  expect draft.read(:day_first) == due(pieces)
  for number, (change, place) in changes {
    if pieces.is_empty() { return }
    at = Int(place) % pieces.size
    match change {
      :mend => pieces[at].fault = none
      :delete => _ = pieces.remove(at)
      :write_more => pieces[at].writing = "\nSleet {number}.{pieces[at].writing}"
      :close_up => pieces[at].gap = "\n"
      :mistype => draft.rewrite(text_of(with_stray_key(pieces, at)))
      :paste_day_above => pieces.insert(at, Piece { fault: none, writing: "\nFog {number}." })
      :open_file => {
        pieces.push(Piece { fault: none, writing: "\nTuesday\nHail {number}." })
        expect draft.add_file("diary.txt", pieces[pieces.size - 1].text())
      }
      :add => {
        draft.hand_back(draft.read(:day_first).leftovers)
        pieces = pieces.filter(it => it.fault is not none).map(it => Piece { ..it, gap: "\n\n" })
        expect draft.text == text_of(pieces)
      }
    }

    draft.rewrite(text_of(pieces))
    expect draft.read(:day_first) == due(pieces)
  }
}

// The key is at the end of a piece's heading, and she takes it out again straight away.
fn with_stray_key(pieces: [Piece], at: Int) -> List<Piece> {
  var mistyped: List<Piece> = pieces
  mistyped[at].writing = "x{pieces[at].writing}"
  mistyped
}
