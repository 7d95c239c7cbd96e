// What correcting an entry's date does to the saved entries.
import time { Date }
import ./diary { Passage }
import ./edits { Edit, adding_one, holds, saved_after, to_add, undone }

// Returns the edits that move an entry, or none at all if there's no such entry or it's already
// there. The new date may have an entry of its own.
pub fn to_move(saved: Map<Text, Passage>, from: Date, to: Date) -> Map<Text, Edit> {
  claim result.is_empty() == (from == to or not saved.has("{from}"))
  claim every key, change in result { change.before == saved.get(key) }

  // The entry leaves its old date, and every other is as if it had been pasted under the new one.
  claim if from != to and saved.get("{from}") is some(entry) {
    pasted = to_add(saved, [Passage { date: to, text: entry.text }])
    every key: Text {
      saved_after(saved, result, key)
        == if key == "{from}" { none } else { saved_after(saved, pasted, key) }
    }
  }

  // No other date is touched, and the writing of neither is lost.
  claim every key, _ in result { key == "{from}" or key == "{to}" }
  claim if from != to and saved.get("{from}") is some(entry) {
    moved = Passage { date: to, text: entry.text }
    after = saved_after(saved, result, "{to}")
    holds(after, moved) and match saved.get("{to}") {
      some(kept) => after is some(both) and both.text.contains(kept.text)
      none => after == moved
    }
  }

  if from == to { return Map() }
  entry = saved.get("{from}") else return Map()
  corrected = Passage { date: to, text: entry.text }
  proof adding_one(saved, corrected)
  var edits = to_add(saved, [corrected])
  edits["{from}"] = Edit { before: entry, after: none }
  edits
}

// Undo leaves a day alone if it has changed since, so putting back only the old date would have the
// same writing under two.
pub fn can_undo(move: Map<Text, Edit>, saved: Map<Text, Passage>) -> Bool {
  move.all((key, change) => change.after is none or saved.get(key) == change.after)
}

// `now` is what's saved by the time that Undo is chosen.
pub proof fn undoing(saved: Map<Text, Passage>, from: Date, to: Date, now: Map<Text, Passage>) {
  require from != to and saved.has("{from}")

  spec move = to_move(saved, from, to)
  spec left = saved_after(saved, move, "{to}")
  claim can_undo(move, now) == (left == saved.get("{to}") or left == now.get("{to}"))

  // Each date is then as it was before the move, unless the old one has been written for since.
  claim if can_undo(move, now) {
    every key, change in move {
      undone(change, now.get(key)) == saved.get(key) or key == "{from}" and now.has(key)
    }
  }
}
