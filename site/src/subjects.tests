fn with_dad() -> Subjects {
  var subjects = Subjects()
  put(edit subjects, "1", ["Dad", "Father", "Papa"]) catch _ { panic("it's the first") }
  subjects
}

// Returns the names that a second subject is given, or else why it's refused.
fn second(names: [Text]) -> Text {
  var subjects = with_dad()
  put(edit subjects, "2", names) catch refusal {
    return if subjects == with_dad() { refusal.reason() } else { "It changed something." }
  }

  subjects["2"].names.join(" | ")
}

test second {
  ["bees", "bee", "hive", "Bees"]    => "bees | bee | hive"
  ["Mr. Hale", "mr hale’s", "Hale"]  => "Mr. Hale | Hale"
  ["August", "Father Brown", "Dads"] => "August | Father Brown | Dads"
  ["old man of the sea"]             => "old man of the sea"
  []                                 => "A subject needs at least one name."
  ["Pa", "FATHER’S"]                 => "The subject “Dad” already has the name “FATHER’S”."
  ["?!"]                             => "“?!” has no word in it."
  ["the old man of the sea"]         => "“the old man of the sea” has more than five words."
}

test "a subject can keep its own names, and those that it gives up are free" {
  var subjects = with_dad()
  put(edit subjects, "1", ["Papa", "Dad"])
  put(edit subjects, "2", ["Father"])
  expect subjects.map((_, subject) => Text(subject.label())) == ["Papa", "Father"]
}

test "a subject's key is never a word's" (text: Text) {
  expect words.keys("{text} {key_for(text)}").all(word => not is_key(word))
  expect is_key(key_for(text))
}

test "Undo neither loses a later change nor gives a name to two subjects" {
  var subjects = Subjects()
  removal = Change { key: "1", before: with_dad()["1"], after: none }
  put(edit subjects, "2", ["papa"])
  expect undo(edit subjects, removal) fails Refusal.taken("Papa", "papa")

  making = Change { key: "2", before: none, after: subjects["2"] }
  put(edit subjects, "2", ["Pa"])
  expect undo(edit subjects, making) fails Refusal.changed_since
  undo(edit subjects, removal)
  expect subjects.map((_, subject) => subject.names.join(" ")) == ["Pa", "Dad Father Papa"]
}
