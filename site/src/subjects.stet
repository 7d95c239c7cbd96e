// A subject is the diarist's list of the names of one thing. These are the rules for changing them.
import json { Json }
import ./words

pub const most_words = 5

// The names are as she typed them. A trial is a subject that was made on the made-up diary.
pub data Subject { names: List<Text>, is_trial: Bool = false } where names.size > 0
pub Subject is Json

pub fn Subject.label(self) -> Str { @names[0] }

// Each subject is kept under a key, which stands for it wherever a word's key would.
pub type Subjects = Map<Text, Subject>

// No word's key has a space in it, and none of these is a dull word.
pub fn key_for(id: Str) -> Text { "subject {id}" }

pub fn is_key(key: Str) -> Bool { key.has(' ') }

pub type Refusal =
  | no_name
  | no_word(name: Text)
  | too_long(name: Text)
  | taken(name: Text, owner: Text)
  | changed_since

fn is_same(name: Str, other: Str) -> Bool { words.keys(name) == words.keys(other) }

spec fn is_allowed(name: Str, key: Str, subjects: Subjects) -> Bool {
  1 <= words.keys(name).size <= 5 and every other, subject in subjects {
    other == key or every its in subject.names { words.keys(name) != words.keys(its) }
  }
}

// No name belongs to two subjects.
spec fn are_apart(subjects: Subjects) -> Bool {
  every key, subject in subjects {
    every name in subject.names { is_allowed(name, key, subjects) }
  }
}

// Gives these names to the subject that has this key, which may be a new one.
pub fn put(edit subjects: Subjects, key: Str, names: [Text], is_trial: Bool = false) {
  claim succeeds == (names.size > 0 and every name in names { is_allowed(name, key, old subjects) })
  claim if fails { identical(subjects, old subjects) }
  claim if succeeds {
    subjects.get(key) is some(made) and has_each_once(made.names, names)
  }

  claim every other: Text {
    other == key or subjects.get(other) == (old subjects).get(other)
  }

  claim if are_apart(old subjects) { are_apart(subjects) }

  if names.is_empty() { fail Refusal.no_name }
  for name in names { check(name, key, subjects) }

  subjects[key] = Subject { names: without_repeats(names), is_trial }
}

fn check(name: Str, key: Str, subjects: Subjects) {
  claim succeeds == is_allowed(name, key, subjects)

  size = words.keys(name).size
  if size == 0 { fail Refusal.no_word(name) }
  if size > most_words { fail Refusal.too_long(name) }
  for other, subject in subjects {
    if other != key and subject.names.any(its => is_same(name, its)) {
      fail Refusal.taken(name, subject.label())
    }
  }
}

// They're names that were typed, beginning with the first. None is left out, and none is repeated.
spec fn has_each_once(kept: [Text], typed: [Text]) -> Bool {
  kept.first() == typed.first()
    and (every name in kept { typed.has(name) })
    and (every name in typed {
      any its in kept { words.keys(name) == words.keys(its) }
    })
    and every later, name in kept {
      every at in 0..later { words.keys(name) != words.keys(kept[at]) }
    }
}

fn without_repeats(names: [Text]) -> List<Text> {
  claim has_each_once(result, names)

  var kept = List<Text>()
  for name in names {
    if not kept.any(its => is_same(name, its)) { kept.push(name) }
  }

  kept
}

// What became of one subject. None stands for its not being there.
pub data Change { key: Text, before: Subject?, after: Subject? }

// It's refused if it would lose a later change, or give a name to two subjects.
pub fn undo(edit subjects: Subjects, change: Change) {
  claim if succeeds {
    (old subjects).get(change.key) == change.after and match change.before {
      some(before) =>
        subjects.get(change.key) is some(back) and has_each_once(back.names, before.names)
      none => not subjects.has(change.key)
    }
  }

  claim if fails { identical(subjects, old subjects) }
  claim every other: Text {
    other == change.key or subjects.get(other) == (old subjects).get(other)
  }

  claim if are_apart(old subjects) { are_apart(subjects) }

  if subjects.get(change.key) != change.after { fail Refusal.changed_since }
  match change.before {
    some(before) => put(edit subjects, change.key, before.names, is_trial: before.is_trial)
    none => _ = subjects.swap_remove(change.key)
  }
}

pub fn Refusal.reason(self) -> Text {
  match self {
    :no_name => "A subject needs at least one name."
    :no_word(name) => "“{name}” has no word in it."
    :too_long(name) => "“{name}” has more than five words."
    :taken(name, owner) => "The subject “{owner}” already has the name “{name}”."
    :changed_since => "It has been changed again since."
  }
}
