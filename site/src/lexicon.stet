// Reads a text with the subjects' names joined up. What it's then made of are terms, each of which
// is either one use of a subject or one word that counts as itself.
import ./sentences
import ./subjects { Subjects }
import ./words { Span }

// `subject` is the key of the subject that has it, and `words` are the keys of its words.
pub data Name { subject: Text, typed: Text, words: List<Text> }

// `place` is where it is in its sentence, and `first` is how many words come before it there.
pub data Term { key: Text, name: Name?, sentence: Span, place: Span, first: Size }

// The keys of the words that it takes.
pub spec fn Term.words(self) -> [Text] {
  if @name is some(name) { name.words } else { [@key] }
}

pub type Lexicon {
  pub readonly subjects: Subjects,
  // Each name is listed under its first word.
  starting: Map<Text, List<Name>>,
  // The keys of the subjects, and of every word in their names.
  covered: Set<Text>,
}
  claim every first, names in @starting {
    every name in names { is_in(name, @subjects) and name.words.first() == first }
  }
  claim every key, subject in @subjects {
    every typed in subject.names { is_listed(name_of(key, typed), @starting) }
  }
  claim every word: Text { @covered.has(word) == is_covered(word, @subjects) }

fn name_of(subject: Str, typed: Str) -> Name { Name { subject, typed, words: words.keys(typed) } }

spec fn is_in(name: Name, subjects: Subjects) -> Bool {
  subjects.get(name.subject) is some(subject)
    and subject.names.has(name.typed)
    and name.words == words.keys(name.typed)
}

spec fn is_listed(name: Name, starting: Map<Text, List<Name>>) -> Bool {
  first = name.words.first() else return true
  starting.get(first) is some(names) and names.has(name)
}

// It's a subject's key, or a word in one of their names.
pub spec fn is_covered(word: Str, subjects: Subjects) -> Bool {
  subjects.has(word) or any _, subject in subjects {
    any typed in subject.names { words.keys(typed).has(word) }
  }
}

pub fn Lexicon.new(subjects: Subjects) -> Lexicon {
  claim identical(result.subjects, subjects)

  names = names_of(subjects)
  var starting = Map<Text, List<Name>>(), covered = Set.of(subjects.keys())
  for at, name in names {
    invariant every first, listed in starting {
      every it in listed { is_in(it, subjects) and it.words.first() == first }
    }

    invariant every it in names[..at] { is_listed(it, starting) }
    invariant every word: Text {
      covered.has(word) == (subjects.has(word) or any it in names[..at] { it.words.has(word) })
    }

    covered.extend(name.words)
    if name.words.first() is some(first) { starting.get_or_insert(first, []).push(name) }
  }

  Lexicon { subjects, starting, covered }
}

fn names_of(subjects: Subjects) -> List<Name> {
  claim every name in result { is_in(name, subjects) }
  claim every key, subject in subjects {
    every typed in subject.names { result.has(name_of(key, typed)) }
  }

  var names = List<Name>()
  for key, subject in subjects {
    names.append(subject.names.map(typed => name_of(key, typed)))
  }

  names
}

// Whether the subjects have any bearing on what has this key.
pub fn Lexicon.covers(self, word: Str) -> Bool {
  claim result == is_covered(word, @subjects)

  @covered.has(word)
}

// It's the longest of any subject's names that these words begin with, or none if there's none.
spec fn is_longest(found: Name?, keys: [Text], subjects: Subjects) -> Bool {
  (if found is some(name) {
    is_in(name, subjects) and name.words.size > 0 and keys.starts_with(name.words)
  })
    and every _, subject in subjects {
      every typed in subject.names {
        if keys.starts_with(words.keys(typed)) {
          words.keys(typed).size <= (found?.words.size else 0)
        }
      }
    }
}

fn Lexicon.longest(self, keys: [Text]) -> Name? {
  proved require keys.size > 0
  claim is_longest(result, keys, @subjects)

  var longest: Name? = none
  names = try @starting.get(keys[0])
  for at, name in names {
    invariant if longest is some(it) { names.has(it) and keys.starts_with(it.words) }
    invariant every it in names[..at] {
      if keys.starts_with(it.words) { it.words.size <= (longest?.words.size else 0) }
    }

    if keys.starts_with(name.words) and name.words.size > (longest?.words.size else 0) {
      longest = name
    }
  }

  longest
}

// It's the longest name that begins at its first word, or else just that word, and its place runs
// from the start of its first word to the end of its last.
spec fn Term.is_read_from(self, keys: [Text], places: [Span], subjects: Subjects) -> Bool {
  @first < @first + @words().size <= keys.size
    and keys.size == places.size
    and is_longest(@name, keys[@first..], subjects)
    and @key == (@name?.subject else keys[@first])
    and @place.start == places[@first].start
    and @place.end == places[@first + @words().size - 1].end
}

// Returns the terms of one of the text's sentences, in order.
pub fn Lexicon.terms_in(self, text: Str, sentence: Span) -> List<Term> {
  spec said = text[sentence.start..sentence.end]
  claim every at, term in result {
    term.sentence == sentence
      and term.is_read_from(words.keys(said), words.spans(said), @subjects)
      and term.first == if at == 0 { 0 } else { result[at - 1].first + result[at - 1].words().size }
  }

  // Each word counts once, toward one subject or as itself.
  claim result.flat_map(term => term.words()) == words.keys(said)
  claim every word: Text {
    is_covered(word, @subjects)
      or result.count(term => term.key == word) == words.keys(said).count_of(word)
  }

  written = text[sentence.start..sentence.end]
  places = words.spans(written)
  keys = words.keys_at(written, places)
  var terms = List<Term>(), first = 0
  while first < keys.size {
    invariant every term in terms {
      term.sentence == sentence and term.is_read_from(keys, places, @subjects)
    }

    invariant first == if terms.last() is some(last) { last.first + last.words().size } else { 0 }
    invariant 0 <= first <= keys.size and terms.flat_map(term => term.words()) == keys[..first]
    invariant every word: Text {
      is_covered(word, @subjects)
        or terms.count(term => term.key == word) == keys[..first].count_of(word)
    }

    name = @longest(keys[first..])
    next = first + (name?.words.size else 1)
    place = Span { start: places[first].start, end: places[next - 1].end }
    terms.push(Term { key: name?.subject else keys[first], name, sentence, place, first })
    first = next
  }

  terms
}

// Returns the terms of all the text's sentences.
pub fn Lexicon.terms(self, text: Str) -> List<Term> {
  claim result == sentences.spans(text).flat_map(sentence => @terms_in(text, sentence))
  claim every term in result {
    sentences.spans(text).has(term.sentence) and @terms_in(text, term.sentence).has(term)
  }

  claim every sentence in sentences.spans(text) {
    every term in @terms_in(text, sentence) { result.has(term) }
  }

  claim every later, term in result {
    every at in 0..later {
      result[at].sentence == term.sentence or result[at].sentence.start < term.sentence.start
    }
  }

  var terms = List<Term>()
  all = sentences.spans(text)
  for at, sentence in all {
    invariant every term in terms {
      all[..at].has(term.sentence) and @terms_in(text, term.sentence).has(term)
    }

    terms.append(@terms_in(text, sentence))
  }

  terms
}

// Returns the places in the whole text of the terms that have this key.
pub fn Lexicon.places(self, text: Str, key: Str) -> List<Span> {
  spec uses = @terms(text).filter(term => term.key == key)
  claim result.size == uses.size and every at, use in uses {
    result[at].start == use.sentence.start + use.place.start
      and result[at].end == use.sentence.start + use.place.end
  }

  @terms(text).filter(term => term.key == key).map(term => {
    Span {
      start: term.sentence.start + term.place.start,
      end: term.sentence.start + term.place.end,
    }
  })
}
