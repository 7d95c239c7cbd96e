// What the page says about an obsession.
import ./dates
import ./diary { Diary }
import ./following
import ./obsessions { Obsession }
import ./quotations { Quotation }
import ./shares { Average }

// A slip of paper with a quotation on it.
pub data Slip { key title: Text, quotation: Quotation }

spec fn Slip.names_peak(self) -> Bool { @title is "Beginning and peak" | "Peak" | "Peak and end" }

// A sentence that's both the peak and one of the ends is only shown once.
pub fn slips(obsession: Obsession) -> List<Slip> {
  // The fan opens with the beginning and closes with the end, each under its own name.
  claim 2 <= result.size <= 3
  claim result[0].quotation == obsession.beginning
    and result[0].title is "Beginning" | "Beginning and peak"
  claim result[result.size - 1].quotation == obsession.end
    and result[result.size - 1].title is "End" | "Peak and end"

  // One slip is called the peak, and it is the peak. It only stands alone if it's neither end.
  claim result.count(slip => slip.names_peak()) == 1
  claim every slip in result {
    if slip.names_peak() { slip.quotation == obsession.peak }
  }

  claim (result.size == 3)
    == (obsession.peak != obsession.beginning and obsession.peak != obsession.end)
  claim if result.size == 3 { result[1].title == "Peak" }

  beginning = Slip { title: "Beginning", quotation: obsession.beginning }
  end = Slip { title: "End", quotation: obsession.end }
  if obsession.peak == obsession.beginning {
    return [Slip { ..beginning, title: "Beginning and peak" }, end]
  }

  if obsession.peak == obsession.end { return [beginning, Slip { ..end, title: "Peak and end" }] }
  [beginning, Slip { title: "Peak", quotation: obsession.peak }, end]
}

pub fn title(obsession: Obsession) -> Text {
  "{obsession.label}, {dates.long(obsession.beginning.date)} to {dates.long(obsession.end.date)}"
}

pub fn figures(obsession: Obsession) -> Text {
  (inside, outside) = (obsession.burst.inside, obsession.burst.outside)
  length = obsession.burst.stretch.length()
  entries = "{obsession.entries.size.with_commas()} of {length.with_commas()} entries"
  usual = if outside.parts == 0 {
    "and no other entry uses it"
  } else {
    "against {one_in(outside)} at other times"
  }

  "{duration(obsession.days())}, in {entries}. It averaged {one_in(inside)}, {usual}."
}

pub fn flares(obsession: Obsession) -> Text? {
  if obsession.flares.is_empty() { return none }
  times = obsession.flares.map(flare => "from {dates.long(flare.from)} to {dates.long(flare.to)}")
  "It flared {times.join(", and ")}."
}

// How often each name was used in the burst, if it's that of a subject with several.
pub fn names(obsession: Obsession, joined: Diary) -> Text? {
  subject = try joined.lexicon?.subjects.get(obsession.word)
  if subject.names.size == 1 { return none }
  uses = subject.names.map(name => {
    times = following.uses_of_name(joined, obsession.word, name, obsession.burst.stretch)
    "“{name}” {times.with_noun("time", "times")}"
  })

  "Its names: {uses.join(", ")}."
}

fn one_in(average: Average) -> Text {
  "1 word in {(1.0 / average.fraction()).round().to_int_clamped().with_commas()}"
}

pub fn duration(days: Int) -> Text {
  if days < 21 { return days.with_noun("day", "days") }
  if days < 80 { return "{(F64(days) / 7.0).to_fixed(0)} weeks" }
  if days < 700 { return "{(F64(days) / 30.44).to_fixed(0)} months" }
  "{(F64(days) / 365.25).to_fixed(1).without_trailing_zeros()} years"
}

expect [20, 25, 80, 365, 730, 900].map(days => duration(days)).join(", ")
  == "20 days, 4 weeks, 3 months, 12 months, 2 years, 2.5 years"
