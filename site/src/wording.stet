// What the page says about an obsession.
import ./dates
import ./obsessions { Obsession }
import ./quotations { Quotation }
import ./shares { Average }

// A slip of paper with a quotation on it.
pub data Slip { key title: Text, quotation: Quotation }

// A sentence that's both the peak and one of the ends is only shown once.
pub fn slips(obsession: Obsession) -> List<Slip> {
  claim every slip in result {
    slip.quotation == obsession.beginning
      or slip.quotation == obsession.peak
      or slip.quotation == obsession.end
  }

  beginning = Slip { title: "Beginning", quotation: obsession.beginning }
  end = Slip { title: "End", quotation: obsession.end }
  if obsession.peak == obsession.beginning {
    return [Slip { ..beginning, title: "Beginning and peak" }, end]
  }

  if obsession.peak == obsession.end { return [beginning, Slip { ..end, title: "Peak and end" }] }
  [beginning, Slip { title: "Peak", quotation: obsession.peak }, end]
}

pub fn title(obsession: Obsession) -> Text {
  "{obsession.label}, {dates.long(obsession.beginning.date)} to {dates.long(obsession.end.date)}"
}

pub fn figures(obsession: Obsession) -> Text {
  (inside, outside) = (obsession.burst.inside, obsession.burst.outside)
  entries = "{obsession.entries.size.with_commas()} of {inside.entries.with_commas()} entries"
  usual = if outside.parts == 0 {
    "and no other entry uses it"
  } else {
    "against {one_in(outside)} at other times"
  }

  "{duration(obsession.days())}, in {entries}. It averaged {one_in(inside)}, {usual}."
}

pub fn flares(obsession: Obsession) -> Text? {
  if obsession.flares.is_empty() { return none }
  times = obsession.flares.map(flare => "from {dates.long(flare.from)} to {dates.long(flare.to)}")
  "It flared {times.join(", and ")}."
}

fn one_in(average: Average) -> Text {
  "1 word in {(1.0 / average.fraction()).round().to_int_clamped().with_commas()}"
}

pub fn duration(days: Int) -> Text {
  if days < 21 { return days.with_noun("day", "days") }
  if days < 80 { return "{(F64(days) / 7.0).to_fixed(0)} weeks" }
  if days < 700 { return "{(F64(days) / 30.44).to_fixed(0)} months" }
  "{(F64(days) / 365.25).to_fixed(1).without_trailing_zeros()} years"
}

expect [20, 25, 80, 365, 730, 900].map(days => duration(days)).join(", ")
  == "20 days, 4 weeks, 3 months, 12 months, 2 years, 2.5 years"
