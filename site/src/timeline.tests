import test_tabs { BrowserTab, css }
import ./helpers { day, landmarks, ordinary }
import ./page_helpers { names, open_with, two_months }

with test_tabs

fn number(tab: BrowserTab, selector: Str, attribute: Str) -> F64 {
  tab.attribute(css(selector), attribute)?.to_float() else panic("it has no such number")
}

// Reads a position as a day of 2020, going by the lines that are drawn for January and February.
fn day_at(tab: BrowserTab, x: F64) -> Int {
  (january, february) = (number(tab, ".rule.year", "x1"), number(tab, ".year + .rule", "x1"))
  ((x - january) / (february - january) * 31.0).to_int_clamped()
}

test "a stroke begins, swells and ends over its own dates, where its slips are pinned" {
  tab = open_with(two_months())
  expect tab.texts(css(".tick")) == ["2020", "Feb"]
  (start, thickest, end) = landmarks(tab.attribute(css("[data-id^=marta] .stroke"), "d") else "")
  expect [start, thickest, end].map(x => day_at(tab, x)) == [10, 14, 19]

  tab.click("Marta, 11 January 2020 to 20 January 2020")
  pins = [1, 2, 3].map(nth => day_at(tab, number(tab, ".pin:nth-of-type({nth})", "cx")))
  expect pins == [10, 14, 19]
}

test "a fan quotes the diary exactly, and gives figures that agree with a count by hand" {
  tab = open_with(two_months())
  tab.click(css("[data-id^=marta]"))

  // `texts` collapses the double space after "Met". test/exact_quotations.py reads it as drawn.
  expect tab.texts(css(".slip blockquote"))
    == ["Met Marta at Dr. Rao’s <b>.", "Marta, Marta, and still more Marta!", "Marta’s gone."]
  expect tab.texts(css(".slip figcaption"))
    == ["11 January 2020", "15 January 2020", "20 January 2020"]
  expect tab.texts(css("mark")) == ["Marta", "Marta", "Marta", "Marta", "Marta’s"]

  // She has 12 of the 100 words in those ten entries, and a tenth of one of the other fifty.
  expect tab.texts(css(".figures p")) == [
    "10 days, in 9 of 10 entries. It averaged 1 word in 8, against 1 word in 500 at other times.",
  ]
}

test "a fan's averages go by time, and its count by entries" {
  // She writes every tenth day, but daily at each end and from 100 to 110. Each entry has ten
  // words.
  numbers = List
    .filled_by(301, at => at)
    .filter(at => at % 10 == 0 or 100 < at < 110 or at < 30 or at > 290)
  entries = numbers.map(at => match at {
    100 | 110 => "{day(at)} Flu, flu, flu, flu, flu, and so to my bed."
    101..=109 | 250 => "{day(at)} The flu again, so I only walked the poor dog."
    else => "{day(at)} {ordinary}"
  })

  tab = open_with(entries.join("\n"))
  tab.click(css("[data-id^=flu]"))

  // Days 100 and 110 stand for 5½ days each, so it has half of 11 days and a tenth of 9, which is
  // 6.4 in 20. Of the other 281 days, it has a tenth of ten. By entries, it would be 6 and 650.
  expect tab.texts(css(".figures p")) == [
    "11 days, in 11 of 11 entries. It averaged 1 word in 3, against 1 word in 281 at other times.",
  ]
}

test "a sentence that's both beginning and peak is shown once" {
  entries = List.filled_by(20, at => match at {
    1 => "{day(at)} Flu, flu!"
    2 | 3 => "{day(at)} The flu lingers."
    else => "{day(at)} {ordinary}"
  })

  tab = open_with(entries.join("\n"))
  tab.click(css("[data-id^=flu]"))
  expect tab.texts(css(".slip h3")) == ["Beginning and peak", "End"]
  expect tab.texts(css(".slip blockquote")) == ["Flu, flu!", "The flu lingers."]
}

test "a sentence that's both peak and end is shown once, after the beginning" {
  entries = List.filled_by(20, at => match at {
    1 | 2 => "{day(at)} The flu lingers."
    3 => "{day(at)} Flu, flu!"
    else => "{day(at)} {ordinary}"
  })

  tab = open_with(entries.join("\n"))
  tab.click(css("[data-id^=flu]"))
  expect tab.texts(css(".slip > *")) == [
    "Beginning", "The flu lingers.", "2 January 2020",
    "Peak and end", "Flu, flu!", "4 January 2020",
  ]
}

test "a flare is a pool of ink over its own dates" {
  entries = List.filled_by(200, at => match at {
    60..=66 => "{day(at)} {ordinary} {"Bees! ".repeat(9)}"
    40..=99 => "{day(at)} {ordinary} The bees."
    else => "{day(at)} {ordinary}"
  })

  tab = open_with(entries.join("\n"))
  expect day_at(tab, number(tab, ".flare", "cx")) == 63
  tab.click(css(".mark"))
  expect tab.is_visible("It flared from 1 March 2020 to 7 March 2020.")
}

test "a word that comes back has two strokes, and each fans out its own sentences" {
  entries = List.filled_by(200, at => match at {
    10..=19 | 100..=109 => "{day(at)} {ordinary} Flu, day {at}."
    else => "{day(at)} {ordinary}"
  })

  tab = open_with(entries.join("\n"))
  tab.press_in("Flu, 11 January 2020 to 20 January 2020", "enter")
  expect tab.texts(css(".slip blockquote")) == ["Flu, day 10.", "Flu, day 19."]
  tab.press_in("Flu, 10 April 2020 to 19 April 2020", "enter")
  expect tab.texts(css(".slip blockquote")) == ["Flu, day 100.", "Flu, day 109."]
  expect tab.texts(css(".slip figcaption")) == ["10 April 2020", "19 April 2020"]
}

test "each of a word's flares is drawn and dated" {
  entries = List.filled_by(400, at => match at {
    60..=66 | 130..=136 => "{day(at)} {ordinary} {"Bees! ".repeat(15)}"
    40..=159 => "{day(at)} {ordinary} The bees."
    else => "{day(at)} {ordinary}"
  })

  tab = open_with(entries.join("\n"))
  expect tab.count(css(".flare")) == 2
  tab.click(css(".mark"))
  expect tab.is_visible(
    "It flared from 1 March 2020 to 7 March 2020, and from 10 May 2020 to 16 May 2020."
  )
}

test "writing more, or one entry full of one word, draws nothing, and the page says why" {
  entries = List.filled_by(40, at => match at {
    5 => "{day(at)} {ordinary} {"Volcano! ".repeat(99)}"
    20..=29 => "{day(at)} {"{ordinary} ".repeat(30)}"
    else => "{day(at)} {ordinary}"
  })

  tab = open_with(entries.join("\n"))
  expect names(tab) == [] and tab.is_visible("No word has crowded these pages yet.")
}
