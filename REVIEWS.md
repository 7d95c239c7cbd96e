# Reviews

Bugs 1 and 2 of the first review, and 1 to 3 of the second, have since been fixed. The owner has settled the
rest as the page behaves, and README.md gives them as limits.

## 8 January 2027, at b5d83b6

I read the code and drove the built page in Chromium. I tried some thirty kinds of heading, mending what's
handed back, pasting a day twice, three file encodings, the years 0 to 9999, up to 10,950 daily notes, names
with odd punctuation, and Undo in several orders among pastes, deletions and moves. In eight drawn diaries of
500 entries, steady and uneven, each with a subject and a corrected date, I worked out all 41 strokes' shares,
counts and quotations apart from the program. All agreed, and all 40 planted bursts were found. I didn't try
several tabs, a full device or a phone.

### Bugs, worst first

**1. Mending one heading can put another day's writing under it, with no warning.** Paste this:

    Monday 4 March 2019
    Rain.

    Tuesday
    Snow.

    Monday 11 March 2019
    Fog.

    Tuesday
    Marta came.

The form says that both Tuesdays need a date. Choose "Add to my diary", change the first `Tuesday` that's left
to `Tuesday 5 March 2019`, and add again.

- Right: the second Tuesday is 12 March, and still has no date, so it stays in the form. README.md says that a
  heading that can't be dated stays there with its writing, and SPEC.md that a quotation has the right date.
- Seen: after the first Add, the form lists one problem where there were two. After the mend it lists none, and
  closes. The entry for 5 March is "Snow.", "Tuesday" and "Marta came."
- A slip does it too. Paste `5 Febuary 2019`, `Rain.`, `Monday 11 February 2019`, `Snow.`, `Tuesday` and
  `Marta came.` on lines of their own, with a blank line between days. Add, mend the month, and add again.
  "Marta came." is under 5 February.

**2. A sentence is cut after a title or initials, so quotations are broken and subjects miss uses.** Paste 400
days from 1 January 2020 of "Woke early and walked the dog." To those for 1 to 20 March, add
`“Mr. Hale is here,” she said.` with its curly quotation marks, or else `Read C.S. Lewis all day.`

- Right: the slips have those whole sentences, and the subject Mr. Hale or C.S. Lewis has a use in each. README.md
  says that the page knows that `Mr.`, `Dr.`, `St.` and initials don't end a sentence.
- Seen: the slips say `Hale is here,” she said.` and `Lewis all day.` In a diary of a few entries, the subjects
  Mr. Hale and C.S. Lewis didn't count or list those sentences, though they did with straight quotation marks
  and with `C. S. Lewis`. Nor were `'Mr. Hale'`, `*Mr. Hale*`, `[[Dr. Rao]]`, `(J. Smith too)` or `É. Zola` counted.

**3. Opening many years of daily notes freezes the page for minutes.** Open files named from `1990-01-01.md`
on, each of 300 words, all at once.

- Right: about as long as the same entries take in one file.
- Seen: the time until the form gives its count grows with the square of the number of notes. For thirty
  years, the page doesn't respond for 173 s at a stretch, and shows no sign of progress.

| Notes | As one file | As daily notes |
|-|-|-|
| 3,650 | 3 s | 26 s |
| 7,300 | 7 s | 88 s |
| 10,950 | 9 s | 191 s |

**4. A stop with a no-break space after it doesn't end a sentence.** Text that's copied from mail or a web page
often has U+00A0 and a space where two spaces were typed. With `~` for U+00A0, paste an entry that says
`We drove to the lake with Tom.~ Hale and hearty, all of us.~ Rain later.~ Bed early.` Make the subject Tom Hale.

- Right: it has no use, since README.md says that a name can't reach over the end of a sentence.
- Seen: it has one, and the whole paragraph is listed as its sentence. Likewise, with `Cold.~ Marta rang.~ Bed early.`
  added to bug 2's twenty days, Marta's slips have all three sentences.

**5. After a move, an earlier paste's Undo does nothing, or puts writing under two dates.** All this has to be
done while that Undo is still offered. The diary has "Rain." for 4 March 2019 and "Snow." for 5 March. Paste
`2019-03-04 Marta came.` Move 4 March to 3 March, and 5 March to 4 March. Choose Undo on "Added to 1 entry."

- Right: "Marta came." goes, or the page says why it can't, as a move's own Undo does. "Rain." has one date.
- Seen: "Marta came." stays, and "Rain." is under both 3 and 4 March, even after a reload. With only one move,
  the Undo changes nothing and says nothing.

### For the owner to decide

I saw each of these. README.md names them, apart from the size of the first.

- **An obsession that fills most of a diary isn't found.** In 400 daily entries, Marta in 260 running and no
  others has a stroke. In 280, 300 or 360 she has none, though the rule for a burst is met. README.md spoke
  only of missing faint bursts. Should a word that's there most of the time count as usual?
- **Some headings put writing under the wrong date with no warning.** Below `The 5th of March 2019`,
  `Tuesday The 5th March 2019`, `Lisbon 5 March 2019`, `date: 2019-03-05` or `📅 5 March 2019`, it joins the entry
  above. `5 March - 1830: dinner` is filed in 1830, and `- 12 April 2019: dentist` takes the rest of its day
  to April. Should the form point out a short line with a whole date that it didn't take for a heading?
- **A January slip can't be mended by Change date if you wrote on that day last year.** The paste joins the two
  days, and the move takes last year's writing into this year. That's the ticket's own example, for anyone
  who writes daily. Should a part of an entry be movable?
- **Writing more can make a stroke if you write less than monthly.** Ten quarterly years of "Fed the bees",
  and then two years away, give "bees" a stroke if those two are daily, and none if they're quarterly.
- **Writing that's handed back goes on a reload,** and the page doesn't ask first.
- **A short addition is dropped if it begins a line that the day has.** Pasting "No" for a day that says
  "No sleep till dawn." adds nothing.
- **The subject Capt. Hale has no uses** in "I met Capt. Hale.", and nothing on the page says why.

## 8 January 2027, second review, at b4a1e8b

I read the code and drove the built page in Chromium, looking where the review above didn't. Its bugs aren't
repeated here. I tried some forty more kinds of heading and daily note, and random words in diaries of 5 to
1,000 entries. These held:

- An emulated phone, 360 pixels wide, by touch, and the ticket's case 1 there by keyboard.
- Double clicks on Delete and Undo, and six deletions undone in a row.
- Pastes for one day from two tabs, with one of them frozen or brought back by Back. Both were kept.
- A paste, a move and a deletion on a full device. The page warned, kept what was saved, and saved the rest
  once there was room.
- A million words with curly quotation marks and emoji. Searching, saving a copy, pasting it back, following a
  subject of 40,000 sentences, a move, and erasing and its Undo each took under 5 s.

I didn't try a real phone, a screen reader or another browser.

### Bugs, worst first

**1. A Markdown link to another day files a daily note under that day, with no warning.** Open this as
`2019-03-05.md`:

    [2019-03-04](2019-03-04.md) | [2019-03-06](2019-03-06.md)

    Marta came.

- Right: it's the entry for 5 March, as written. The first line only links to the notes on either side, and
  SPEC.md says that a quotation has the right date. README.md lets a file's opening date overrule its name, but
  no owner would take a link to yesterday for that, and the same notes with `[[2019-03-04]]` are dated rightly.
- Seen: it's the entry for 4 March, and begins `(2019-03-04.md) |`. With 400 such notes from 1 January 2020,
  every entry is a day early, and Marta's 1 to 20 March becomes 29 February to 19 March. The form still counts
  400 entries, so README.md's advice to check the count doesn't catch it.
- A link that begins a later line takes the writing below it to that day too.

**2. A weekday or a time after a heading's date lets a sentence carry writing off to another year.** Paste this:

    4 March 2019, Monday
    Rain.

    1 May 2015 keeps coming back to me. Marta came.

- Right: one entry, for 4 March 2019, as there is under `Monday, 4 March 2019`. README.md says that such a line
  is a sentence unless the entry began its writing on its date's line, and a weekday is only part of the date.
- Seen: two entries, and no warning. The one for 1 May 2015 says "keeps coming back to me. Marta came." The same
  happens under `4 March 2019 (Mon)`, `2019-03-04 Mon` and `4 March 2019, 9pm`, and where a wrapped paragraph
  happens to break before a date.

**3. A first week, or a diary of long entries, is full of obsessions that are only chance.** Paste what
`diary(0, entries, length)` in test/long_diaries.py gives. Every word of it is drawn at random, at one rate
throughout.

- Right: next to none. README.md says that the search picks what chance is unlikely to explain, and that in tests
  it shows under one coincidence on average in a diary of random words. It doesn't say that those tests have
  hundreds of entries, of 40 words each.
- Seen: the counts below, with nothing to say that they're doubtful. One fan reads "2 days, in 2 of 2 entries. It
  averaged 1 word in 300". Words drawn from English prose did the same. Two diaries of a week, at 300 a day,
  had 34 and 40, though two of a year had 2 and none.

| Daily entries | Of 100 words | Of 300 | Of 1,000 |
|-|-|-|-|
| 7 | 9 | 29 | 109 |
| 14 | 12 | 23 | 83 |
| 100 | 0 | 4 | 15 |
| 365 | 1 | 6 | 7 |

**4. A word that's set aside in the made-up diary can hide her own obsession.** Paste 400 days from 1 January 2020
of "Woke early and walked the dog.", with " Dad." added for 1 to 20 March. Reload with the database refused, as
test/refused_storage.py does. Set aside the made-up diary's Dad, and reload as usual.

- Right: her Dad still has its stroke. The page said "nothing that you change here will be saved", and so does
  README.md.
- Seen: "Your diary has 0 obsessions", until she finds "Bring back “dad”" above the index.
- It needs no fault: erase the diary, set aside the made-up Dad, and undo the erase. Hers is hidden then too.

**5. Short names of months, and numbers in words, become obsessions.** Open 400 notes named from `2020-01-01.md`
on. Each has a title such as `# Wed 1 Jan`, and then "Woke early and walked the dog."

- Right: none but May. README.md says that such a line only repeats the date, and that numbers and most months
  are never obsessions. With the months in full, only April, May and June are.
- Seen: 13 obsessions, one for each month from Jan to Dec and Jan again. Likewise "Twenty lengths." on 19 days
  running gives a stroke to Twenty.

### For the owner to decide

I saw each of these.

- **Pasting the whole diary again brings back a date that was corrected.** Move 4 March 2002 to 2020, and paste
  the same text with a new day added. The writing is then under both years, and the page only says "Added 2
  entries." Should it remember a correction, or should README.md say to mend the original too?
- **A long dash after a weekday can hide a heading.** `Tuesday - 5 March 2019: Snow.` begins an entry. With the
  `–` that a word processor puts there, it silently joins the day above. So do `5th Of March 2019`,
  `**Date**: 5 March 2019` and `2019–03–05`. README.md's list of missed headings covers these only in general.
- **A note's front matter can take all its writing.** In `2019-03-05.md`, `updated:` with `  - 2021-07-01` on the
  next line files the note under 1 July 2021. README.md names this gap only for a list of plans.
- **A weekday that contradicts its date isn't pointed out.** `Tuesday 1 January 2018`, straight after
  `Monday 31 December 2018`, is filed a year early. That's the ticket's January slip, and the form could see it.
- **A stroke can run across years with no entries.** In a diary of 2010 and 2020 alone, "Christmas" in the last ten
  entries of one and the first five of the other is an obsession of "9 years, in 15 of 15 entries".
