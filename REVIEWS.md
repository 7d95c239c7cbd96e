# Reviews

## 8 January 2027, at b5d83b6

I read the code and drove the built page in Chromium. I tried some thirty kinds of heading, mending what's
handed back, pasting a day twice, three file encodings, the years 0 to 9999, up to 10,950 daily notes, names
with odd punctuation, and Undo in several orders among pastes, deletions and moves. In eight drawn diaries of
500 entries, steady and uneven, each with a subject and a corrected date, I worked out all 41 strokes' shares,
counts and quotations apart from the program. All agreed, and all 40 planted bursts were found. I didn't try
several tabs, a full device or a phone.

### Bugs, worst first

**1. Mending one heading can put another day's writing under it, with no warning.** Paste this:

    Monday 4 March 2019
    Rain.

    Tuesday
    Snow.

    Monday 11 March 2019
    Fog.

    Tuesday
    Marta came.

The form says that both Tuesdays need a date. Choose "Add to my diary", change the first `Tuesday` that's left
to `Tuesday 5 March 2019`, and add again.

- Right: the second Tuesday is 12 March, and still has no date, so it stays in the form. README.md says that a
  heading that can't be dated stays there with its writing, and SPEC.md that a quotation has the right date.
- Seen: after the first Add, the form lists one problem where there were two. After the mend it lists none, and
  closes. The entry for 5 March is "Snow.", "Tuesday" and "Marta came."
- A slip does it too. Paste `5 Febuary 2019`, `Rain.`, `Monday 11 February 2019`, `Snow.`, `Tuesday` and
  `Marta came.` on lines of their own, with a blank line between days. Add, mend the month, and add again.
  "Marta came." is under 5 February.

**2. A sentence is cut after a title or initials, so quotations are broken and subjects miss uses.** Paste 400
days from 1 January 2020 of "Woke early and walked the dog." To those for 1 to 20 March, add
`“Mr. Hale is here,” she said.` with its curly quotation marks, or else `Read C.S. Lewis all day.`

- Right: the slips have those whole sentences, and the subject Mr. Hale or C.S. Lewis has a use in each. README.md
  says that the page knows that `Mr.`, `Dr.`, `St.` and initials don't end a sentence.
- Seen: the slips say `Hale is here,” she said.` and `Lewis all day.` In a diary of a few entries, the subjects
  Mr. Hale and C.S. Lewis didn't count or list those sentences, though they did with straight quotation marks
  and with `C. S. Lewis`. Nor were `'Mr. Hale'`, `*Mr. Hale*`, `[[Dr. Rao]]`, `(J. Smith too)` or `É. Zola` counted.

**3. Opening many years of daily notes freezes the page for minutes.** Open files named from `1990-01-01.md`
on, each of 300 words, all at once.

- Right: about as long as the same entries take in one file.
- Seen: the time until the form gives its count grows with the square of the number of notes. For thirty
  years, the page doesn't respond for 173 s at a stretch, and shows no sign of progress.

| Notes | As one file | As daily notes |
|-|-|-|
| 3,650 | 3 s | 26 s |
| 7,300 | 7 s | 88 s |
| 10,950 | 9 s | 191 s |

**4. A stop with a no-break space after it doesn't end a sentence.** Text that's copied from mail or a web page
often has U+00A0 and a space where two spaces were typed. With `~` for U+00A0, paste an entry that says
`We drove to the lake with Tom.~ Hale and hearty, all of us.~ Rain later.~ Bed early.` Make the subject Tom Hale.

- Right: it has no use, since README.md says that a name can't reach over the end of a sentence.
- Seen: it has one, and the whole paragraph is listed as its sentence. Likewise, with `Cold.~ Marta rang.~ Bed early.`
  added to bug 2's twenty days, Marta's slips have all three sentences.

**5. After a move, an earlier paste's Undo does nothing, or puts writing under two dates.** All this has to be
done while that Undo is still offered. The diary has "Rain." for 4 March 2019 and "Snow." for 5 March. Paste
`2019-03-04 Marta came.` Move 4 March to 3 March, and 5 March to 4 March. Choose Undo on "Added to 1 entry."

- Right: "Marta came." goes, or the page says why it can't, as a move's own Undo does. "Rain." has one date.
- Seen: "Marta came." stays, and "Rain." is under both 3 and 4 March, even after a reload. With only one move,
  the Undo changes nothing and says nothing.

### For the owner to decide

I saw each of these. README.md names them, apart from the size of the first.

- **An obsession that fills most of a diary isn't found.** In 400 daily entries, Marta in 260 running and no
  others has a stroke. In 280, 300 or 360 she has none, though the rule for a burst is met. README.md spoke
  only of missing faint bursts. Should a word that's there most of the time count as usual?
- **Some headings put writing under the wrong date with no warning.** Below `The 5th of March 2019`,
  `Tuesday The 5th March 2019`, `Lisbon 5 March 2019`, `date: 2019-03-05` or `📅 5 March 2019`, it joins the entry
  above. `5 March - 1830: dinner` is filed in 1830, and `- 12 April 2019: dentist` takes the rest of its day
  to April. Should the form point out a short line with a whole date that it didn't take for a heading?
- **A January slip can't be mended by Change date if you wrote on that day last year.** The paste joins the two
  days, and the move takes last year's writing into this year. That's the ticket's own example, for anyone
  who writes daily. Should a part of an entry be movable?
- **Writing more can make a stroke if you write less than monthly.** Ten quarterly years of "Fed the bees",
  and then two years away, give "bees" a stroke if those two are daily, and none if they're quarterly.
- **Writing that's handed back goes on a reload,** and the page doesn't ask first.
- **A short addition is dropped if it begins a line that the day has.** Pasting "No" for a day that says
  "No sleep till dawn." adds nothing.
- **The subject Capt. Hale has no uses** in "I met Capt. Hale.", and nothing on the page says why.
