#!/usr/bin/env -S python3 -B
"""A quotation is drawn with its entry's own characters. A page test's `texts` collapses spaces."""
from chromium import expect_equal, open_tab

BEGINNING = "Met  Marta   at\tDr. Rao’s <b>&amp;\u00a0co."
PEAK = "Marta, Marta, and all the way home along the river still more\n   Marta  Marta!"
END = "Zoe\u0308 says  MARTA’S\u2003gone, שלום 🐝."
LAST_ENTRY = f"A van came.\n\n\n  - boxes \n\t{END}  The street is quiet."

texts = ["Woke early, walked the dog and cooked a plain supper."] * 30
texts[10:15] = [f"Cold.  {BEGINNING}  Nice hat."] + [f"{texts[0]} Marta rang."] * 3 + [LAST_ENTRY]
texts[12] = PEAK
diary = "\n\n".join(f"2020-01-{at + 1:02}\n{text}" for at, text in enumerate(texts))

with open_tab() as tab:
    tab.visit()
    tab.paste(diary)
    tab.click("[data-id^=marta]")
    tab.wait_until("document.querySelector('.slip')")
    expect_equal(tab.texts(".slip blockquote"), [BEGINNING, PEAK, END])
    expect_equal(tab.texts(".slip figcaption"), [f"{day} January 2020" for day in (11, 13, 15)])

    tab.click(".slip:last-child button")
    tab.wait_until("document.querySelector('.reader')")
    expect_equal(tab.texts(".reader :is(h2, blockquote)"), ["15 January 2020", LAST_ENTRY])

    # So is each sentence of a subject, whose mark takes in whatever lies between a name's words.
    tab.click(".reader footer button")
    tab.make_subject("Met Marta, more Marta, Zo\u00eb says")
    tab.click("tbody .link")
    tab.wait_until("document.querySelector('.sentence')")
    expect_equal(tab.texts(".sentence blockquote"), [BEGINNING, PEAK, END])
    expect_equal(tab.texts(".sentence mark"), ["Met  Marta", "more\n   Marta", "Zoe\u0308 says"])
    expect_equal(tab.texts(".sentence button"), [f"{day} January 2020" for day in (11, 13, 15)])
