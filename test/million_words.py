#!/usr/bin/env -S python3 -B
"""A lifetime's diary goes through the built page, with no word lost and its one obsession found."""
import datetime
import random
import time

from chromium import expect_equal, open_tab

rng = random.Random(1)


def sentence(subject):
    return " ".join([subject] + [f"w{int(20_000 ** rng.random())}" for _ in range(9)]) + "."


def entry(number):
    date = datetime.date(1990, 1, 1) + datetime.timedelta(number)
    first = sentence("Marta" if 7305 <= number < 7365 else "The")
    return f"{date.day} {date:%B %Y}\n{first} " + " ".join(sentence("The") for _ in range(9))


diary = "\n\n".join(entry(number) for number in range(10_000))

with open_tab() as tab:
    tab.visit()
    started = time.monotonic()
    tab.paste(diary)
    print(f"Pasting and adding took {time.monotonic() - started:.1f} s.")
    expect_equal(tab.texts(".summary")[0].split(" in ")[1], "10,000 entries and 1,000,000 words.")
    tab.click("[data-id='marta 2010-01-01']")
    tab.wait_until("document.querySelector('.slip')")
    expect_equal(tab.texts(".slip:last-child figcaption"), ["1 March 2010"])
    for date, quotation in zip(tab.texts(".slip figcaption"), tab.texts(".slip blockquote")):
        assert f"\n\n{date}\n{quotation} The " in diary, (date, quotation)

    tab.click(".toast button")
    tab.wait_until("document.querySelector('.summary').innerText.includes('made-up')")
    print(f"Undoing it too took {time.monotonic() - started:.1f} s in all.")

    # Once more, with the burst's last entry headed in the wrong century.
    tab.paste(diary.replace("\n1 March 2010\n", "\n1 March 1910\n"))
    tab.click("[role=tab]:last-of-type")
    tab.click("tbody .link")
    started = time.monotonic()
    tab.change_year(2010)
    print(f"Correcting a date took {time.monotonic() - started:.1f} s.")
    expect_equal(tab.texts(".period"), ["January 1990 to May 2017"])
    expect_equal(tab.texts(".summary")[0].split(" in ")[1], "10,000 entries and 1,000,000 words.")
    tab.click("[data-id='marta 2010-01-01']")
    tab.wait_until("document.querySelector('.slip')")
    expect_equal(tab.texts(".slip:last-child figcaption"), ["1 March 2010"])
