#!/usr/bin/env -S python3 -B
"""Fifty subjects at most about double the time that a long diary takes, and change no other word."""
import json

from chromium import expect_equal, open_tab
from long_diaries import diary, timed

ENTRIES = 10_000
text = diary(10, ENTRIES, 100)

# The commonest words begin the phrases, and the first subject is in nearly every entry.
subjects = {
    f"subject {at}": {"names": [f"w{at}", f"w{at + 100}", f"w{at % 5 + 1} w{at // 5 + 51}"]}
    for at in range(1, 51)
}
named = {word for it in subjects.values() for name in it["names"] for word in name.split()}


def fans(tab):
    """Gives all that's said of each obsession of a word that's in no name."""
    said = {}
    for mark in tab.run("[...document.querySelectorAll('.mark')].map(it => it.dataset.id)"):
        if not mark.startswith("subject") and mark.split()[0] not in named:
            tab.click(f"[data-id='{mark}']")
            tab.wait_until(f"document.querySelector('[data-id=\"{mark}\"][aria-expanded=true]')")
            said[mark] = tab.texts(".slips, .slip mark, .caption h2, .figures")
    return said


def add_name(tab, name):
    tab.click("[aria-label='Change w1']")
    tab.save_subject(name)
    tab.wait_until(f"document.querySelector('tbody').innerText.includes('{name}')")


def follow(tab):
    tab.click("tbody .link")
    tab.wait_until("document.querySelector('.sentence')")


with open_tab() as tab:
    tab.visit()
    tab.paste(text)
    tab.wait_for_disk()

    # Noise only ever adds time, so the quickest of a few tries is the truest. The two kinds take
    # turns, so that a busy spell slows both.
    plain, opening, said = [], [], []
    for _ in range(3):
        for kept, times in [({}, plain), (subjects, opening)]:
            tab.run(f"localStorage.setItem('subjects', {json.dumps(json.dumps({'subjects': kept}))})")
            times.append(timed(tab, tab.visit, ENTRIES))
            if len(said) < 2:
                said.append(fans(tab))
    assert len(said[0]) >= 10
    expect_equal(said[1], said[0])

    tab.click("[role=tab]:nth-of-type(2)")
    changing = [timed(tab, lambda: add_name(tab, name), ENTRIES) for name in ("Tom", "Hale")]
    following = timed(tab, lambda: follow(tab), ENTRIES)

    plain, opening, changing = min(plain), min(opening), min(changing)
    print(f"Opening took {plain:.1f} s, and {opening:.1f} s with subjects.")
    print(f"Changing one took {changing:.1f} s, and following it {following:.2f} s.")
    assert max(opening, changing) < 2.2 * plain and following < plain / 4

    # The last of its sentences can be reached, and is its entry's own.
    last_entry = text.split("\n")[-1]
    tab.run("document.querySelector('.following ol').scrollTop = 1e9")
    tab.wait_until("document.querySelector('.following ol').innerText.includes('18 May 2017')")
    assert tab.texts(".sentence blockquote")[-1] in last_entry
