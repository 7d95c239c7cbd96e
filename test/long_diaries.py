"""Draws long diaries, and times the built page on them."""
import datetime
import random

from chromium import open_tab


def diary(topics, entries, length, stem="w", uses=1):
    """Each topic is in about half the entries of its own month, `uses` times in each."""
    rng = random.Random(topics)
    days = [[f"{stem}{int(20_000 ** rng.random())}" for _ in range(length)] for _ in range(entries)]
    for topic in range(topics):
        first = topic * (len(days) - 30) // topics
        for words in days[first : first + 30]:
            if rng.random() < 0.5:
                for at in rng.sample(range(length), uses):
                    words[at] = f"Topic{topic}"

    def entry(number, words):
        sentences = (" ".join(words[at : at + 10]) + "." for at in range(0, len(words), 10))
        return f"{datetime.date(1990, 1, 1) + datetime.timedelta(number)}\n{' '.join(sentences)}"

    return "\n\n".join(entry(number, words) for number, words in enumerate(days))


def timed(tab, step, entries):
    """Goes by the processor's time, so that other scripts running beside this one matter less.
    Chromium counts that from when it's enabled, or from when the page is loaded."""
    tab.call("Performance.enable")
    step()
    tab.wait_until(f"document.querySelector('.summary')?.innerText.includes(' {entries:,} entries')")
    metrics = {it["name"]: it["value"] for it in tab.call("Performance.getMetrics")["metrics"]}
    tab.call("Performance.disable")
    return metrics["ThreadTime"]


def seconds_to_open_and_add(topics, entries, **shape):
    with open_tab() as tab:
        tab.visit()
        tab.paste(diary(topics, entries, **shape))
        tab.wait_for_disk()

        # Noise only ever adds time, so the quicker of two tries is the truer.
        opening = min(timed(tab, tab.visit, entries) for _ in range(2))
        adding = min(timed(tab, lambda: tab.paste(f"1989-12-0{day} Rain."), entries + day) for day in (1, 2))

        tab.run("""{
          const search = document.querySelector('.appendix input[type=search]')
          search.value = 'Topic'
          search.dispatchEvent(new InputEvent('input', { bubbles: true }))
        }""")
        tab.wait_until("document.querySelector('.appendix').innerText.includes('Reset')")
        listed = int(tab.texts(".appendix [role=status]")[0].split(" of ")[1].replace(",", ""))
        assert 0.95 * topics <= listed <= topics, f"the index has {listed} of {topics} topics"
        print(f"With {topics:,} topics, opening took {opening:.1f} s and adding took {adding:.1f} s.")
        return opening, adding


def expect_obsessions_cost_little(**shape):
    for few, many in zip(seconds_to_open_and_add(10, **shape), seconds_to_open_and_add(2_500, **shape)):
        assert many < 2 * few, f"{many:.1f} s is over twice {few:.1f} s, for {shape}"
