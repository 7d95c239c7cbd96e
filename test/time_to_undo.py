#!/usr/bin/env -S python3 -B
"""Undo is offered for its ten seconds, however long the diary takes to read again."""
import datetime

from chromium import open_tab

WATCH_OFFER = """
  window.offer = {}
  new MutationObserver(() => {
    const toasts = [...document.querySelectorAll('.toast')]
    if (toasts.some(it => it.textContent.includes('Deleted'))) offer.came ??= performance.now()
    else if (offer.came) offer.went ??= performance.now()
  }).observe(document.body, { childList: true, subtree: true })
"""


# It has a million words, which are slow to read on an old laptop.
def entry(number):
    date = datetime.date(1990, 1, 1) + datetime.timedelta(number)
    return f"{date}\n" + f"Thought about topic{number // 5} all day, and then walked the dog. " * 25


with open_tab() as tab:
    tab.visit()
    tab.paste("\n".join(entry(number) for number in range(4_000)))
    tab.click("[role=tab]:last-of-type")
    tab.run(WATCH_OFFER)
    tab.call("Emulation.setCPUThrottlingRate", rate=8)
    tab.click("[aria-label='Delete 1 January 1990']")
    tab.wait_until("offer.went")
    seconds = tab.run("(offer.went - offer.came) / 1000")
    assert seconds > 8, f"Undo was offered for only {seconds:.1f} s"
