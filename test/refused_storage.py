#!/usr/bin/env -S python3 -B
"""What the page does when the browser refuses it storage, which a page test can't arrange."""
from chromium import expect_equal, open_tab

REFUSE_DATABASE = """
  window.isRefusing = true
  const openDatabase = IDBFactory.prototype.open
  IDBFactory.prototype.open = function (...given) {
    if (isRefusing) throw new DOMException('Refused', 'SecurityError')
    return openDatabase.apply(this, given)
  }
"""

REFUSE_EVERYTHING = REFUSE_DATABASE + """
  for (const name of ['localStorage', 'sessionStorage']) {
    Object.defineProperty(window, name, { get() { throw new DOMException('Refused', 'SecurityError') } })
  }
"""

WARNING = (
    "This browser wouldn’t open the saved diary, so nothing that you change here will be saved. "
    "Try reloading."
)


def expect_page(tab, warnings, size):
    expect_equal(tab.texts(".alert"), warnings)
    expect_equal(tab.texts(".summary"), [f"Your diary has 0 obsessions in {size}."])


# A browser that never allows storage gets the warning, and can still show a pasted diary.
with open_tab() as tab:
    tab.visit(REFUSE_EVERYTHING)
    expect_equal(tab.texts(".alert"), [WARNING])
    tab.paste("2020-01-01 Rain all day.\n2020-01-02 Sun.")
    tab.paste("2020-01-02 Then hail.")
    expect_page(tab, [WARNING], "2 entries and 6 words")
    tab.click("[role=tab]:last-of-type")
    tab.click("[aria-label='Delete 1 January 2020']")
    tab.wait_until("document.querySelectorAll('tbody .link').length == 1")
    expect_page(tab, [WARNING], "1 entry and 3 words")
    assert "Erase my diary" not in tab.texts("button")
    tab.click("tbody .link")
    tab.change_year(2021)
    expect_equal(tab.texts("tbody .link"), ["2 January 2021"])
    tab.make_subject("Sun, Hail")
    expect_equal(tab.texts("tbody .link"), ["Sun"])

# One that refuses only for a while mustn't let a paste replace an entry that the page never saw.
with open_tab() as tab:
    tab.visit()
    tab.paste("2020-01-01 Rain all day.\n2020-01-02 Sun.")
    expect_page(tab, [], "2 entries and 4 words")
    tab.make_subject("Sun")
    tab.wait_for_disk()
    tab.run("""localStorage.setItem('set-aside', '{"words":["rain"]}')""")

    tab.visit(REFUSE_DATABASE)
    tab.run("isRefusing = false")
    tab.paste("2020-01-01 Snow.")
    tab.make_subject("Snow")
    tab.click("[aria-label='Remove Sun']")
    tab.wait_until("document.querySelectorAll('tbody .link').length == 1")
    expect_equal(tab.texts("tbody .link"), ["Snow"])
    tab.wait_for_disk()

    tab.visit()
    expect_page(tab, [], "2 entries and 4 words")
    expect_equal(tab.texts(".set-aside button"), ["Bring back “rain”"])
    tab.click("[role=tab]:nth-of-type(2)")
    tab.wait_until("document.querySelector('.new-subject')")
    expect_equal(tab.texts("tbody .link"), ["Sun"])
