#!/usr/bin/env -S python3 -B
"""The diary that README.md gives a newcomer shows just what README.md says that it does."""
import pathlib
import re

from chromium import expect_equal, open_tab

readme = (pathlib.Path(__file__).parent.parent / "README.md").read_text(encoding="utf-8")
diary, outcome = re.search(r"```text\n(.*?)```(.*?)\n## ", readme, re.DOTALL).groups()
summary, figures = re.findall(r'says "(.*?)"', outcome)
slips = re.findall(r"^\| (.*) \| (.*) \| (\d.*) \|$", outcome, re.MULTILINE)

with open_tab() as tab:
    tab.visit()
    tab.paste(diary)
    expect_equal(tab.texts(".summary"), [summary])
    expect_equal(tab.run("[...document.querySelectorAll('.mark text')].map(it => it.textContent)"), ["Marta"])
    tab.click(".mark")
    tab.wait_until("document.querySelector('.slip')")
    titles = [title.capitalize() for title in tab.texts(".slip h3")]
    expect_equal(list(zip(titles, tab.texts(".slip blockquote"), tab.texts(".slip figcaption"))), slips)
    expect_equal(tab.texts(".figures p"), [figures])
