#!/usr/bin/env -S python3 -B
"""Thousands of obsessions cost little in a million words of other shapes too."""
import pathlib
import sys

sys.path.append(str(pathlib.Path(__file__).parent.parent / "test"))
from long_diaries import expect_obsessions_cost_little

# This shows any work for each obsession that grows with the number of entries.
expect_obsessions_cost_little(entries=25_000, length=40)

# This shows any that grows with their length.
expect_obsessions_cost_little(entries=4_000, length=250, uses=2)

# This shows any shortcut that only plain letters can take.
expect_obsessions_cost_little(entries=10_000, length=100, stem="é")
