#!/usr/bin/env -S python3 -B
"""A long diary takes about as long to read with thousands of obsessions as with ten."""
from long_diaries import expect_obsessions_cost_little

expect_obsessions_cost_little(entries=10_000, length=100)
