#!/usr/bin/env python3
"""Checks which image Chromium takes from the exported HTML. It has to be the one that the page
names, and as wide as the card that Chromium lays out, even on a screen outside the range."""
import sys

sys.dont_write_bytecode = True
import browser
import images

PROJECTS = [
    "Project {}",
    """Project {
      design: Measures { tiers: [Tier { margin: 0, gap: 7, max_card: 233, max_columns: 6 }], widest: 1500 },
      screens: [
        Screen { name: "", width: 393, density: 2_750_000, visits: 5 },
        Screen { name: "", width: 1093, density: 1_500_000, visits: 5 },
        Screen { name: "", width: 1367, density: 1_500_000, visits: 5 },
      ],
      budget: 8,
    }""",
    # No card in this range comes near the design's maximum.
    """Project {
      design: Measures { narrowest: 1024, widest: 1400 },
      screens: [Screen { name: "", width: 1366, density: 2_000_000, visits: 5 }],
    }""",
]

browser.check_all(images.checks_of(PROJECTS))
