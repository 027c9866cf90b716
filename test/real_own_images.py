#!/usr/bin/env python3
"""Makes the checks of real_images.py with "Use my widths" on."""
import sys

sys.dont_write_bytecode = True
import browser
import images

PROJECTS = [
    'Project { own_widths: "1000, 200 600px, 400, 600", uses_own_widths: true }',
    # Some of these are a pixel apart, and some are of no use to any card.
    """Project {
      design: Measures { ..shop, widest: 1400 },
      screens: Project {}.screens.filter(it => it.width <= 1400 and it.density is (1_000_000 | 3_000_000)),
      own_widths: "1 40 250 251 252 300 350 492 536 537 550 596 597 600 1000 10000",
      uses_own_widths: true,
    }""",
]

browser.check_all(images.checks_of(PROJECTS))
