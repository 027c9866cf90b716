#!/usr/bin/env python3
"""Makes the checks of real_images.py for designs with tiers."""
import sys

sys.dont_write_bytecode = True
import browser
import images

PROJECTS = [
    "Project { design: shop, screens: Project {}.screens.filter(it => it.density is (1_000_000 | 2_000_000)) }",
    # The last tier's maximum is under the widest card in the range.
    """Project {
      design: Measures { ..with_tier(shop, 2, it => it.max_card = 230), narrowest: 700, widest: 1400 },
      screens: [Screen { name: "", width: 1366, density: 2_000_000, visits: 5 }],
    }""",
]

browser.check_all(images.checks_of(PROJECTS))
