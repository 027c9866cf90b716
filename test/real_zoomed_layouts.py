#!/usr/bin/env python3
"""Lays the exported CSS and HTML out in Chromium under browser zoom and display scaling, where a
window can be a fraction of a pixel wide."""
import functools
import math
import sys
from fractions import Fraction

sys.dont_write_bytecode = True
import browser
import exported

# Each has where the sidebar appears, a window's width in device pixels at 110% zoom, and the two
# layouts that would be right: the sidebar's width, the columns and the card's width.
SIDEBARS = [
    (1000, 1100, [[260, 4, 161], [0, 5, 180]]),
    (960, 1056, [[260, 3, 206], [0, 5, 172]]),
]

DESIGNS = [
    "Measures { sidebar_from: 1000, widest: 1500 }",
    "Measures { ..shop, widest: 1400 }",
    # This has a breakpoint every 41 px, and no margin to spare.
    """Measures {
      tiers: [Tier { min_card: 40, gap: 1, margin: 0, max_columns: 40 }], sidebar_from: 1013, widest: 1700,
    }""",
]

# Each is a display's scaling and a zoom. At the last four, a window can be about 1/64 px short of a
# whole width, which is as much as Chromium's media queries overlook.
ZOOMS = [
    (Fraction(scaling), Fraction(zoom)) for scaling, zoom in [
        ("1", "2/3"), ("1", "9/10"), ("1", "11/10"), ("5/4", "2/3"), ("3/2", "11/10"),
        ("213/160", "1"), ("7/4", "9/10"), ("7/4", "11/10"), ("9/4", "11/10"),
    ]
]

# For each window, this gives the sidebar's width, the columns, the card's width and its left edge.
SCRIPT = """
const { frame, inner, cards } = openShop(given);
fillRow(cards);

return given.windows.map(width => {
  frame.style.width = `${width / devicePixelRatio}px`;
  const row = firstRow(cards);
  const sidebar = inner.querySelector(".sidebar").getBoundingClientRect().width;
  return [sidebar, row.length, row[0].width, row[0].left].map(Math.round);
});
"""


def measured(export, windows, scaling, zoom):
    given = {"css": export.css, "html": export.html, "windows": windows}
    return browser.run(SCRIPT, given, scaling, zoom)


def sidebar(appears_at, window, allowed):
    export = exported.of_design(f"Measures {{ sidebar_from: {appears_at} }}")
    [found] = measured(export, [window], 1, 1.1)
    return f"A sidebar from {appears_at} px", [] if found[:3] in allowed else [f"it has {found}"]


def sweep(design, scaling, zoom):
    """Every window has to have the whole of the page's layout for its width, rounded up, or else for
    the pixel before."""
    export = exported.of_design(design)
    layouts = {it.screen: [it.sidebar, it.columns, it.card, it.first_column] for it in export.layouts}
    density = scaling * zoom
    windows = range(math.ceil((min(layouts) + 1) * density), math.floor(max(layouts) * density))

    wrong = []
    for window, found in zip(windows, measured(export, [*windows], scaling, zoom), strict=True):
        width = math.ceil(window / density)
        if found not in (layouts[width], layouts[width - 1]):
            wrong.append(f"at {float(window / density)} px, it has {found}")
    return f"{len(windows)} windows up to {max(layouts)} px at {scaling} × {zoom}", wrong


browser.check_all([
    *(functools.partial(sidebar, *case) for case in SIDEBARS),
    *(functools.partial(sweep, design, *pair) for design in DESIGNS for pair in ZOOMS),
])
