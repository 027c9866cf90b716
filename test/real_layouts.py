#!/usr/bin/env python3
"""Lays the exported CSS and HTML out in Chromium, at every width of several designs, and checks
that each column is at the pixel that the page said it would be, with and without a scroll bar,
and mirrored on a site that reads from right to left."""
import functools
import sys

sys.dont_write_bytecode = True
import browser
import exported

DESIGNS = [
    "Measures {}",
    "Measures { tiers: [Tier { min_card: 201, max_card: 233, gap: 7, margin: 11, max_columns: 4 }], widest: 1700 }",
    "Measures { tiers: [Tier { min_card: 300, max_card: 400 }], sidebar_from: 500, sidebar_width: 350, widest: 1400 }",
    "Measures { tiers: [Tier { gap: 0, margin: 0 }], narrowest: 1100, widest: 1500 }",
    "Measures { has_sidebar: false, widest: 1200 }",
    "Measures { tiers: [Tier { margin: 0 }], widest: 1400 }",
    "Measures { tiers: [Tier { margin: 5, gap: 3, min_card: 40, max_columns: 40 }], widest: 1100 }",
    "shop",
    # The first and last tiers are unused, and the sidebar appears where the third starts.
    """Measures {
      tiers: [
        Tier { margin: 90 },
        Tier { start: 300, min_card: 90, max_card: 110, gap: 31, margin: 0, max_columns: 3 },
        Tier { start: 701, min_card: 200, max_card: 400, gap: 3, margin: 27 },
        Tier { start: 1101, gap: 70 },
      ],
      sidebar_from: 701,
      widest: 1100,
    }""",
]

# Each has the width that its scroll bar takes, and its own style.
SITES = {
    "no scroll bar": (0, "html { scrollbar-width: none }"),
    "a 15 px scroll bar": (15, "::-webkit-scrollbar { width: 15px } body { min-height: 200vh }"),
    "text from right to left": (0, "html { scrollbar-width: none; direction: rtl }"),
}

SCRIPT = """
const { frame, inner, cards } = openShop(given, { style: given.style });
fillRow(cards);

const { layouts, bar } = given;
for (const layout of layouts) {
  const { screen, sidebar, columns, card: planned, left_margin, first_column, right_margin } = layout;

  // The bar comes out of the margins. If they're too narrow, the cards give up the rest.
  const margins = left_margin + right_margin - bar;
  const card = margins >= 0 ? planned : planned - Math.ceil(-margins / columns);
  const newLeft = Math.max(0, Math.floor(margins / 2));
  const newRight = margins - newLeft + columns * (planned - card);
  const expected = [screen - bar, sidebar, columns, card, first_column - left_margin + newLeft, newRight];

  frame.style.width = screen + "px";
  const { clientWidth, scrollWidth } = inner.documentElement;
  const row = firstRow(cards);
  const ends = getComputedStyle(cards).direction == "rtl"
    ? [clientWidth - row[0].right, row.at(-1).left]
    : [row[0].left, clientWidth - row.at(-1).right];
  const found = [
    clientWidth, inner.querySelector(".sidebar")?.offsetWidth ?? 0, row.length, row[0].width,
    ...ends,
  ];
  if (`${found}` != `${expected}`) return `at ${screen}: ${found} and not ${expected}`;
  if (scrollWidth > clientWidth) return `at ${screen}: it scrolls sideways`;
}
return `${layouts.length} widths agree`;
"""

# Chromium takes its own scroll bar out of 100vw if it's forced on html, and CSS can't tell. Then the
# cards may give up the bar's width between them, and nothing else may change. On body, they don't.
FORCED_BARS = {
    "html { overflow-y: scroll }": True,
    "html { scrollbar-gutter: stable }": True,
    "body { overflow-y: scroll }": False,
}

FORCED_SCRIPT = """
const { frame, inner, cards } = openShop(given, { style: given.style });
fillRow(cards);

const { layouts, mayShrink } = given;
for (const { screen, sidebar, columns, card: planned } of layouts) {
  frame.style.width = screen + "px";
  const width = inner.body.offsetWidth;
  const least = mayShrink ? planned - Math.ceil((screen - width) / columns) : planned;
  const row = firstRow(cards);
  if (width == screen) return `at ${screen}: there's no scroll bar`;
  if (row.length != columns) return `at ${screen}: ${row.length} columns and not ${columns}`;
  if (inner.querySelector(".sidebar").offsetWidth != sidebar) return `at ${screen}: wrong sidebar`;
  if (row[0].width < least || row[0].width > planned) return `at ${screen}: ${row[0].width} px`;
  if (row[0].left < 0 || row.at(-1).right > width) return `at ${screen}: it's off the screen`;
}
return `${layouts.length} widths agree`;
"""


def check(title, script, export, **site):
    said = browser.run(script, {**vars(export), **site})
    is_right = export.layouts and said == f"{len(export.layouts)} widths agree"
    return f"{title}, at {len(export.layouts)} widths", [] if is_right else [said]


def checks():
    for number, design in enumerate(DESIGNS, 1):
        export = exported.of_design(design)
        for name, (bar, style) in SITES.items():
            title = f"Design {number} with {name}"
            yield functools.partial(check, title, SCRIPT, export, style=style, bar=bar)

    export = exported.of_design(DESIGNS[0])
    for style, may_shrink in FORCED_BARS.items():
        title = f"Design 1 with {style}"
        yield functools.partial(check, title, FORCED_SCRIPT, export, style=style, mayShrink=may_shrink)


browser.check_all(checks())
