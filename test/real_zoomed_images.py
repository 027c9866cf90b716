#!/usr/bin/env python3
"""Checks which image Chromium takes from the exported HTML under browser zoom and display scaling,
when the density was pasted just as Chromium reports it."""
import functools
import math
import sys
from fractions import Fraction

sys.dont_write_bytecode = True
import browser
import exported
import images

# Each has a project, a pasted screen, its scaling and zoom, and the image that fits it exactly.
VISITS = [
    ("Project { design: Measures { tiers: [Tier { margin: 10 }] } }", 1163, 1.5, 1.1, 264),
    ("Project {}", 1172, 1.5, 1.1, 264),
    ("Project { uses_own_widths: true }", 498, 4 / 3, 1, 300),
]

# Each is a display's scaling and a zoom.
ZOOMS = [
    (Fraction(scaling), Fraction(zoom)) for scaling, zoom in [
        ("1", "2/3"), ("1", "11/10"), ("53/48", "1"), ("5/4", "2/3"), ("4/3", "1"),
        ("3/2", "11/10"), ("7/4", "9/10"), ("7/4", "11/10"), ("3", "11/10"),
    ]
]

# The first has two and three columns of small cards, and the second has one of the largest.
DESIGNS = [
    "Measures { narrowest: 360, widest: 600 }",
    """Measures {
      tiers: [Tier { min_card: 1500, max_card: 2000 }], has_sidebar: false, narrowest: 1900, widest: 2040,
    }""",
]


def with_screen(project, width, scaling, zoom):
    density = browser.run("return devicePixelRatio", None, scaling, zoom)
    return f'pasted({project}, "{width}, {density}, 500")'


def visit(project, width, scaling, zoom, fitting):
    project = with_screen(project, width, scaling, zoom)
    export = exported.of_project(project)
    [at_density] = export.densities
    named = images.named_images(at_density)[width]
    wrong = list(images.wrong_fetches(export, {width: fitting}, scaling, zoom))
    if named != fitting:
        wrong.append(f"the page names {named} and not {fitting}")
    return project, wrong


def sweep(design, scaling, zoom):
    """Each width has to take the smallest image that fits. Some fit exactly, and some just miss."""
    density = scaling * zoom
    cards = {layout.screen: layout.card for layout in exported.of_design(design).layouts}
    nearest = sorted(set(cards.values()), key=lambda card: card * density % 1)[:7]
    widths = {math.floor(card * density) + more for card in nearest for more in (0, 1)} | {10000}

    own = f'own_widths: "{" ".join(map(str, widths))}", uses_own_widths: true'
    project = with_screen(f"Project {{ design: {design}, {own} }}", min(cards), scaling, zoom)
    export = exported.of_project(project)
    named = images.named_images(export.densities[0])

    wrong = []
    for screen, taken, _ in images.sweep(export, [*cards], scaling, zoom):
        # The frame is a whole number of device pixels, which may be more than a pixel wider.
        width = math.floor(math.ceil(screen * density) / density + Fraction(1, 64))
        if width not in cards:
            continue
        fitting = min(image for image in widths if image >= cards[width] * density)
        if not named[width] == taken == fitting:
            wrong.append(f"at {width} px, {fitting} fits, {named[width]} is named and {taken} taken")
    return f"{min(cards)} to {max(cards)} px at {scaling} × {zoom}", wrong


browser.check_all([
    *(functools.partial(visit, *case) for case in VISITS),
    *(functools.partial(sweep, design, *pair) for design in DESIGNS for pair in ZOOMS),
])
