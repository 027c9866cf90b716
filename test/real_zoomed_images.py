#!/usr/bin/env python3
"""Checks which image Chromium takes from the exported HTML under browser zoom and display scaling,
when the density was pasted just as Chromium reports it."""
import concurrent.futures
import functools
import json
import sys

sys.dont_write_bytecode = True
import browser
import real_images

# Each has a project, a pasted screen, its scaling and zoom, and the image that fits it exactly.
VISITS = [
    ("Project { design: Measures { tiers: [Tier { margin: 10 }] } }", 1163, 1.5, 1.1, 264),
    ("Project {}", 1172, 1.5, 1.1, 264),
    ("Project { uses_own_widths: true }", 498, 4 / 3, 1, 300),
]


def flags_for(scaling):
    return [f"--force-device-scale-factor={float(scaling)}"]


def with_screen(project, width, scaling, zoom):
    density = browser.run("return devicePixelRatio", None, flags_for(scaling), zoom=zoom)
    return f'pasted({project}, "{width}, {density}, 500")'


def visit(project, width, scaling, zoom, fitting):
    project = with_screen(project, width, scaling, zoom)
    css, html, named = browser.evaluated(
        f"style_sheet(Survey({project}.design))", f"markup_of({project})", f"named_text({project})"
    )
    [(_, named)] = json.loads(named)
    named = dict(named)[width]
    wrong = list(real_images.visit(css, html, [width], {width: fitting}, flags_for(scaling), zoom))
    if named != fitting:
        wrong.append(f"the page names {named} and not {fitting}")
    return project, wrong


def main():
    browser.chromium_or_skip()
    checks = [functools.partial(visit, *case) for case in VISITS]
    with concurrent.futures.ThreadPoolExecutor(3) as pool:
        results = list(pool.map(lambda check: check(), checks))
    for summary, wrong in results:
        print(f"{summary}: {len(wrong)} wrong", *wrong[-5:], sep="\n  ")
    return 1 if any(wrong for _, wrong in results) else 0


sys.exit(main())
