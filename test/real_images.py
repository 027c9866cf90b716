#!/usr/bin/env python3
"""Checks which image Chromium takes from the exported HTML. It has to be the one that the page
names, and as wide as the card that Chromium lays out, even on a screen outside the range."""
import concurrent.futures
import functools
import re
import sys
import time

sys.dont_write_bytecode = True
import browser
import exported

PROJECTS = [
    "Project {}",
    """Project {
      design: Measures { tiers: [Tier { margin: 0, gap: 7, max_card: 233, max_columns: 6 }], widest: 1500 },
      screens: [
        Screen { name: "", width: 393, density: 2_750_000, visits: 5 },
        Screen { name: "", width: 1093, density: 1_500_000, visits: 5 },
        Screen { name: "", width: 1367, density: 1_500_000, visits: 5 },
      ],
      budget: 8,
    }""",
    # No card in this range comes near the design's maximum.
    """Project {
      design: Measures { narrowest: 1024, widest: 1400 },
      screens: [Screen { name: "", width: 1366, density: 2_000_000, visits: 5 }],
    }""",
    "Project { design: shop, screens: Project {}.screens.filter(it => it.density is (1_000_000 | 2_000_000)) }",
    # The last tier's maximum is under the widest card in the range.
    """Project {
      design: Measures { ..with_tier(shop, 2, it => it.max_card = 230), narrowest: 700, widest: 1400 },
      screens: [Screen { name: "", width: 1366, density: 2_000_000, visits: 5 }],
    }""",
]

# A density that no project expects. It needs enough pixels, and has no image named for it.
UNEXPECTED = 1_750_000

# A frame has a whole number of device pixels. This rounds up, so that it's never under `screen`.
WIDTH_FOR = """
const widthFor = screen => `${Math.ceil(screen * devicePixelRatio - 0.001) / devicePixelRatio}px`;
"""

# At each width, this gives the image that's chosen and the card's width. No image may be fetched,
# or Chromium would prefer a larger one that it already had.
SWEEP = WIDTH_FOR + """
const { css, html, screens } = given;
const frame = document.body.appendChild(document.createElement("iframe"));
frame.style.cssText = "border: 0; height: 400px";
const inner = frame.contentDocument;
inner.write(`<!doctype html><meta http-equiv="Content-Security-Policy" content="img-src 'none'">
  <style>html { scrollbar-width: none } body { margin: 0 } ${css}</style>${html}`);
inner.close();
const cards = inner.querySelector(".cards");
const card = cards.innerHTML.replace('loading="lazy"', "");

const found = [];
for (const screen of screens) {
  frame.style.width = widthFor(screen);
  frame.offsetWidth;
  cards.innerHTML = card;
  const image = cards.firstElementChild;
  await new Promise(done => image.onerror = done);
  found.push([image.currentSrc, parseFloat(getComputedStyle(cards).gridTemplateColumns)]);
  image.removeAttribute("srcset");  // Or it would choose again at every later width.
  image.removeAttribute("src");
}
return found;
"""

# Each screen opens the exported page in a frame, and waits for its first image.
VISIT = WIDTH_FOR + """
for (const screen of given) {
  const frame = document.body.appendChild(document.createElement("iframe"));
  frame.style.cssText = `border: 0; height: 400px; width: ${widthFor(screen)}`;
  frame.src = `/${screen}/shop.html`;
  await new Promise(done => frame.onload = done);
  await frame.contentDocument.querySelector("img").decode();
  await new Promise(done => setTimeout(done, 100));
  frame.remove();
}
return null;
"""


def width_of(address):
    return int(re.search(r"product-(\d+)\.jpg$", address).group(1))


def flags_for(density):
    return [f"--force-device-scale-factor={density / 1_000_000}"]


def sweep(css, html, density, cards, named):
    screens = [*cards, *(screen for screen in range(400, 4000, 50) if screen not in cards)]
    found = browser.run(SWEEP, {"css": css, "html": html, "screens": screens}, flags_for(density))
    for screen, (address, measured) in zip(screens, found, strict=True):
        image, card = width_of(address), cards.get(screen, round(measured))
        if abs(measured - card) > 0.02:
            yield f"at {screen} px, the card is {measured} px and not {card}"
        if image * 1_000_000 < card * density:
            yield f"at {screen} px, a card of {card} px takes only {image}"
        if named and screen in cards and image != named[screen]:
            yield f"at {screen} px, it takes {image} and not {named[screen]}"


def visit(css, html, screens, named, flags, zoom=1):
    """The style sheet comes late, and each screen has to fetch its named image and no other."""
    fetched = {screen: set() for screen in screens}

    def answer(path):
        asked = re.fullmatch(r"/(\d+)/(.*)", path)
        if not asked:
            return None
        if asked[2] == "shop.html":
            head = '<!doctype html><link rel="stylesheet" href="shop.css">'
            return "text/html", f'{head}<body style="margin: 0">{html}'.encode()
        if asked[2] == "shop.css":
            time.sleep(0.3)
            return "text/css", css.encode()
        fetched[int(asked[1])].add(width_of(path))
        return "image/svg+xml", b'<svg xmlns="http://www.w3.org/2000/svg"/>'

    browser.run(VISIT, screens, flags, answer, zoom)
    for screen in screens:
        if fetched[screen] != {named[screen]}:
            yield f"a visit at {screen} px fetches {sorted(fetched[screen])} and not {named[screen]}"


def checks_of(number, project):
    """One function for each density, which returns a summary and what went wrong."""
    export = exported.of_project(project)
    css, html = export.css, export.html
    cards = {layout.screen: layout.card for layout in export.layouts}
    named = {at.millionths: {it.screen: it.image for it in at.named} for at in export.densities}
    expected = {at.millionths: at.visitors for at in export.densities}

    def check(density):
        visitors = expected.get(density, [])
        wrong = list(sweep(css, html, density, cards, named.get(density)))
        if visitors:
            wrong += visit(css, html, visitors, named[density], flags_for(density))
        counts = f"{len(cards)} widths, {len(visitors)} visits, {len(wrong)} wrong"
        return f"Project {number} at {density / 1_000_000}×: {counts}", wrong

    return [functools.partial(check, density) for density in [*named, UNEXPECTED]]


def main(projects):
    browser.chromium_or_skip()
    checks = [check for pair in enumerate(projects, 1) for check in checks_of(*pair)]
    with concurrent.futures.ThreadPoolExecutor(3) as pool:
        results = list(pool.map(lambda check: check(), checks))
    for summary, wrong in results:
        print(summary, *wrong[-5:], sep="\n  ")
    return 1 if any(wrong for _, wrong in results) else 0


if __name__ == "__main__":
    sys.exit(main(PROJECTS))
