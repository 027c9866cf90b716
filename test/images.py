"""Ways to find out which image Chromium takes from the exported HTML, for the scripts beside this."""
import functools
import re
import time
from fractions import Fraction

import browser
import exported

# A density that no project expects. It needs enough pixels, and has no image named for it.
UNEXPECTED = Fraction(7, 4)

# No image may be fetched, or Chromium would prefer a larger one that it already had.
SWEEP = """
const head = `<meta http-equiv="Content-Security-Policy" content="img-src 'none'">`;
const { frame, cards } = openShop(given, { head });
const card = cards.innerHTML.replace('loading="lazy"', "");

const found = [];
for (const screen of given.screens) {
  frame.style.width = widthFor(screen);
  frame.offsetWidth;
  cards.innerHTML = card;
  const image = cards.firstElementChild;
  await new Promise(done => image.onerror = done);
  found.push([image.currentSrc, parseFloat(getComputedStyle(cards).gridTemplateColumns)]);
  image.removeAttribute("srcset");  // Or it would choose again at every later width.
  image.removeAttribute("src");
}
return found;
"""

# Each screen opens the exported page in a frame, and waits for its first image.
VISIT = """
for (const screen of given) {
  const frame = addFrame();
  frame.style.width = widthFor(screen);
  frame.src = `/${screen}/shop.html`;
  await new Promise(done => frame.onload = done);
  await frame.contentDocument.querySelector("img").decode();
  await new Promise(done => setTimeout(done, 100));
  frame.remove();
}
return null;
"""


def width_of(address):
    return int(re.search(r"product-(\d+)\.jpg$", address).group(1))


def named_images(at_density):
    """The image that the page names at each width."""
    return {it.screen: it.image for it in at_density.named}


def sweep(export, screens, scaling, zoom=1):
    """Yields each of these screens, with the image that's taken there and the card's width."""
    given = {"css": export.css, "html": export.html, "screens": screens}
    found = browser.run(SWEEP, given, scaling, zoom)
    for screen, (address, card) in zip(screens, found, strict=True):
        yield screen, width_of(address), card


def wrong_fetches(export, wanted, scaling, zoom=1):
    """The style sheet comes late, and each screen has to fetch its wanted image and no other."""
    fetched = {screen: set() for screen in wanted}

    def answer(path):
        asked = re.fullmatch(r"/(\d+)/(.*)", path)
        if not asked:
            return None
        if asked[2] == "shop.html":
            head = '<!doctype html><link rel="stylesheet" href="shop.css">'
            return "text/html", f'{head}<body style="margin: 0">{export.html}'.encode()
        if asked[2] == "shop.css":
            time.sleep(0.3)
            return "text/css", export.css.encode()
        fetched[int(asked[1])].add(width_of(path))
        return "image/svg+xml", b'<svg xmlns="http://www.w3.org/2000/svg"/>'

    browser.run(VISIT, [*wanted], scaling, zoom, answer)
    for screen, image in wanted.items():
        if fetched[screen] != {image}:
            yield f"a visit at {screen} px fetches {sorted(fetched[screen])} and not {image}"


def wrong_choices(export, density, named):
    """The image has to be enough for the card that Chromium lays out, even outside the range. If the
    page names one, it has to be that one."""
    cards = {layout.screen: layout.card for layout in export.layouts}
    screens = [*cards, *(screen for screen in range(400, 4000, 50) if screen not in cards)]
    for screen, image, measured in sweep(export, screens, density):
        card = cards.get(screen, round(measured))
        if abs(measured - card) > 0.02:
            yield f"at {screen} px, the card is {measured} px and not {card}"
        if image < card * density:
            yield f"at {screen} px, a card of {card} px takes only {image}"
        if named and screen in cards and image != named[screen]:
            yield f"at {screen} px, it takes {image} and not {named[screen]}"


def check_density(number, export, density, named=None, visitors=()):
    wrong = list(wrong_choices(export, density, named))
    if visitors:
        wrong += wrong_fetches(export, {screen: named[screen] for screen in visitors}, density)
    counts = f"{len(export.layouts)} widths, {len(visitors)} visits"
    return f"Project {number} at {float(density)}×, {counts}", wrong


def checks_of(projects):
    """Yields a check of each project at each density that it expects, and at one that it doesn't."""
    for number, project in enumerate(projects, 1):
        export = exported.of_project(project)
        check = functools.partial(check_density, number, export)
        for it in export.densities:
            density = Fraction(it.millionths, 1_000_000)
            yield functools.partial(check, density, named_images(it), it.visitors)
        yield functools.partial(check, UNEXPECTED)
