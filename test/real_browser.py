#!/usr/bin/env python3
"""Lays the exported CSS and HTML out in Chromium, at every width of several designs, and checks
that each column is at the pixel that the page said it would be."""
import json
import os
import pathlib
import re
import shutil
import subprocess
import sys
import tempfile

DESIGNS = [
    "Measures {}",
    "Measures { min_card: 201, max_card: 233, gap: 7, margin: 11, max_columns: 4, widest: 1700 }",
    "Measures { min_card: 300, max_card: 400, sidebar_from: 500, sidebar_width: 350, widest: 1400 }",
    "Measures { gap: 0, margin: 0, narrowest: 1100, widest: 1500 }",
    "Measures { has_sidebar: false, widest: 1200 }",
]

PAGE = """<!doctype html><body><script>
const [css, html, layouts] = %s;
const frame = document.body.appendChild(document.createElement("iframe"));
frame.style.cssText = "border: 0; height: 400px";
const inner = frame.contentDocument;
inner.write(`<!doctype html><style>body { margin: 0 } ${css}</style>${html}`);
inner.close();
const cards = inner.querySelector(".cards");
for (let i = 0; i < 40; i++) cards.append(cards.firstElementChild.cloneNode());

const wrong = [];
for (const [screen, ...expected] of layouts) {
  frame.style.width = screen + "px";
  const boxes = [...cards.children].map(card => card.getBoundingClientRect());
  const row = boxes.filter(box => box.top == boxes[0].top);
  const sidebar = inner.querySelector(".sidebar")?.offsetWidth ?? 0;
  const found = [sidebar, row.length, row[0].width, row[0].left, screen - row.at(-1).right];
  if (`${found}` != `${expected}`) wrong.push(`at ${screen}: ${found} and not ${expected}`);
}
document.body.innerHTML = `<output>${wrong[0] ?? layouts.length + " widths agree"}</output>`;
</script>"""


def exported(design):
    """The design's CSS, its HTML and its layouts, from the page's own rules."""
    lines = [
        f"style_sheet(Survey({design}))",
        f"markup(Survey({design}), [400])",
        f"layouts_text(Survey({design}))",
    ]
    printed = subprocess.run(
        ["stet", "eval", "--json", "site/src/rules/snippets.stet", *lines],
        capture_output=True, text=True, check=True,
    ).stdout
    literals = [line["cases"][0]["results"][0] for line in json.loads(printed)["lines"]]
    css, html, layouts = (json.loads(re.sub(r"\\([{}])", r"\1", text)) for text in literals)
    return css, html, json.loads(layouts)


def verdict(chromium, design):
    with tempfile.TemporaryDirectory(ignore_cleanup_errors=True) as folder:
        page = pathlib.Path(folder, "page.html")
        page.write_text(PAGE % json.dumps(exported(design)))
        dom = subprocess.run(
            [chromium, "--headless", "--no-sandbox", "--hide-scrollbars",
             f"--user-data-dir={folder}/profile", "--dump-dom", page.as_uri()],
            capture_output=True, text=True, check=True, timeout=120,
        ).stdout
    return re.search(r"<body><output>(.*?)</output>", dom).group(1)


def main():
    chromium = os.environ.get("CHROME_PATH") or shutil.which("chromium")
    if not chromium:
        pathlib.Path(os.environ["SKIP_FILE"]).write_text("Chromium isn't installed.")
        return 0

    verdicts = [verdict(chromium, design) for design in DESIGNS]
    for design, said in zip(DESIGNS, verdicts):
        print(f"{design}: {said}")
    return 0 if all(re.fullmatch(r"[1-9]\d* widths agree", said) for said in verdicts) else 1


sys.exit(main())
