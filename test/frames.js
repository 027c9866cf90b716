// Frames that stand for a visitor's window. browser.py puts this before every script that it runs.

const NO_SCROLL_BAR = "html { scrollbar-width: none }";

// A frame has a whole number of device pixels. This rounds up, so that it's never under `screen`.
const widthFor = screen => `${Math.ceil(screen * devicePixelRatio - 0.001) / devicePixelRatio}px`;

function addFrame() {
  const frame = document.body.appendChild(document.createElement("iframe"));
  frame.style.cssText = "border: 0; height: 400px";
  return frame;
}

// Puts the exported code in a frame, on a site that may have its own style and its own head.
function openShop({ css, html }, { style = NO_SCROLL_BAR, head = "" } = {}) {
  const frame = addFrame();
  const inner = frame.contentDocument;
  inner.write(`<!doctype html>${head}<style>body { margin: 0 } ${style} ${css}</style>${html}`);
  inner.close();
  return { frame, inner, cards: inner.querySelector(".cards") };
}

// The exported HTML has one card, and a design can have 40 columns.
function fillRow(cards) {
  for (let i = 0; i < 40; i++) cards.append(cards.firstElementChild.cloneNode());
}

function firstRow(cards) {
  const boxes = [...cards.children].map(card => card.getBoundingClientRect());
  return boxes.filter(box => box.top == boxes[0].top);
}
