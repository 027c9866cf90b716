# Reviews

The three bugs below have since been fixed, and so have the comma in a pasted width and the double
click. The owner has left the other points as they are.

## 2027-01-09, at daf6555

I tried the released page in Chromium 156:

- 150 generated projects with up to four tiers, against a separate brute-force model. Their
  breakpoints, warnings' widths, images and waste all agreed, and the remedies worked. For 70 of
  them I also opened the exported code on up to three expected screens, and found nothing wrong.
- The exported code under browser zoom and display scaling, where both bugs below showed.
- Odd pasted reports, sorted tables, Undo, two tabs, Back and Forward, damaged links, a full or
  damaged store, and a save and a tab from before there were tiers. None lost work unannounced.
- The limits: 200 screens and densities, 16 own widths and 200 to 7680 px. An edit took 0.25 s.

### Bugs

**1. An expected screen can fetch another image than the one that the page names.**

- Input: in the first example, set Side margins to 10, and paste
  `Zoomed laptop, 1163, 1.6500000953674316, 500`. That's what Chromium reports for a Full HD laptop
  with 150% scaling and 110% zoom. Open the exported code there, with a window as wide as the screen.
- Right answer: it fetches the image in its row of the table. README.md and the ticket's "Must hold"
  both say so of an expected screen in the range.
- What happened: the page says that it needs 264 px, gets 264 and wastes 0%. Chromium fetches
  product-462.jpg, which has three times the pixels. It does the same on a screen of whole pixels:
  with the margins left at 16, paste a width of 1172, and emulate 1172 px at that density.
- It goes the other way too. In the first example, paste `Tablet, 498, 1.3333333730697632, 500`,
  turn on "Use my widths", and emulate that screen. The page says that it needs 301 px, gets 600
  and wastes 74.8%. Chromium fetches product-300.jpg, which fits its card of 225 px exactly.

**2. At 110% zoom, the exported grid can lose its sidebar at the width where that appears.**

- Input: in the first example, set "Appears at" to 1000. Open the exported code at 110% zoom in a
  window of 1100 px, so that `innerWidth` is 1000.
- Right answer: the page's layout for 1000 px, which is a sidebar and 4 cards of 161 px, or else its
  layout for 999 px, which is 5 cards of 180 px. "Take the code" says that it lays the cards out to
  the same pixel.
- What happened: neither. There are 4 cards of 161 px and no sidebar. They start at the left margin,
  and the 276 px for the sidebar and its gap are empty on the right. A window a pixel wider or
  narrower is right. It also happens with the sidebar at 960, and at 1280 with 150% scaling.

### For the owner to decide

None of these breaks a stated rule, but each could hurt someone.

- **A comma in a pasted width is misread without a word.** `1,920, 1, 5000` becomes a screen named
  "1" that's 920 px wide, and `1920,1080,1,500` one named "1920" that's 1080 px wide. The images are
  then chosen for those. Both fit the format, and only the table shows it. Should a name that's just
  a number be refused?
- **A screen that's sharper than any expected in the range gets a blurry card.** Paste only
  `1920,1,500`, and a 390 px phone at 3× gets 280 px for a card that needs 513, with no warning.
  List that phone too but set Narrowest to 400, and it gets 241. The warning about screens that are
  left out then speaks of columns and the sidebar, and not of blur.
- **The code can be unusable outside the range.** With Narrowest at 1024, a 390 px phone gets cards
  of 8 px. The page only warns of that if such a screen is listed.
- **Start over asks nothing, and a reload makes it final.** So does any change in another tab.
- **Projects that are set aside can look the same.** Two that differ only in products, margins,
  sidebar, range or own widths have the same description, so "Forget it" can take the wrong one.

## 2027-01-09, second review, at 7bb1583

The code is the same as above, so those two bugs are still open. I tried the released page in
Chromium 156, where that review didn't look:

- Dragging the sketch by mouse and by touch, with several ranges and windows. The bug showed here.
- 24 runs of 90 random presses, drags and entries, right and wrong. The fields agreed with what was
  saved, and Undo to the start, Redo to the end and a reload each gave the right page.
- The sawtooth's labels and the sketch's last row, measured at every 20th width of 24 generated
  designs, in windows of 320 to 1400 px. The card's width never printed over a limit's label.
- The exported code on 21 expected screens at 0.5× to 5×, as on a phone, and with a forced scroll
  bar or gutter. Each fetched its named image. Copying HTML of 500 lines gave all of it.
- 200 screens of 100,000,000 visits each, odd and very long names through a reload and a link, three
  links opened at once, a frozen tab, a tab kept for Back, Ctrl+Z and double clicks.

### Bugs

**1. The sketched window jumps when you take hold of its grip, and can go the wrong way.**

- Input: in the first example, in a browser 1920 px wide, set Widest to 1440 and Screen to 1200.
  Press the grip on the sketched window's right edge, and drag it 100 px to the right.
- Right answer: the press leaves the screen at 1200, and the drag widens it. The page says "Drag the
  window or the chart", and README.md says that the sketch's edge lands on a value of the chart's
  axis. That's how it works with Widest at 2560 or 1920.
- What happened: the press alone made it 954, and the edge jumped 155 px away from the pointer. The
  drag to the right ended at 1081, which is narrower than it began. Four presses on the grip, with
  no drag, gave 954, 759, 604 and 480.
- It jumps upward too. In a browser 1400 px wide, with a range of 1024 to 1920, a press on the grip
  takes 1440 to 1696.
- On a 390 px phone it happens in the first example as it stands. Dragging the grip 5 px to the left
  takes the screen from 1600 up to 2517, and the grip doesn't follow the finger.

The figures are right for the width that it lands on, and no work is lost.

### For the owner to decide

None of these breaks a stated rule.

- **A double click removes two things.** With two projects set aside, one on the first "Forget it"
  forgets both, since the second slides under the pointer. It takes two Undos to get them back, and
  a reload makes it final. One on iPhone 14's ✕ removes the Pixel too, and one on tier 3's Remove
  takes tier 2 as well.
- **Undo of a wrong entry also takes back the change before it.** Remove a screen, type `2o` for
  Gap, and press Undo. The gap is mended, but the screen is back too, which may be out of sight.
- **The Screen field ignores `768px` without a word,** though it's marked "px" and the design's
  fields take that. It goes on showing `768px` after Enter, and "Add a tier" starts one at 1600.
- **The waste is for windows exactly as wide as the listed screens.** Paste `1707, 1.5, 500` and
  `390, 3, 500`, and the page says 0%. A window of 1708 px at 1.5× needs 242 px and gets 513, not
  240. Only the image chart shows that. Should the page say so beside the figure?
- **A space that marks thousands splits one of your widths.** `300, 600, 1 200, 1 900` exports
  images of 1, 200, 300, 600 and 900 px. The heading lists them, but nothing warns.
