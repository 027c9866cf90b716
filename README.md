# Cards at Every Width

This is a layout calculator for a grid of product cards. You enter the cards' measures and the
screens that you expect. It shows the screen widths at which the grid gains a column, chooses the
few image widths that waste the fewest pixels, and writes the CSS and HTML for them.

It runs in the browser, with no server. It's written in Stet, whose pages are experimental, and it
has only been tried in Chromium.

    stet run --watch    # serves it at http://127.0.0.1:8080
    stet release        # writes the site to site/dist, to be served at the top of a host

## Using it

1. Enter the card widths, the gap, the margins and the sidebar. Under "Screens to check", set the
   **range** of screen widths that the grid is for.
2. Drag the sketched window or the sawtooth chart under it, or press Sweep, to see each width.
3. Read the warnings. A half-empty last row comes with changes that would clear it.
4. Say which screens you expect, by editing an example or pasting a report, and choose how many
   image widths to export.
5. Copy the CSS and HTML from "Take the code", or copy a link that holds the whole project.

If you need more, you can add [tiers](#tiers) or use [your own image widths](#your-own-image-widths).

### An example

The page first opens with cards of 156 to 280 px, on screens of 320 to 2560 px. "Start over" brings
that back. Press "Paste from analytics", paste these lines, and press "Replace the screens".

    Phone, 390, 3, 600
    Laptop, 1440, 2, 300
    Monitor, 1920, 1, 100

Each line has a name, a width in CSS pixels, a density and a number of visits. The **density** is
the number of device pixels to each CSS pixel. Now choose 3 under "How many widths will you export?"
The top of the page says "Images at 350, 513, 840 waste 4.6%", and the table of screens says this:

| Screen  | Needs  | Gets   | Wasted |
|---------|--------|--------|--------|
| Phone   | 513 px | 513 px | 0%     |
| Laptop  | 350 px | 350 px | 0%     |
| Monitor | 164 px | 350 px | 78.0%  |

The monitor has the fewest visits, so it shares the laptop's image. None of the three gets the
840 px image. That's for the widest card in the range, which is 280 px, at the phone's density.

## What's proved, and what's only tested

These are proved for every design and every list of screens. The files are in site/src/rules.

- **The widths add up.** Margins, sidebar, cards and gaps add up to the screen width, in whole
  pixels. (layout.stet)
- **Every width in the range is checked.** The bands between breakpoints cover them all, and each
  has the right number of columns for every width in it. (survey.stet)
- **The warnings are true, and none is missing or repeated.** They're for squeezed cards, half-empty
  rows, lost columns and capped cards. Each covers just the widths that have its problem, and its
  figures are right. (warnings.stet, with the meanings in proofs/warnings.stet)
- **No card gets an image smaller than it needs,** at any width in the range, up to the
  [top density](#images-and-sharpness). (plan.stet)
- **The chosen widths are the best there are.** No set of as many widths or fewer that keeps every
  card sharp wastes fewer pixels on the expected screens. The counts of wasted pixels, and of the
  visits that get each image, are right. (chooser.stet, plan.stet, tally.stet)

Three more are proved for a model of the exported code and of a browser, in sizes.stet and
proofs/sizes.stet. The model's browser has a width in whole pixels and a density in whole
millionths, works exactly, and takes the smallest image that's enough. A real one may reuse a larger
image that it has, or take a smaller one to save data.

- **No visitor gets a blurry card,** on any screen from 200 to 7680 px, up to the top density.
- **An expected screen in the range fetches the image that the page names.**
- **The exported cards are never wider** than the widest in the range, or than the maximum that
  applies at the nearest width in it.

More is proved in the finer rules below, where it's marked **Proved**. Take the rest of them as only
tested. Every proof is about the values that the page works out, and these jobs are left to tests:

- Tests check the reading of what you type or paste, and that a button's change reaches the project.
  They also check saving, Undo and the text of a link.
- Page tests read back all that's drawn or worded, including the sketch, the charts, the tables, the
  percentages and the warnings' sentences.
- The text of the exported code is read back for generated designs and screens, and is
  [tried in Chromium](#the-code-and-its-tests), with and without zoom.
- Tests check that no image is chosen for nothing. The proof would allow a spare one.

Working out the layouts, the warnings, the remedies and the exported `sizes` is proved never to
crash. Choosing images and counting waste are only tested, at the largest inputs. A count that grew
too large would stop with an error, and not give a wrong answer.

## The finer rules

### Layouts

**Proved** (layout.stet, design.stet):

- There are as many columns as fit at the minimum card width, up to the limit on columns. The cards
  then grow, all to the same whole width, up to the maximum. What's left goes to the margins, and an
  odd pixel goes to the right one. The sidebar has one gap beside it.
- A card is only squeezed below the minimum if even one doesn't fit.
- A design is refused just for tiers that start out of order, a minimum over its maximum, a range
  that doesn't run upward, or a width in it with no room for a card. The tier that's picked out is
  at fault, and the width is the first with no room.

### Tiers

Tiers give phones, tablets and desks their own measures. A design has one to four, numbered from the
narrowest up. Each has its own minimum and maximum card width, most columns, gap and side margins.
The products, the sidebar and the range are shared.

- The first tier starts at 200 px. Each later one starts above the one before, and at 7680 at most.
- "Add a tier" starts one at the sketch's width, as a copy of the tier there. Any tier but the first
  can be removed, unless that would leave no room for a card. The page says why it refuses either,
  and otherwise leaves you editing the tier that got the widths.
- An unused tier is kept and marked. It changes no answer and none of the code, but its start has to
  be in order, and its minimum can't be over its maximum.
- Choosing a tier in use moves the sketch to its first width in the range, unless it's in that tier
  already. Moving the sketch doesn't change which tier you're editing.

**Proved** (design.stet, layout.stet, tiers.stet, survey.stet):

- A width's tier is the last that has started, and its layout is what a design with only that tier
  would give. A tier is unused just when the range has none of its widths.
- A tier's start in the range is a breakpoint, even if the columns stay the same.
- Adding a tier changes no width's measures, and is only refused if one starts there or there are
  four. Removing one gives its widths to the one before and changes no others, and only a lack of
  room can be wrong afterward.

### Warnings and remedies

- A last row is half empty if half or more of its places are empty. It gets a new warning wherever
  the number of columns changes.
- Apart from lost columns, a warning judges each width by its own tier, and runs on across a tier's
  start.

**Proved** (layout.stet, warnings.stet, rows.stet):

- Columns are only lost where a tier starts or the sidebar appears. Every loss has its own warning,
  from that pixel until the columns are all back or the range ends, so two can overlap. Its cause is
  whichever of the two happens there, or both, even if one alone would take as many.
- With any one remedy, no last row in the range is half empty. The page offers the nearest numbers
  of products that would do, below and above yours, if there are any from 1 to 500. It lowers the
  limit on columns only in a tier with a half-empty row, and no further than it must.

### The sketch and the charts

- A press on the sketched window's grip changes nothing, and a drag keeps the grip under the pointer
  as far as the range goes. A press elsewhere in the sketch brings the edge to the pointer. In a
  browser under 640 px wide, the window is scaled to fit, so the grip may stay behind, and a drag
  goes by the scale that it began with.
- On a chart, the arrow keys move by a pixel, or by ten with Shift. Page Up and Page Down move by a
  breakpoint.
- The Screen field ignores text such as `768px`, without saying so.
- The sawtooth draws each tier's minimum and maximum over its own widths. One that's far above every
  card is named at the top, with an arrow. A tier that's too narrow on the chart has no labels.
- A "min" or "max" label is hidden while the card's width would print over it, though its line is
  drawn. The labels' widths are estimated, so one can go a few pixels early.

### Expected screens and pasted reports

- The examples' numbers of visits are made up, and each lists only the screens that have some.
- In a report, a first line with no digits is a heading, and is skipped unread.
- A quotation mark opens a quoted cell only if it's the first thing in the cell, spaces aside. In a
  cell that isn't quoted it's an ordinary character, as in `27" iMac`. A quoted name can hold
  commas, semicolons and tabs, and `""` stands for a mark in it.
- Spaces after the closing mark are ignored. Other text there refuses the whole report, and so does
  a quoted cell that's never closed.
- A pasted name that's only digits has to be quoted, whatever separates the cells, or the report is
  refused. It could be part of a width, as in `1,920, 1, 5000`, or a width with a height after it.
  In the table, a name can be anything.
- Densities are kept to six places, and the rest is dropped. One that's within half a millionth of a
  multiple of 0.000025 is taken for that, as 3.299999952316284 is for 3.3.
- If you leave a cell by pressing elsewhere in a sorted table, the rows keep their order until you
  let go.

### Images and sharpness

- A card needs an image of its width times the screen's density, rounded up, and gets the smallest
  that's wide enough.
- Only the expected screens that are in the range count toward the images. The **top density** is
  the highest of theirs, or 1× if that's higher. A sharper screen can get a blurry card, as a 3.5×
  phone can if only 3× is expected, and listing it only helps if it's in the range.
- The largest image covers the widest card in the range at the top density, so it may get none of
  the expected visits.
- Waste is the pixels sent but not needed, for one card on each expected visit. It's counted for
  square images, and any other fixed shape gives the same widths and percentages.
- The waste is for windows exactly as wide as the listed screens. A window that's a pixel wider can
  get a much larger image, which only the image chart shows.
- A browser's density can be a little high, so that it would pass over an image that fits exactly.
  So both a card's need and the exported `sizes` take the card to be 0.0001 px narrower than it is.

**Proved** (screens.stet): A card that counts as sharp has a pixel of its image for each device
pixel. That's exact at a density of three places or fewer. At any other, the image may be short by
1/2000 of a pixel, and no more.

### Your own image widths

"Use my widths" puts the widths under "Compare with the widths you use now" in place of the chosen
ones. They then appear in the summary, the images' heading, the pictures and their shares of visits,
the image chart, the table of screens and the exported HTML. The switch never changes a layout or
the CSS, and it's off at first.

- A space splits a width, so `1 200` is read as 1 and 200.
- The page says that the widths are yours, and doesn't call their waste the least possible. The bars
  and the comparison describe the chosen widths. A bar leaves the switch on, and doesn't limit how
  many of yours are used.
- While yours can't be used, the switch stays on, and the page says why under the field and above
  the code. A change to the design or the screens can bring that about.

**Proved** (lineup.stet, tally.stet, proofs/sizes.stet):

- Yours are used just when the switch is on, the field isn't empty or unreadable, and it has at most
  16 different widths, which keep every card in the range sharp at the top density. Otherwise the
  images are the chosen ones.
- Each width that was read is used once, from the smallest up, even if it gets no visits.
- Whatever is typed, the proofs above about sharp cards, the counts and the image that's fetched
  hold for yours too.

### The exported code

- The code is made for the range alone. "Take the code" always names the range, and so does a
  comment at the top of the CSS.
- A screen outside the range gets the columns, sidebar, gap and margins of the nearest one inside
  it. That can make its cards unusable, and the page only warns of it for a listed screen.
- That warning stands above the code on both tabs, and its button widens the range. If the wider
  range would leave no room for a card, there's no button, and the warning gives the first width
  with no room. That may be in a tier that's unused until then.
- On a right-to-left site, the code gives the mirror image of the layout.
- Screen widths are those of media queries, which include a scroll bar. The bar comes out of the
  margins. Where they're too narrow for it, the cards give up the rest, down to nothing. A scroll
  bar never makes a card wider, so its image stays sharp.
- The CSS doesn't override a site's scroll bar. If a site forces a bar or a gutter on its `html`,
  Chromium takes it out of `100vw`, and so out of the cards, which can then be under their minimum.
  `overflow-y: scroll` on `body` doesn't do that.
- The `sizes` depend only on the screen, so it doesn't matter when the style sheet arrives. They
  have an entry wherever an expected density moves to another image. That's about 40 when the page
  first opens, and can be hundreds for a report with dozens of densities. At any other density, a
  card can be taken for wider than it is, by less than a pixel, and so get the next larger image.

**Proved** (coverage.stet):

- An expected screen counts toward the warning just when it's outside the range, even if it has no
  visits. The numbers of such screens, of their visits and of all the visits are exact.
- The widened range holds every expected screen, and is no wider than that needs. Neither end moves
  inward, and no other measure changes. It's only refused for a width that has no room for a card.
- "Take the code" says that it leaves the sidebar out just when that's switched on, and no width in
  the range has it.

### Under zoom

A zoomed window's width can have a fraction, as 1163.6 px does. The exported code gives it the whole
of the layout for 1163, and that width's image. Within 1/64 px of 1164, it gives it 1164's.

Paste a density just as the browser reports it. These limits are left:

- The page names images for whole widths, so list that window as 1163, even if its screen is
  reported as 1164.
- A density that's been shortened is another density. At 1.667, a card of 300 px needs 501, while a
  browser at 1.6666666 is content with 500.
- Where an image is within a fortieth of a pixel of fitting a card exactly, but doesn't, the
  browser's rounding can still choose the image next to the named one. That takes a density that's
  no simple fraction, a window that's within 1/64 px of the next whole width, or a card of over
  900 px at over 4×.

### Wrong entries and Undo

- While an entry is wrong, the page says why, and shows the last design that worked. If there are
  several tiers, the message names the entry's tier, and shows from any of them.
- Adding a tier, removing one and widening the range all work on the last design that worked.
  Unfinished entries go on waiting, each with its tier, if they're still wrong, and otherwise are
  dropped. Widening replaces any for the range, and changes nothing else in the project.
- Each of those three is one step for Undo, and so are the button that limits columns and the
  "Use my widths" switch.
- Undo of a wrong entry also takes back the change before it.
- Start over asks nothing. Undo ends at a reload, so Start over, an example or a pasted report is
  then final. Unfinished entries end there too. Those are a wrong field, a report that isn't sent,
  and a table's cell, which is only saved on Enter or on leaving it.
- A double click counts as one press on a button that removes a screen or a tier, or that forgets a
  project or brings one back. Separate presses count one each.

### Saves and links

- The whole project is saved in the browser, and travels in a link. All tabs show the same project,
  and a change in one clears the others' Undo and wrong entries.
- Opening a link sets your own project aside, where it stays until you bring it back or forget it.
  Two that are set aside can look alike, since their descriptions leave out some of the measures.
- Older saves and links open too. One from before there were tiers has a single tier, and one from
  before "Use my widths" has that off. One from when densities had three places keeps its own, such
  as 1.334, until you paste them again.
- A copy of the page from before tiers, or before densities of six places, can't read the new ones.

**Proved** (workspace.stet): Opening a link, or bringing a project back, loses none of your own.
Each is either open or set aside afterward, unless it's the page's example, or came from a link and
is unchanged.

## The code and its tests

In site/src, rules/ has the plain functions and their proofs, state/ has the vars, and views/ has
the markup, each with its own styles. The page tests share their steps in views/steps.tests. To
check it all, run `stet prove --thorough` and `stet test --thorough --scripts`.

rules/snippets.tests checks the exported text against the stand-in for a browser in
rules/read_back.tests, and imitates Chromium's rounding at over a hundred zooms and scalings. The
scripts in test/ try that text in Chromium itself, and the other files there are what they share.

- real_layouts.py lays it out at every width of nine designs, with no scroll bar, with one of 15 px
  and from right to left, and compares it with the page's own answers. It also tries one design with
  a scroll bar that's forced.
- real_images.py, real_tiered_images.py and real_own_images.py check the image that's chosen at
  every width of seven projects, and at some outside their ranges, at each expected density and at
  one other. They also open each expected screen with the style sheet arriving late, and check that
  only the named image is fetched.
- real_zoomed_layouts.py checks the layout in every window of three designs, at nine zooms and
  scalings, with no scroll bar. real_zoomed_images.py checks the image that's named and chosen at
  nine, for small and large cards.

The page uses Stet's look, icons, data tables, code view, undo, dialog, tabs, toasts, tooltips and
shortcuts. It leaves these parts where they might have fitted:

- widgets/tabs doesn't report a press on the tab that's selected, which has to bring the sketch back
  into the tier that's being edited. So the tiers are the look's segmented buttons.
- widgets/range_slider can't hold a minimum that's over its maximum, which the form allows for a
  while, so that the two can be changed in either order.
- extra/panes' divider is only dragged from its own line, and stops a finger from scrolling. The
  sketch takes a press anywhere, and has to let a finger scroll, so it shares the charts' dragging.
- extra/zoomable would scale a chart's labels and take over its drag. Narrowing the range of screens
  zooms the charts instead.
