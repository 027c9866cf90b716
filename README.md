# Cards at Every Width

A layout calculator for a grid of product cards. It finds the screen widths at which the grid gains
a column, and the few image widths that serve it with the least waste. It runs in the browser, with
no server. It's written in Stet, whose pages are experimental, and has only been tried in Chromium.

    stet run --watch    # serves it at http://127.0.0.1:8080
    stet release        # writes the site to site/dist, to be served at the top of a host

## Using it

1. Enter the card widths, the gap, the margins and the sidebar. Add tiers to give phones, tablets
   and desks their own measures.
2. Drag the sketched window or the sawtooth under it, or press Sweep. On a chart, the arrow keys
   move by a pixel, or by ten with Shift, and Page Up and Page Down move by a breakpoint.
3. Read the warnings. A half-empty last row comes with changes that would clear it.
4. Say which screens you expect, by editing an example or pasting a report, and choose how many
   image widths to export, or use your own. The examples' numbers of visits are made up, and each
   lists only the screens that have some.
5. Copy the CSS and HTML, or a link that holds the whole project.

A press on the sketched window's grip changes nothing, and a drag keeps the grip under the pointer
as far as the range goes. A press elsewhere in the sketch brings the edge to the pointer. In a
browser under 640 px wide, the window is scaled to fit, so the grip may stay behind, and a drag goes
by the scale that it began with.

Work is saved in the browser, and there's Undo. While an entry is wrong, the page says why, and
shows the last design that worked. Undo ends at a reload, so Start over, an example or a pasted
report is then final. Unfinished entries end there too: a wrong field, a report that isn't sent, or
a table's cell, which is only saved on Enter or on leaving it. If you leave it by pressing elsewhere
in a sorted table, the rows keep their order until you let go.

A double click counts as one press on a button that removes a screen or a tier, or that forgets a
project or brings one back. Separate presses count one each.

Opening a link sets your own project aside, where it stays until you bring it back or forget it.
A link's project isn't set aside unless you've changed it.
All tabs show the same project, and a change in one clears the others' Undo and wrong entries.

In a pasted report, a quotation mark opens a quoted cell only if it's the first thing in the cell,
spaces aside. In a cell that isn't quoted it's an ordinary character, as in `27" iMac`. Spaces after
the closing mark are ignored. A quoted cell that's never closed refuses the whole report, and so
does other text after the closing mark. A quoted name can hold commas, semicolons and tabs, and
`""` stands for a mark in it. A first line with no digits is a heading, and is skipped unread.

A pasted name that's only digits has to be quoted, whatever separates the cells, or the report is
refused. It could be part of a width, as in `1,920, 1, 5000`, or a width with a height after it. A
name that's typed in the table can be anything.

## Tiers

A design has one to four tiers, numbered from the narrowest up. Each has its own minimum and maximum
card width, most columns, gap and side margins. Products, the sidebar and the range are shared.

- The first tier starts at 200 px. Each later one starts above the one before, and at 7680 at most.
  A tier lasts until the pixel before the next.
- At every width in the range, the layout is what a design with only that width's tier would give.
- A tier with no width in the range is kept, and marked as unused. It changes no answer and none of
  the code. Its start still has to be in order, and its minimum can't be over its maximum.
- "Add a tier" starts one at the sketch's width, as a copy of the tier there, unless one starts
  there already or there are four. Any tier but the first can be removed, and its widths go to the
  one before, unless that would leave no room for a card. The page says why it refuses either. Each
  is one step for Undo, and leaves you editing the tier that got the widths.
- Adding or removing a tier works on the last design that worked. Unfinished entries stay with
  their tiers if they're still wrong, and otherwise are dropped.
- Choosing a tier in use moves the sketch to its first width in the range, unless it's in that tier
  already. Moving the sketch doesn't change which tier you're editing.
- If there are several tiers, a wrong entry's message names its tier, and shows from any of them.
- A tier's start is a breakpoint, even if the columns stay the same.
- The sawtooth draws each tier's minimum and maximum over its own widths. One that's far above every
  card is named at the top, with an arrow. A tier that's too narrow on the chart has no labels.
  A "min" or "max" label is hidden while the card's width would print over it, and its line stays.
- Every loss of columns has its own warning, which lasts until there are at least as many as just
  before it, or the range ends. So two can overlap. Its cause is whatever changes at that pixel. If
  a tier starts just where the sidebar appears, it names both, even if one alone would take as many.
- The other warnings judge each width by its own tier, and run on across a tier's start. As at any
  breakpoint, a half-empty row gets a new warning if the number of columns changes.
- The suggested numbers of products suit every tier. The button that limits columns lowers only the
  tiers that have a half-empty row, each to the highest limit that clears it, in one step for Undo.
- Tiers are saved, and travel in links. A project or a link from before there were tiers has one.
  A copy of the page from before then can't read the new ones.

## Your own image widths

"Use my widths" puts the widths under "Compare with the widths you use now" in place of the chosen
ones: in the summary, the images' heading, the pictures and their shares of visits, the image chart,
the table of screens and the exported HTML. It never changes a layout or the CSS.

- They're listed from the smallest up. A repeat counts once, and a width with no visits stays in.
- The page says that they're yours, and doesn't call their waste the least possible. The bars and
  the comparison still describe the chosen widths. A bar leaves the switch on, and doesn't limit how
  many of yours are used.
- They can't be used if the field is empty or unreadable, has over 16 different widths, or would
  leave a card blurry. That's any card in the range at the highest expected density, even on a
  screen that isn't listed, so a change to the design or the screens can bring it about.
- Until that's mended, the page uses the chosen widths, and says why under the field and above the
  code. The switch stays on.
- On an expected screen in the range, the code fetches the image that the page names, either way.
- The switch is saved, travels in links, and is one step for Undo. It's off in the first example,
  and in anything saved or linked before there was one.

## The screens that the code is for

The code is made for the range alone, which is set under "Screens to check".

- "Take the code" always names the range, and so does a comment at the top of the CSS.
- If any expected screen is outside the range, even one with no visits, a warning stands above the
  code on both tabs. It gives the number of such screens, and their visits out of all the visits.
- Its button widens the range just enough to hold every expected screen. It never narrows either
  end, changes nothing else in the project, and is one step for Undo. It replaces any unfinished
  entry for the range. Other entries go on waiting if they're still wrong, and otherwise are
  dropped.
- If the wider range would leave no room for a card, there's no button, and the warning says at
  which width. That's the first with no room, which may be in a tier that's unused until then.
- If the sidebar is on but only appears past the end of the range, the code has no sidebar, and
  "Take the code" says so.

## How it works things out

- There are as many columns as fit at the minimum card width, up to the limit on columns. The cards
  then grow, all to the same whole width, up to the maximum. What's left goes to the margins, and an
  odd pixel goes to the right one. The sidebar has one gap beside it. On a right-to-left site, the
  exported code gives the mirror image.
- If even one card doesn't fit, it's squeezed below the minimum, with a warning. A design that
  leaves no room at all is refused.
- A last row is half empty if half or more of its places are empty.
- A card needs an image of its width times the screen's density, rounded up, and gets the smallest
  that's wide enough.
- Densities are kept to six places, and the rest is dropped. One that's within half a millionth of a
  multiple of 0.000025 is taken for that, as 3.299999952316284 is for 3.3. A project or a link from
  when they had three places keeps its own, such as 1.334, until you paste them again. A copy of the
  page from then can't read the new ones.
- A browser's density can be a little high, so that it would pass over an image that fits exactly.
  So both a card's need and the exported `sizes` take the card to be 0.0001 px narrower than it is.
  That changes no need at a density of three places or fewer.
- Waste is the pixels sent but not needed, for one card on each expected visit. It's counted for
  square images, and any other fixed shape gives the same widths and percentages.
- The largest image covers the widest card in the range at the highest expected density, or at 1× if
  that's higher. So it may get none of the expected visits. A screen outside the range is left out.
  The chosen images are ready for the sharpest screen expected in the range, and no more, so a 3.5×
  phone can get a soft one if only 3× is expected.
- In the exported code, a screen outside the range has the columns, sidebar, gap and margins of the
  nearest one inside it. Its cards grow no wider than that tier's maximum, or than the widest in the
  range, since there's no image for them.
- Screen widths are those of media queries, which include a scroll bar. In the exported CSS, a
  scroll bar comes out of the margins. Where they're too narrow for it, the cards give up the rest,
  down to nothing. The CSS doesn't override a site's scroll bar. If a site forces a bar or a gutter
  on its `html`, Chromium takes it out of `100vw`, and so out of the cards, which can then be under
  their minimum. `overflow-y: scroll` on `body` doesn't do that. A scroll bar never makes a card
  wider, so its image stays sharp.
- The exported `sizes` depend only on the screen, so it doesn't matter when the style sheet arrives.
  They have an entry wherever an expected density moves to another image. That's about 40 for the
  first example, and can be hundreds for a report with dozens of densities. At any other density, a
  card can be taken for wider than it is, by less than a pixel, and so get the next larger image.

## Under zoom

A zoomed window's width can have a fraction, as 1163.6 px does. The exported code gives it the whole
of the layout for 1163, and that width's image. Within 1/64 px of 1164, it gives it 1164's.

Paste a density just as the browser reports it. These limits are left:

- The page names images for whole widths, so list that window as 1163, even if its screen is
  reported as 1164.
- A density that's been shortened is another density. At 1.667, a card of 300 px needs 501, while a
  browser at 1.6666666 is content with 500.
- Where an image is within a fortieth of a pixel of fitting a card exactly, but doesn't, the
  browser's rounding can still choose the image next to the named one. That takes a density that's
  no simple fraction, a window that's within 1/64 px of the next whole width, or a card of over
  900 px at over 4×.

## Known limits

- The Screen field takes only a bare number, and ignores text such as `768px` without saying so.
- Undo of a wrong entry also takes back the change before it.
- Start over asks nothing before it replaces your project.
- Two projects that are set aside can look alike, since their descriptions leave out the products,
  margins, sidebar, range and your own widths.
- A space splits one of your widths, so `1 200` is read as 1 and 200.
- The waste is for windows exactly as wide as the listed screens. A window that's a pixel wider can
  get a much larger image, which only the image chart shows.
- Cards can be unusable outside the range, and the page only warns of that for a listed screen.

## The rules, and what's proved

These are proved for every design and every list of screens, in site/src/rules. Each is about the
values that the page works out. Reading what you enter, putting a button's change in the project,
saving, drawing and writing the code are only tested.

The rules about images count only the expected screens that are in the range. The **top density**
is the highest of theirs, or 1× if that's higher. A screen that's sharper than that can get a
blurry card. Listing it doesn't help unless it's in the range. A card counts as sharp if its image
has a pixel for each device pixel. That's exact at a density of three places or fewer. At any other,
the image may be short by 1/2000 of a pixel, and no more. (screens.stet)

- **The widths add up.** Margins, sidebar, cards and gaps add up to the screen width, in whole
  pixels. The columns are as many as fit, and the cards as wide as fit, within their tier's limits.
  A card is only under the minimum if even one doesn't fit. (layout.stet)
- **A tier's measures never affect another tier's layouts.** A width's tier is the last that has
  started. Any design with the same sidebar and those measures there gives it the same layout.
  (design.stet, layout.stet)
- **A design is refused just for** starts out of order, a minimum over its maximum, a range that
  doesn't run upward, or no room at a width in it. The tier that's picked out is at fault, and the
  width is the first with no room. (design.stet)
- **Adding a tier changes no width's measures,** and is only refused if one starts there or there
  are four. Removing one gives its widths to the one before and changes no others, and only a lack
  of room can be wrong afterward. A tier is unused just when the range has none of its widths.
  (tiers.stet)
- **Every width is checked.** Each width in the range is laid out. The bands between breakpoints
  cover them all, and each has the right number of columns for every width in it. Each tier that
  starts in the range begins a band. Columns are only ever lost where a tier starts or the sidebar
  appears. (survey.stet, layout.stet)
- **The warnings are true, and none is missing or repeated.** That holds for squeezed cards,
  half-empty rows, lost columns and capped cards. Each warning covers just the widths that have its
  problem, and its figures are right. Every loss of columns has its own, which begins at the loss,
  and lasts until they're all back or the range ends. Its cause includes a tier just if one starts
  there, and the sidebar just if it appears there.
  (warnings.stet, with the meanings in proofs/warnings.stet)
- **The remedies work, and are the nearest.** With any one of them, no last row is half empty in the
  range. The page offers the nearest numbers of products that would do, below and above yours, if
  there are any from 1 to 500. It lowers the limit on columns only in a tier with a half-empty row,
  and no further than it must. (rows.stet)
- **No card gets an image smaller than it needs,** at any width in the range, and at any density up
  to the top density. That holds with "Use my widths" on too, whatever is typed.
  (plan.stet, lineup.stet)
- **Your widths are used whenever they can be:** just when the switch is on, the field can be read,
  and it has at most 16 different widths, which keep every card sharp. The images are then the
  widths that were read, each once, from the smallest up. Otherwise they're the chosen ones. Which
  reason the page gives is only tested. (lineup.stet)
- **The chosen widths are the best there are.** No set of as many widths or fewer that keeps every
  card sharp wastes fewer pixels on the expected screens. The counts of wasted pixels, and of the
  visits that get each image, are right, for yours too. (chooser.stet, plan.stet, tally.stet)
- **The screens that the code leaves out are counted right.** There's a count just when an expected
  screen is outside the range, and its numbers of screens and visits are exact. The sidebar is said
  to be left out just when it's on and no width in the range has it. (coverage.stet)
- **The widened range holds every expected screen, and is no wider than that needs.** Neither end
  moves inward, and no other measure changes. It's only refused for a width in it that has no room
  for a card. (coverage.stet)
- **Opening a link, or bringing a project back, loses none of your own.** Each is either open or set
  aside afterward, unless it's the page's example, or came from a link and is unchanged.
  (workspace.stet)

Three more rules are proved for a model of the exported code and of a browser, in sizes.stet and
proofs/sizes.stet:

- **No visitor gets a blurry card,** on any screen from 200 to 7680 px, in the range or not, up to
  the top density.
- **An expected screen in the range fetches the image that the page names,** whether the widths are
  yours or chosen.
- **The exported cards are never wider** than the widest in the range, or than the maximum of the
  nearest tier in use.

The model's browser has a width in whole pixels and a density in whole millionths, works exactly,
and takes the smallest image that's enough. A real one may reuse a larger image that it has, or take
a smaller one to save data. What it does under zoom is only tested.

Working out the layouts, the warnings, the remedies and the `sizes` is proved never to crash.
Choosing images and counting waste aren't: a count that grew too large would stop with an error,
and not give a wrong answer. They're tested at the largest inputs.

## What's only tested

- All that's drawn or worded: the sketch, the charts, the tables, the percentages and the warnings'
  sentences. Page tests read these back, and press the remedies' buttons and the one that widens
  the range.
- Reading what's typed or pasted, and rounding a density. report.tests reads generated lines
  back, however they're quoted and spaced, and checks what wrong ones are told.
- Dragging the sketch at any scale, and that a double click removes one thing.
- Saving, Undo and the text of a link, including those from before there were tiers, the switch or
  densities of six places.
- That the switch reaches each part of the page that names an image, and no layout or CSS.
- That a label on the sawtooth gives way. The style sheet estimates the labels' widths, so one can
  go a few pixels early. sawtooth.tests measures them in Chromium.
- Which tier a field edits, and where unfinished entries go when a tier is added or removed.
- That no image is chosen for nothing. The proof would allow a spare one, within the budget.
- The text of the exported CSS and HTML. snippets.tests reads it back for generated designs and
  screens, and works out each width's columns, card, gap, margins and image. It also checks that
  dropping the unused tiers changes none of the text.
- What Chromium makes of that text. No other browser is tried.
  - test/real_layouts.py lays it out at every width of nine designs, with no scroll bar, with one
    of 15 px and from right to left, and compares it with the page's own answers. It also tries
    one design with a scroll bar that's forced.
  - test/real_images.py checks the image that's chosen at every width of three projects, and at
    some outside their ranges, at each expected density and at one other. It also opens each
    expected screen with the style sheet arriving late, and checks that only the named image is
    fetched. test/real_tiered_images.py does the same for two projects with tiers, and
    test/real_own_images.py for two that use their own widths.
  - test/real_zoomed_images.py checks the image that's named and chosen at nine zooms and scalings,
    for small and large cards. snippets.tests imitates Chromium's rounding at over a hundred.
  - test/real_zoomed_layouts.py checks the layout in every window of three designs, at nine zooms
    and scalings, with no scroll bar.

To check it all, run `stet prove --thorough` and `stet test --thorough --scripts`.

## The code

In site/src, rules/ has the plain functions and their proofs, state/ has the vars, and views/ has
the markup, each with its own styles.

It uses Stet's look, icons, data tables, code view, undo, dialog, tabs, toasts, tooltips and
shortcuts. It leaves these parts where they might have fitted:

- widgets/tabs doesn't report a press on the tab that's selected, which has to bring the sketch back
  into the tier that's being edited. So the tiers are the look's segmented buttons.
- widgets/range_slider can't hold a minimum that's over its maximum, which the form allows for a
  while, so that the two can be changed in either order.
- extra/panes' divider is only dragged from its own line, and stops a finger from scrolling. The
  sketch takes a press anywhere, and has to let a finger scroll, so it shares the charts' dragging.
- extra/zoomable would scale a chart's labels and take over its drag. Narrowing the range of screens
  zooms the charts instead.
