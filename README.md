# Cards at Every Width

A layout calculator for a grid of product cards. It finds the screen widths at which the grid gains
a column, and the few image widths that serve it with the least waste. It runs in the browser, with
no server. It's written in Stet, whose pages are experimental, and has only been tried in Chromium.

    stet run --watch    # serves it at http://127.0.0.1:8080
    stet release        # writes the site to site/dist, to be served at the top of a host

## Using it

1. Enter the card widths, the gap, the margins and the sidebar.
2. Drag the sketched window or the sawtooth under it, or press Sweep. On a chart, the arrow keys
   move by a pixel, or by ten with Shift, and Page Up and Page Down move by a breakpoint.
3. Read the warnings. A half-empty last row comes with changes that would clear it.
4. Say which screens you expect, by editing an example or pasting a report, and choose how many
   image widths to export. The examples' numbers of visits are made up.
5. Copy the CSS and HTML, or a link that holds the whole project.

Work is saved in the browser, and there's Undo. While an entry is wrong, the page says why, and
shows the last design that worked.

## How it works things out

- There are as many columns as fit at the minimum card width, up to the limit on columns. The cards
  then grow, all to the same whole width, up to the maximum. What's left goes to the margins, and an
  odd pixel goes to the right one. The sidebar has one gap beside it.
- If even one card doesn't fit, it's squeezed below the minimum, with a warning. A design that
  leaves no room at all is refused.
- A last row is half empty if half or more of its places are empty.
- A card needs an image of its width times the screen's density, rounded up, and gets the smallest
  that's wide enough. Densities are kept to the nearest thousandth.
- Waste is the pixels sent but not needed, for one card on each expected visit. It's counted for
  square images, and any other fixed shape gives the same widths and percentages.
- The largest image covers the widest card in the range at the highest expected density, or at 1× if
  that's higher. So it may get none of the expected visits. A screen outside the range is left out.
- Screen widths are those of media queries, which include a scroll bar. In the exported CSS, a
  scroll bar comes out of the margins. Where they're too narrow for it, the cards give up the rest.
- The exported `sizes` depend only on the screen, so it doesn't matter when the style sheet arrives.
  They have an entry wherever an expected density moves to another image, so more densities make
  them longer. At any other density, a card can be taken for less than a pixel wider than it is.

## The rules, and what's proved

These are proved for every design and every list of screens, in site/src/rules.

- **The widths add up.** Margins, sidebar, cards and gaps add up to the screen width, in whole
  pixels. The columns are as many as fit, and the cards as wide as fit, within the design's limits.
  (layout.stet)
- **Every width is checked.** Each width in the range is laid out. The bands between breakpoints
  cover them all, and each has the right number of columns for every width in it. Columns are only
  ever lost where the sidebar appears, and such a loss is always found. (survey.stet, layout.stet,
  warnings.stet)
- **Half-empty rows are found at just the widths that have them,** and the number of products that's
  offered in their place has none. (rows.stet)
- **No card gets an image smaller than it needs,** at any width in the range, and at any density up
  to the highest that's expected. (plan.stet)
- **The image widths are the best there are.** No set of as many widths or fewer that keeps that
  rule wastes fewer pixels on the expected screens, and the count of wasted pixels is right.
  (chooser.stet, plan.stet, tally.stet)

## What's only tested

- All that's drawn or worded: the sketch, the charts, the tables, the percentages, and the list of
  warnings that's made from what was found. Page tests read these back.
- The warnings about squeezed and capped cards, and that the offered limit on columns clears the
  half-empty rows once it's applied.
- Reading what's typed or pasted, saving, Undo and links.
- The exported code. test/real_browser.py lays it out in Chromium at every width of seven designs,
  with and without a scroll bar, and compares it with the page's own answers.
  test/real_images.py checks which image Chromium fetches.

To check it all, run `stet prove --thorough` and `stet test --thorough --scripts`.

## The code

In site/src, rules/ has the plain functions and their proofs, state/ has the vars, and views/ has
the markup, each with its own styles.

It uses Stet's look, icons, data tables, code view, undo, dialog, tabs, toasts, tooltips and
shortcuts. It leaves three parts that might have fitted:

- widgets/range_slider can't hold a minimum that's over its maximum, which the form allows for a
  while, so that the two can be changed in either order.
- extra/panes' divider reports pixels moved. The sketch's edge has to land on a value of the chart's
  axis, so it shares the chart's own dragging.
- extra/zoomable would scale a chart's labels and take over its drag. Narrowing the range of screens
  zooms the charts instead.
