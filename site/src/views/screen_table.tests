import test_tabs { css, open_tab }
import ./steps { Figures, copied_address, enter, figures, paste }

with test_tabs

test "each screen has its need, its image and its waste" {
  tab = open_tab("/")
  expect tab.is_visible("10,000 visits from 14 screens.")
  expect ["width", "density", "visits"].map(cell => tab.value("Pixel {cell}"))
    == ["412", "2.625×", "900"]
  expect figures(tab, 6) == Figures { needs: "478 px", gets: "573 px", wasted: "30.4%" }
  expect figures(tab, 14) == Figures { needs: "210 px", gets: "210 px", wasted: "0%" }
}

test "a screen with many more visits gets an image of its own" {
  tab = open_tab("/")
  enter(tab, "Pixel visits", "1,000,000")
  expect tab.is_visible("1,009,100 visits from 14 screens.")
  expect figures(tab, 6) == Figures { needs: "478 px", gets: "478 px", wasted: "0%" }
}

test "a sharper screen raises the largest image, even with no visits" {
  tab = open_tab("/")
  enter(tab, "iPad visits", "0")
  enter(tab, "iPad density", "4")
  expect tab.texts(css(".sizes b")).last() == "1120"
}

test "a screen outside the range is left out, and the page says so" {
  tab = open_tab("/")
  enter(tab, "Small phone width", "280")
  expect figures(tab, 1) == Figures { needs: "Out of range", gets: "", wasted: "" }
  expect tab.is_visible("9,900 visits from 13 screens. That leaves out 1 outside 320–2560 px.")
}

test "an entry that can't be read is put back, with the reason" {
  tab = open_tab("/")
  enter(tab, "Pixel density", "lots")
  expect tab.value("Pixel density") == "2.625×" and tab.is_disabled("Undo")
  expect tab.has_text(
    css(".toast"),
    "“lots” wasn't kept. A density has to be a number from 0.5 to 5",
  )
}

test "a screen is added at the cursor, and a removal can be undone" {
  tab = open_tab("/")
  tab.click("Add a screen")
  expect tab.is_focused("New screen name") and tab.value("New screen width") == "1600"

  tab.click("Remove Pixel")
  expect tab.is_visible("9,200 visits from 14 screens.")
  tab.click("Undo")
  expect tab.is_visible("10,100 visits from 15 screens.")
}

test "an edit goes to the right screen when the table is sorted" {
  tab = open_tab("/")
  tab.click(css("#screens th button", text: "Needs"))
  expect figures(tab, 1).needs == "163 px"
  enter(tab, "Small laptop density", "2")
  expect tab.value("Small laptop density") == "2×" and tab.value("Small phone width") == "320"
  expect figures(tab, 1).needs == "164 px"
}

test "a press that ends an edit lands on its row, though the edit changes the order" {
  tab = open_tab("/")
  tab.click("Screen")
  tab.type("iPhone Pro Max name", "")

  // This needs Chromium, where a click misses a button that moves between the press and the
  // release.
  _ = tab.bounding_box("Remove MacBook")
  tab.click("Remove MacBook")
  expect tab.is_visible("9,200 visits from 13 screens.")
    and tab.count(css("#screens tbody tr")) == 13
  expect figures(tab, 13).needs == "573 px"  // A screen with no name goes last.
}

test "an example replaces the screens, and they can all be removed" {
  tab = open_tab("/")
  tab.click("Mostly desks")
  expect tab.texts(css("#screens [aria-pressed=true]")) == ["Mostly desks"]
  expect tab.is_visible("10,000 visits from 10 screens.")

  for _ in 0..10 { tab.click(css("#screens tbody tr:first-child button")) }
  expect tab.is_visible("Add a screen, or pick an example.")
  expect tab.texts(css(".sizes b")) == ["280"]
}

test "a zoomed laptop gets the image that fits it exactly" {
  (margin, width) = each((10, 1163), (16, 1172))
  tab = open_tab("/")
  enter(tab, "Side margins", "{margin}")
  paste(tab, "Zoomed laptop, {width}, 1.6500000953674316, 500")
  expect tab.texts(css(".sizes b")) == ["264", "462"]
  expect figures(tab, 1) == Figures { needs: "264 px", gets: "264 px", wasted: "0%" }
}

test "so does a tablet whose density is four thirds, also after a reload and by its link" {
  tab = open_tab("/")
  paste(tab, "Tablet, 498, 1.3333333730697632, 500")
  tab.click("Use my widths")
  linked = open_tab(copied_address(tab), browser: "other")
  expect figures(tab, 1) == Figures { needs: "300 px", gets: "300 px", wasted: "0%" }

  tab.reload()
  for it in [tab, linked] {
    expect figures(it, 1) == Figures { needs: "300 px", gets: "300 px", wasted: "0%" }
  }
}
