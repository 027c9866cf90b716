import test_tabs { BrowserTab, css, open_tab, role }
import ./steps { enter, paste }

with test_tabs

test "the code follows the design and the budget" {
  tab = open_tab("/")
  tab.type("Gap", "20")
  tab.click(css("#code button[aria-label^=Copy]"))
  expect (tab.copied() else "").contains(
    "@media (min-width: 364px) \{ .shop \{ --columns: 2; --overhead: 52px; } }"
  )

  tab.click(css(".budget:nth-child(1)"))
  tab.click("HTML")
  expect tab.has_text(css("#code"), `srcset="product-840.jpg 840w"`)
}

test "the sizes allow for the expected densities" {
  tab = open_tab("/")
  tab.click("HTML")

  // At 3×, 573 is enough up to a card of 191 px, and at 2.625× up to one of 218.
  expect tab.has_text(css("#code"), "(min-width: 420px) min(190.9999px, (100vw - 48px) / 2)")
  expect tab.has_text(css("#code"), "(min-width: 470px) min(217.9999px, (100vw - 48px) / 2)")
}

test "the panel and the style sheet name the range" {
  tab = open_tab("/")
  expect tab.has_text(css("#code hgroup"), "It's for screens of 320 to 2560 px.")
  expect tab.has_text(css("#code [role=tabpanel]"), "/* Made for screens of 320 to 2560 px.")

  tab.type("Narrowest", "1024")
  tab.type("Widest", "1920")
  expect tab.has_text(css("#code hgroup"), "It's for screens of 1024 to 1920 px.")
  expect tab.has_text(css("#code [role=tabpanel]"), "/* Made for screens of 1024 to 1920 px.")
}

fn set_range(tab: BrowserTab, narrowest: Int, widest: Int) {
  enter(tab, "Narrowest", "{narrowest}")
  enter(tab, "Widest", "{widest}")
}

fn range(tab: BrowserTab) -> (Text, Text) { (tab.value("Narrowest"), tab.value("Widest")) }

fn warnings(tab: BrowserTab) -> List<Text> { tab.texts(css("#left-out b")) }

test "a warning on both tabs counts the screens outside the range" {
  tab = open_tab("/")
  expect tab.count(css("#left-out")) == 0

  set_range(tab, 1024, 1920)
  for language in ["CSS", "HTML"] {
    tab.click(language)
    expect warnings(tab)
      == ["The code leaves out 9 screens that you expect, with 6,100 of 10,000 visits."]
  }
}

test "a screen with no visits is warned of too" {
  tab = open_tab("/")
  tab.click("Mostly desks")
  set_range(tab, 360, 3000)
  expect tab.count(css("#left-out")) == 0  // This example's narrowest screen is 360 px.

  tab.click("Add a screen")
  enter(tab, "New screen width", "320")
  enter(tab, "New screen visits", "0")
  expect warnings(tab) == ["The code leaves out 1 screen that you expect, with 0 of 10,000 visits."]

  tab.click("Widen the range to 320–3000 px")
  expect range(tab) == ("320", "3000") and tab.count(css("#left-out")) == 0
}

test "the button widens both ends of the range, and one Undo takes it back" {
  tab = open_tab("/")
  set_range(tab, 1024, 1920)
  tab.click("Widen the range to 320–2560 px")
  expect range(tab) == ("320", "2560") and tab.count(css("#left-out")) == 0
  expect tab.texts(css(".sizes b")) == ["210", "370", "573", "840"]
  expect tab.is_focused(css("#code"))

  tab.click("Undo")
  expect range(tab) == ("1024", "1920")
  expect warnings(tab)
    == ["The code leaves out 9 screens that you expect, with 6,100 of 10,000 visits."]
}

test "there's no button if the wider range would leave no room for a card" {
  tab = open_tab("/")
  enter(tab, "Narrowest", "400")
  enter(tab, "Side margins", "170")
  expect warnings(tab)
    == ["The code leaves out 5 screens that you expect, with 3,800 of 10,000 visits."]
  expect tab.count(css("#left-out button")) == 0
  expect tab.has_text(
    css("#left-out"),
    "On a screen of 320 px, the margins leave no room for a card.",
  )
}

test "widening replaces what's left in the range's fields, and other wrong entries go on waiting" {
  tab = open_tab("/")
  set_range(tab, 1024, 1920)
  enter(tab, "Widest", "wide")
  enter(tab, "Gap", "big")
  enter(tab, "Minimum card width", "300")
  tab.click("Widen the range to 320–2560 px")
  expect range(tab) == ("320", "2560")
    and tab.texts(css(".sizes b")) == ["210", "370", "573", "840"]
  expect tab.value("Gap") == "big"
    and tab.has_text(css(".conflict"), "The minimum card width, 300 px")
}

test "widening doesn't bring in an entry that was waiting on the range, or leave it in its field" {
  tab = open_tab("/")
  set_range(tab, 1024, 500)
  enter(tab, "Gap", "30")
  tab.click("Widen the range to 320–2560 px")
  expect range(tab) == ("320", "2560")
    and tab.texts(css(".sizes b")) == ["210", "370", "573", "840"]
  expect tab.value("Gap") == "16" and tab.count(css(".conflict")) == 0
}

test "a note says why the code has no sidebar, for as long as that's switched on" {
  tab = open_tab("/")
  expect tab.count(css("#no-sidebar")) == 0

  enter(tab, "Widest", "900")
  warning = "The code leaves out 6 screens that you expect, with 4,200 of 10,000 visits."
  expect warnings(tab) == [warning]
  expect tab.texts(css("#no-sidebar"))
    == ["The code has no sidebar, since that appears at 1024 px, and the range ends at 900 px."]

  tab.click(role(:switch, "Sidebar"))
  expect tab.count(css("#no-sidebar")) == 0 and warnings(tab) == [warning]
}

test "the warning and its button cope with the most screens and visits, at both limits" {
  tab = open_tab("/")
  paste(tab, (`1" watch, 200, 5, "100,000,000"` + "\n7680, 5, 100000000\n").repeat(100))
  expect warnings(tab) == [
    "The code leaves out 200 screens that you expect, with 20,000,000,000 of 20,000,000,000 visits.",
  ]

  tab.click("Widen the range to 200–7680 px")
  expect tab.is_visible("20,000,000,000 visits from 200 screens.") and warnings(tab) == []
}
