import test_tabs { BrowserTab, css, open_tab, role }
import ../rules/design { Measures }
import ../rules/designs { shop, with_tier }
import ./steps {
  Results, choose_tier, copied_address, enter, go_to, open_design, paste, results, tier_measures,
}

with test_tabs

fn tier_buttons(tab: BrowserTab) -> List<Text> { tab.texts(css(".tier")) }

const shop_results = Results {
  warnings: "4 warnings",
  breakpoints: "11 breakpoints",
  images: "Images at 344, 537, 597, 903 waste 13.9%",
}

test "each tier has its own fields, and only a later one has a start" {
  tab = open_design(shop)
  expect tier_buttons(tab) == ["Tier 1 from 200", "Tier 2 from 768", "Tier 3 from 1280"]
  expect tier_measures(tab) == ["140", "240", "4", "8", "12"] and not tab.is_visible("Starts at")

  choose_tier(tab, 2)
  expect tier_measures(tab) == ["200", "300", "4", "16", "24"] and tab.value("Starts at") == "768"
  enter(tab, "Gap", "10")
  enter(tab, "Starts at", "700")
  expect tab.texts(css("#editing h3")) == ["Editing tier 2, 700–1279 px"]
  expect tab.texts(css(".sum")) == ["24 margin + 3 × 233 card + 2 × 10 gap + 25 margin = 768 px"]

  choose_tier(tab, 3)
  expect tier_measures(tab) == ["220", "320", "7", "24", "40"]
}

test "choosing a tier moves the sketch into it, and moving the sketch doesn't choose one" {
  tab = open_design(shop)
  choose_tier(tab, 3)
  expect tab.value("Screen width") == "1600"
  choose_tier(tab, 1)
  expect tab.value("Screen width") == "320"

  go_to(tab, 768)
  expect tab.texts(css("#shown-tier")) == ["Showing tier 2 You're editing tier 1."]
  expect tab.texts(css("#editing > *"))
    == ["Editing tier 1, 200–767 px", "The sketch shows tier 2."]

  choose_tier(tab, 1)
  expect tab.value("Screen width") == "320"
}

test "a tier that's past the range is unused, until widening would bring it in" {
  tab = open_design(shop)
  enter(tab, "Widest", "1200")
  expect tier_buttons(tab) == ["Tier 1 from 200", "Tier 2 from 768", "Tier 3 unused"]
  expect results(tab).breakpoints == "6 breakpoints"
  expect tab.texts(css(".sizes b")) == ["342", "537", "597", "813"]
  expect tab.texts(css("#left-out button")) == ["Widen the range to 320–2560 px"]

  go_to(tab, 500)
  choose_tier(tab, 3)
  expect tab.value("Screen width") == "500" and tab.has_text(css("#editing"), "It's unused")

  enter(tab, "Side margins", "500")
  expect tab.count(css(".conflict, .field small, #left-out button")) == 0
  expect tab.has_text(
    css("#left-out"),
    "On a screen of 1280 px in tier 3, the sidebar and margins leave no room for a card.",
  )
}

test "a wrong entry names its tier from any tier, and the page goes on showing the shop" {
  (tier, label, text, message) = each(
    (
      2,
      "Starts at",
      "1280",
      "Tier 2 starts at 1280 px and tier 3 at 1280 px, but each has to start above the one before.",
    ),
    (
      3,
      "Minimum card width",
      "330",
      "The minimum card width in tier 3, 330 px, is over the maximum, 320 px.",
    ),
    (
      2,
      "Side margins",
      "380",
      "On a screen of 1024 px in tier 2, the sidebar and margins leave no room for a card.",
    ),
  )
  tab = open_design(shop)
  choose_tier(tab, tier)
  enter(tab, label, text)
  for looking_at in [1, 2, 3, tier] {
    choose_tier(tab, looking_at)
    expect tab.texts(css(".conflict b")) == [message] and results(tab) == shop_results
  }

  expect tab.value(label) == text
}

test "an entry that can't be read stays with its tier, and is mentioned in the others" {
  tab = open_design(shop)
  choose_tier(tab, 3)
  enter(tab, "Starts at", "7681")
  advice = "Enter a whole number from 200 to 7680. The page is still using 1280 in tier 3."
  expect tab.texts(css("aside small.danger")) == [advice]

  choose_tier(tab, 2)
  expect tab.value("Starts at") == "768"
  expect tab.texts(css("aside small.danger")) == ["Starts at: {advice}"]
}

test "a tier is added at the sketch's width, changes only the breakpoints, and is undone at once" {
  tab = open_tab("/")
  warnings = tab.texts(css("#warnings li"))
  expect not tab.is_visible("Remove tier 1")

  tab.click("Add a tier")
  expect tab.texts(css("#editing h3")) == ["Editing tier 2, 1600–7680 px"]
  expect tier_measures(tab) == ["156", "280", "10", "16", "16"]
  expect results(tab) == Results {
    warnings: "4 warnings",
    breakpoints: "12 breakpoints",
    images: "Images at 210, 370, 573, 840 waste 20.6%",
  }

  expect tab.texts(css("#warnings li")) == warnings
  expect tab.texts(css("#breakpoints tbody td")).chunks(5).map(row => row[..3].join(" | "))[8..10]
    == ["1496–1599 px | Gains a column | 7", "1600–1667 px | Tier 2 starts | 7"]

  tab.click("Add a tier")
  expect tab.has_text(css(".toasts"), "Tier 2 already starts at 1600 px.")
  tab.click("Undo")
  expect results(tab).breakpoints == "11 breakpoints" and tab.is_disabled("Undo")
  expect tab.texts(css("#editing h3")) == ["Editing tier 1, 200–7680 px"]
}

test "the shop can be entered by hand, and comes back after a reload and from its link" {
  set_time_limit(120s)
  tab = open_tab("/")
  for start in [1280, 768] {
    go_to(tab, start)
    tab.click("Add a tier")
  }

  for position, tier in shop.tiers {
    choose_tier(tab, position + 1)
    for (label, value) in [
      ("Minimum card width", Int(tier.min_card)),
      ("Maximum card width", tier.max_card),
      ("Most columns", tier.max_columns),
      ("Gap", tier.gap),
      ("Side margins", tier.margin),
    ] {
      enter(tab, label, "{value}")
    }
  }

  expect_shop(tab)
  tab.reload()
  expect_shop(tab)

  expect_shop(open_tab(copied_address(tab), browser: "other"))
}

fn expect_shop(tab: BrowserTab) {
  expect results(tab) == shop_results
  expect tab.has_text(css("#ceiling"), "That's 301 px, on a screen of 1315 px")
  for (screen, sum) in [
    (320, "12 margin + 2 × 144 card + 1 × 8 gap + 12 margin"),
    (767, "13 margin + 4 × 179 card + 3 × 8 gap + 14 margin"),
    (768, "24 margin + 3 × 229 card + 2 × 16 gap + 25 margin"),
    (1279, "25 margin + 260 sidebar + 4 × 226 card + 4 × 16 gap + 26 margin"),
    (1280, "40 margin + 260 sidebar + 3 × 289 card + 3 × 24 gap + 41 margin"),
    (2560, "40 margin + 260 sidebar + 7 × 293 card + 7 × 24 gap + 41 margin"),
  ] {
    go_to(tab, screen)
    expect tab.texts(css(".sum")) == ["{sum} = {screen} px"]
  }
}

test "a fifth tier is refused" {
  tab = open_design(shop)
  tab.click("Add a tier")
  go_to(tab, 2000)
  tab.click("Add a tier")
  expect tab.count(css(".tier")) == 4 and tab.has_text(css(".toasts"), "There are already 4 tiers")
}

test "a removed tier's widths go to the one before, and one Undo brings it back" {
  tab = open_design(shop)
  choose_tier(tab, 2)
  tab.click("Remove tier 2")
  expect results(tab).breakpoints == "8 breakpoints" and tab.is_focused(css(".tier-fields"))
  go_to(tab, 1024)
  expect tab.texts(css(".sum"))
    == ["12 margin + 260 sidebar + 4 × 177 card + 4 × 8 gap + 12 margin = 1024 px"]

  tab.click("Undo")
  choose_tier(tab, 2)
  expect results(tab) == shop_results and tier_measures(tab) == ["200", "300", "4", "16", "24"]
}

test "a tier stays if the one before would have no room in its widths" {
  tab = open_design(with_tier(Measures { ..shop, sidebar_width: 800 }, 0, it => it.margin = 120))
  choose_tier(tab, 2)
  tab.click("Remove tier 2")
  expect tab.count(css(".tier")) == 3
    and tab.has_text(
      css(".toasts"),
      "Tier 2 can't give its widths to tier 1. On a screen of 1024 px in tier 1, the sidebar and margins leave no room for a card.",
    )
}

test "wrong entries follow their tiers as others come and go, and go with their own" {
  tab = open_design(shop)
  choose_tier(tab, 3)
  enter(tab, "Minimum card width", "330")
  choose_tier(tab, 2)
  enter(tab, "Gap", "wide")
  go_to(tab, 500)
  tab.click("Add a tier")
  expect tab.has_text(css(".conflict"), "in tier 4, 330 px") and tab.value("Gap") == "8"

  choose_tier(tab, 3)
  expect tab.value("Gap") == "wide"
  tab.click("Remove tier 3")
  expect tab.has_text(css(".conflict"), "in tier 3, 330 px")
  expect tab.count(css("aside small.danger")) == 0
}

test "a start that was waiting on a removed tier is dropped, and isn't left in its field" {
  tab = open_design(shop)
  choose_tier(tab, 2)
  enter(tab, "Starts at", "1300")
  choose_tier(tab, 3)
  tab.click("Remove tier 3")
  expect tab.value("Starts at") == "768" and tab.count(css(".conflict")) == 0
}

test "a tier that's being typed in can be removed by another tab" {
  first = open_design(shop)
  second = open_tab("/")
  choose_tier(first, 3)
  first.type("Gap", "wide")
  choose_tier(second, 3)
  second.click("Remove tier 3")
  expect first.texts(css("#editing h3")) == ["Editing tier 2, 768–7680 px"]
  expect first.value("Gap") == "16" and first.count(css("aside small.danger")) == 0
}

test "the sidebar's switch goes on waiting when a tier is added, until there's room" {
  tab = open_tab("/")
  sidebar = role(:switch, "Sidebar")
  tab.click(sidebar)
  enter(tab, "Narrowest", "1000")
  enter(tab, "Side margins", "400")
  tab.click(sidebar)
  expect tab.texts(css(".conflict b"))
    == ["On a screen of 1024 px, the sidebar and margins leave no room for a card."]
  expect tab.texts(css("#readout")) == ["4 columns of 188 px"]

  tab.click("Add a tier")
  expect tab.is_checked(sidebar)
  expect tab.texts(css(".conflict b"))
    == ["On a screen of 1024 px in tier 1, the sidebar and margins leave no room for a card."]

  choose_tier(tab, 1)
  enter(tab, "Side margins", "300")
  go_to(tab, 1600)
  expect tab.count(css(".conflict")) == 0 and tab.count(css(".sum .of-sidebar")) == 1
  expect tab.texts(css("#readout")) == ["3 columns of 164 px"]
}

test "unreadable entries outlast widening the range, and a shared one outlasts its tier" {
  tab = open_design(shop)
  paste(tab, "280, 2, 5")
  choose_tier(tab, 2)
  enter(tab, "Gap", "wide")
  enter(tab, "Products", "many")
  for_gap = "Enter a whole number from 0 to 500. The page is still using 16 in tier 2."
  for_products = "Enter a whole number from 1 to 500. The page is still using 24."

  tab.click("Widen the range to 280–2560 px")
  expect ["Narrowest", "Gap", "Products"].map(label => tab.value(label)) == ["280", "wide", "many"]
  expect tab.texts(css("aside small.danger")) == [for_gap, for_products]

  tab.click("Remove tier 2")
  expect ["Gap", "Products"].map(label => tab.value(label)) == ["8", "many"]
  expect tab.texts(css("aside small.danger")) == [for_products]
}
