import test_tabs { BrowserTab, css }
import ../rules/designs { shop }
import ./steps { choose_tier, enter, go_to, open_design, tier_measures }

with test_tabs

fn tier_buttons(tab: BrowserTab) -> List<Text> { tab.texts(css(".tier")) }

fn outline(tab: BrowserTab) -> List<Text> { tab.texts(css("nav a"))[..3] }

const shop_outline: List<Text> = [
  "4 warnings",
  "11 breakpoints",
  "Images at 344, 537, 597, 903 waste 13.9%",
]

test "each tier has its own fields, and only a later one has a start" {
  tab = open_design(shop)
  expect tier_buttons(tab) == ["Tier 1 from 200", "Tier 2 from 768", "Tier 3 from 1280"]
  expect tier_measures(tab) == ["140", "240", "4", "8", "12"] and not tab.is_visible("Starts at")

  choose_tier(tab, 2)
  expect tier_measures(tab) == ["200", "300", "4", "16", "24"] and tab.value("Starts at") == "768"
  enter(tab, "Gap", "10")
  enter(tab, "Starts at", "700")
  expect tab.texts(css("#editing h3")) == ["Editing tier 2, 700–1279 px"]
  expect tab.texts(css(".sum")) == ["24 margin + 3 × 233 card + 2 × 10 gap + 25 margin = 768 px"]

  choose_tier(tab, 3)
  expect tier_measures(tab) == ["220", "320", "7", "24", "40"]
}

test "choosing a tier moves the sketch into it, and moving the sketch doesn't choose one" {
  tab = open_design(shop)
  choose_tier(tab, 3)
  expect tab.value("Screen width") == "1600"
  choose_tier(tab, 1)
  expect tab.value("Screen width") == "320"

  go_to(tab, 768)
  expect tab.texts(css("#shown-tier")) == ["Showing tier 2 You're editing tier 1."]
  expect tab.texts(css("#editing > *"))
    == ["Editing tier 1, 200–767 px", "The sketch shows tier 2."]

  choose_tier(tab, 1)
  expect tab.value("Screen width") == "320"
}

test "a tier that's past the range is unused, until widening would bring it in" {
  tab = open_design(shop)
  enter(tab, "Widest", "1200")
  expect tier_buttons(tab) == ["Tier 1 from 200", "Tier 2 from 768", "Tier 3 unused"]
  expect outline(tab)[1] == "6 breakpoints"
  expect tab.texts(css(".sizes b")) == ["342", "537", "597", "813"]
  expect tab.texts(css("#left-out button")) == ["Widen the range to 320–2560 px"]

  go_to(tab, 500)
  choose_tier(tab, 3)
  expect tab.value("Screen width") == "500" and tab.has_text(css("#editing"), "It's unused")

  enter(tab, "Side margins", "500")
  expect tab.count(css(".conflict, .field small, #left-out button")) == 0
  expect tab.has_text(
    css("#left-out"),
    "On a screen of 1280 px in tier 3, the sidebar and margins leave no room for a card.",
  )
}

test "a wrong entry names its tier from any tier, and the page goes on showing the shop" {
  (tier, label, text, message) = each(
    (
      2,
      "Starts at",
      "1280",
      "Tier 2 starts at 1280 px and tier 3 at 1280 px, but each has to start above the one before.",
    ),
    (
      3,
      "Minimum card width",
      "330",
      "The minimum card width in tier 3, 330 px, is over the maximum, 320 px.",
    ),
    (
      2,
      "Side margins",
      "380",
      "On a screen of 1024 px in tier 2, the sidebar and margins leave no room for a card.",
    ),
  )
  tab = open_design(shop)
  choose_tier(tab, tier)
  enter(tab, label, text)
  for looking_at in [1, 2, 3, tier] {
    choose_tier(tab, looking_at)
    expect tab.texts(css(".conflict b")) == [message] and outline(tab) == shop_outline
  }

  expect tab.value(label) == text
}

test "an entry that can't be read stays with its tier, and is mentioned in the others" {
  tab = open_design(shop)
  choose_tier(tab, 3)
  enter(tab, "Starts at", "7681")
  advice = "Enter a whole number from 200 to 7680. The page is still using 1280 in tier 3."
  expect tab.texts(css("aside small.danger")) == [advice]

  choose_tier(tab, 2)
  expect tab.value("Starts at") == "768"
  expect tab.texts(css("aside small.danger")) == ["Starts at: {advice}"]
}
