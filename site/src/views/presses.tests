import test_tabs { BrowserTab, css, open_tab, wait }
import ../rules/designs { shop }
import ../rules/project { Project }
import ./steps { choose_tier, open_design }

with test_tabs

// A double click's second press lands on whatever is then under the pointer, which takes Chromium.
fn double_click(tab: BrowserTab, target: Str) {
  _ = tab.bounding_box(target)
  tab.double_click(target)
}

// Makes a project with each of these gaps, and has a link set it aside.
fn set_aside(tab: BrowserTab, gaps: [Int]) {
  for gap in gaps {
    tab.type("Gap", "{gap}")
    tab.visit("/#{Project { design: shop }.fragment()}")
  }
}

const forget_first = css(".set-aside li:first-child button", text: "Forget it")

test "a double click on a screen's ✕ removes that one alone, in one step for Undo" {
  tab = open_tab("/")
  double_click(tab, "Remove iPhone 14")
  expect tab.is_visible("8,300 visits from 13 screens.") and tab.value("Pixel width") == "412"

  tab.click("Undo")
  expect tab.is_visible("10,000 visits from 14 screens.") and tab.is_disabled("Undo")
}

test "a double click on a tier's Remove leaves the other tiers" {
  tab = open_design(shop)
  choose_tier(tab, 3)
  double_click(tab, "Remove tier 3")
  expect tab.texts(css(".tier")) == ["Tier 1 from 200", "Tier 2 from 768"]
}

test "a double click forgets one project, and a press a second later forgets the next" {
  tab = open_tab("/")
  set_aside(tab, [30, 31])
  double_click(tab, forget_first)
  expect tab.count(css(".set-aside li")) == 1

  tab.reload()
  expect tab.has_text(css(".set-aside"), "gaps of 16–31 px")
  wait(1s)
  tab.click(forget_first)
  expect tab.count(css(".set-aside li")) == 0
}
