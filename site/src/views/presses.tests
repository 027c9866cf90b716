import test_tabs { BrowserTab, css, open_tab, wait }
import ../rules/design { Design, Measures }
import ../rules/designs { shop }
import ../rules/project { Project }
import ./steps { choose_tier, open_design }

with test_tabs

// A double click's second press lands on whatever is then under the pointer, which takes Chromium.
fn double_click(tab: BrowserTab, target: Str) {
  _ = tab.bounding_box(target)
  tab.double_click(target)
}

// Makes a project with each of these gaps, and has a link set it aside.
fn set_aside(tab: BrowserTab, gaps: [Int]) {
  for gap in gaps {
    tab.type("Gap", "{gap}")
    tab.visit("/#{Project { design: shop }.fragment()}")
  }
}

const forget_first = css(".set-aside li:first-child button", text: "Forget it")

test "a double click on a screen's ✕ removes that one alone, in one step for Undo" {
  tab = open_tab("/")
  double_click(tab, "Remove iPhone 14")
  expect tab.is_visible("8,300 visits from 13 screens.") and tab.value("Pixel width") == "412"

  tab.click("Undo")
  expect tab.is_visible("10,000 visits from 14 screens.") and tab.is_disabled("Undo")
}

test "a double click on a tier's Remove leaves the other tiers" {
  tab = open_design(shop)
  choose_tier(tab, 3)
  double_click(tab, "Remove tier 3")
  expect tab.texts(css(".tier")) == ["Tier 1 from 200", "Tier 2 from 768"]
}

test "a double click forgets one project, and a press a second later forgets the next" {
  tab = open_tab("/")
  set_aside(tab, [30, 31])
  double_click(tab, forget_first)
  expect tab.count(css(".set-aside li")) == 1

  tab.reload()
  expect tab.has_text(css(".set-aside"), "gaps of 16–31 px")
  wait(1s)
  tab.click(forget_first)
  expect tab.count(css(".set-aside li")) == 0
}

type Removal = screen | tier | last_tier | forget | forget_last | bring_back

// Readies a page for the removal, and returns its button.
fn button_for(tab: BrowserTab, removal: Removal) -> Text {
  match removal {
    :screen => "Remove Small phone"
    :tier | :last_tier => {
      count = if removal == :tier { 3 } else { 2 }
      design: Design = Measures { ..shop, tiers: shop.tiers[..count] }
      tab.visit("/#{Project { design }.fragment()}")
      choose_tier(tab, count)
      "Remove tier {count}"
    }
    :forget => {
      set_aside(tab, [30, 31])
      forget_first
    }
    :forget_last => {
      // In a scrolled page, what's below stays in place, and the toolbar comes down to the pointer.
      set_aside(tab, [30])
      tab.scroll_by(forget_first, 0.0, tab.bounding_box(forget_first).y - 50.0)
      forget_first
    }
    :bring_back => {
      set_aside(tab, [30, 31])
      css(".set-aside li:first-child button", text: "Bring it back")
    }
  }
}

// The page moves under the pointer, by an amount that depends on the browser's width, so the second
// press may land on any control.
test "whatever a double click removes, the page ends up as after one press, and one Undo goes back" {
  set_time_limit(120s)
  (removal, width) = (each(Removal.all), each(390, 1300))
  outcomes = [false, true].map(is_double => {
    tab = open_tab("/", browser: "{is_double}")
    tab.resize(width, 800)
    button = button_for(tab, removal)
    before = tab.stored(:local, "project")
    if is_double { double_click(tab, button) } else { tab.click(button) }
    after = (tab.stored(:local, "project"), tab.value("Screen width"), tab.copied(), tab.screen())
    expect after.0 != before

    tab.click("Undo")
    expect before is none or tab.stored(:local, "project") == before
    after
  })

  expect outcomes[1] == outcomes[0]
}

test "separate presses remove one each, by mouse or by keyboard" {
  tab = open_design(shop)
  for _ in 0..2 { tab.click(css("#screens tbody tr:first-child button")) }
  for _ in 0..2 { tab.press("enter") }
  expect tab.count(css("#screens tbody tr")) == 10

  choose_tier(tab, 3)
  tab.press_in("Remove tier 3", "enter")
  tab.press("space")
  expect tab.count(css(".tier")) == 1
}
