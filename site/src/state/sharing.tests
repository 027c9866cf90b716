import random
import test_tabs { css, open_tab }
import ../rules/design { Measures, Spacing, Tier }
import ../rules/designs { shop }
import ../rules/project { Project }
import ../views/steps { copied_address }

with test_tabs

// The address of a design whose gap is 4.
fn sent_address() -> Text {
  tab = open_tab("/", browser: "sender")
  tab.type("Gap", "4")
  tab.click("Mostly phones")
  copied_address(tab)
}

test "a link opens the same project elsewhere, and Undo brings back one's own" {
  tab = open_tab("/")
  tab.type("Gap", "30")
  tab.visit(sent_address())
  expect tab.value("Gap") == "4" and tab.is_visible("10,000 visits from 11 screens.")
  tab.click("Undo")
  expect tab.value("Gap") == "30" and not tab.is_visible("Bring it back")
}

test "a reload after opening a link keeps the changes made since" {
  tab = open_tab(sent_address())
  expect tab.value("Gap") == "4"
  tab.type("Gap", "6")
  tab.reload()
  expect tab.value("Gap") == "6"
}

test "a link that's cut short changes nothing" {
  tab = open_tab(sent_address().first_bytes(90))
  expect tab.value("Gap") == "16"
    and tab.is_visible("That link is damaged, so nothing was changed.")
}

test "one's own project is still there after a link's tab has been closed" {
  own = open_tab("/")
  own.type("Gap", "30")
  own.press("tab")
  open_tab(sent_address()).close()

  own.reload()
  expect own.value("Gap") == "4"
  own.click("Bring it back")
  expect own.value("Gap") == "30" and own.is_visible("10,000 visits from 14 screens.")
}

test "bringing a project back sets aside the changes to a link's, and Undo takes back a Forget" {
  tab = open_tab("/")
  tab.type("Gap", "30")
  tab.visit(sent_address())
  expect tab.texts(css(".set-aside span"))
    == ["Your project was set aside. It has cards of 156–280 px, a gap of 30 px and 14 screens."]

  tab.type("Gap", "6")
  tab.click("Bring it back")
  expect tab.value("Gap") == "30"
    and tab.has_text(css(".set-aside"), "a gap of 6 px and 11 screens")

  tab.click("Forget it")
  expect not tab.is_visible("Bring it back")
  tab.click("Undo")
  tab.click("Start over")
  tab.click("Bring it back")
  expect tab.value("Gap") == "6" and not tab.is_visible("Bring it back")
}

test "a project with tiers is set aside with them all" {
  tab = open_tab("/#{Project { design: shop }.fragment()}")
  tab.type("Gap", "6")
  tab.visit(sent_address())
  expect tab.count(css(".tier")) == 1
  expect tab.has_text(
    css(".set-aside"),
    "It has 3 tiers, cards of 140–320 px, gaps of 6–24 px and 14 screens.",
  )

  tab.reload()
  tab.click("Bring it back")
  expect tab.count(css(".tier")) == 3 and tab.value("Gap") == "6"
}

type LinkedGap = Spacing where it <= 1
type Step = change_gap | follow(LinkedGap) | follow_elsewhere(LinkedGap) | reload

// A page is slow to open, so a few long runs are drawn from seeds.
fn steps_from(seed: u64) -> List<Step> {
  kinds: List<Step> = [
    :change_gap, :change_gap, :follow(0), :follow(1), :follow_elsewhere(0), :follow_elsewhere(1),
    :reload,
  ]
  var generator = random.new(seed)
  List.filled_by(14, _ => kinds[generator.below(kinds.size)])
}

fn address_of(gap: LinkedGap) -> Text {
  "/#{Project { design: Measures { tiers: [Tier { gap }] } }.fragment()}"
}

// Each project here is known by its gap, and no two that are made by hand have the same one.
test "whatever links are opened, each project that was made by hand can be got back" {
  set_time_limit(120s)
  steps = steps_from(each(1, 2, 3, 4))
  tab = open_tab("/")
  var made = List<Text>(), in_hand: Text? = none
  for i, step in steps {
    match step {
      :change_gap => {
        in_hand = "{20 + i}"
        tab.type("Gap", "{20 + i}")
        tab.press("tab")
      }
      :follow(gap) => tab.visit(address_of(gap))
      :follow_elsewhere(gap) => open_tab(address_of(gap)).close()
      :reload => tab.reload()
    }

    if step is (:follow(_) | :follow_elsewhere(_)) and in_hand.take() is some(gap) {
      made.push(gap)
    }

    if in_hand is some(gap) { expect tab.value("Gap") == gap }
  }

  tab.reload()
  expect tab.count(css(".set-aside li")) == made.size
  for gap in made {
    tab.click(css(".set-aside li:first-child button", text: "Bring it back"))
    expect tab.value("Gap") == gap
  }
}
