// Steps that several of the page's tests take.
import test_tabs { BrowserTab, css, open_tab }
import ../rules/design { Design }
import ../rules/project { Project }

pub fn open_design(design: Design) -> BrowserTab { open_tab("/#{Project { design }.fragment()}") }

pub fn enter(tab: BrowserTab, label: Str, text: Str) {
  tab.type(label, text)
  tab.press("enter")
}

pub fn go_to(tab: BrowserTab, screen: Int) { enter(tab, "Screen width", "{screen}") }

// The page numbers its tiers from 1.
pub fn choose_tier(tab: BrowserTab, number: Int) { tab.click(css(".tier:nth-child({number})")) }

// The minimum, the maximum, the most columns, the gap and the margins that the form shows.
pub fn tier_measures(tab: BrowserTab) -> List<Text> {
  ["Minimum card width", "Maximum card width", "Most columns", "Gap", "Side margins"].map(
    label => tab.value(label)
  )
}
