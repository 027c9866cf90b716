// Steps that several of the page's tests take.
import test_tabs { BrowserTab, css, open_tab }
import ../rules/design { Design }
import ../rules/project { Project }

pub fn open_design(design: Design) -> BrowserTab { open_tab("/#{Project { design }.fragment()}") }

pub fn enter(tab: BrowserTab, label: Str, text: Str) {
  tab.type(label, text)
  tab.press("enter")
}

pub fn go_to(tab: BrowserTab, screen: Int) { enter(tab, "Screen width", "{screen}") }

// The page numbers its tiers from 1.
pub fn choose_tier(tab: BrowserTab, number: Int) { tab.click(css(".tier:nth-child({number})")) }

// The minimum, the maximum, the most columns, the gap and the margins that the form shows.
pub fn tier_measures(tab: BrowserTab) -> List<Text> {
  ["Minimum card width", "Maximum card width", "Most columns", "Gap", "Side margins"].map(
    label => tab.value(label)
  )
}

pub fn paste(tab: BrowserTab, report: Str) {
  tab.click("Paste from analytics")
  tab.paste("Screens", report)
  tab.click("Replace the screens")
}

// Presses "Copy link", and returns the link as an address that a tab can open.
pub fn copied_address(tab: BrowserTab) -> Text {
  tab.click("Copy link")
  (_, fragment) = (tab.copied() else panic("the link was copied")).cut('#')
  "/#{fragment else panic("a link has a fragment")}"
}

// The links at the top of the page that sum up its answers.
pub data Results { warnings: Text, breakpoints: Text, images: Text }

pub fn results(tab: BrowserTab) -> Results {
  [warnings, breakpoints, images, ..] = tab.texts(css("nav a")) else panic("the results are shown")
  Results { warnings, breakpoints, images }
}

// The cells under this heading in the table of expected screens.
pub fn column(tab: BrowserTab, heading: Str) -> List<Text> {
  position = tab.texts(css("#screens thead th")).find(heading) else panic("no such heading")
  tab.texts(css("#screens tbody tr > :nth-child({position + 1})"))
}

// What that table says of a screen.
pub data Figures { needs: Text, gets: Text, wasted: Text }

// The rows are counted from 1.
pub fn figures(tab: BrowserTab, row: Int) -> Figures {
  Figures {
    needs: column(tab, "Needs")[row - 1],
    gets: column(tab, "Gets")[row - 1],
    wasted: column(tab, "Wasted")[row - 1],
  }
}
