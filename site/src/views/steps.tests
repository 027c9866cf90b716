// Steps that several of the page's tests take.
import test_tabs { BrowserTab, open_tab }
import ../rules/design { Design }
import ../rules/project { Project }

pub fn open_design(design: Design) -> BrowserTab { open_tab("/#{Project { design }.fragment()}") }

pub fn enter(tab: BrowserTab, label: Str, text: Str) {
  tab.type(label, text)
  tab.press("enter")
}

pub fn go_to(tab: BrowserTab, screen: Int) { enter(tab, "Screen width", "{screen}") }
