// Steps that several of the page's tests take.
import test_tabs { BrowserTab }

pub fn enter(tab: BrowserTab, label: Str, text: Str) {
  tab.type(label, text)
  tab.press("enter")
}

pub fn go_to(tab: BrowserTab, screen: Int) { enter(tab, "Screen width", "{screen}") }
