import test_tabs { open_tab }

with test_tabs

// The address of a design whose gap is 4.
fn copied_address() -> Text {
  tab = open_tab("/", browser: "sender")
  tab.type("Gap", "4")
  tab.click("Mostly phones")
  tab.click("Copy link")
  (_, fragment) = (tab.copied() else "").cut('#')
  "/#{fragment else ""}"
}

test "a link opens the same project elsewhere, and Undo brings back one's own" {
  tab = open_tab("/")
  tab.type("Gap", "30")
  tab.visit(copied_address())
  expect tab.value("Gap") == "4" and tab.is_visible("10,000 visits from 11 screens.")
  tab.click("Undo")
  expect tab.value("Gap") == "30"
}

test "a reload after opening a link keeps the changes made since" {
  tab = open_tab(copied_address())
  expect tab.value("Gap") == "4"
  tab.type("Gap", "6")
  tab.reload()
  expect tab.value("Gap") == "6"
}

test "a link that's cut short changes nothing" {
  tab = open_tab(copied_address().first_bytes(90))
  expect tab.value("Gap") == "16"
    and tab.is_visible("That link is damaged, so nothing was changed.")
}

test "one's own project is still there after a link's tab has been closed" {
  own = open_tab("/")
  own.type("Gap", "30")
  own.press("tab")
  open_tab(copied_address()).close()

  own.reload()
  expect own.value("Gap") == "4"
  own.click("Bring it back")
  expect own.value("Gap") == "30" and own.is_visible("10,000 visits from 14 screens.")
}
