import test_tabs { css, open_tab }
import ./steps { column, enter, paste }

with test_tabs

test "a pasted report replaces the screens, and can be undone" {
  tab = open_tab("/")
  paste(tab, "390, 3, 50\nMonitor, 1920, 1, 25")
  expect tab.is_visible("75 visits from 2 screens.") and tab.value("Monitor width") == "1920"
  expect tab.texts(css(".sizes b")) == ["164", "513", "840"]

  tab.click("Undo")
  expect tab.is_visible("10,000 visits from 14 screens.")
}

test "a bad line changes nothing, and the text is kept to be mended" {
  tab = open_tab("/")
  paste(tab, "390, 3, 50\n1920, 1")
  expect tab.is_visible("Line 2: It needs a width, a density and a number of visits.")

  tab.press("escape")
  expect tab.is_visible("10,000 visits from 14 screens.")
  tab.click("Paste from analytics")
  expect tab.value("Screens") == "390, 3, 50\n1920, 1"
}

test "a quoted cell that's never closed refuses the whole report" {
  tab = open_tab("/")
  paste(tab, "390, 3, 100\n\"Pixel, 412, 2.625, 900")
  expect tab.is_visible("Line 2: Its quotation marks don't pair up.")

  tab.press("escape")
  expect tab.is_visible("10,000 visits from 14 screens.")
}

test "no screen can be added to a full list" {
  tab = open_tab("/")
  paste(tab, "390, 3, 1\n".repeat(200))
  expect tab.is_visible("200 visits from 200 screens.") and tab.is_disabled("Add a screen")
}

test "a width with a comma in it isn't taken for a name and a width" {
  tab = open_tab("/")
  paste(tab, "1,920, 1, 5000")
  expect tab.texts(css("dialog .danger")) == [
    "Line 1: It has a number too many. Write the width as one number with no comma, or quote the name.",
  ]

  tab.press("escape")
  expect tab.is_visible("10,000 visits from 14 screens.")
}

test "a name can be only digits if it's quoted, or typed in the table" {
  tab = open_tab("/")
  paste(tab, "\"13\", 390, 3, 500\n1920, 1, 5000\n1920x1080, 1920, 1, 5000")
  expect ["13", "1920 at 1×", "1920x1080"].map(name => tab.value("{name} width"))
    == ["390", "1920", "1920"]
  expect column(tab, "Needs") == ["513 px", "164 px", "164 px"]

  enter(tab, "13 name", "14")
  expect tab.value("14 width") == "390"
}
