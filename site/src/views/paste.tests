import test_tabs { css, open_tab }
import ./steps { Figures, column, enter, figures, paste, results }

with test_tabs

test "a pasted report replaces the screens, and can be undone" {
  tab = open_tab("/")
  paste(tab, "390, 3, 50\nMonitor, 1920, 1, 25")
  expect tab.is_visible("75 visits from 2 screens.") and tab.value("Monitor width") == "1920"
  expect tab.texts(css(".sizes b")) == ["164", "513", "840"]

  tab.click("Undo")
  expect tab.is_visible("10,000 visits from 14 screens.")
}

test "a bad line changes nothing, and the text is kept to be mended" {
  tab = open_tab("/")
  paste(tab, "390, 3, 50\n1920, 1")
  expect tab.is_visible("Line 2: It needs a width, a density and a number of visits.")

  tab.press("escape")
  expect tab.is_visible("10,000 visits from 14 screens.")
  tab.click("Paste from analytics")
  expect tab.value("Screens") == "390, 3, 50\n1920, 1"
}

test "a quoted cell that's never closed refuses the whole report" {
  tab = open_tab("/")
  paste(tab, "390, 3, 100\n\"Pixel, 412, 2.625, 900")
  expect tab.is_visible("Line 2: Its quotation marks don't pair up.")

  tab.press("escape")
  expect tab.is_visible("10,000 visits from 14 screens.")
}

test "no screen can be added to a full list" {
  tab = open_tab("/")
  paste(tab, "390, 3, 1\n".repeat(200))
  expect tab.is_visible("200 visits from 200 screens.") and tab.is_disabled("Add a screen")
}

test "a width with a comma in it isn't taken for a name and a width" {
  tab = open_tab("/")
  paste(tab, "1,920, 1, 5000")
  expect tab.texts(css("dialog .danger")) == [
    "Line 1: It has a number too many. Write the width as one number with no comma, or quote the name.",
  ]

  tab.press("escape")
  expect tab.is_visible("10,000 visits from 14 screens.")
}

test "a name can be only digits if it's quoted, or typed in the table" {
  tab = open_tab("/")
  paste(tab, "\"13\", 390, 3, 500\n1920, 1, 5000\n1920x1080, 1920, 1, 5000")
  expect ["13", "1920 at 1×", "1920x1080"].map(name => tab.value("{name} width"))
    == ["390", "1920", "1920"]
  expect column(tab, "Needs") == ["513 px", "164 px", "164 px"]

  enter(tab, "13 name", "14")
  expect tab.value("14 width") == "390"
}

test "the example in README.md runs as shown" {
  tab = open_tab("/")
  paste(tab, "Phone, 390, 3, 600\nLaptop, 1440, 2, 300\nMonitor, 1920, 1, 100")
  tab.click(css(".budget:nth-child(3)"))
  expect results(tab).images == "Images at 350, 513, 840 waste 4.6%"
  expect [1, 2, 3].map(row => figures(tab, row)) == [
    Figures { needs: "513 px", gets: "513 px", wasted: "0%" },
    Figures { needs: "350 px", gets: "350 px", wasted: "0%" },
    Figures { needs: "164 px", gets: "350 px", wasted: "78.0%" },
  ]
}

test "a density's sixth place can change what a card needs, and its seventh is let go" {
  tab = open_tab("/")
  for (line, density, needs) in [
    ("498, 1.333333, 5", "1.333333×", "300 px"),
    ("498, 1.333334, 5", "1.333334×", "301 px"),
    ("1280, 1.1041666269302368, 5", "1.104166×", "200 px"),
    ("390, 5.0000004, 5", "5×", "855 px"),
    ("390, 0.4999996, 5", "0.5×", "86 px"),
  ] {
    paste(tab, line)
    expect tab.value(css(".entry.density")) == density and figures(tab, 1).needs == needs
  }

  paste(tab, "390, 5.000001, 5")
  expect tab.is_visible("Line 1: A density has to be a number from 0.5 to 5, such as 2 or 2.625.")
}
