import test_tabs { css, open_tab }
import ./steps { go_to, paste, results }

with test_tabs

test "the readout follows the cursor and the density" {
  tab = open_tab("/")
  expect tab.texts(css(".image-chart button")) == ["1×", "1.25×", "2×", "2.625×", "3×"]
  expect tab.texts(css("#image-readout")) == ["At 1600 px and 3×, a card needs 510 px and gets 573"]

  tab.click("1.25×")
  expect tab.texts(css("#image-readout"))
    == ["At 1600 px and 1.25×, a card needs 213 px and gets 370"]
  go_to(tab, 1536)
  expect tab.texts(css("#image-readout"))
    == ["At 1536 px and 1.25×, a card needs 202 px and gets 210"]
}

test "the staircase steps up at the first width that needs more" {
  tab = open_tab("/")
  second_band = ".image-chart g g:nth-child(2)"

  // At 432 px, the cards are 192 wide, and need 576.
  expect tab.attribute(css("{second_band} .gets"), "points") == "360,573 431,573 432,840 531,840"
  needs = tab.attribute(css("{second_band} .needs"), "points") else ""
  expect needs.starts_with("360,468 362,471 ") and needs.ends_with(" 530,723 531,723")
}

test "the expected screens of the density are marked where they fall" {
  tab = open_tab("/")
  chart = tab.bounding_box("Image width by screen width")

  // The axes go from 0 to 2560, and from 431 to 877.
  marks = tab.bounding_boxes(css(".expected")).map(
    box => (
      ((box.x + box.width / 2.0 - chart.x) / chart.width * 2560.0).round(),
      (431.0 + (1.0 - (box.y + box.height / 2.0 - chart.y) / (chart.height - 1.0)) * 446.0).round(),
    )
  )
  expect marks == [(360.0, 468.0), (390.0, 513.0), (430.0, 573.0)]
}

test "a density that leaves the range gives way to the sharpest that's left" {
  tab = open_tab("/")
  tab.click("2.625×")
  tab.type("Narrowest", "800")
  expect tab.texts(css(".image-chart [aria-pressed=true]")) == ["2×"]
}

test "the chart shows the waste at a width that isn't listed, which the total leaves out" {
  tab = open_tab("/")
  paste(tab, "1707, 1.5, 500\n390, 3, 500")
  expect results(tab).images == "Images at 240, 513, 840 waste 0%"

  tab.click("1.5×")
  go_to(tab, 1708)
  expect tab.texts(css("#image-readout"))
    == ["At 1708 px and 1.5×, a card needs 242 px and gets 513"]
}
