// The figures here come from a separate program that tried every set of widths.
import test_tabs { css, open_tab }

with test_tabs

test "the best four widths are shown, with their waste and their visits" {
  tab = open_tab("/")
  expect tab.texts(css("#images hgroup > *")) == [
    "Export images at 210, 370, 573, 840 px",
    "20.6% of the pixels sent are wasted, the least possible with 4 widths and no blurry card.",
  ]
  expect tab.texts(css(".sizes b")) == ["210", "370", "573", "840"]
  expect tab.texts(css(".sizes small")) == ["31.0%", "28.0%", "41.0%", "0%"]
  expect tab.has_text(css("#ceiling"), "That's 280 px, on a screen of 320 px, at up to 3×.")
}

test "each budget's bar has its waste, and picks that budget" {
  tab = open_tab("/")
  expect tab.texts(css(".budget small"))
    == ["79.0%", "50.4%", "31.2%", "20.6%", "10.3%", "7.2%", "4.2%", "2.1%"]

  tab.click("2 widths, 50.4% wasted")
  expect tab.texts(css(".sizes b")) == ["513", "840"]
  expect tab.texts(css(".sizes small")) == ["92.0%", "8.0%"]
  expect tab.texts(css(".budget[aria-pressed=true] b")) == ["2"]
}

test "cards of one width need an image for each density, and no more" {
  tab = open_tab("/")
  tab.type("Maximum card width", "156")
  tab.click(css(".budget:nth-child(8)"))
  expect tab.texts(css("#images hgroup > *")) == [
    "Export images at 156, 195, 312, 410, 468 px",
    "These waste 0% of the pixels sent, so there's no need for 8.",
  ]
}

test "a range that no expected screen is in still gets an image" {
  tab = open_tab("/")
  tab.type("Narrowest", "500")
  tab.type("Widest", "600")
  expect tab.texts(css("#images hgroup > *")) == [
    "Export images at 241 px",
    "No visits are expected inside the range, so there's no waste to cut.",
  ]
}

test "the bars and the sample images are drawn in proportion" {
  tab = open_tab("/")
  bars = tab.bounding_boxes(css(".budget .bar")).map(box => box.height - 2.0)
  expect bars.map(height => (79.0 * height / bars[0]).round())
    == [79.0, 50.0, 31.0, 21.0, 10.0, 7.0, 4.0, 2.0]

  samples = tab.bounding_boxes(css(".sizes .picture")).map(box => box.width)
  expect samples.map(width => (840.0 * width / samples[3]).round()) == [210.0, 370.0, 573.0, 840.0]
}
