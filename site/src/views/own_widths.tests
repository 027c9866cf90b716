// "Use my widths", across the whole page.
import test_tabs { BrowserTab, css, open_tab }
import ../rules/designs { shop }
import ../rules/lineup { hundreds }
import ../rules/project { link_to, old_shop_text, old_text }
import ./steps { Figures, copied_address, enter, figures, open_design, results }

with test_tabs

const field = "Compare with the widths you use now"
const switch = "Use my widths"

fn switched_on() -> BrowserTab {
  tab = open_tab("/")
  tab.click(switch)
  tab
}

fn code(tab: BrowserTab, language: Str) -> Text {
  tab.click(language)
  tab.click(css("#code button[aria-label^=Copy]"))
  tab.copied() else panic("the code was copied")
}

// The pictures' widths, which have to be those that the HTML offers too.
fn images(tab: BrowserTab) -> List<Text> {
  pictured = tab.texts(css(".sizes b"))
  offered = code(tab, "HTML").split_text(".jpg ").list()[1..].map(rest => Text(rest.cut('w').0))
  expect offered == pictured
  pictured
}

test "one's own widths take the place of the chosen ones" {
  tab = open_tab("/")
  expect not tab.is_checked(switch)

  tab.click(switch)
  expect results(tab).images == "Your images at 300, 600, 900 waste 46.4%"
  expect tab.texts(css("#images hgroup > *"))
    == ["Your images are 300, 600, 900 px", "46.4% of the pixels sent are wasted with your widths."]
  expect images(tab) == ["300", "600", "900"]
  expect tab.texts(css(".sizes small")) == ["31.0%", "69.0%", "0%"]

  // The iPhone 14 and the small laptop.
  expect figures(tab, 5) == Figures { needs: "513 px", gets: "600 px", wasted: "26.9%" }
  expect figures(tab, 10) == Figures { needs: "163 px", gets: "300 px", wasted: "70.5%" }
  expect tab.texts(css("#comparison"))
    == ["Yours waste 46.4%. The chosen widths send 32.5% fewer pixels."]
}

test "the image chart steps through them" {
  tab = switched_on()
  expect tab.texts(css("#image-readout")) == ["At 1600 px and 3×, a card needs 510 px and gets 600"]

  // At 450 px, the cards are 201 wide, and need 603.
  expect tab.attribute(css(".image-chart g g:nth-child(2) .gets"), "points")
    == "360,600 449,600 450,900 531,900"
}

test "the switch is one step for Undo, apart from the typing before it" {
  tab = switched_on()
  tab.click("Undo")
  expect not tab.is_checked(switch) and images(tab) == ["210", "370", "573", "840"]
  expect tab.is_disabled("Undo")
  tab.click("Redo")
  expect tab.is_checked(switch) and images(tab) == ["300", "600", "900"]

  tab.type(field, "1000")
  tab.click(switch)
  tab.press("ctrl+z")
  expect tab.is_checked(switch) and images(tab) == ["1000"]

  tab.click("Start over")
  expect not tab.is_checked(switch)
}

test "they follow the field, and are the same after a reload, in another tab and from a link" {
  set_time_limit(120s)
  tab = switched_on()
  beside = open_tab("/")
  tab.type(field, "1000, 200 600px, 400, 600")
  address = copied_address(tab)
  tab.reload()

  for it in [tab, beside, open_tab(address, browser: "other")] {
    expect it.is_checked(switch) and images(it) == ["200", "400", "600", "1000"]
    expect it.texts(css(".sizes small")) == ["20.0%", "39.0%", "41.0%", "0%"]
    expect results(it).images == "Your images at 200, 400, 600, 1000 waste 32.1%"

    // The Full HD monitor, the iPad and the Pixel.
    expect [13, 8, 6].map(row => figures(it, row).gets) == ["200 px", "400 px", "600 px"]
  }
}

test "a bar is still about the chosen widths, and doesn't limit one's own" {
  tab = switched_on()
  expect tab.texts(css(".budget small"))
    == ["79.0%", "50.4%", "31.2%", "20.6%", "10.3%", "7.2%", "4.2%", "2.1%"]

  tab.click("2 widths, 50.4% wasted")
  expect tab.is_checked(switch) and images(tab) == ["300", "600", "900"]
  expect tab.has_text(css("#comparison"), "The chosen widths send 8.1% more pixels")
  expect tab.has_text(css("#budgets-hint"), "don't limit yours")

  tab.click(switch)
  expect images(tab) == ["513", "840"]
  expect tab.texts(css("#budgets-hint")) == ["Each bar is the least waste with that many."]
}

test "they stay as the design changes" {
  tab = switched_on()
  enter(tab, "Gap", "24")
  expect results(tab).images == "Your images at 300, 600, 900 waste 35.3%"

  // The Galaxy S.
  expect figures(tab, 3) == Figures { needs: "840 px", gets: "900 px", wasted: "12.9%" }
}

test "they serve a design with tiers, and change neither its layouts nor its CSS" {
  tab = open_design(shop)
  before = (code(tab, "CSS"), tab.texts(css(".stage, #warnings, #breakpoints")))
  tab.type(field, "250, 350, 550, 600, 1000")
  tab.click(switch)
  expect results(tab).images == "Your images at 250, 350, 550, 600, 1000 waste 12.7%"

  // The iPhone Pro Max and the Full HD monitor.
  expect figures(tab, 7) == Figures { needs: "597 px", gets: "600 px", wasted: "1.0%" }
  expect figures(tab, 13) == Figures { needs: "239 px", gets: "250 px", wasted: "8.6%" }
  expect (code(tab, "CSS"), tab.texts(css(".stage, #warnings, #breakpoints"))) == before
}

// The notice under the field, which has to stand above the code too.
fn notices(tab: BrowserTab) -> List<Text> {
  expect tab.texts(css("#code p.warning")) == tab.texts(css("#images .warning"))
  tab.texts(css("#images .warning"))
}

fn notice_that(reason: Str) -> Text {
  "Your widths can't be used. {reason} Until that's mended, the page and the HTML have the chosen widths."
}

test "widths that can't be used give way to the chosen ones, and the page says why" {
  set_time_limit(120s)
  tab = switched_on()
  for (typed, reason) in [
    (Text(""), "You haven't entered any."),
    ("300, six hundred", "They can't be read as whole numbers from 1 to 10000."),
    (hundreds(17), "There are 17 different ones, and the most is 16."),
    ("300, 839", "The widest card would be blurry at 3× without one of 840 px or more."),
  ] {
    tab.type(field, typed)
    expect notices(tab) == [notice_that(reason)]
    expect tab.is_checked(switch) and images(tab) == ["210", "370", "573", "840"]
    expect results(tab).images == "Images at 210, 370, 573, 840 waste 20.6%"
  }

  tab.type(field, hundreds(16))
  expect notices(tab) == [] and images(tab).join(", ") == hundreds(16)
}

test "on a phone, up to 16 are pictured in proportion, with their figures apart" {
  set_time_limit(120s)
  count = each(6, 8, 16)
  tab = switched_on()
  tab.resize(each(320, 360), 640)
  tab.type(field, "{hundreds(count - 1)}, 1600")
  expect not tab.overflows_horizontally(css("html"))

  pictures = tab.bounding_boxes(css(".sizes .picture")).map(box => box.width)
  expect pictures[count - 1] >= 40.0
  expect pictures.map(width => (16.0 * width / pictures[count - 1]).round())
    == List.filled_by(count - 1, i => F64(i + 1)) + [16.0]

  labels = tab.bounding_boxes(css(".sizes b"))
  for i in 1..count {
    (before, next) = (labels[i - 1], labels[i])
    expect next.x >= before.x + before.width + 4.0 or next.y >= before.y + before.height
  }
}

test "with the switch off, there's no notice" {
  tab = open_tab("/")
  tab.type(field, "")
  expect notices(tab) == []
}

test "a design or a screen that outgrows them brings back the chosen ones, until it's put back" {
  tab = switched_on()
  enter(tab, "Maximum card width", "301")
  expect notices(tab)
    == [notice_that("The widest card would be blurry at 3× without one of 903 px or more.")]
  expect images(tab).last() == "903"

  enter(tab, "Maximum card width", "300")
  expect notices(tab) == [] and images(tab) == ["300", "600", "900"]

  enter(tab, "Pixel density", "3.5")
  expect notices(tab)
    == [notice_that("The widest card would be blurry at 3.5× without one of 1050 px or more.")]
}

// These images are what the page gave before it had the switch.
test "an older link or save opens with the switch off, and the same images" {
  (text, expected) =
    each((old_text, "Images at 250 waste 0%"), (old_shop_text, "Images at 537, 903 waste 0%"))
  linked = switched_on()
  linked.visit("/#{link_to(text)}")

  saved = open_tab("/", browser: "other")
  saved.store(:local, "project", text)
  saved.reload()

  for tab in [linked, saved] {
    expect not tab.is_checked(switch) and results(tab).images == expected
  }
}

test "too many widths to use are still compared, and the notice counts them even if they're narrow" {
  tab = switched_on()
  for (typed, verdict) in [
    (hundreds(17), "Yours waste 23.1%. The chosen widths send 3.2% fewer pixels."),
    (
      List.filled_by(17, i => "{10 * (i + 1)}").join(", "),
      "Some cards would be blurry. The widest needs 840 px at 3×, and none of yours is that wide.",
    ),
  ] {
    tab.type(field, typed)
    expect notices(tab) == [notice_that("There are 17 different ones, and the most is 16.")]
    expect images(tab) == ["210", "370", "573", "840"]
    expect tab.texts(css("#comparison")) == [verdict]
  }
}

test "a space splits a width, even where it marks thousands" {
  tab = switched_on()
  tab.type(field, "300, 600, 900, 1 200")
  expect images(tab) == ["1", "200", "300", "600", "900"]
}
