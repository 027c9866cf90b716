// The figures here come from a separate program.
import test_tabs { css, open_tab }

with test_tabs

test "one's own widths are judged against the chosen ones" {
  tab = open_tab("/")
  for (typed, verdict) in [
    ("900 300 600", "Yours waste 46.4%. The chosen widths send 32.5% fewer pixels."),
    ("210, 370, 573, 840", "Yours waste 20.6%. The chosen widths do no better."),
    (
      "210, 370, 513, 573, 840",
      "Yours waste 10.3%. The chosen widths send 13.0% more pixels, since there are fewer of them.",
    ),
    (
      "320, 839",
      "Some cards would be blurry. The widest needs 840 px at 3×, and none of yours is that wide.",
    ),
    ("small, large", "Enter whole numbers from 1 to 10000, with commas or spaces between them."),
  ] {
    tab.type("Compare with the widths you use now", typed)
    expect tab.texts(css("#comparison")) == [verdict]
  }
}
