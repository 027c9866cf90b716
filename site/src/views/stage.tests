import test_tabs { css, open_tab, wait }
import ./steps { enter, go_to }

with test_tabs

test "a sweep widens the screen, wraps round, and stops at Pause" {
  tab = open_tab("/")
  tab.set_frame_rate(10)
  go_to(tab, 2240)

  // It covers 160 px a second, and may be a few frames behind.
  tab.click("Sweep")
  wait(1s)
  expect 2360 <= (tab.value("Screen width").to_int() else 0) <= 2400
  wait(2s)
  expect 420 <= (tab.value("Screen width").to_int() else 0) <= 480

  tab.click("Pause")
  paused_at = tab.value("Screen width")
  wait(1s)
  expect tab.value("Screen width") == paused_at
}

test "moving the cursor by hand ends a sweep" {
  tab = open_tab("/")
  tab.click("Sweep")
  tab.click("532–703 px")
  wait(1s)
  expect tab.value("Screen width") == "532" and tab.is_visible("Sweep")
}

test "the Screen field ignores a width that has a unit" {
  tab = open_tab("/")
  enter(tab, "Screen width", "768px")
  expect tab.texts(css("#readout")) == ["7 columns of 170 px"]
}
