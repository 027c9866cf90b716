import json
import random
import test_tabs { css, open_tab }
import ../rules/settings { Field, Setting }

with test_tabs

test "the project is still there after a reload" {
  tab = open_tab("/")
  tab.type("Gap", "0")
  tab.click(css(".budget:nth-child(2)"))
  tab.reload()
  expect tab.value("Gap") == "0" and tab.count(css(".sizes li")) == 2
}

test "all that's typed in a field is one step to undo and redo" {
  tab = open_tab("/")
  expect tab.is_disabled("Undo")
  tab.type("Products", "120")
  tab.type("Gap", "24")

  tab.click("Undo")
  expect (tab.value("Products"), tab.value("Gap")) == ("120", "16")
  tab.press("ctrl+z")
  expect tab.value("Products") == "24" and tab.is_disabled("Undo")
  tab.click("Redo")
  expect (tab.value("Products"), tab.value("Gap")) == ("120", "16")

  tab.type("Side margins", "8")
  expect tab.is_disabled("Redo")
}

test "each drag of a slider is a step" {
  tab = open_tab("/")
  tab.type("Gap slider", "20")
  tab.type("Side margins slider", "30")
  tab.click("Undo")
  expect (tab.value("Gap"), tab.value("Side margins")) == ("20", "16")
}

test "an entry that's refused leaves nothing to undo" {
  tab = open_tab("/")
  tab.type("Side margins", "1000")
  tab.press("tab")
  expect tab.is_disabled("Undo")
}

test "Undo of a wrong entry also takes back the change before it" {
  tab = open_tab("/")
  tab.click("Remove iPhone 14")
  tab.type("Gap", "2o")
  tab.click("Undo")
  expect tab.value("Gap") == "16" and tab.is_visible("10,000 visits from 14 screens.")
}

test "starting over clears a bad entry too, and can be undone" {
  tab = open_tab("/")
  tab.type("Gap", "4")
  tab.type("Minimum card width", "900")
  tab.click("Start over")
  expect (tab.value("Gap"), tab.value("Minimum card width")) == ("16", "156")
  tab.click("Undo")
  expect tab.value("Gap") == "4"
}

test "two tabs share the project, and neither can undo the other's work" {
  first = open_tab("/")
  second = open_tab("/")
  first.type("Gap", "4")
  second.type("Products", "30")
  expect first.value("Products") == "30" and first.is_disabled("Undo")

  first.type("Gap", "8")
  expect (second.value("Gap"), second.value("Products")) == ("8", "30")
}

test "a project that was saved before there were tiers opens with one, and can be given more" {
  tab = open_tab("/")
  tab.store(:local, "project", `{"design": {"gap": 0, "widest": 1700}, "budget": 2}`)
  tab.reload()
  expect tab.count(css(".tier")) == 1 and tab.texts(css("#readout")) == ["8 columns of 163 px"]

  tab.click("Add a tier")
  tab.reload()
  expect tab.count(css(".tier")) == 2 and (tab.value("Gap"), tab.value("Widest")) == ("0", "1700")
}

test "a saved design that can't be laid out is ignored" {
  tab = open_tab("/")
  tab.store(:local, "project", `{"design": {"margin": 400}}`)
  tab.reload()
  expect tab.value("Side margins") == "16"
}

test "the page still works when nothing can be saved" {
  tab = open_tab("/")
  tab.set_storage_full(true)
  tab.type("Gap", "0")
  expect tab.texts(css("#readout")) == ["8 columns of 163 px"]
}

test "an entry that was held back doesn't outlast its warning when another tab mends the conflict" {
  first = open_tab("/")
  second = open_tab("/")
  first.type("Minimum card width", "300")
  first.press("tab")
  second.type("Maximum card width", "400")

  expect first.count(css(".conflict")) == 0 and first.texts(css(".limit")) == ["max 400", "min 156"]
  expect first.value("Minimum card width") == "156"
}

test "typing on in a field keeps what another tab has changed meanwhile" {
  first = open_tab("/")
  second = open_tab("/")
  first.type("Gap", "4")
  second.type("Products", "30")
  first.press("0")
  expect (first.value("Gap"), first.value("Products")) == ("40", "30")
}

// Many of these conflict with each other, and many mend a conflict.
const entries: List<(Setting, Text)> = [
  (:min_card, "200"), (:min_card, "300"), (:max_card, "180"), (:max_card, "400"),
  (:narrowest, "400"), (:narrowest, "900"), (:widest, "380"), (:widest, "1000"), (:gap, "wide"),
  (:gap, "8"),
]

test "whatever two tabs enter, the fields of each show the saved design, or it says that they don't" {
  set_time_limit(120s)
  var generator = random.new(each(1, 2, 3, 4))
  tabs = [open_tab("/"), open_tab("/")]
  tabs[0].type("Widest", "1000")
  for _ in 0..20 {
    (setting, text) = entries[generator.below(entries.size)]
    tabs[generator.below(2)].type(setting.label, text)

    for tab in tabs {
      if tab.count(css(".conflict, .field small")) > 0 { continue }
      saved = json.decode<Project>(tab.stored(:local, "project") else "")
      for field in Setting.all.map(it => Field(it)).filter(it => it.is_in(saved.design)) {
        expect tab.value(field.setting.label) == "{field.value_in(saved.design)}"
      }
    }
  }
}
