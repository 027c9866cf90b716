import ./design { Tier }

const usual: Design = Measures {}

expect ["12", " 12 px ", "12px", "", "px", "1.5", "1e3"].map(read_whole)
  == [12, 12, 12, none, none, none, none]

test "a minimum over the maximum waits until the maximum is raised" {
  var entries = Entries()
  entries.enter(:min_card, "300")
  expect entries.settle(usual) is none and entries.text(:min_card, usual) == "300"

  entries.enter(:max_card, "400")
  expect entries.settle(usual)
    == Design(Measures { tiers: [Tier { min_card: 300, max_card: 400 }] })
  expect entries == Entries()
}

test "an unreadable entry stays in its field, and doesn't hold up the others" {
  var entries = Entries()
  entries.enter(:gap, "501")
  entries.enter(:margin, "24")
  expect entries.settle(usual) == Design(Measures { tiers: [Tier { margin: 24 }] })
  expect Setting.all.filter(setting => entries.is_unreadable(setting)) == [:gap]
  expect entries.text(:gap, usual) == "501"
}

test "switching the sidebar off drops what was left in its fields" {
  var entries = Entries()
  entries.enter(:sidebar_width, "1000")
  expect entries.settle(usual) is none

  entries.switch_sidebar(false)
  expect entries.settle(usual) == Design(Measures { has_sidebar: false })
}
