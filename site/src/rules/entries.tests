import ./design { Tier }
import ./designs { shop }

const usual: Design = Measures {}

test "a minimum over the maximum waits until the maximum is raised" {
  var entries = Entries()
  entries.enter(Field(:min_card), "300")
  expect entries.settle(usual) is none and entries.text(Field(:min_card), usual) == "300"

  entries.enter(Field(:max_card), "400")
  expect entries.settle(usual)
    == Design(Measures { tiers: [Tier { min_card: 300, max_card: 400 }] })
  expect entries == Entries()
}

test "an unreadable entry stays in its field, and doesn't hold up the others" {
  var entries = Entries()
  entries.enter(Field(:gap), "501")
  entries.enter(Field(:margin), "24")
  expect entries.settle(usual) == Design(Measures { tiers: [Tier { margin: 24 }] })
  expect entries.unreadable() == [Field(:gap)]
  expect entries.text(Field(:gap), usual) == "501"
}

test "switching the sidebar off drops what was left in its fields" {
  var entries = Entries()
  entries.enter(Field(:sidebar_width), "1000")
  expect entries.settle(usual) is none

  entries.switch_sidebar(false)
  expect entries.settle(usual) == Design(Measures { has_sidebar: false })
}

test "starts that are out of order wait until the other tier has moved too" {
  var entries = Entries()
  entries.enter(Field(:start, tier: 1), "1300")
  expect entries.settle(shop) is none

  entries.enter(Field(:start, tier: 2), "1400")
  expect entries.settle(shop) is some(design)
    and design.tiers.map(tier => Int(tier.start)) == [200, 1300, 1400]
}

test "a shared setting has one field, from whichever tier it's entered" {
  var entries = Entries()
  entries.enter(Field(:products, tier: 2), "many")
  entries.enter(Field(:gap, tier: 2), "wide")
  expect entries.text(Field(:products), shop) == "many" and entries.text(Field(:gap), shop) == "8"
}
