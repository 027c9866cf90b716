import test_tabs { css, open_tab }

with test_tabs

test "the code follows the design and the budget" {
  tab = open_tab("/")
  tab.type("Gap", "20")
  tab.click(css("#code button[aria-label^=Copy]"))
  expect (tab.copied() else "").contains(
    "@media (min-width: 364px) \{ .shop \{ --columns: 2; --overhead: 52px; } }"
  )

  tab.click(css(".budget:nth-child(1)"))
  tab.click("HTML")
  expect tab.has_text(css("#code"), `srcset="product-840.jpg 840w"`)
}
