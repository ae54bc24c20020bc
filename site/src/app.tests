import test_tabs { css, open_tab }

with test_tabs

test "the first screen shows the bus and all of the regulars" {
  tab = open_tab("/")
  expect tab.attribute(css(".street"), "aria-label") == "The bus at Ojota, with 5 passengers"
  expect tab.count(css(".lineup li")) == 16
}
