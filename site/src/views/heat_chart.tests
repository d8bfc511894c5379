import test_tabs { css, open_tab }
import ../playing { pass }

with test_tabs

// Monday runs for 200 minutes, so a minute is 1.42 wide, from x = 28. A temperature's y is 285 less
// it.
test "the chart draws the heat so far, the fall to come and the orders that are due" {
  tab = open_tab("/")
  pass(tab, 2)
  expect tab.attribute(css(".past"), "points") == "28.0,5 29.4,6 30.8,7"
  coming = tab.attribute(css(".coming"), "points") else ""
  expect coming.starts_with("30.8,7 ")
    and coming.contains(" 113.2,49 ")
    and coming.contains(" 312.0,")
  expect tab.count(css(".due")) == 3
  expect tab.attribute(css(".due:nth-of-type(3)"), "cx") == "170"
  expect tab.attribute(css(".due:nth-of-type(3)"), "cy") == "48"
  expect tab.attribute(css(".band-loaf"), "y") == "30"
  pass(tab, 58)
  expect tab.name_of(css(".chart > svg")) == "The oven is at 236°, which suits loaves"
}
