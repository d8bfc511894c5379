import test_tabs { css, open_tab }
import ../playing { open_day, pass, skip_to }

with test_tabs

// Monday runs for 200 minutes, so a minute is 1.42 wide, from x = 28. A temperature's y is 285 less
// it.
test "the chart draws the heat so far, the fall to come and the orders that are due" {
  tab = open_tab("/")
  pass(tab, 2)
  expect tab.attribute(css(".past"), "points") == "28.0,5 29.4,6 30.8,7"
  coming = tab.attribute(css(".coming"), "points") else ""
  expect coming.starts_with("30.8,7 ")
    and coming.contains(" 113.2,49 ")
    and coming.contains(" 312.0,")
  expect tab.count(css(".due")) == 3
  expect tab.attribute(css(".due:nth-of-type(3)"), "cx") == "170"
  expect tab.attribute(css(".due:nth-of-type(3)"), "cy") == "48"
  expect tab.attribute(css(".band-loaf"), "y") == "30"
  pass(tab, 58)
  expect tab.name_of(css(".chart > svg")) == "The oven is at 236°, which suits loaves"
}

test "the chart marks each crowd at its time, in its recipe's band" {
  tab = open_tab("/")
  expect tab.count(css(".crowd")) == 3 and tab.count(css(".due")) == 2
  for nth, center in ["M84.8 23m", "M170.0 48m", "M255.2 83m"] {
    expect (tab.attribute(css(".crowd:nth-of-type({nth + 1})"), "d") else "").starts_with(center)
  }
}

test "the chart's name says that the oven needs a fire, once it's too cool even for custards" {
  tab = open_day("tuesday")
  skip_to(tab, 202)
  expect tab.name_of(css(".chart > svg")) == "The oven is at 160°, which suits custards"
  pass(tab, 1)
  expect tab.texts(css("header time")) == ["8:23"]
  expect tab.name_of(css(".chart > svg")) == "The oven is at 159°, and needs a fire"
}
