import test_tabs { css, open_tab, wait }
import ../playing { click_each, draw, load, pass, skip_to }

with test_tabs

test "an item's story gives its figures and its temperatures, and stops the clock" {
  tab = open_tab("/")
  tab.click("Lane 1, back")
  pass(tab, 4)
  tab.click("Lane 1, back")
  tab.click("Carry on")
  tab.click("Look at the doughy baguette")
  wait(30s)

  // The floor was at 280°, 276°, 273° and 269°.
  expect tab.texts(css(".figure")) == ["90%", "27%", "20%"]
  expect tab.texts(css(".off dt")) == ["Bake", "Color"]
  expect tab.texts(css("figcaption"))
    == ["210 minutes on the shelves, then 4 in the oven, from 280° down to 269°."]
  expect tab.count(css("figure .cool")) == 210
  expect tab.attribute(css("figure rect:last-of-type"), "height") == "269"
  expect (tab.attribute(css(".rise-line"), "points") else "").ends_with(" 750.0,120 900.0,120")
  expect (tab.attribute(css(".color-line"), "points") else "").ends_with(" 900.0,260")
  tab.click("Give it to the hens")
  expect tab.count(css(".for-sale li")) == 0 and tab.texts(css("header time")) == ["5:04"]
}

test "on a phone, an overnight baguette's chart is labeled, its bake is wide, and its aims are apart" {
  set_time_limit(120s)
  tab = open_tab("/")
  load(tab, 1)
  skip_to(tab, 16)
  draw(tab, 1)
  tab.resize(360, 800)
  tab.click("Look at the golden baguette")
  expect tab.texts(css(".heat-label")) == ["0°", "100°", "200°", "300°"]
  expect tab.texts(css(".percent-label")) == ["0%", "50%", "100%", "150%"]
  expect tab.texts(css(".time-labels text"))
    == ["0", "on the shelves", "210", "in the oven", "226 min"]

  first = tab.bounding_box(css(".history .cool + .baking"))
  last = tab.bounding_box(css(".history rect:last-of-type"))
  expect last.x + last.width - first.x >= tab.bounding_box(css(".history")).width / 2.0

  aims = [1, 2, 3].map(nth => tab.bounding_box(css(".story dl > :nth-child({nth}) .aim")))
  expect [0, 1].all(at => aims[at + 1].x - (aims[at].x + aims[at].width) >= 10.0)
  expect not tab.overflows_horizontally(css(".story"))
}

test "a custard that never rested has the whole chart for its bake" {
  tab = open_tab("/")
  click_each(tab, ["Mix custards", css("#tray-cool-3"), "Lane 1, back"])
  skip_to(tab, 4)
  draw(tab, 1)
  tab.click(css(".crust"))
  expect tab.texts(css(".time-labels text")) == ["0", "in the oven", "4 min"]
  expect tab.attribute(css(".history rect:first-of-type"), "x") == "0"
  expect tab.attribute(css(".history rect:first-of-type"), "width") == "225"
}

test "a baguette that never rose is told why, and only its rise is marked as off" {
  tab = open_tab("/")
  click_each(tab, ["Mix baguettes", css("#tray-warm-1"), "Lane 1, back"])
  skip_to(tab, 16)
  draw(tab, 1)
  tab.click(css(".crust"))
  expect tab.texts(css(".story h2, .lesson"))
    == ["A dense baguette", "It went into the oven before it had risen. Nobody will buy it."]
  expect tab.texts(css(".figure")) == ["0%", "105%", "60%"]
  expect tab.texts(css(".off dt")) == ["Rise"]
}
