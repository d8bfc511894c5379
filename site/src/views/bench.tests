import test_tabs { css, open_tab }
import ../playing { pass }

with test_tabs

test "a tray rises on the warm shelf, and counts down to ready and to overblown" {
  tab = open_tab("/")
  tab.click("Mix buns")

  // Buns gain 3.58% a minute at 32°, and 3.46% at the 31° that the shelf soon falls to.
  var seen = tab.texts(css("#tray-warm-1 .tag"))
  for minutes in [23, 1, 10, 8] {
    pass(tab, minutes)
    seen.extend(tab.texts(css("#tray-warm-1 .tag")))
  }

  expect seen == ["23 min to go", "1 min to go", "ready", "7 min left!", "overblown"]
}

test "the gauge shows the rise" {
  tab = open_tab("/")
  tab.click("Mix loaves")
  pass(tab, 10)
  expect tab.attribute(css("#tray-warm-1 .rise"), "width") == "23"
  expect tab.attribute(css("#tray-cool-1 .rise"), "width") == "94"
  expect tab.texts(css(".shelf h2 small")) == ["31°, rises fast", "8°, rises slowly"]
}

test "the tray in hand follows its move, and is let go when it's empty" {
  tab = open_tab("/")
  tab.click("Move cool tray 1 to the warm shelf")
  expect tab.attribute(css("#tray-warm-1"), "aria-pressed") == "true"
  tab.click("Lane 1, back")
  expect tab.texts(css(".tray .contents")) == ["2 baguettes", "3 baguettes"]
  tab.click("Lane 2, back")
  tab.click("Lane 3, back")

  // A new tray in the same place mustn't go into the oven by accident.
  tab.click("Mix loaves")
  tab.click("Lane 4, back")
  expect tab.is_visible("Pick a tray from the shelves first.")
  tab.click(css("#tray-cool-2"))
  tab.click("Lane 4, back")
  expect tab.texts(css(".tray .contents")) == ["3 loaves", "2 baguettes"]
}

test "full shelves refuse a tray until one goes to the hens" {
  tab = open_tab("/")
  for _ in 0..5 { tab.click("Mix custards") }
  expect tab.is_visible("Both shelves are full. Bake a tray, or give one to the hens.")
  tab.click("Move warm tray 2 to the cool shelf")
  expect tab.is_visible("There's no room on the other shelf.")
  tab.click("Give warm tray 2 to the hens")
  tab.click("Mix buns")
  expect tab.texts(css(".warm .contents")) == ["3 custards", "3 buns", "3 custards"]
}
