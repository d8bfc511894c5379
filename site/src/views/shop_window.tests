import test_tabs { css, open_tab }
import ../playing { bake_two, click_each, draw, load, pass, skip_to }

with test_tabs

test "the window shows each crust, which steams while it's warm and moves to the ledge when sold" {
  tab = open_tab("/")
  expect tab.is_visible("What you take from the oven goes on show here.")
  tab.click("Lane 4, back")
  bake_two(tab)
  pass(tab, 14)
  expect tab.count(css(".steam")) == 2
  pass(tab, 1)
  tab.click("Lane 4, back")
  expect tab.texts(css(".for-sale .tag")) == ["dry", "golden", "golden"]
  expect tab.count(css(".steam")) == 1
  tab.click("Serve Bastien the smith")
  expect tab.texts(css(".for-sale .tag")) == ["dry"]
  expect tab.is_visible("Sold today: 2") and tab.count(css(".sold li")) == 2
  tab.click(css(".sold li:first-child button"))
  expect tab.is_visible("Bastien the smith bought it for 5 sous.")
  expect not tab.is_visible("Give it to the hens")
}

test "a fit piece shows when it's too old for passers-by, and a spoiled one doesn't" {
  set_time_limit(120s)
  tab = open_tab("/")
  load(tab, 2)
  skip_to(tab, 10)
  tab.click("Lane 2, back")
  skip_to(tab, 16)
  draw(tab, 1)
  skip_to(tab, 60)
  expect tab.texts(css(".for-sale .tag")) == ["golden", "doughy"]
  tab.click("Look at the golden baguette")
  expect tab.texts(css(".lesson"))
    == ["It's baked through and fit to sell. It'll be too old for passers-by at 6:01."]
  tab.click("Close")
  pass(tab, 1)
  expect tab.texts(css(".for-sale .tag")) == ["golden", "not fresh", "doughy"]
  tab.click("Look at the golden baguette, not fresh")
  expect tab.is_visible("It's too old for passers-by, but an order will still take it.")
}

test "the hint goes for good once anything has been drawn out" {
  set_time_limit(120s)
  hint = "What you take from the oven goes on show here."
  tab = open_tab("/")
  load(tab, 2)
  tab.click("Give cool tray 2 to the hens")
  skip_to(tab, 16)
  expect tab.is_visible(hint)
  if each(true, false) {
    draw(tab, 2)
    tab.click("Serve Bastien the smith")
  } else {
    draw(tab, 1)
    click_each(tab, ["Look at the golden baguette", "Give it to the hens"])
  }

  expect tab.count(css(".for-sale li")) == 0 and not tab.is_visible(hint)
  tab.reload()
  expect not tab.is_visible(hint)
}
