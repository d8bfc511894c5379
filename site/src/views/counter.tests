import test_tabs { css, open_tab }
import ../playing { bake_two, draw, load, open_at, open_day, pass, skip_to }

with test_tabs

test "orders appear when they're placed, with what they want and when" {
  tab = open_tab("/")
  expect tab.texts(css(".wish strong")) == ["2 baguettes", "2 baguettes"]
  expect tab.is_visible("6 more to come")
  expect tab.texts(css(".goals > span")) == ["26 sous", "47 sous", "63 sous"]
  pass(tab, 11)
  expect tab.texts(css(".wish small"))
    == ["Bastien the smith, by 5:55", "Mayor Gaspard, by 6:05", "Father Anselm, by 6:40"]
  expect tab.texts(css(".tally small")) == ["10 sous", "10 sous", "12 sous"]
  expect tab.attribute(css(".ticket:first-child .patience"), "style") == "width: 80%;"
}

test "two baguettes serve either customer, but not both" {
  tab = open_tab("/")
  bake_two(tab)
  expect tab.count(css(".serve")) == 2
  tab.click("Serve Mayor Gaspard")
  expect tab.is_visible("Mayor Gaspard pays 12 sous.")
  expect tab.texts(css(".tally strong")) == ["0 of 2", "0 of 2"]
  tab.click("Mix loaves")
  expect tab.texts(css(".purse strong")) == ["8 sous"]
}

test "a doughy baguette doesn't count toward an order" {
  tab = open_tab("/")
  tab.click("Lane 1, front")
  tab.click("Lane 2, front")
  pass(tab, 10)
  tab.click("Lane 1, front")
  pass(tab, 6)
  tab.click("Lane 2, front")
  expect tab.texts(css(".tally strong")) == ["1 of 2", "0 of 2", "0 of 2"]
}

test "at the due time one customer takes the cold bread, and the next goes without" {
  tab = open_tab("/")
  bake_two(tab)
  pass(tab, 39)
  expect tab.is_visible("Bastien the smith pays 10 sous.")
  pass(tab, 10)
  expect tab.is_visible("Mayor Gaspard leaves with no baguettes.")
  expect tab.texts(css(".purse strong")) == ["10 sous"]
}

test "a particular order names its crust and pays more, and turns urgent near its time" {
  tab = open_at(:wednesday, 0)
  expect tab.texts(css(".wish strong")) == ["1 baguette", "2 baguettes", "1 dark loaf"]
  expect tab.texts(css(".tally small")) == ["5 sous", "10 sous", "8 sous"]
  pass(tab, 34)
  expect tab.count(css(".urgent")) == 0
  pass(tab, 1)
  expect tab.texts(css(".urgent .wish strong")) == ["1 baguette"]
}

test "one baguette counts on one ticket, and no field hand buys it" {
  tab = open_tab("/")
  load(tab, 1)
  skip_to(tab, 16)
  draw(tab, 1)
  skip_to(tab, 46)
  expect tab.texts(css(".tally strong"))[..2] == ["1 of 2", "0 of 2"]
  expect tab.texts(css(".crowds .bought")) == ["0 bought"]

  // It passes to Gaspard when Bastien has left without it.
  skip_to(tab, 54)
  pass(tab, 1)
  expect tab.texts(css(".tally strong"))[0] == "1 of 2"
}

test "golden baguettes count for whoever asked for golden, but Serve shows wherever it would work" {
  set_time_limit(120s)
  count = each(2, 3)
  tab = open_day("saturday")
  load(tab, count)
  skip_to(tab, 16)
  draw(tab, count)
  if count == 2 {
    expect tab.texts(css(".tally strong"))[..3] == ["0 of 3", "0 of 3", "2 of 3"]
  } else {
    expect tab.is_visible("Serve Little Lucie") and tab.is_visible("Serve Margot of the inn")
  }
}
