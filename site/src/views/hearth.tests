import test_tabs { css, open_tab }
import ../playing { click_each, pass, skip_to }

with test_tabs

test "the floor shows each patch's heat, and how the tray in hand would bake there" {
  set_time_limit(120s)
  tab = open_tab("/")
  expect tab.texts(css(".degrees"))
    == ["280°", "276°", "272°"].flat_map(row => List.filled(4, Text(row)))
  expect tab.texts(css("#patch-1-back .tag")) == ["16 min"]
  pass(tab, 100)
  expect tab.texts(css(".patch .tag")) == List.filled(12, "too cool")
}

test "a baguette goes from dough to golden to burnt, and its drawing follows" {
  set_time_limit(120s)
  tab = open_tab("/")
  tab.click("Lane 1, back")
  expect tab.attribute(css(".baking .bread"), "fill") == "rgb(243 231 203)"
  expect tab.attribute(css(".baking .bread"), "transform") == "scale(0.98 0.95)"
  var seen = List<Text>()
  for minutes in [8, 8, 14, 60] {
    pass(tab, minutes)
    seen.extend(tab.texts(css("#patch-1-back .tag")))
  }

  expect seen == ["54%", "golden", "dark", "burnt"]
  expect tab.attribute(css(".baking .bread"), "transform") == "scale(0.98 1.15)"
}

test "the paddle won't reach past a loaf, or lift one that was just put in" {
  tab = open_tab("/")
  tab.click("Lane 2, middle")
  tab.click("Lane 2, middle")
  expect tab.is_visible("It hasn't set yet, and the paddle would tear it.")
  tab.click("Lane 2, back")
  expect tab.is_visible("The paddle can't reach through another loaf.")
  expect tab.count(css(".baking")) == 1
  expect tab.count(css(".blocked")) == 1 and tab.count(css("#patch-2-back.blocked")) == 1
}

test "a fire needs an empty oven, and takes the floor away until it's raked out" {
  tab = open_tab("/")
  tab.click("Lane 1, front")
  pass(tab, 60)
  tab.click("Refire for 5 sous")
  expect tab.is_visible("Empty the oven before you light a fire in it.")
  tab.click("Lane 1, front")
  tab.click("Refire for 5 sous")
  expect tab.count(css(".patch")) == 0
  pass(tab, 4)
  tab.click("Rake out the fire")
  expect tab.texts(css(".thermometer strong")) == ["245°"] and tab.count(css(".patch")) == 12
}

test "a double click counts once, and an oven at full heat takes no wood" {
  tab = open_tab("/")
  tab.click("Refire for 5 sous")
  expect tab.is_visible("The oven is as hot as it gets.")
  tab.click("Lane 1, front")
  pass(tab, 16)
  tab.double_click("Lane 1, front")
  expect tab.count(css(".baking")) == 0 and tab.count(css(".crust")) == 1
  tab.double_click("Refire for 5 sous")
  expect tab.is_visible("Rake out the fire") and tab.texts(css(".purse strong")) == ["-5 sous"]
}

test "a loaf is drawn on its own patch, in its own color, over a patch that it has chilled" {
  tab = open_tab("/")
  tab.click("Lane 3, back")
  pass(tab, 4)

  // The third lane's middle is half of 132 to the right of 320.
  expect tab.attribute(css(".baking > g"), "transform") == "translate(386 372)"
  expect tab.attribute(css(".baking"), "style") == "--reach: 0.665;"

  // Its color is 20%, which is four fifths of the way from f3e7cb to efd59e.
  expect tab.attribute(css(".baking .bread"), "fill") == "rgb(240 217 167)"
  expect tab.count(css(".chill[opacity='0']")) == 11
  expect tab.attribute(css(".chill:not([opacity='0'])"), "cx")?.starts_with("363.89") == true
}

test "the floor promises nothing for dough that isn't ripe" {
  tab = open_tab("/")
  tab.click("Mix baguettes")
  tab.click(css("#tray-warm-1"))
  expect tab.texts(css("#patch-1-back .tag")) == ["not risen"]
  pass(tab, 50)
  expect tab.texts(css("#patch-1-back .tag")) == ["overblown"]
}

test "the floor is too hot for custards at first, and later suits them from the front" {
  tab = open_tab("/")
  click_each(tab, ["Mix custards", css("#tray-cool-3")])
  expect tab.texts(css(".patch .tag")) == List.filled(12, "too hot")
  skip_to(tab, 120)
  tab.click(css("#tray-cool-3"))
  expect tab.texts(css(".patch .tag"))
    == ["runs hot", "18 min", "19 min"].flat_map(row => List.filled(4, Text(row)))
}
