import test_tabs { css, open_tab, wait }

with test_tabs

test "keys mix, refire and run the clock, once for each press" {
  tab = open_tab("/")
  tab.key_down("3")
  tab.key_repeat("3")
  tab.key_up("3")
  expect tab.texts(css(".warm .contents")) == ["3 buns"]
  tab.press("p")
  tab.press("h")
  wait(5.1s)
  tab.press("f")
  expect tab.texts(css("header time")) == ["5:20"] and tab.is_visible("Rake out the fire")
  expect tab.texts(css(".purse strong")) == ["-7 sous"]
}
