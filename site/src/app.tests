import test_tabs { css, open_tab, wait }

with test_tabs

test "the clock waits for the shop to open, and can pause and hurry" {
  tab = open_tab("/")
  wait(5s)
  expect tab.texts(css("header time")) == ["5:00"]
  tab.click("Open the shop")
  wait(10.1s)
  tab.click("Pause")
  wait(5s)
  expect tab.texts(css("header time")) == ["5:10"]
  tab.click("Hurry the clock")
  tab.click("Carry on")
  wait(5.1s)
  expect tab.texts(css("header time")) == ["5:30"]
  expect tab.texts(css(".thermometer strong")) == ["257°"]
}

test "leaving the tab stops the clock" {
  tab = open_tab("/")
  tab.click("Open the shop")
  wait(2.1s)
  tab.hide()
  wait(60s)
  tab.show()
  expect tab.texts(css("header time")) == ["5:02"] and tab.is_visible("Carry on")
}
