import test_tabs { css, open_tab }

test "Old Marthe talks a newcomer through the first moves" with test_tabs {
  tab = open_tab("/")
  remark = css(".advice span")
  expect tab.texts(remark) == ["Click the oven floor to slide in a baguette. Start at the back."]
  for lane in 1..=3 { tab.click("Lane {lane}, back") }
  expect tab.texts(remark) == ["The heat is right for baguettes. Pick up a tray that's ready."]
  tab.click(css("#tray-cool-2"))
  tab.click("Lane 4, back")
  expect tab.texts(remark) == ["Now open the shop, and watch those crusts."]
}
