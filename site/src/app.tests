import test_tabs { css, open_tab, wait }
import ./playing { click_each, open_at }

with test_tabs

test "the first sale goes as README.md says" {
  tab = open_tab("/")
  expect tab.texts(css(".clock, .tray .contents")) == ["Monday 5:00", "3 baguettes", "3 baguettes"]
  click_each(tab, ["Lane 1, back", "Lane 2, back", "Open the shop"])
  wait(16.1s)
  expect tab.texts(css("header time, #patch-1-back .tag, #patch-2-back .tag"))
    == ["5:16", "golden", "golden"]
  click_each(tab, ["Pause", "Draw out 2", "Serve Bastien the smith"])
  expect tab.texts(css(".purse strong")) == ["12 sous"]
  expect tab.texts(css(".ticket:first-child .wish > *"))
    == ["2 baguettes", "Mayor Gaspard, by 6:05"]
}

test "the clock waits for the shop to open, and can pause and hurry" {
  tab = open_tab("/")
  wait(5s)
  expect tab.texts(css("header time")) == ["5:00"]
  tab.click("Open the shop")
  wait(10.1s)
  tab.click("Pause")
  wait(5s)
  expect tab.texts(css("header time")) == ["5:10"]
  tab.click("Hurry the clock")
  tab.click("Carry on")
  wait(5.1s)
  expect tab.texts(css("header time")) == ["5:30"]
  expect tab.texts(css(".thermometer strong")) == ["257°"]
}

test "leaving the tab stops the clock" {
  tab = open_tab("/")
  tab.click("Open the shop")
  wait(2.1s)
  tab.hide()
  wait(60s)
  tab.show()
  expect tab.texts(css("header time")) == ["5:02"] and tab.is_visible("Carry on")
}

test "a busy morning fits across a phone, a tablet and a laptop" {
  set_time_limit(120s)
  tab = open_at(:saturday, 122)
  for width in [360, 800, 1280] {
    tab.resize(width, 800)
    expect not tab.overflows_horizontally(css("html"))
  }
}

test "on a phone the orders are directly below the oven and Marthe" {
  set_time_limit(120s)
  tab = open_tab("/")
  tab.resize(390, 800)
  (marthe, orders) = (tab.bounding_box(css(".advice")), tab.bounding_box(css(".counter")))
  expect 0.0 <= orders.y - (marthe.y + marthe.height) < 20.0
  for below in [".bench", ".chart", ".crowds", ".window"] {
    expect tab.bounding_box(css(below)).y >= orders.y + orders.height
  }
}

test "clicking and reloading at random breaks nothing" {
  set_time_limit(120s)
  open_at(:wednesday, 70).run_random_steps(120)
}
