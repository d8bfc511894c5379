import test_tabs { BrowserTab, css, open_tab }
import ../playing {
  bake_two, click_each, close_monday, draw, load, open_at, open_day, open_with, pass, skip_to,
}
import ../rules/apprentice

with test_tabs

// Bakes four baguettes and a tray of loaves, and serves three of Monday's customers.
fn play_monday(tab: BrowserTab) {
  front = ["Lane 1, front", "Lane 2, front", "Lane 3, front"]
  tab.click("Mix loaves")
  click_each(tab, front)
  click_each(tab, [css("#tray-cool-2"), "Lane 4, front"])
  pass(tab, 16)
  click_each(tab, front)
  click_each(tab, ["Lane 4, front", "Serve Bastien the smith", "Serve Mayor Gaspard"])
  pass(tab, 24)
  tab.click(css("#tray-warm-1"))
  click_each(tab, front)
  pass(tab, 26)
  click_each(tab, front)
  tab.click("Serve Father Anselm")
  close_monday(tab)
}

test "closing time adds up the day, and the week remembers the best" {
  set_time_limit(120s)
  tab = open_tab("/")
  play_monday(tab)

  // Four baguettes at 5 and two loaves at 6, all with a tip. The orders are worth 64 and the crowds
  // 42, so the stars are at 26, 47 and 63.
  expect tab.texts(css(".closing dd"))
    == ["3 of 8", "38 sous", "0 of 9", "0 sous", "4 sous", "34 sous"]
  expect tab.name_of(css(".award .stars")) == "1 of 3 stars"
  expect tab.is_visible("The next star takes a profit of 47 sous.")
  expect tab.count(css(".crusts .bread")) == 7

  // A worse second try leaves the record alone.
  tab.click("Try Monday again")
  expect tab.texts(css("header time")) == ["5:00"] and tab.is_visible("Sold today: 0")
  close_monday(tab)
  expect tab.is_visible("The hens ate well today")
  tab.click("On to Tuesday")
  expect tab.texts(css(".wish strong")) == ["3 baguettes", "2 baguettes", "3 loaves"]
  tab.reload()
  tab.click("Choose a day")
  expect tab.texts(css(".best small"))[..2] == ["best 34 sous", "not played"]
  expect tab.name_of(css("#day-monday .stars")) == "1 of 3 stars"
}

test "the takings show orders and passing trade apart" {
  set_time_limit(120s)
  tab = open_tab("/")
  load(tab, 6)
  skip_to(tab, 16)
  draw(tab, 6)
  tab.click("Mix buns")
  close_monday(tab)

  // Two field hands, Bastien and Gaspard all have cold baguettes at 5.
  expect tab.texts(css(".closing dl > div > *")) == [
    "Orders filled", "2 of 8", "From orders", "20 sous",
    "Passers-by who bought", "2 of 9", "From passing trade", "10 sous",
    "Flour and wood", "2 sous", "Profit", "28 sous",
  ]
}

test "the last passer-by closes the shop, if every order is settled" {
  tab = open_at(:monday, 165)
  expect tab.is_visible("No more orders today.") and tab.is_visible("Carry on")
  pass(tab, 1)
  expect tab.texts(css("header time")) == ["7:46"] and tab.texts(css(".closing dd"))[0] == "8 of 8"
  profit = tab.texts(css(".closing dd"))[5]
  tab.reload()
  tab.click("Choose a day")
  expect tab.texts(css(".best small"))[0] == "best {profit}"
}

test "the order book says who paid what, and a closed shop takes no more moves" {
  set_time_limit(120s)
  tab = open_tab("/")
  bake_two(tab)
  tab.click("Serve Mayor Gaspard")
  close_monday(tab)
  tab.click("The order book")
  expect tab.texts(css("tbody td"))[..6]
    == ["Bastien the smith", "2 baguettes", "0", "Mayor Gaspard", "2 baguettes", "12"]
  tab.press("escape")
  tab.click("Mix buns")
  expect tab.is_visible("The shop has closed for the day.")
  tab.click("See the takings")
  expect tab.texts(css(".closing dd"))[5] == "12 sous"
}

test "serving the last customer closes the shop there and then, and sets the record" {
  set_time_limit(120s)
  var journal = apprentice.play(:monday)

  // The last order is kept waiting until the last crowd has gone.
  journal.entries.retain(entry => entry.move != :serve(7))
  journal.minute = 170
  var closed = journal.replay() else panic("the apprentice keeps to the rules")
  closed.play(:serve(7))
  tab = open_with(journal)
  tab.click(css(".serve"))
  expect tab.texts(css(".closing dd"))[0] == "8 of 8"
  tab.reload()
  tab.click("Choose a day")
  expect tab.texts(css(".best small"))[0] == "best {closed.profit()} sous"
}

test "Sunday's takings lead to the week, since there's no next day" {
  set_time_limit(120s)
  tab = open_day("sunday")
  skip_to(tab, 364)
  expect tab.count(css(".closing")) == 0
  pass(tab, 1)
  expect tab.texts(css("header time")) == ["11:05"]
  expect tab.texts(css(".closing footer button")) == ["Try Sunday again", "See the week"]
  expect tab.texts(css(".advice span")) == ["That's the day done. Sweep the floor."]
  tab.click("See the week")
  expect tab.texts(css("#day-sunday small")) == ["best 0 sous"] and tab.count(css(".closing")) == 0
}

test "a big day's crusts don't push its takings off a phone" {
  set_time_limit(120s)
  tab = open_at(:saturday, 400)
  tab.resize(360, 800)
  tab.click("See the takings")
  expect tab.bounding_box(css(".closing dl")).y > 0.0
}
