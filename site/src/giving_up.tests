// Choosing another day while one is under way.
import json
import test_tabs { css, open_tab }
import ./playing { choose_day, click_each, open_with, pass }
import ./rules/bakery { Move }
import ./rules/fixtures { cool_tray, wait }
import ./rules/floor { Patch }
import ./rules/journal { Workday }

with test_tabs

test "leaving a day that's under way asks first" {
  tab = open_tab("/")
  pass(tab, 3)
  choose_day(tab, "friday")
  tab.click("Keep baking")
  expect tab.texts(css(".clock")) == ["Monday 5:03"]
  choose_day(tab, "friday")
  tab.click("Give up")
  expect tab.texts(css(".clock")) == ["Friday 5:00"]
}

test "moves that were made before the shop opened aren't given up without asking" {
  tab = open_tab("/")
  click_each(tab, ["Lane 1, back", "Mix loaves"])
  choose_day(tab, "friday")
  expect tab.texts(css(".clock")) == ["Monday 5:00"]
  tab.click("Keep baking")
  expect tab.count(css(".baking")) == 1 and tab.texts(css(".warm .contents")) == ["3 loaves"]
}

// These are all the kinds of move that can be made before the shop opens.
const openings: List<List<Move>> = [
  [],
  [:mix(:bun)],
  [:shift(cool_tray)],
  [:discard_tray(cool_tray)],
  [:load(cool_tray, Patch { lane: 0, row: :back })],
]

test "choosing a day asks first just when there's work to lose" {
  set_time_limit(120s)
  (moves, minutes) = (openings[each(0..5)], each(0, 1, 400))
  var workday = Workday(:tuesday)
  for move in moves { workday.play(move) }
  wait(edit workday, minutes)
  tab = open_with(workday.journal)
  choose_day(tab, "friday")
  if (moves.is_empty() and minutes == 0) or workday.bakery.is_closed() {
    expect tab.texts(css(".clock")) == ["Friday 5:00"] and not tab.is_visible("Keep baking")
  } else {
    expect tab.is_visible("Keep baking")
    expect tab.stored(:local, "journal") == json.encode(workday.journal)
  }
}
