import test_tabs { BrowserTab, css, open_tab }
import ../playing {
  choose_day, click_each, encloses, load, open_day, open_phone, reload_with, skip_to,
}
import ../rules/apprentice
import ../rules/days { Day }
import ../rules/fixtures { wait, warm_tray }
import ../rules/journal { Journal, Workday }

with test_tabs

test "a profit or a loss of one is a sou" {
  set_time_limit(120s)
  tab = open_day("wednesday")
  load(tab, 1)
  skip_to(tab, 16)
  click_each(tab, ["Draw out 1", "Serve Miss Yasmine", "Refire for 5 sous"])
  expect tab.texts(css(".purse strong")) == ["1 sou"]
  tab.click("Mix buns")
  expect tab.texts(css(".purse strong")) == ["-1 sou"]
}

// The browser tries to keep its place after a reload, and may scroll if the day has changed.
fn scroll_to_top(tab: BrowserTab) {
  tab.scroll_by(css(".clock"), 0.0, -2000.0)
  expect tab.bounding_box(css(".bakery")).y == 0.0
}

test "on a narrow phone, Wednesday's bar leaves the oven's buttons and its temperature clear" {
  set_time_limit(120s)
  tab = open_phone(320, 568)
  choose_day(tab, "wednesday")
  load(tab, 3)
  skip_to(tab, 16)
  scroll_to_top(tab)
  bar = tab.bounding_boxes(css(".bakery > header, .controls button"))
  for target in ["Draw out 3", css(".thermometer"), "Refire for 5 sous"] {
    expect not bar.any(part => part.overlaps(tab.bounding_box(target)))
  }

  tab.tap("Draw out 3")
  expect tab.texts(css(".for-sale .tag")) == List.filled(3, "golden") and tab.is_visible("Carry on")
}

test "on a narrow phone, all of the help's button is on the screen" {
  set_time_limit(120s)
  width = each(320, 344, 360)
  tab = open_phone(width, 568)
  help = tab.bounding_box("How to play")
  expect help.x + help.width <= F64(width)
  expect not tab.overflows_horizontally(css("html"))
}

const bar_parts = css("h1, .clock, .purse, .controls button")
const oven_parts = css(".draw-button, .thermometer, .fire-button")

// The widths are some phones', and those on each side of where the layout changes.
fn check_layout(tab: BrowserTab, journal: Journal) {
  reload_with(tab, journal, is_heard: false)
  scroll_to_top(tab)
  for width in [320, 344, 360, 390, 640, 641, 1080, 1081] {
    tab.resize(width, 800)
    bar = tab.bounding_box(css(".bakery > header"))
    expect bar.y == 0.0 and bar.x >= 0.0 and bar.x + bar.width <= F64(width)
    expect bar.height <= tab.bounding_box(css(".oven")).y
    in_bar = tab.bounding_boxes(bar_parts)
    expect in_bar.all(part => encloses(bar, part))
    parts = in_bar + tab.bounding_boxes(oven_parts)
    for at, part in parts { expect not parts[..at].any(other => other.overlaps(part)) }
    expect not tab.overflows_horizontally(css("html, .controls button, .draw-button, .fire-button"))
  }
}

// The day has run to some minute with nothing sold, and then trays of loaves went to the hens.
fn wasted(day: Day, minute: Int, trays: Int) -> Workday {
  var workday = Workday(day)
  wait(edit workday, minute)
  for _ in 0..trays {
    workday.play(:mix(:loaf))
    workday.play(:discard_tray(warm_tray))
  }

  workday
}

test "as each day opens and closes, the bar fits, and no button on it or the oven is covered" {
  set_time_limit(120s)
  day = Day.all[each(0..7)]
  tab = open_phone(320, 800)
  for until in [0, 1000] { check_layout(tab, apprentice.play(day, until)) }
}

test "the same goes for the longest day's name, a late hour, a fire and a great loss" {
  set_time_limit(120s)
  tab = if each(false, true) { open_phone(320, 800) } else { open_tab("/") }
  var workday = wasted(:wednesday, 300, each(25, 250))
  workday.play(:light_fire)
  check_layout(tab, workday.journal)
  expect tab.texts(css(".clock, .purse strong"))
    == ["Wednesday 10:00", "{workday.bakery.profit()} sous"]

  // A tall phone keeps the oven just under the bar as the page scrolls.
  tab.resize(320, 800)
  tab.scroll_by(css(".clock"), 0.0, 200.0)
  bar = tab.bounding_box(css(".bakery > header"))
  expect bar.y < 0.0 and not tab.bounding_boxes(oven_parts).any(part => part.overlaps(bar))
}
