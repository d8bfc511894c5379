// Saving and reloading in one tab. tabs.tests has several at once.
import json
import test_tabs { BrowserTab, css, open_blank_tab, open_tab, role, wait }
import ./playing {
  bake_two, choose_day, click_each, open_day, open_with_text, pass, reload_with_text,
}
import ./rules/journal { Entry }

with test_tabs

test "a reload brings back the day as it was, paused" {
  tab = open_day("tuesday")
  tab.click("Mix loaves")
  bake_two(tab)
  tab.click("Serve Rémy the shepherd")
  tab.click("Lane 3, back")
  tab.click("Carry on")
  wait(3.1s)
  tab.reload()
  wait(5s)
  expect tab.texts(css(".clock")) == ["Tuesday 5:19"]
  expect tab.texts(css(".purse strong")) == ["8 sous"]
  expect tab.texts(css(".tray .contents")) == ["3 loaves", "3 baguettes"]
  expect tab.count(css(".baking")) == 1

  // What's done after a reload is added to what was done before it.
  tab.click("Mix buns")
  tab.reload()
  expect tab.texts(css(".purse strong")) == ["6 sous"]
}

// All that the page shows of the day itself, which leaves out the toasts and the tray in hand.
fn day_on_screen(tab: BrowserTab) -> List<Text> {
  tab.texts(css(".clock, .purse, .thermometer, .degrees, .baking, .bench, .counter, .window"))
}

fn check_reload(tab: BrowserTab, edit seen: List<List<Text>>) {
  shown = day_on_screen(tab)
  expect not seen.has(shown)
  tab.reload()
  expect day_on_screen(tab) == shown
  seen.push(shown)
}

test "each kind of move is saved as it's made, and so is each minute and a new day" {
  set_time_limit(120s)
  tab = open_tab("/")
  var seen = List<List<Text>>()
  click_each(tab, ["Lane 1, front", "Lane 2, front", "Lane 3, front", "Mix buns"])
  check_reload(tab, edit seen)
  tab.click(css("#tray-cool-2"))
  tab.click("Lane 4, front")
  check_reload(tab, edit seen)
  pass(tab, 16)
  check_reload(tab, edit seen)
  for lane in 1..=3 { tab.click("Lane {lane}, front") }
  for target in [
    "Lane 4, front",
    "Serve Mayor Gaspard",
    "Move warm tray 1 to the cool shelf",
    "Give cool tray 2 to the hens",
    "Refire for 5 sous",
    "Rake out the fire",
  ] {
    tab.click(target)
    check_reload(tab, edit seen)
  }

  tab.click(css(".for-sale li:first-child .crust"))
  tab.click("Give it to the hens")
  check_reload(tab, edit seen)
  choose_day(tab, "friday")
  tab.click("Give up")
  check_reload(tab, edit seen)
}

test "the baker is told when the browser won't save a move, a minute or the bells" {
  tab = open_tab("/")
  expect tab.texts(role(:alert)).is_empty()
  tab.set_storage_full(true)
  tab.click(each("Mix loaves", "Open the shop", "Mute the bells"))
  wait(1.1s)
  expect tab.texts(role(:alert)).any(notice => notice.contains("saved"))
}

const lost_day = "Your saved day couldn't be brought back, so this is a fresh one."

test "a saved day that can't be read or replayed starts afresh, and says so" {
  tab = open_tab("/")
  refused = json.encode(Journal {
    entries: [Entry { minute: 9, move: :rake_out }],
    minute: 20,
    version: rules_version,
  })

  for text in ["\{ not JSON", refused] {
    reload_with_text(tab, text)
    expect tab.texts(css(".clock")) == ["Monday 5:00"] and tab.is_visible(lost_day)
  }
}

const rules_changed = "The rules have changed since your day was saved, so it starts afresh."

// A Sunday at 5:10 with loaves mixed, as the game saved it before saves had a version.
const unmarked_sunday =
  `{"day":"sunday","entries":[{"minute":0,"move":{"mix":"loaf"}}],"minute":10}`

fn sunday_marked(version: Int) -> Text {
  unmarked_sunday.replace(`{"day"`, "\{\"version\":{version},\"day\"")
}

test "a day that was saved under these rules comes back, with no notice" {
  tab = open_with_text(sunday_marked(rules_version))
  expect tab.texts(css(".clock, .purse strong")) == ["Sunday 5:10", "-4 sous"]
  expect not tab.is_visible(rules_changed) and not tab.is_visible(lost_day)
}

test "a day that was saved under other rules starts afresh, says so, and keeps the best profits" {
  tab = open_blank_tab()
  tab.store(:local, "records", `{"best_profits":{"monday":60,"sunday":90}}`)
  tab.store(:local, "journal", each(unmarked_sunday, sunday_marked(1), sunday_marked(99)))
  tab.visit("/")
  expect tab.texts(css(".clock, .purse strong")) == ["Sunday 5:00", "0 sous"]
  expect tab.is_visible(rules_changed) and not tab.is_visible(lost_day)
  tab.click("Choose a day")
  expect tab.texts(css("#day-monday small, #day-sunday small")) == ["best 60 sous", "best 90 sous"]
  expect tab.name_of(css("#day-monday .stars")) == "2 of 3 stars"

  // What's played from here on is saved under today's rules.
  tab.click("Close")
  tab.click("Mix buns")
  tab.reload()
  expect tab.texts(css(".purse strong")) == ["-2 sous"] and not tab.is_visible(rules_changed)
}

type FewMoves = List<Move> where it.size <= 3

test "whatever was saved, either it comes back or the baker is told" (
  day: Day,
  moves: FewMoves,
  is_cut_short: Bool,
) {
  set_time_limit(120s)
  journal = Journal {
    day,
    entries: moves.map(move => Entry { minute: 5, move }),
    minute: 9,
    version: rules_version,
  }

  text = json.encode(journal)
  tab = open_tab("/")
  expect not tab.is_visible(lost_day)
  reload_with_text(tab, if is_cut_short { text.first_bytes(text.size - 1) } else { text })
  expect tab.is_visible(lost_day) == (tab.texts(css(".clock")) != ["{day.title} 5:09"])
}
