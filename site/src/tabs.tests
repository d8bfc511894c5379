// A browser has one day, however many tabs are open on it.
import json
import test_tabs { BrowserTab, css, open_tab }
import ./chimes { Bells, Chime }
import ./playing { pass }
import ./rules/days { Day, clock_time }
import ./rules/journal { Entry, Journal, Workday }

data SilentBells {}

SilentBells is Bells {
  fn sound(self, _chime: Chime) {}
}

with test_tabs, Bells = SilentBells {}

fn summary(tab: BrowserTab) -> List<Text> {
  tab.texts(css(".clock, .purse strong, .warm .contents"))
}

fn choose(tab: BrowserTab, day: Str) {
  tab.click("Choose a day")
  tab.click(css("#day-{day}"))
}

const sunday_begun: List<Text> = ["Sunday 5:10", "-4 sous", "3 loaves"]

// The first tab is left on Monday at 5:00, while the second begins a Sunday.
fn forgotten_and_busy() -> (BrowserTab, BrowserTab) {
  (forgotten, busy) = (open_tab("/"), open_tab("/"))
  choose(busy, "sunday")
  busy.click("Mix loaves")
  pass(busy, 10)
  (forgotten, busy)
}

test "a move in a forgotten tab adds to the day that another has begun" {
  (forgotten, busy) = forgotten_and_busy()
  expect summary(forgotten) == sunday_begun and forgotten.is_visible("Carry on")
  forgotten.click("Mix buns")
  for tab in [forgotten, busy] {
    expect summary(tab) == ["Sunday 5:10", "-6 sous", "3 loaves", "3 buns"]
    tab.reload()
    expect summary(tab) == ["Sunday 5:10", "-6 sous", "3 loaves", "3 buns"]
  }
}

test "a forgotten tab asks before it gives up the day that another has begun" {
  (forgotten, busy) = forgotten_and_busy()
  choose(forgotten, "tuesday")
  expect forgotten.is_visible("Give up on this Sunday?")
  forgotten.click("Keep baking")
  expect [forgotten, busy].all(tab => summary(tab) == sunday_begun)
  choose(forgotten, "tuesday")
  forgotten.click("Give up")
  expect [forgotten, busy].all(tab => summary(tab) == ["Tuesday 5:00", "0 sous"])
}

fn saved(tab: BrowserTab) -> Journal {
  json.decode<Journal>(tab.stored(:local, "journal") else panic("nothing has been saved"))
}

fn shows(tab: BrowserTab, journal: Journal) -> Bool {
  bakery = journal.replay() else panic("what a tab saves can be replayed")
  summary(tab)[..2]
    == ["{journal.day.title} {clock_time(journal.minute)}", "{bakery.profit()} sous"]
}

fn keeps(later: Journal, earlier: Journal) -> Bool {
  is_untouched = earlier.entries.is_empty() and earlier.minute == 0
  is_untouched
    or (later.day == earlier.day
      and later.minute >= earlier.minute
      and later.entries.size >= earlier.entries.size
      and later.entries[..earlier.entries.size] == earlier.entries)
}

// Saves a minute as a third tab would, while the others are frozen and hear nothing of it.
fn save_unheard(tab: BrowserTab) {
  journal = saved(tab)
  later = Journal { ..journal, minute: journal.minute + 3 }
  tab.store(:local, "journal", json.encode(later), is_heard: false)
}

type Side = left | right
type Act = mix | run | choose(Day, gives_up: Bool) | reload | mix_with_storage_full | miss_a_save
type Steps = List<(Side, Act)> where it.size <= 8

test "whatever two tabs do, they show the saved day, and only giving it up loses any of it" (
  steps: Steps,
) {
  set_time_limit(120s)
  tabs = [open_tab("/"), open_tab("/")]
  choose(tabs[0], "sunday")
  tabs[0].click("Mix loaves")
  var has_failed = [false, false]
  for (side, act) in steps {
    tab = tabs[Int(side)]
    before = saved(tab)
    var has_agreed = false
    match act {
      :mix => tab.click("Mix buns")
      :run => pass(tab, 1)
      :choose(day, gives_up) => {
        choose(tab, day.name)
        has_agreed = gives_up and tab.is_visible("Give up on this {before.day.title}?")
        if tab.is_visible("Give up") {
          tab.click(if gives_up { "Give up" } else { "Keep baking" })
        }
      }
      :reload => {
        tab.reload()
        has_failed[Int(side)] = false
      }
      :mix_with_storage_full => {
        tab.set_storage_full(true)
        tab.click("Mix buns")
        tab.set_storage_full(false)
        has_failed[Int(side)] = true
      }
      :miss_a_save => {
        save_unheard(tab)
        continue
      }
    }

    after = saved(tab)
    expect has_agreed or keeps(after, before)
    for at, each_tab in tabs {
      if not has_failed[at] and (at == Int(side) or after != before) {
        expect shows(each_tab, after)
      }
    }
  }
}
