// A browser has one day, however many tabs are open on it.
import test_tabs { BrowserTab, css, open_tab, role, wait }
import ./chimes { Bells, Chime }
import ./playing { bake_two, choose_day, click_each, close_monday, load, pass, saved, store }
import ./rules/days { Day, clock_time }
import ./rules/journal { Entry, Journal }
import ./rules/version { rules_version }

data SilentBells {}

SilentBells is Bells {
  fn sound(self, _chime: Chime) {}
}

with test_tabs, Bells = SilentBells {}

fn summary(tab: BrowserTab) -> List<Text> {
  tab.texts(css(".clock, .purse strong, .warm .contents"))
}

const sunday_begun: List<Text> = ["Sunday 5:10", "-4 sous", "3 loaves"]

// The first tab is left on Monday at 5:00, while the second begins a Sunday.
fn forgotten_and_busy() -> (BrowserTab, BrowserTab) {
  (forgotten, busy) = (open_tab("/"), open_tab("/"))
  choose_day(busy, "sunday")
  busy.click("Mix loaves")
  pass(busy, 10)
  (forgotten, busy)
}

test "a move in a forgotten tab adds to the day that another has begun" {
  (forgotten, busy) = forgotten_and_busy()
  expect summary(forgotten) == sunday_begun and forgotten.is_visible("Carry on")
  forgotten.click("Mix buns")
  for tab in [forgotten, busy] {
    expect summary(tab) == ["Sunday 5:10", "-6 sous", "3 loaves", "3 buns"]
    tab.reload()
    expect summary(tab) == ["Sunday 5:10", "-6 sous", "3 loaves", "3 buns"]
  }
}

test "a forgotten tab asks before it gives up the day that another has begun" {
  (forgotten, busy) = forgotten_and_busy()
  choose_day(forgotten, "tuesday")
  expect forgotten.is_visible("Give up on this Sunday?")
  forgotten.click("Keep baking")
  expect [forgotten, busy].all(tab => summary(tab) == sunday_begun)
  choose_day(forgotten, "tuesday")
  forgotten.click("Give up")
  expect [forgotten, busy].all(tab => summary(tab) == ["Tuesday 5:00", "0 sous"])
}

const why = "The day has moved on in another tab, so this one has paused to keep up with it."

fn times_told(tab: BrowserTab, notice: Str) -> Int {
  tab.screen().split_text(notice).list().size - 1
}

test "a tab that follows pauses, lets go of its tray, and says why once" {
  set_time_limit(120s)
  (first, second) = (open_tab("/"), open_tab("/"))
  first.click("Open the shop")
  expect first.count(css(".patch .tag")) == 12
  second.click("Mix loaves")
  pass(second, 10)
  expect summary(first) == ["Monday 5:10", "-4 sous", "3 loaves"] and first.is_visible("Carry on")
  expect first.count(css(".patch .tag")) == 0
  expect (times_told(first, why), times_told(second, why)) == (1, 0)

  // It stays for as long as nobody looks, and once dismissed it doesn't come back.
  wait(10m)
  first.click("OK")
  pass(second, 2)
  expect times_told(first, why) == 0

  // Each change of hands is news again, and old news goes.
  pass(first, 2)
  expect (times_told(first, why), times_told(second, why)) == (0, 1)
  pass(second, 2)
  expect (times_told(first, why), times_told(second, why)) == (1, 0)
  expect [first, second].all(tab => summary(tab)[0] == "Monday 5:16")
}

test "two clocks that are started together run the day at the speed of one" {
  tabs = [open_tab("/"), open_tab("/")]
  for tab in tabs { tab.click("Open the shop") }
  wait(5.1s)
  expect tabs.all(tab => summary(tab)[0] == "Monday 5:05")
  expect tabs.count(tab => tab.is_visible("Pause")) == 1
}

test "a tab that follows closes a story or a question, but not the help or the week" {
  set_time_limit(120s)
  (first, second) = (open_tab("/"), open_tab("/"))
  bake_two(first)
  first.click(css(".for-sale li:first-child .crust"))
  expect first.is_visible("Give it to the hens")
  second.click("Mix buns")
  expect first.count(role(:dialog)) == 0

  choose_day(first, "friday")
  expect first.is_visible("Give up")
  second.click("Mix buns")
  expect not first.is_visible("Give up") and first.count(role(:dialog)) == 0
  expect summary(first) == ["Monday 5:16", "-4 sous", "3 buns", "3 buns"]

  for (opener, closer) in [("How to play", "Back to the oven"), ("Choose a day", "Close")] {
    first.click(opener)
    pass(second, 1)
    first.click(closer)
  }
}

test "a tab follows a day to its close, and its takings go when the next day begins" {
  set_time_limit(120s)
  (first, second) = (open_tab("/"), open_tab("/"))
  second.click("Mix buns")
  close_monday(second)
  first.click("See the takings")
  expect first.texts(css(".closing dd"))[5] == "-2 sous"
  second.click("On to Tuesday")
  expect summary(first) == ["Tuesday 5:00", "0 sous"] and first.count(css(".closing")) == 0
}

test "a tab that missed a save catches up, and doesn't act on the day that it had" {
  set_time_limit(120s)
  tab = open_tab("/")
  tab.click("Mix loaves")
  (first_steps, last_step): (List<Text>, Text?) = each(
    ([], "Mix buns"),
    ([], "Open the shop"),
    (["Open the shop"], none),
    (["Choose a day", css("#day-friday")], "Give up"),
  )
  click_each(tab, first_steps)
  save_unheard(tab)
  if last_step is some(target) { tab.click(target) }
  wait(3s)
  expect summary(tab) == ["Monday 5:03", "-4 sous", "3 loaves"] and times_told(tab, why) == 1
  expect shows(tab, saved(tab))
}

test "a batch that one tab draws is drawn in the other, and a tab that missed a save draws none" {
  set_time_limit(120s)
  (first, second) = (open_tab("/"), open_tab("/"))
  load(first, 4)
  pass(first, 16)
  save_unheard(second)
  second.click("Draw out 4")
  expect summary(second)[0] == "Monday 5:19" and second.count(css(".baking")) == 4
  second.click("Draw out 4")
  expect [first, second].all(tab => tab.count(css(".crust")) == 4 and shows(tab, saved(tab)))
}

test "a tab that missed the start of a day still asks before giving it up" {
  tab = open_tab("/")
  store(tab, Journal { day: :sunday, minute: 10, version: rules_version }, is_heard: false)
  choose_day(tab, "tuesday")
  expect tab.is_visible("Give up on this Sunday?")
}

test "a tab that can't save plays on with its warning, and erases nothing when there's room again" {
  (stuck, other) = (open_tab("/"), open_tab("/"))
  stuck.set_storage_full(true)
  stuck.click("Mix buns")
  pass(stuck, 3)
  stuck.set_storage_full(false)
  other.click("Mix loaves")
  pass(stuck, 1)
  expect summary(stuck) == ["Monday 5:04", "-2 sous", "3 buns"]
  expect stuck.is_visible("Your changes couldn't be saved on this device.")
  stuck.reload()
  expect [stuck, other].all(tab => summary(tab) == ["Monday 5:00", "-4 sous", "3 loaves"])
}

test "a tab saves all of its day once it can again, or after storage is cleared" {
  tab = open_tab("/")
  tab.click("Mix loaves")
  is_full = each(true, false)
  if is_full { tab.set_storage_full(true) } else { tab.store(:local, "journal", none) }
  tab.click("Mix buns")
  tab.set_storage_full(false)
  pass(tab, 1)
  tab.reload()
  expect summary(tab) == ["Monday 5:01", "-6 sous", "3 loaves", "3 buns"]
}

test "a tab says once that it can't follow what another saves, and leaves that alone" {
  tab = open_tab("/")
  tab.click("Mix loaves")
  (refused, notice) = each(
    (
      Journal { entries: [Entry { minute: 0, move: :rake_out }], version: rules_version },
      "couldn't be brought back",
    ),
    (Journal { day: :friday, version: rules_version + 1 }, "The rules have changed"),
  )
  for minute in 1..=3 { store(tab, Journal { ..refused, minute }) }

  expect summary(tab) == ["{refused.day.title} 5:00", "0 sous"] and saved(tab).minute == 3
  expect times_told(tab, notice) == 1 and times_told(tab, why) == 0
}

test "one notice takes over from another, and only the one about following goes by itself" {
  tab = open_tab("/")
  lost = "couldn't be brought back"
  good = Journal { minute: 3, version: rules_version }
  bad = Journal { ..good, entries: [Entry { minute: 0, move: :rake_out }] }
  for (journal, times_why, times_lost) in [(good, 1, 0), (bad, 0, 1), (good, 1, 1), (bad, 0, 2)] {
    store(tab, journal)
    expect (times_told(tab, why), times_told(tab, lost)) == (times_why, times_lost)
  }

  tab.click("Mix buns")
  expect times_told(tab, lost) == 2
}

test "a tab that catches up as it begins a new day has nothing to explain" {
  tab = open_tab("/")
  tab.click("Choose a day")
  untouched = Journal { day: :sunday, version: rules_version }
  store(tab, untouched, is_heard: false)
  always(() => times_told(tab, why) == 0, () => tab.click(css("#day-tuesday")))
  expect summary(tab) == ["Tuesday 5:00", "0 sous"]
}

fn shows(tab: BrowserTab, journal: Journal) -> Bool {
  bakery = journal.replay() else panic("what a tab saves can be replayed")
  summary(tab)[..2]
    == ["{journal.day.title} {clock_time(journal.minute)}", "{bakery.profit()} sous"]
}

fn keeps(later: Journal, earlier: Journal) -> Bool {
  is_untouched = earlier.entries.is_empty() and earlier.minute == 0
  is_untouched
    or (later.day == earlier.day
      and later.minute >= earlier.minute
      and later.entries.size >= earlier.entries.size
      and later.entries[..earlier.entries.size] == earlier.entries)
}

// Saves a minute as a third tab would, while the others are frozen and hear nothing of it.
fn save_unheard(tab: BrowserTab) {
  journal = saved(tab)
  later = Journal { ..journal, minute: journal.minute + 3 }
  store(tab, later, is_heard: false)
}

type Side = left | right
type Act = mix | run | choose(Day, gives_up: Bool) | reload | mix_with_storage_full | miss_a_save
type Steps = List<(Side, Act)> where it.size <= 8

test "whatever two tabs do, they show the saved day, and only giving it up loses any of it" (
  steps: Steps,
) {
  set_time_limit(120s)
  tabs = [open_tab("/"), open_tab("/")]
  choose_day(tabs[0], "sunday")
  tabs[0].click("Mix loaves")
  var has_failed = [false, false]
  for (side, act) in steps {
    tab = tabs[Int(side)]
    before = saved(tab)
    var has_agreed = false
    match act {
      :mix => tab.click("Mix buns")
      :run => pass(tab, 1)
      :choose(day, gives_up) => {
        choose_day(tab, day.name)
        has_agreed = gives_up and tab.is_visible("Give up on this {before.day.title}?")
        if tab.is_visible("Give up") {
          tab.click(if gives_up { "Give up" } else { "Keep baking" })
        }
      }
      :reload => {
        tab.reload()
        has_failed[Int(side)] = false
      }
      :mix_with_storage_full => {
        tab.set_storage_full(true)
        tab.click("Mix buns")
        tab.set_storage_full(false)
        has_failed[Int(side)] = true
      }
      :miss_a_save => {
        save_unheard(tab)
        continue
      }
    }

    after = saved(tab)
    expect has_agreed or keeps(after, before)
    for at, each_tab in tabs {
      if not has_failed[at] and (at == Int(side) or after != before) {
        expect shows(each_tab, after)
      }
    }
  }
}
