// A browser has one day, however many tabs are open on it.
import test_tabs { BrowserTab, css, open_tab }
import ./chimes { Bells, Chime }
import ./playing { pass }

data SilentBells {}

SilentBells is Bells {
  fn sound(self, _chime: Chime) {}
}

with test_tabs, Bells = SilentBells {}

fn summary(tab: BrowserTab) -> List<Text> {
  tab.texts(css(".clock, .purse strong, .warm .contents"))
}

fn choose(tab: BrowserTab, day: Str) {
  tab.click("Choose a day")
  tab.click(css("#day-{day}"))
}

const sunday_begun: List<Text> = ["Sunday 5:10", "-4 sous", "3 loaves"]

// The first tab is left on Monday at 5:00, while the second begins a Sunday.
fn forgotten_and_busy() -> (BrowserTab, BrowserTab) {
  (forgotten, busy) = (open_tab("/"), open_tab("/"))
  choose(busy, "sunday")
  busy.click("Mix loaves")
  pass(busy, 10)
  (forgotten, busy)
}

test "a move in a forgotten tab adds to the day that another has begun" {
  (forgotten, busy) = forgotten_and_busy()
  expect summary(forgotten) == sunday_begun and forgotten.is_visible("Carry on")
  forgotten.click("Mix buns")
  for tab in [forgotten, busy] {
    expect summary(tab) == ["Sunday 5:10", "-6 sous", "3 loaves", "3 buns"]
    tab.reload()
    expect summary(tab) == ["Sunday 5:10", "-6 sous", "3 loaves", "3 buns"]
  }
}

test "a forgotten tab asks before it gives up the day that another has begun" {
  (forgotten, busy) = forgotten_and_busy()
  choose(forgotten, "tuesday")
  expect forgotten.is_visible("Give up on this Sunday?")
  forgotten.click("Keep baking")
  expect [forgotten, busy].all(tab => summary(tab) == sunday_begun)
  choose(forgotten, "tuesday")
  forgotten.click("Give up")
  expect [forgotten, busy].all(tab => summary(tab) == ["Tuesday 5:00", "0 sous"])
}
