import test_tabs { BrowserTab, css, open_tab, wait }
import ./playing { draw, load, pass, skip_to }

type FakeBells {}

FakeBells is Bells {
  fn sound(self, _chime: Chime) {}
}

with test_tabs, Bells = FakeBells {}

fn rung(chime: Chime) -> Int { Bells.sound.calls.count(call => call.args.chime == chime) }

test "a bell rings for an order and for bread that's done, unless it's muted" {
  tab = open_tab("/")
  tab.click("Lane 1, back")
  pass(tab, 15)
  expect (rung(:order), rung(:baked)) == (1, 0)
  pass(tab, 1)
  expect rung(:baked) == 1
  tab.click("Mute the bells")
  pass(tab, 5)
  expect rung(:order) == 1
}

test "a baguette that's done as another burns still rings the bell" {
  tab = open_tab("/")
  tab.click("Lane 1, back")
  pass(tab, 14)
  tab.click("Lane 2, back")
  pass(tab, 17)
  expect tab.texts(css("#patch-1-back .tag, #patch-2-back .tag")) == ["burnt", "golden"]
  expect rung(:baked) == 2
}

// The lanes whose back patch shows something that's fit to sell.
fn fit_lanes(tab: BrowserTab) -> List<Int> {
  [1, 2].filter(lane => tab.count(css("#patch-{lane}-back :is(.tone-golden, .tone-dark)")) > 0)
}

test "the bell rings in just those minutes when a piece comes good, whatever else is baking" {
  set_time_limit(120s)
  tab = open_tab("/")
  tab.click("Lane 1, back")
  gap = each(0..=15)
  skip_to(tab, gap)
  tab.click(css("#tray-cool-1"))
  tab.click("Lane 2, back")
  skip_to(tab, 15)
  tab.click("Carry on")
  wait(100ms)
  for _ in 0..18 {
    (was_fit, before) = (fit_lanes(tab), rung(:baked))
    wait(1s)
    has_come_good = fit_lanes(tab).any(lane => not was_fit.has(lane))
    expect rung(:baked) == before + if has_come_good { 1 } else { 0 }
  }

  expect rung(:baked) > 0
}

test "a bell rings once as Bastien pays, and another once as Gaspard leaves with nothing" {
  set_time_limit(120s)
  tab = open_tab("/")
  load(tab, 2)
  pass(tab, 16)
  draw(tab, 2)
  for (minutes, time, paid, missed) in [
    (38, "5:54", 0, 0),
    (1, "5:55", 1, 0),
    (9, "6:04", 1, 0),
    (1, "6:05", 1, 1),
    (5, "6:10", 1, 1),
  ] {
    pass(tab, minutes)
    expect tab.texts(css("header time")) == [time]
      and (rung(:paid), rung(:missed)) == (paid, missed)
  }
}

test "the bells stay muted after a reload" {
  tab = open_tab("/")
  tab.click("Mute the bells")
  tab.reload()
  expect tab.attribute("Mute the bells", "aria-pressed") == "true"
}
