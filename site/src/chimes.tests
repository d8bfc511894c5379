import test_tabs { css, open_tab }
import ./playing { pass }

type FakeBells {}

FakeBells is Bells {
  fn sound(self, _chime: Chime) {}
}

with test_tabs, Bells = FakeBells {}

fn rung(chime: Chime) -> Int { Bells.sound.calls.count(call => call.args.chime == chime) }

test "a bell rings for an order and for bread that's done, unless it's muted" {
  tab = open_tab("/")
  tab.click("Lane 1, back")
  pass(tab, 15)
  expect (rung(:order), rung(:baked)) == (1, 0)
  pass(tab, 1)
  expect rung(:baked) == 1
  tab.click("Mute the bells")
  pass(tab, 5)
  expect rung(:order) == 1
}

test "a baguette that's done as another burns still rings the bell" {
  tab = open_tab("/")
  tab.click("Lane 1, back")
  pass(tab, 14)
  tab.click("Lane 2, back")
  pass(tab, 17)
  expect tab.texts(css("#patch-1-back .tag, #patch-2-back .tag")) == ["burnt", "golden"]
  expect rung(:baked) == 2
}
