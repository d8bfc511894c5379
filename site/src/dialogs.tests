// How the dialogs open.
import test_tabs { BrowserTab, css }
import ./playing { encloses, load, open_phone, pass, skip_to }

with test_tabs

fn is_in_sight(tab: BrowserTab, selector: Str) -> Bool {
  encloses(tab.bounding_box(css("dialog")), tab.bounding_box(css(selector)))
}

test "on a sideways phone, a story opens at its title and the takings at their stars" {
  set_time_limit(120s)
  tab = open_phone(844, 340)
  load(tab, 4)
  skip_to(tab, 16)
  tab.press("d")
  tab.tap(css(".for-sale li:first-child .crust"))
  expect is_in_sight(tab, ".story h2")
  tab.tap("Close")
  skip_to(tab, 199)
  pass(tab, 1)
  expect is_in_sight(tab, ".award")
}
