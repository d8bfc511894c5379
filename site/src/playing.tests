// Steps that the page tests share.
import json
import test_tabs { BoundingBox, BrowserTab, css, open_blank_tab, open_tab, wait }
import ./rules/apprentice
import ./rules/days { Day }
import ./rules/floor { patches }
import ./rules/journal { Journal }
import ./views/words { patch_name }

pub fn open_day(day: Str) -> BrowserTab {
  tab = open_tab("/")
  choose_day(tab, day)
  tab
}

pub fn open_phone(width: Int, height: Int) -> BrowserTab {
  tab = open_blank_tab()
  tab.add_touch_screen()
  tab.resize(width, height)
  tab.visit("/")
  tab
}

pub fn choose_day(tab: BrowserTab, day: Str) {
  for target in ["Choose a day", css("#day-{day}")] { tab.click(target) }
}

// Fills the floor from the back with the overnight baguettes.
pub fn load(tab: BrowserTab, count: Int) {
  for at, patch in patches[..count] {
    if at % 3 == 0 { tab.click(css("#tray-cool-{at / 3 + 1}")) }
    tab.click(patch_name(patch))
  }
}

// Draws out what `load` put in.
pub fn draw(tab: BrowserTab, count: Int) {
  for patch in patches[..count].reversed() { tab.click(patch_name(patch)) }
}

// Bakes two of the overnight baguettes to golden, which takes until 5:16.
pub fn bake_two(tab: BrowserTab) {
  tab.click("Lane 1, front")
  tab.click("Lane 2, front")
  pass(tab, 16)
  tab.click("Lane 1, front")
  tab.click("Lane 2, front")
}

// Runs the clock for some minutes, and leaves it paused.
pub fn pass(tab: BrowserTab, minutes: Int) {
  tab.click(css(".run"))
  wait(1s * minutes + 100ms)
  if tab.is_visible("Pause") { tab.click("Pause") }
}

// Opens the page on a day that the apprentice has played up to some minute.
pub fn open_at(day: Day, minute: Int) -> BrowserTab {
  tab = open_tab("/")
  tab.store(:local, "journal", json.encode(apprentice.play(day, until: minute)))
  tab.reload()
  tab
}

// Leaves the bakery alone until some minute, without drawing the minutes between.
pub fn skip_to(tab: BrowserTab, minute: Int) {
  saved = tab.stored(:local, "journal") else panic("nothing has been saved")
  tab.store(:local, "journal", json.encode(Journal { ..json.decode<Journal>(saved), minute }))
  tab.reload()
}

pub fn encloses(outer: BoundingBox, inner: BoundingBox) -> Bool {
  outer.x <= inner.x
    and inner.x + inner.width <= outer.x + outer.width
    and outer.y <= inner.y
    and inner.y + inner.height <= outer.y + outer.height
}
