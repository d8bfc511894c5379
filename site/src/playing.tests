// Steps that the page tests share.
import json
import test_tabs { BoundingBox, BrowserTab, css, open_blank_tab, open_tab, wait }
import ./rules/apprentice
import ./rules/days { Day }
import ./rules/floor { patches }
import ./rules/journal { Journal }
import ./views/words { patch_name }

pub fn open_day(day: Str) -> BrowserTab {
  tab = open_tab("/")
  choose_day(tab, day)
  tab
}

pub fn open_phone(width: Int, height: Int) -> BrowserTab {
  tab = open_blank_tab()
  tab.add_touch_screen()
  tab.resize(width, height)
  tab.visit("/")
  tab
}

pub fn click_each(tab: BrowserTab, targets: [Str]) {
  for target in targets { tab.click(target) }
}

pub fn choose_day(tab: BrowserTab, day: Str) {
  click_each(tab, ["Choose a day", css("#day-{day}")])
}

// Fills the floor from the back with the overnight baguettes.
pub fn load(tab: BrowserTab, count: Int) {
  for at, patch in patches[..count] {
    if at % 3 == 0 { tab.click(css("#tray-cool-{at / 3 + 1}")) }
    tab.click(patch_name(patch))
  }
}

// Draws out what `load` put in.
pub fn draw(tab: BrowserTab, count: Int) {
  for patch in patches[..count].reversed() { tab.click(patch_name(patch)) }
}

// Bakes two of the overnight baguettes to golden, which takes until 5:16.
pub fn bake_two(tab: BrowserTab) {
  tab.click("Lane 1, front")
  tab.click("Lane 2, front")
  pass(tab, 16)
  tab.click("Lane 1, front")
  tab.click("Lane 2, front")
}

// Runs the clock for some minutes, and leaves it paused.
pub fn pass(tab: BrowserTab, minutes: Int) {
  tab.click(css(".run"))
  wait(1s * minutes + 100ms)
  if tab.is_visible("Pause") { tab.click("Pause") }
}

// Leaves the bakery alone until some minute, without drawing the minutes between.
pub fn skip_to(tab: BrowserTab, minute: Int) { reload_with(tab, Journal { ..saved(tab), minute }) }

// Lets a Monday run out, so that its takings open.
pub fn close_monday(tab: BrowserTab) {
  skip_to(tab, 199)
  pass(tab, 1)
}

pub fn saved(tab: BrowserTab) -> Journal {
  json.decode<Journal>(tab.stored(:local, "journal") else panic("nothing has been saved"))
}

// Saves a day as another tab would. If it isn't heard, it's as if every open tab were frozen.
pub fn store(tab: BrowserTab, journal: Journal, is_heard: Bool = true) {
  tab.store(:local, "journal", json.encode(journal), is_heard)
}

pub fn reload_with(tab: BrowserTab, journal: Journal, is_heard: Bool = true) {
  store(tab, journal, is_heard)
  tab.reload()
}

pub fn open_with(journal: Journal) -> BrowserTab {
  tab = open_tab("/")
  reload_with(tab, journal)
  tab
}

// Opens the page on a day that the apprentice has played up to some minute.
pub fn open_at(day: Day, minute: Int) -> BrowserTab {
  open_with(apprentice.play(day, until: minute))
}

// For a save that's damaged, or that an older page wrote.
pub fn reload_with_text(tab: BrowserTab, text: Str) {
  tab.store(:local, "journal", text)
  tab.reload()
}

pub fn open_with_text(text: Str) -> BrowserTab {
  tab = open_blank_tab()
  tab.store(:local, "journal", text)
  tab.visit("/")
  tab
}

pub fn encloses(outer: BoundingBox, inner: BoundingBox) -> Bool {
  outer.x <= inner.x
    and inner.x + inner.width <= outer.x + outer.width
    and outer.y <= inner.y
    and inner.y + inner.height <= outer.y + outer.height
}
