// How the dialogs open.
import test_tabs { BrowserTab, css }
import ./playing { choose_day, close_monday, encloses, load, open_phone, skip_to }

with test_tabs

fn is_in_sight(tab: BrowserTab, selector: Str) -> Bool {
  encloses(tab.bounding_box(css("dialog")), tab.bounding_box(css(selector)))
}

test "on a sideways phone, a story opens at its title and the takings at their stars" {
  set_time_limit(120s)
  tab = open_phone(844, 340)
  load(tab, 4)
  skip_to(tab, 16)
  tab.press("d")
  tab.tap(css(".for-sale li:first-child .crust"))
  expect is_in_sight(tab, ".story h2")
  tab.tap("Close")
  close_monday(tab)
  expect is_in_sight(tab, ".award")
}

// Every dialog that the page has, and what the keys act on when it opens.
table Kind | selector: Str          | focus: Str {
  story    | "dialog:has(.story)"   | "dialog .primary"
  takings  | "dialog:has(.closing)" | "dialog .primary"
  week     | "dialog:has(.day)"     | "#day-monday"
  help     | "dialog:has(.help)"    | ".help h2"
  question | "[role=alertdialog]"   | "[role=alertdialog] button:first-child"
}

fn open(tab: BrowserTab, kind: Kind) {
  match kind {
    :story => tab.click(css(".crust"))
    :takings => tab.click("See the takings")
    :week => tab.click("Choose a day")
    :help => tab.click("How to play")
    :question => choose_day(tab, "friday")
  }
}

test "every dialog opens at its top each time, on any screen, with the focus in its usual place" {
  set_time_limit(120s)
  kind = Kind.all[each(0..Kind.all.size)]
  tab = open_phone(390, 800)
  load(tab, 1)
  skip_to(tab, 16)
  tab.press("d")
  if kind == :takings { skip_to(tab, 200) }
  (dialog, title) = (css(kind.selector), css("{kind.selector} h2"))
  for (width, height) in [(844, 340), (320, 568), (1280, 600), (568, 200), (320, 120)] {
    tab.resize(width, height)
    open(tab, kind)
    expect tab.is_focused(css(kind.focus))

    // It's at its top if there's no scrolling further up.
    opened_at = tab.bounding_box(title).y
    tab.scroll_by(dialog, 0.0, -2000.0)
    expect tab.bounding_box(title).y == opened_at and tab.bounding_box(dialog).y >= 0.0
    tab.scroll_by(dialog, 0.0, 2000.0)
    tab.press("escape")
    expect tab.count(dialog) == 0
  }
}

test "on a short screen, Enter closes a story, and goes from the takings to the next day" {
  set_time_limit(120s)
  tab = open_phone(844, 340)
  load(tab, 1)
  skip_to(tab, 16)
  tab.press("d")
  open(tab, :story)
  tab.press("enter")
  expect tab.count(css("dialog")) == 0 and tab.count(css(".crust")) == 1
  close_monday(tab)
  tab.press("enter")
  expect tab.texts(css(".clock")) == ["Tuesday 5:00"]
}

test "the title of the question about giving up is clear of the line under it" {
  set_time_limit(120s)
  tab = open_phone(390, 800)
  load(tab, 1)
  open(tab, :question)
  for width in [320, 1280] {
    tab.resize(width, 800)
    title = tab.bounding_box(css("[role=alertdialog] h2"))
    expect tab.bounding_box(css("[role=alertdialog] p")).y - (title.y + title.height) >= 4.0
  }
}
