// Drawing out a batch, as the baker sees it.
import test_tabs { BrowserTab, css, open_blank_tab, open_tab, wait }
import ./playing { click_each, load, open_day, open_with_text, pass, skip_to }

with test_tabs

const nothing = "Nothing to draw"

fn button(tab: BrowserTab) -> Text {
  label = tab.texts(css(".draw-button"))[0]
  expect tab.is_disabled(label) == (label == nothing)
  label
}

fn window(tab: BrowserTab) -> List<Text> { tab.texts(css(".for-sale .tag")) }

fn profit(tab: BrowserTab) -> Text { tab.texts(css(".purse strong"))[0] }

test "one click draws four golden baguettes, and costs nothing and serves nobody" {
  set_time_limit(120s)
  tab = open_tab("/")
  load(tab, 4)
  pass(tab, 15)
  tab.press("d")
  expect tab.texts(css(".patch .tag"))[..4] == List.filled(4, "98%") and button(tab) == nothing
  expect window(tab).is_empty() and tab.count(css(".toast")) == 0
  pass(tab, 1)
  expect button(tab) == "Draw out 4"
  tab.click("Draw out 4")
  expect window(tab) == List.filled(4, "golden") and tab.count(css(".steam")) == 4
  expect profit(tab) == "0 sous" and tab.texts(css("header time")) == ["5:16"]
  expect button(tab) == nothing and tab.count(css(".toast")) == 0 and tab.is_visible("Carry on")
  for name in ["Bastien the smith", "Mayor Gaspard"] { tab.click("Serve {name}") }
  expect profit(tab) == "24 sous" and tab.count(css(".toast")) == 2
}

test "Saturday's nine come out golden though one order is for dark, and a reload keeps them" {
  set_time_limit(120s)
  tab = open_day("saturday")
  load(tab, 9)
  pass(tab, 16)
  expect button(tab) == "Draw out 9"
  tab.press("d")
  for _ in 0..2 {
    expect tab.count(css(".baking")) == 0 and window(tab) == List.filled(9, "golden")
    tab.reload()
  }

  skip_to(tab, 75)
  expect profit(tab) == "48 sous"
}

test "what isn't done stays in, and the tray stays in hand" {
  set_time_limit(120s)
  tab = open_tab("/")
  load(tab, 1)
  pass(tab, 5)
  tab.click("Lane 2, back")
  pass(tab, 11)
  tab.click("Draw out 1")
  expect window(tab) == ["golden"] and tab.count(css(".baking")) == 1
  expect tab.texts(css("#patch-2-back .tag")) == ["72%"]
  expect tab.texts(css(".tray[aria-pressed=true] .contents")) == ["1 baguette"]
  for _ in 16..21 {
    expect button(tab) == nothing
    pass(tab, 1)
  }

  expect button(tab) == "Draw out 1"
}

test "a burnt custard is done though it isn't baked, and a baguette though it never rose" {
  set_time_limit(120s)
  tab = open_tab("/")
  click_each(tab, ["Mix custards", "Mix baguettes"])
  click_each(tab, [css("#tray-cool-3"), "Lane 1, back", css("#tray-warm-1"), "Lane 2, back"])
  pass(tab, 6)
  expect tab.texts(css("#patch-1-back .tag")) == ["57%"] and button(tab) == nothing
  pass(tab, 1)
  tab.click("Draw out 1")
  expect window(tab) == ["burnt"] and tab.count(css(".baking")) == 1
  pass(tab, 8)
  expect button(tab) == nothing
  pass(tab, 1)
  tab.click("Draw out 1")
  expect window(tab) == ["burnt", "dense"]
}

test "a piece that stays pale isn't done until it's dry" {
  set_time_limit(120s)
  tab = open_tab("/")
  pass(tab, 60)
  load(tab, 1)
  pass(tab, 38)
  expect tab.texts(css("#patch-1-back .tag")) == ["still pale"] and button(tab) == nothing
  pass(tab, 1)
  expect tab.texts(css("#patch-1-back .tag")) == ["dry"] and button(tab) == "Draw out 1"
}

test "a done piece that's stuck behind another isn't counted, until that one is clicked out" {
  set_time_limit(120s)
  tab = open_tab("/")
  load(tab, 2)
  pass(tab, 5)
  tab.click("Lane 1, front")
  pass(tab, 11)
  tab.click("Draw out 1")
  expect tab.texts(css("#patch-1-back .tag")) == ["golden"] and button(tab) == nothing
  expect window(tab) == ["golden"] and tab.count(css(".toast")) == 0
  tab.click("Lane 1, front")
  expect button(tab) == "Draw out 1"
}

test "the clock runs on after a batch, and there's nothing to draw once the shop has closed" {
  set_time_limit(120s)
  tab = open_tab("/")
  load(tab, 1)
  tab.click("Open the shop")
  wait(16.1s)
  tab.click("Draw out 1")
  tab.click("Lane 1, back")
  wait(1s)
  expect tab.texts(css("header time")) == ["5:17"]
  skip_to(tab, 199)
  expect button(tab) == "Draw out 1"
  skip_to(tab, 200)
  tab.press("d")
  expect tab.count(css(".toast")) == 0
  expect button(tab) == nothing and tab.count(css(".baking")) == 1
}

test "D draws nothing behind a story, the week or a question, even after a click on its words" {
  set_time_limit(120s)
  tab = open_tab("/")
  load(tab, 2)
  pass(tab, 16)
  tab.click("Lane 1, back")
  openers: List<Text> =
    each([css(".crust")], ["Choose a day"], ["Choose a day", css("#day-friday")])
  click_each(tab, openers)
  tab.press("d")
  tab.click(css("dialog h2", showing: if openers.size == 2 { "Give up" } else { "" }))
  tab.press("d")
  tab.press("escape")
  expect window(tab) == ["golden"]
  tab.press("d")
  expect window(tab) == ["golden", "golden"]
}

test "the keys still work when the button that was just clicked has become disabled" {
  set_time_limit(120s)
  tab = open_tab("/")
  load(tab, 1)
  pass(tab, 5)
  tab.click("Lane 2, back")
  pass(tab, 11)
  tab.click("Draw out 1")
  tab.press("p")
  wait(5.1s)
  tab.press("d")
  expect window(tab) == ["golden", "golden"]
}

// As the game saved it before there was a button, with one piece drawn and one still in.
const saved_before_the_button = `{"day":"monday","entries":[`
  + `{"minute":0,"move":{"load":[{"shelf":"cool","position":0},{"lane":0,"row":"back"}]}},`
  + `{"minute":0,"move":{"load":[{"shelf":"cool","position":0},{"lane":1,"row":"back"}]}},`
  + `{"minute":16,"move":{"unload":{"lane":0,"row":"back"}}}],"minute":17,"version":2}`

test "a day that was saved before there was a button comes back as it was" {
  tab = open_with_text(saved_before_the_button)
  expect tab.texts(css(".clock")) == ["Monday 5:17"] and tab.count(css(".toast")) == 0
  expect window(tab) == ["golden"] and button(tab) == "Draw out 1"
}

fn check_place(tab: BrowserTab) {
  for width in [320, 360, 390, 640, 1280] {
    tab.resize(width, 800)
    (draw, heat) = (tab.bounding_box(css(".draw-button")), tab.bounding_box(css(".thermometer")))
    expect draw.y == tab.bounding_box(css(".fire-button")).y
    expect tab.bounding_box(css(".oven")).x < draw.x and draw.x + draw.width < heat.x
    expect not tab.bounding_boxes(css(".patch")).any(patch => patch.overlaps(draw))
  }
}

test "the button is opposite the fire's, and clear of the temperature and the floor on a phone" {
  set_time_limit(120s)
  tab = open_blank_tab()
  if each(false, true) { tab.add_touch_screen() }
  tab.visit("/")
  load(tab, 4)
  check_place(tab)
  skip_to(tab, 16)
  expect button(tab) == "Draw out 4"
  check_place(tab)
}
