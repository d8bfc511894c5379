import test_tabs { css }
import ../playing { choose_day, load, open_phone, skip_to }

with test_tabs

test "on a narrow phone, Wednesday's bar leaves the oven's buttons and its temperature clear" {
  set_time_limit(120s)
  tab = open_phone(320, 568)
  choose_day(tab, "wednesday")
  load(tab, 3)
  skip_to(tab, 16)
  tab.scroll_by(css(".clock"), 0.0, -2000.0)
  expect tab.bounding_box(css(".bakery > header")).y == 0.0
  bar = tab.bounding_boxes(css(".bakery > header, .controls button"))
  for target in ["Draw out 3", css(".thermometer"), "Refire for 5 sous"] {
    expect not bar.any(part => part.overlaps(tab.bounding_box(target)))
  }

  tab.tap("Draw out 3")
  expect tab.texts(css(".for-sale .tag")) == List.filled(3, "golden") and tab.is_visible("Carry on")
}

test "on a narrow phone, all of the help's button is on the screen" {
  set_time_limit(120s)
  width = each(320, 344, 360)
  tab = open_phone(width, 568)
  help = tab.bounding_box("How to play")
  expect help.x + help.width <= F64(width)
  expect not tab.overflows_horizontally(css("html"))
}
