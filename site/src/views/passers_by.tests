import test_tabs { BrowserTab, css, open_tab }
import ../playing { draw, load, open_day, pass, skip_to }

with test_tabs

fn remarks(tab: BrowserTab) -> List<Text> { tab.texts(css(".passers-by .remark")) }

test "each passer-by appears with what they paid or why they didn't, and a reload keeps it" {
  set_time_limit(120s)
  tab = open_tab("/")
  load(tab, 5)
  skip_to(tab, 16)
  draw(tab, 5)
  skip_to(tab, 39)
  expect remarks(tab).is_empty() and tab.count(css(".crowds .bought")) == 0
  pass(tab, 1)
  expect remarks(tab) == ["paid 5 sous"] and tab.count(css(".passers-by .gone")) == 0
  expect tab.texts(css(".crowds .bought")) == ["1 bought"]
  pass(tab, 6)
  expect remarks(tab) == ["paid 5 sous", "spoken for", "spoken for"]
  expect tab.count(css(".passers-by .gone")) == 2 and tab.count(css(".toast")) == 0
  tab.click("Sold golden baguette")
  expect tab.is_visible("A passing field hand bought it for 5 sous.")
  tab.click("Close")

  pass(tab, 19)
  expect tab.count(css(".toast")) > 0
  for _ in 0..2 {
    expect tab.texts(css(".clock, .purse strong")) == ["Monday 6:05", "25 sous"]
    expect remarks(tab) == ["paid 5 sous", "spoken for", "spoken for"]
    tab.reload()
  }

  // The next crowd takes their place in the street.
  skip_to(tab, 100)
  expect remarks(tab) == ["nothing for me"]
  expect tab.texts(css(".crowds .bought")) == ["1 bought", "0 bought"]
}

test "all of a crowd of six can be read at once" {
  tab = open_day("saturday")
  load(tab, 9)
  skip_to(tab, 16)
  draw(tab, 9)
  skip_to(tab, 55)
  expect remarks(tab) == List<Text>.filled(3, "paid 5 sous") + List<Text>.filled(3, "spoken for")
  expect tab.texts(css(".crowds .bought")) == ["3 bought"]
}

test "the carters won't have a baguette from first thing" {
  tab = open_day("thursday")
  load(tab, 1)
  skip_to(tab, 16)
  draw(tab, 1)
  skip_to(tab, 280)
  expect remarks(tab) == ["not fresh"]
}
