import test_tabs { css, open_tab, wait }
import ../playing { load, pass }

with test_tabs

test "the help stops the clock and the keys, and gives each recipe" {
  tab = open_tab("/")
  tab.press("p")
  tab.press("?")
  tab.press("1")
  wait(10s)
  expect tab.texts(css("article:nth-child(2) :is(h3, p)"))
    == ["Loaf, 6 sous", "Oven at 230–255°", "Rises in about 45 min", "Bakes in about 24 min"]
  tab.click("Back to the oven")
  expect tab.texts(css("header time")) == ["5:00"] and tab.count(css(".warm .tray")) == 0
}

test "the help explains crowds" {
  tab = open_tab("/")
  tab.click("How to play")
  expect tab.has_text(css(".help"), "for the crowds. They pass 3 minutes apart and never wait.")
  expect tab.has_text(css(".help"), "under 45 minutes old, and not needed for a waiting order.")
}

test "the help lists D, which draws nothing until the help is closed" {
  set_time_limit(120s)
  tab = open_tab("/")
  load(tab, 4)
  pass(tab, 16)
  tab.click("How to play")
  expect tab.texts(css(".keys > *")).has("Draw out what's done D")
  tab.press("d")
  tab.click("Back to the oven")
  expect tab.texts(css(".for-sale .tag")).is_empty()
  tab.press("d")
  expect tab.texts(css(".for-sale .tag")) == List.filled(4, "golden")
}
