import test_tabs { BrowserTab, css, open_tab }
import ../playing { click_each, load, open_at, open_day, pass, skip_to }
import ../rules/floor { patches }
import ./words { patch_name }

const speech = css(".advice span")

// Reads what she says with the clock running, and leaves it paused.
fn said(tab: BrowserTab) -> Text {
  tab.click(css(".run"))
  remark = tab.texts(speech).join("")
  tab.click("Pause")
  remark
}

test "Old Marthe talks a newcomer through the first moves" with test_tabs {
  tab = open_tab("/")
  expect tab.texts(speech) == ["Click lane 1, back, to slide in a baguette."]
  for lane in 1..=3 { tab.click("Lane {lane}, back") }
  expect tab.texts(speech)
    == ["The heat is right for baguettes at lane 4, back. Pick up a tray that's ready."]
  tab.click(css("#tray-cool-2"))
  tab.click("Lane 4, back")
  expect tab.texts(speech) == ["Now open the shop, and watch those crusts."]
}

test "she says when there's no room to mix, and what to give the hens" with test_tabs {
  set_time_limit(120s)
  tab = open_tab("/")
  for _ in 0..4 { tab.click("Mix buns") }
  for lane in 1..=2 { tab.click("Lane {lane}, back") }
  tab.click(css("#tray-cool-2"))
  for lane in 3..=4 { tab.click("Lane {lane}, back") }
  pass(tab, 16)
  for lane in 1..=4 { tab.click("Lane {lane}, back") }
  tab.click("Serve Bastien the smith")
  tab.click("Serve Mayor Gaspard")
  pass(tab, 4)
  expect said(tab) == "There's no room to mix loaves. Both shelves are full."
  expect tab.texts(speech) == ["There's no room to mix loaves. Both shelves are full."]

  pass(tab, 25)
  expect said(tab) == "Give the overblown buns on the warm shelf to the hens."
  expect tab.texts(speech) == ["Give the overblown buns on the warm shelf to the hens."]
  tab.click("Give warm tray 2 to the hens")
  expect said(tab) == "Mix loaves now. They need time to rise."
}

test "she has dough that's needed moved to the warm shelf" with test_tabs {
  tab = open_tab("/")
  for lane in 1..=3 { tab.click("Lane {lane}, back") }
  tab.click(css("#tray-cool-2"))
  tab.click("Lane 4, back")
  tab.click("Mix loaves")
  tab.click("Move warm tray 1 to the cool shelf")
  pass(tab, 5)
  expect tab.texts(css("#tray-cool-1 .tag")) == ["231 min to go"]
  expect said(tab) == "Move the unripe loaves to the warm shelf. They're needed."
  expect tab.texts(speech) == ["Move the unripe loaves to the warm shelf. They're needed."]

  tab.click("Move cool tray 1 to the warm shelf")
  pass(tab, 1)
  expect said(tab) == "The field hands come by at 5:40, for baguettes."
  expect tab.texts(speech) == ["Nothing moves until you carry on."]
}

test "she doesn't count on baguettes that went in unripe" with test_tabs {
  tab = open_tab("/")
  for tray in 1..=2 { tab.click("Give cool tray {tray} to the hens") }
  for _ in 0..2 { tab.click("Mix baguettes") }
  tab.click(css("#tray-warm-1"))
  for lane in 1..=3 { tab.click("Lane {lane}, back") }
  tab.click(css("#tray-warm-2"))
  tab.click("Lane 4, back")
  pass(tab, 1)
  expect said(tab) == "Mix baguettes now. They need time to rise."
  pass(tab, 3)
  expect said(tab) == "There's a baguette done. Click it to draw it out."
}

test "she calls for no fire without dough to bake" with test_tabs {
  tab = open_tab("/")
  for tray in 1..=2 { tab.click("Give cool tray {tray} to the hens") }
  for _ in 0..6 { tab.click("Mix custards") }
  pass(tab, 35)
  expect tab.texts(css(".thermometer strong")) == ["253°"]
  expect said(tab) == "There's no room to mix baguettes. Both shelves are full."
}

test "she calls for no fire without time to bake" with test_tabs {
  tab = open_tab("/")
  pass(tab, 39)
  expect said(tab) == "The oven has fallen too far for baguettes. Refire it."
  for minutes in [1, 10] {
    pass(tab, minutes)
    expect said(tab) == "Mix loaves now. They need time to rise."
  }
}

test "she sends nothing to a floor that the paddle can't reach" with test_tabs {
  tab = open_day("tuesday")
  for lane in 1..=3 { tab.click("Lane {lane}, front") }
  tab.click(css("#tray-cool-2"))
  expect said(tab) == "Click lane 4, back, to slide in a baguette."
  tab.click("Lane 4, front")
  expect said(tab) == "Mix loaves now. They need time to rise."
}

const draw_one = "There's a baguette done. Click it to draw it out."
const mix_loaves = "Mix loaves now. They need time to rise."

test "on Sunday she has five baguettes drawn golden, and leaves three to go dark" with test_tabs {
  set_time_limit(120s)
  tab = open_day("sunday")
  load(tab, 8)
  pass(tab, 16)
  for patch in patches[4..8] + [patches[0]] {
    expect said(tab) == draw_one
    tab.click(patch_name(patch))
  }

  expect said(tab) == "Serve Father Anselm. There's a tip in it while it's warm."
  tab.click("Serve Father Anselm")
  tab.click("Serve Rémy the shepherd")
  expect said(tab) == mix_loaves
  pass(tab, 3)
  expect [2, 3, 4].all(lane => tab.texts(css("#patch-{lane}-back .tag")) == ["dark"])
  expect said(tab) == draw_one
}

test "on Saturday she has six drawn golden, though the first order is for dark" with test_tabs {
  set_time_limit(120s)
  tab = open_day("saturday")
  load(tab, 9)
  pass(tab, 16)
  for patch in patches[3..9].reversed() {
    expect said(tab) == draw_one
    tab.click(patch_name(patch))
  }

  expect said(tab) == "Serve Little Lucie. There's a tip in it while it's warm."
}

test "if only three were loaded on Saturday, they all go dark for Bastien" with test_tabs {
  tab = open_day("saturday")
  load(tab, 3)
  pass(tab, 16)
  for _ in 16..18 {
    expect tab.texts(css(".patch .tag")) == ["golden", "golden", "golden"] and said(tab) != draw_one
    pass(tab, 1)
  }

  expect tab.texts(css(".patch .tag")) == ["dark", "dark", "dark"] and said(tab) == draw_one
}

test "she names a patch to load, until what's behind it is half baked" with test_tabs {
  tab = open_day("sunday")
  load(tab, 4)
  pass(tab, 7)
  expect tab.texts(css("#patch-1-back .tag")) == ["47%"]
  expect said(tab) == "Click lane 1, middle, to slide in a baguette."
  pass(tab, 1)
  expect tab.texts(css("#patch-1-back .tag")) == ["54%"] and said(tab) == mix_loaves
}

test "she sends nothing to a row that's too cool" with test_tabs {
  set_time_limit(120s)
  tab = open_day("saturday")
  pass(tab, 25)
  load(tab, 8)
  expect [1, 2, 3, 4].all(lane => tab.texts(css("#patch-{lane}-front .tag")) == ["too cool"])
  expect said(tab) == mix_loaves
}

test "she has nothing loaded for a dark order, when it would dry before it's dark" with test_tabs {
  set_time_limit(120s)
  tab = open_day("saturday")
  load(tab, 6)
  skip_to(tab, 16)
  click_each(tab, ["Draw out 6", "Serve Little Lucie", "Serve Margot of the inn"])
  expect said(tab) == mix_loaves
}

test "she has a golden baguette drawn when one more minute would dry it" with test_tabs {
  set_time_limit(120s)
  tab = open_day("saturday")
  pass(tab, 20)
  load(tab, 1)
  pass(tab, 31)
  expect tab.texts(css("#patch-1-back .tag")) == ["golden"] and said(tab) != draw_one
  pass(tab, 1)
  expect tab.texts(css("header time")) == ["5:52"] and said(tab) == draw_one
  tab.click("Lane 1, back")
  tab.click("Look at the golden baguette")
  expect tab.texts(css(".figure"))[1] == "186%"
}

const stuck = "There's a baguette done, and it's stuck behind something."

test "she has a golden baguette drawn, to save a dark one behind it from drying" with test_tabs {
  set_time_limit(120s)
  tab = open_day("saturday")
  load(tab, 1)
  pass(tab, 5)
  tab.click("Lane 1, front")
  skip_to(tab, 29)
  expect said(tab) == stuck
  pass(tab, 1)
  for row in ["front", "back"] {
    expect said(tab) == draw_one
    tab.click("Lane 1, {row}")
  }

  expect tab.texts(css(".for-sale .tag")).sorted() == ["dark", "golden"]
  tab.click("Look at the dark baguette")
  expect tab.texts(css(".figure"))[1] == "188%"
}

const serve_for_tip = "Serve Bastien the smith. There's a tip in it while it's warm."

test "she has a customer served before she says that a baguette is stuck" with test_tabs {
  set_time_limit(120s)
  tab = open_tab("/")
  load(tab, 3)
  skip_to(tab, 15)
  click_each(tab, [css("#tray-cool-2"), "Lane 1, front"])
  pass(tab, 1)
  tab.press("d")
  expect tab.count(css(".for-sale .crust")) == 2 and said(tab) == serve_for_tip
  tab.click("Serve Bastien the smith")
  expect said(tab) == stuck
}

test "she promises no tip for Saturday's cold baguettes" with test_tabs {
  set_time_limit(120s)
  tab = open_day("saturday")
  load(tab, 9)
  skip_to(tab, 16)
  tab.press("d")
  skip_to(tab, 62)
  expect said(tab) == "Serve Little Lucie."
}

fn serve_bastien(tab: BrowserTab) -> Text {
  tab.click("Serve Bastien the smith")
  tab.texts(css(".purse strong"))[0]
}

test "she mentions the tip until the minute that the bread is cold" with test_tabs {
  set_time_limit(120s)
  (minute, remark, paid) = each((30, serve_for_tip, 12), (31, "Serve Bastien the smith.", 10))
  tab = open_tab("/")
  load(tab, 4)
  skip_to(tab, 16)
  tab.press("d")
  skip_to(tab, minute)
  expect said(tab) == remark
  expect serve_bastien(tab) == "{paid} sous"
}

test "she mentions the tip when only one of the two baguettes is warm" with test_tabs {
  set_time_limit(120s)
  tab = open_tab("/")
  load(tab, 1)
  pass(tab, 10)
  tab.click("Lane 2, back")
  for minute in [16, 26] {
    skip_to(tab, minute)
    tab.click("Draw out 1")
  }

  skip_to(tab, 31)
  expect said(tab) == serve_for_tip
  expect serve_bastien(tab) == "11 sous"
}

test "she goes back to patience once the last crowd has begun" with test_tabs {
  tab = open_at(:monday, 159)
  expect said(tab) == "The schoolchildren come by at 7:40, for buns."
  pass(tab, 1)
  expect said(tab) == "Patience. Hurry the clock if you must."
}

test "she lets a fire burn until there's heat enough, and left alone it goes out" with test_tabs {
  set_time_limit(120s)
  tab = open_tab("/")
  pass(tab, 39)
  click_each(tab, ["Refire for 5 sous", "Mix loaves", "Mix loaves"])
  for _ in 39..=45 {
    expect said(tab) == "Nothing bakes while it burns, but the dough is still rising."
    pass(tab, 1)
  }

  expect tab.texts(css("header time, .thermometer > *")) == ["5:46", "278°", "firing"]
  expect said(tab) == "That's heat enough for baguettes. Rake it out."
  pass(tab, 1)
  expect tab.texts(css("header time, .thermometer > *")) == ["5:47", "280°", "and falling"]
  expect tab.count(css(".patch")) == 12 and tab.texts(css(".purse strong")) == ["-13 sous"]
}

test "she has ripe buns moved to the cool shelf" with test_tabs {
  set_time_limit(120s)
  tab = open_tab("/")
  load(tab, 4)
  click_each(tab, ["Mix loaves", "Mix loaves", "Mix buns"])
  skip_to(tab, 16)
  click_each(tab, ["Draw out 4", "Serve Bastien the smith", "Serve Mayor Gaspard"])
  skip_to(tab, 27)
  expect said(tab) == "The field hands come by at 5:40, for baguettes."
  pass(tab, 1)
  expect said(tab) == "Move those buns to the cool shelf before they overblow."
}

test "she has custards mixed, and says nothing of their rising" with test_tabs {
  set_time_limit(120s)
  tab = open_tab("/")
  pass(tab, 1)
  skip_to(tab, 155)
  expect tab.texts(css("header time")) == ["7:35"]
  expect said(tab) == "Mix custards. They can go in as soon as the oven is gentle."
}
