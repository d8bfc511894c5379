import ./fixtures { wait }

test "a replay gives the same bakery as the play did" (steps: List<(Move, u8)>) {
  var journal = Journal { day: :tuesday }, bakery = Day.tuesday.open()
  for (move, minutes) in steps {
    wait_until(edit bakery, bakery.kitchen.minute + minutes % 4)
    bakery.play(move) catch Refusal(_) { continue }
    journal.entries.push(Entry { minute: bakery.kitchen.minute, move })
  }

  journal.minute = bakery.kitchen.minute
  expect json.decode<Journal>(json.encode(journal)).replay() == bakery
}

test "a journal can't cheat, or run on past closing time" {
  expect Journal { entries: [Entry { minute: 0, move: :serve(0) }] }.replay() is none
  expect Journal { minute: Int.max_value() }.replay()?.kitchen.minute == 200
}

test "a day in play comes back from its saved text" (day: Day, steps: List<(Move, u8)>) {
  var workday = Workday(day)
  for (move, minutes) in steps {
    _ = workday.play(move) catch Refusal(_) {}
    wait(edit workday, minutes % 16)
  }

  expect Workday.resume(json.decode<Journal>(json.encode(workday.journal))) == workday
}

test "a day's clock stops at closing time, so that its journal stays true" {
  var workday = Workday(:monday)
  wait(edit workday, 250)
  expect workday.bakery.kitchen.minute == 200 and workday.journal.replay() == workday.bakery
}

test "a journal whose clock is behind its last move resumes from that move" {
  entries: List<Entry> = [Entry { minute: 9, move: :mix(:bun) }]
  saved = Journal { entries, minute: -3, version: rules_version }
  expect Workday.resume(saved)?.journal == Journal { ..saved, minute: 9 }
}

test "a journal that was saved with no version counts as the first" {
  expect json.decode<Journal>(saved_with_no_version).version == 1
}

const saved_with_no_version = `{"day":"tuesday","minute":20,"entries":[`
  + `{"minute":0,"move":{"load":[{"shelf":"cool","position":0},{"lane":0,"row":"back"}]}},`
  + `{"minute":0,"move":{"load":[{"shelf":"cool","position":0},{"lane":1,"row":"middle"}]}},`
  + `{"minute":0,"move":{"load":[{"shelf":"cool","position":0},{"lane":2,"row":"front"}]}},`
  + `{"minute":0,"move":{"mix":"loaf"}},`
  + `{"minute":8,"move":{"unload":{"lane":0,"row":"back"}}},`
  + `{"minute":8,"move":{"discard":0}},`
  + `{"minute":16,"move":{"unload":{"lane":1,"row":"middle"}}},`
  + `{"minute":16,"move":{"unload":{"lane":2,"row":"front"}}},`
  + `{"minute":16,"move":{"serve":1}},`
  + `{"minute":16,"move":{"shift":{"shelf":"warm","position":0}}},`
  + `{"minute":16,"move":{"discard_tray":{"shelf":"cool","position":1}}},`
  + `{"minute":16,"move":"light_fire"},`
  + `{"minute":18,"move":"rake_out"}]}`

test "a day that was saved before, with every kind of move, still comes back the same" {
  bakery =
    json.decode<Journal>(saved_with_no_version).replay() else panic("every move was accepted then")
  items = bakery.kitchen.items
  expect items[..6].map(item => item.place)
    == [:hens, :sold(:order(1), 6), :sold(:order(1), 6), :hens, :hens, :hens]

  // Two baguettes at 5 and two tips, less a tray at 4 and wood at 5.
  expect (bakery.kitchen.minute, bakery.profit()) == (20, 3)

  // These were recorded from the game.
  expect [bakery.kitchen.oven.heat, items[1].dough.bake, items[2].dough.color, items[6].dough.rise]
    == [26829, 10305, 4913, 3825]
}
