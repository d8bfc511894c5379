test "a replay gives the same bakery as the play did" (steps: List<(Move, u8)>) {
  var journal = Journal { day: :tuesday }, bakery = Day.tuesday.open()
  for (move, minutes) in steps {
    wait_until(edit bakery, bakery.kitchen.minute + minutes % 4)
    bakery.play(move) catch Refusal(_) { continue }
    journal.entries.push(Entry { minute: bakery.kitchen.minute, move })
  }

  journal.minute = bakery.kitchen.minute
  expect json.decode<Journal>(json.encode(journal)).replay() == bakery
}

test "a journal can't cheat, or run on past closing time" {
  expect Journal { entries: [Entry { minute: 0, move: :serve(0) }] }.replay() is none
  expect Journal { minute: Int.max_value() }.replay()?.kitchen.minute == 200
}

test "a day in play comes back from its saved text" (day: Day, steps: List<(Move, u8)>) {
  var workday = Workday(day)
  for (move, minutes) in steps {
    _ = workday.play(move) catch Refusal(_) {}
    for _ in 0..minutes % 16 { workday.pass_minute() }
  }

  expect Workday.resume(json.decode<Journal>(json.encode(workday.journal))) == workday
}

test "a day's clock stops at closing time, so that its journal stays true" {
  var workday = Workday(:monday)
  for _ in 0..250 { workday.pass_minute() }
  expect workday.bakery.kitchen.minute == 200 and workday.journal.replay() == workday.bakery
}

test "a journal whose clock is behind its last move resumes from that move" {
  entries: List<Entry> = [Entry { minute: 9, move: :mix(:bun) }]
  expect Workday.resume(Journal { entries, minute: -3 })?.journal == Journal { entries, minute: 9 }
}
