test "a replay gives the same bakery as the play did" (steps: List<(Move, u8)>) {
  var journal = Journal { day: :tuesday }, bakery = Day.tuesday.open()
  for (move, minutes) in steps {
    wait_until(edit bakery, bakery.kitchen.minute + minutes % 4)
    bakery.play(move) catch Refusal(_) { continue }
    journal.entries.push(Entry { minute: bakery.kitchen.minute, move })
  }

  journal.minute = bakery.kitchen.minute
  expect json.decode<Journal>(json.encode(journal)).replay() == bakery
}

test "a journal can't cheat, or run on past closing time" {
  expect Journal { entries: [Entry { minute: 0, move: :serve(0) }] }.replay() is none
  expect Journal { minute: Int.max_value() }.replay()?.kitchen.minute == 200
}
