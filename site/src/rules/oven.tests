const corner = Patch { lane: 0, row: :back }

fn after(minutes: Int, loaded: [Patch]) -> Oven {
  var oven = Oven()
  for _ in 0..minutes { oven.pass_minute(loaded) }
  oven
}

test "an empty oven falls along Newton's curve" {
  // These are 20 + 260 × (329/330)^minutes, less about 0.005° a minute since each loss is rounded
  // up.
  expect [0, 30, 60, 180].map(minutes => after(minutes, []).degrees()) == [280, 257, 236, 169]
}

test "the floor is coolest by the door" {
  expect floor.Row.all.map(row => Oven().degrees_at(Patch { lane: 2, row })) == [272, 276, 280]
}

test "a loaf chills its own patch, which recovers once it's gone" {
  var oven = after(7, [corner])

  // That's 22 × (1 - (6/7)^7), and then (11/12)^12 of it.
  expect oven.degrees_at(Patch { lane: 1, row: :back }) - oven.degrees_at(corner) == 14
  for _ in 0..12 { oven.pass_minute([]) }
  expect oven.chill_at(corner) == 5
}

test "a full oven cools faster than an empty one" {
  expect after(30, floor.patches).degrees() == 250
}

test "a fire starts slowly, and is raked out when the bricks are full of heat" {
  var oven = after(180, [])
  oven.light()
  for _ in 0..7 { oven.pass_minute([]) }
  expect oven.degrees() == 169 + 28
  for _ in 0..11 { oven.pass_minute([]) }
  expect oven.degrees() == 274 and oven.is_firing()
  oven.pass_minute([])
  expect oven.degrees() == 280 and not oven.is_firing()
}

test "every patch has a chill of its own" {
  expect floor.patches.map(patch => patch.index()).sorted()
    == [0, 1, 2, 3, 4, 5, 6, 7, 8, 9, 10, 11]
}
