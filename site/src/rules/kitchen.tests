const first_warm = Slot { shelf: :warm, position: 0 }
const first_cool = Slot { shelf: :cool, position: 0 }
const back = Patch { lane: 0, row: :back }
const middle = Patch { lane: 0, row: :middle }
const front = Patch { lane: 0, row: :front }

fn wait(edit kitchen: Kitchen, minutes: Int) {
  for _ in 0..minutes { kitchen.pass_minute() }
}

fn with_tray(recipe: Recipe) -> Kitchen {
  var kitchen = Kitchen()
  kitchen.mix(recipe)
  kitchen
}

test "trays fill the warm shelf, then the cool one, and then there's no room" {
  var kitchen = Kitchen()
  for _ in 0..4 { kitchen.mix(:bun) }
  expect kitchen.tray_at(first_cool).size == 3
  expect kitchen.shift(first_cool) fails Refusal.shelf_full
  for _ in 0..2 { kitchen.mix(:loaf) }
  expect kitchen.mix(:bun) fails Refusal.shelves_full
  kitchen.discard_tray(first_warm)
  kitchen.mix(:custard)
  expect kitchen.tray_at(first_warm).map(dough => dough.recipe) == [:custard, :custard, :custard]
}

test "a tray remembers both shelves" {
  var kitchen = with_tray(:loaf)
  wait(edit kitchen, 2)
  kitchen.shift(first_warm)
  wait(edit kitchen, 1)
  expect kitchen.tray_at(first_warm).is_empty()
  expect kitchen.tray_at(first_cool)[2].history == [:resting(32), :resting(31), :resting(8)]
}

test "a loaf blocks the patches behind it, in and out, but not the next lane" {
  var kitchen = with_tray(:baguette)
  kitchen.load(first_warm, middle)
  expect kitchen.load(first_warm, back) fails Refusal.blocked
  expect kitchen.load(first_warm, middle) fails Refusal.patch_taken
  kitchen.load(first_warm, front)
  kitchen.load(first_warm, Patch { lane: 1, row: :back })
  wait(edit kitchen, 5)
  expect kitchen.unload(middle) fails Refusal.blocked
  kitchen.unload(front)
  kitchen.unload(middle)
  expect kitchen.items.count(item => item.place == :window(5)) == 2
}

test "a loaf chills the floor under it, and can't be lifted until it has set" {
  var kitchen = with_tray(:baguette)
  kitchen.load(first_warm, back)
  wait(edit kitchen, 3)
  expect kitchen.dough_at(back)?.history == [:baking(280), :baking(276), :baking(273)]
  expect kitchen.unload(back) fails Refusal.too_wet
  wait(edit kitchen, 1)
  kitchen.unload(back)
  expect kitchen.unload(back) fails Refusal.patch_empty
}

test "a fire needs an empty oven, and dough goes on rising while it burns" {
  var kitchen = with_tray(:bun)
  kitchen.load(first_warm, back)
  wait(edit kitchen, 20)
  expect kitchen.light_fire() fails Refusal.not_empty
  kitchen.unload(back)
  kitchen.light_fire()
  expect kitchen.load(first_warm, back) fails Refusal.firing
  wait(edit kitchen, 2)
  expect kitchen.tray_at(first_warm)[0].history.size == 22
  kitchen.rake_out()
  expect kitchen.rake_out() fails Refusal.no_fire
  kitchen.load(first_warm, back)
}
