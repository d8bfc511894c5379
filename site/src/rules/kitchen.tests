import ./fixtures { cool_tray, wait, warm_tray }

const back = Patch { lane: 0, row: :back }
const middle = Patch { lane: 0, row: :middle }
const front = Patch { lane: 0, row: :front }

fn with_tray(recipe: Recipe) -> Kitchen {
  var kitchen = Kitchen()
  kitchen.mix(recipe)
  kitchen
}

test "trays fill the warm shelf, then the cool one, and then there's no room" {
  var kitchen = Kitchen()
  for _ in 0..4 { kitchen.mix(:bun) }
  expect kitchen.tray_at(cool_tray).size == 3
  expect kitchen.shift(cool_tray) fails Refusal.shelf_full
  for _ in 0..2 { kitchen.mix(:loaf) }
  expect kitchen.mix(:bun) fails Refusal.shelves_full
  kitchen.discard_tray(warm_tray)
  kitchen.mix(:custard)
  expect kitchen.tray_at(warm_tray).map(dough => dough.recipe) == [:custard, :custard, :custard]
}

test "a tray remembers both shelves" {
  var kitchen = with_tray(:loaf)
  wait(edit kitchen, 2)
  kitchen.shift(warm_tray)
  wait(edit kitchen, 1)
  expect kitchen.tray_at(warm_tray).is_empty()
  expect kitchen.tray_at(cool_tray)[2].history == [:resting(32), :resting(31), :resting(8)]
}

test "a loaf blocks the patches behind it, in and out, but not the next lane" {
  var kitchen = with_tray(:baguette)
  kitchen.load(warm_tray, middle)
  expect kitchen.load(warm_tray, back) fails Refusal.blocked
  expect kitchen.load(warm_tray, middle) fails Refusal.patch_taken
  kitchen.load(warm_tray, front)
  kitchen.load(warm_tray, Patch { lane: 1, row: :back })
  wait(edit kitchen, 5)
  expect kitchen.unload(middle) fails Refusal.blocked
  kitchen.unload(front)
  kitchen.unload(middle)
  expect kitchen.items.count(item => item.place == :window(5)) == 2
}

test "a loaf chills the floor under it, and can't be lifted until it has set" {
  var kitchen = with_tray(:baguette)
  kitchen.load(warm_tray, back)
  wait(edit kitchen, 3)
  expect kitchen.dough_at(back)?.history == [:baking(280), :baking(276), :baking(273)]
  expect kitchen.unload(back) fails Refusal.too_wet
  wait(edit kitchen, 1)
  kitchen.unload(back)
  expect kitchen.unload(back) fails Refusal.patch_empty
}

test "a fire needs an empty oven, and dough goes on rising while it burns" {
  var kitchen = with_tray(:bun)
  kitchen.load(warm_tray, back)
  wait(edit kitchen, 20)
  expect kitchen.light_fire() fails Refusal.not_empty
  kitchen.unload(back)
  kitchen.light_fire()
  expect kitchen.load(warm_tray, back) fails Refusal.firing
  wait(edit kitchen, 2)
  expect kitchen.tray_at(warm_tray)[0].history.size == 22
  kitchen.rake_out()
  expect kitchen.rake_out() fails Refusal.no_fire
  kitchen.load(warm_tray, back)
}
