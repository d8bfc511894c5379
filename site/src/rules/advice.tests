import ./crowd { Crowd }
import ./days { Day }
import ./fixtures { baguette, baguettes, cool_tray, one, wait, warm_tray }
import ./floor { Patch }
import ./shelves { Slot }

fn wanting(recipe: Recipe, crust: order.Crust = :either) -> Bakery {
  Bakery([Order { ..one(recipe, due: 300), crust }])
}

test "she takes an order from the bowl to the counter" {
  var bakery = wanting(:bun)
  patch = Patch { lane: 0, row: :front }
  expect advise(bakery) == :mix(:bun)
  bakery.play(:mix(:bun))
  expect advise(bakery) == :wait
  wait(edit bakery, 30)
  expect advise(bakery) == :chill(:bun)
  bakery.play(:shift(warm_tray))
  wait(edit bakery, 50)
  expect advise(bakery) == :load(:bun, Patch { lane: 0, row: :back })
  bakery.play(:load(cool_tray, patch))
  expect advise(bakery) == :wait
  wait(edit bakery, 15)
  expect advise(bakery) == :take_out(:bun)
  bakery.play(:unload(patch))
  expect advise(bakery) == :serve(:remy, has_tip: true)
}

test "she asks for a fire when the oven has fallen too far, and says when it's enough" {
  var bakery = wanting(:loaf)
  wait(edit bakery, 100)
  bakery.play(:mix(:loaf))
  expect advise(bakery) == :refire(:loaf)
  bakery.play(:light_fire)
  expect advise(bakery) == :let_burn
  wait(edit bakery, 9)
  expect advise(bakery) == :rake_out(:loaf)
}

test "she notices a loaf that's done behind another" {
  var bakery = Day.monday.open()
  bakery.play(:load(cool_tray, Patch { lane: 0, row: :back }))
  wait(edit bakery, 10)
  bakery.play(:load(cool_tray, Patch { lane: 0, row: :front }))
  wait(edit bakery, 6)
  expect advise(bakery) == :stuck(:baguette)
}

test "she leaves a golden baguette in for a customer who wants it dark" {
  var bakery = Bakery(wanting(:baguette, crust: :dark).orders, overnight: [
    Day.monday.open().kitchen.items[0].dough,
  ])
  bakery.play(:load(cool_tray, Patch { lane: 0, row: :back }))
  wait(edit bakery, 16)
  expect advise(bakery) == :wait
  wait(edit bakery, 4)
  expect advise(bakery) == :take_out(:baguette)
}

test "a piece in the oven counts toward an order only while it could still be sold" {
  (piece, fault, short) = each(
    (baguette(rested: 0), dough.Fault.dense, 1),
    (baguette(rested: 50), dough.Fault.collapsed, 1),
    (baguette(baked: 33), dough.Fault.burnt, 1),
    (baguette(baked: 50, degrees: 180), dough.Fault.dry, 1),
    (baguette(), dough.Fault.doughy, 0),
    (baguette(baked: 30, degrees: 180), dough.Fault.pale, 0),
  )
  var bakery = Bakery(wanting(:baguette).orders, overnight: [piece])
  bakery.play(:load(cool_tray, Patch { lane: 0, row: :back }))
  expect piece.fault() == fault and shortfall(bakery, :baguette) == short
  if short > 0 and piece.is_set() { expect advise(bakery) == :take_out(:baguette) }
}

fn bake(edit bakery: Bakery, tray: Int, lane: floor.Lane, is_drawn: Bool = false) {
  patch = Patch { lane, row: :back }
  bakery.play(:load(Shelf.cool.slots()[tray], patch))
  if is_drawn { bakery.play(:unload(patch)) }
}

test "spare golden pieces in the window don't stand for a dark one" {
  golden = baguette(baked: 16)
  var bakery = Bakery(
    [baguettes(2, crust: :dark), baguettes(1, crust: :golden, due: 110)],
    overnight: [golden],
  )
  for _ in 0..3 { bake(edit bakery, 0, 0, is_drawn: true) }
  expect shortfall(bakery, :baguette) == 2
}

test "a spoiled piece in the oven doesn't stop a good one from going dark" {
  var bakery = Bakery(wanting(:baguette, crust: :dark).orders, overnight: [
    baguette(baked: 16),
    baguette(rested: 0),
  ])
  for tray in 0..2 { bake(edit bakery, tray, floor.Lane(tray)) }
  expect advise(bakery) == :wait
}

test "she has a golden piece served to whoever asked for golden, unless they need more" {
  (count, served) = each((order.Count(1), Customer.margot), (order.Count(2), Customer.remy))
  var bakery = Bakery(
    [
      one(:baguette, due: 100),
      Order { ..one(:baguette, due: 110), customer: :margot, count, crust: :golden },
    ],
    overnight: [baguette(baked: 16)],
  )
  bake(edit bakery, 0, 0, is_drawn: true)
  expect advise(bakery) == :serve(served, has_tip: true)
}

test "she loads in front of a piece that's under half baked, and not once it's half" {
  (minutes, lane) = each((7, floor.Lane(0)), (8, floor.Lane(1)))
  pieces = [baguette(baked: minutes), baguette()]
  var bakery = Bakery([baguettes(9)], overnight: pieces)
  expect pieces[0].bake_percent() == if minutes == 7 { 43 } else { 50 }
  bake(edit bakery, 0, 0)
  for other in 1..4 { bake(edit bakery, 1, other) }
  expect advise(bakery) == :load(:baguette, Patch { lane, row: :middle })
}

test "with no room, she names what's due first, even while a fire burns" {
  var bakery = Bakery([one(:loaf, due: 300), one(:bun, due: 310)])
  for _ in 0..6 { bakery.play(:mix(:custard)) }
  expect advise(bakery) == :no_room(:loaf)
  wait(edit bakery, 100)
  bakery.play(:light_fire)
  expect advise(bakery) == :no_room(:loaf)
}

test "she finds an overblown tray on the cool shelf, behind good ones" {
  var bakery = wanting(:loaf)
  bakery.play(:mix(:bun))
  wait(edit bakery, 45)
  for _ in 0..2 { bakery.play(:mix(:custard)) }
  bakery.play(:shift(warm_tray))
  for _ in 0..3 { bakery.play(:mix(:bun)) }
  expect advise(bakery) == :feed_hens(:cool, :bun)
  bakery.play(:discard_tray(Slot { shelf: :cool, position: 2 }))
  expect advise(bakery) == :mix(:loaf)
}

test "she leaves a spare tray in the cool, and fetches it once the orders need it" {
  var bakery = Bakery([one(:loaf, due: 300), Order { ..one(:loaf, due: 310), count: 3, placed: 5 }])
  for _ in 0..2 { bakery.play(:mix(:loaf)) }
  bakery.play(:shift(warm_tray))
  expect advise(bakery) == :wait
  wait(edit bakery, 5)
  expect advise(bakery) == :warm_up(:loaf)
}

test "she makes room on the warm shelf only when a tray there is overblown" {
  var bakery = wanting(:loaf)
  for recipe in [Recipe.bun, :bun, :bun, :loaf, :custard, :custard] { bakery.play(:mix(recipe)) }
  wait(edit bakery, 35)
  expect advise(bakery) == :wait
  wait(edit bakery, 10)
  expect advise(bakery) == :feed_hens(:warm, :bun)
  bakery.play(:discard_tray(Slot { shelf: :warm, position: 1 }))
  expect advise(bakery) == :warm_up(:loaf)
}

// Lights a fire, and gives the first thing that she says other than to let it burn.
fn burn(edit bakery: Bakery) -> Advice {
  bakery.play(:light_fire)
  while advise(bakery) == :let_burn { bakery.pass_minute() }
  advise(bakery)
}

test "a fire takes the baking time and ten minutes more" {
  (recipe, minutes) =
    each((Recipe.baguette, 26), (Recipe.loaf, 34), (Recipe.bun, 24), (Recipe.custard, 30))
  var bakery = wanting(recipe)
  wait(edit bakery, 300 - minutes)
  bakery.play(:mix(recipe))
  expect advise(bakery) == :refire(recipe)
  wait(edit bakery, 1)
  expect advise(bakery) == :wait
}

test "she lights no fire for the second order while the first has the heat that it needs" {
  var bakery = Bakery([one(:loaf, due: 150), one(:baguette, due: 160)])
  wait(edit bakery, 50)
  for recipe in [Recipe.loaf, :baguette] { bakery.play(:mix(recipe)) }
  expect advise(bakery) == :wait
}

test "a fire is raked out for its own order, and not for one that she passed over" {
  (late, next) = each((Recipe.bun, Recipe.baguette), (Recipe.baguette, Recipe.loaf))
  var bakery = Bakery([one(late, due: 120), one(next, due: 200)])
  wait(edit bakery, 99)
  for recipe in [late, next] { bakery.play(:mix(recipe)) }
  expect advise(bakery) == :refire(next)
  expect burn(edit bakery) == :rake_out(next)
  expect bakery.kitchen.oven.degrees() == if next == :baguette { 275 } else { 254 }
}

test "she sees a fire through, though it was lit at the last moment" {
  var bakery = Day.monday.open()
  wait(edit bakery, 39)
  for _ in 0..2 { bakery.play(:mix(:loaf)) }
  expect advise(bakery) == :refire(:baguette)
  expect burn(edit bakery) == :rake_out(:baguette)
}

test "she doesn't have a fire raked out only to light another" {
  var bakery = Bakery([one(:bun, due: 160), one(:baguette, due: 220)])
  wait(edit bakery, 135)
  for recipe in [Recipe.bun, :baguette] { bakery.play(:mix(recipe)) }
  expect advise(bakery) == :refire(:bun)

  // By the time that there's heat for the buns, they're unripe and out of time.
  expect burn(edit bakery) == :rake_out(:baguette)
}

test "she still says when to rake out a fire that she didn't ask for" {
  var bakery = wanting(:loaf)
  wait(edit bakery, 270)
  bakery.play(:mix(:loaf))
  expect advise(bakery) == :wait
  expect burn(edit bakery) == :rake_out(:loaf)
}

test "with nothing to do, she names the nearest crowd that begins within 90 minutes" {
  (minute, advice) = each(
    (9, Advice.wait),
    (10, Advice.wait_for(:neighbors)),
    (99, Advice.wait_for(:neighbors)),
    (100, Advice.wait_for(:schoolchildren)),
    (160, Advice.wait),
  )
  var bakery = Bakery([], crowds: [
    Crowd { folk: :schoolchildren, size: 3 },
    Crowd { folk: :neighbors, size: 3 },
  ])
  wait(edit bakery, minute)
  expect advise(bakery) == advice
}
