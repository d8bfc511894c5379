import ./days { Day }
import ./floor { Patch }
import ./shelves { Slot }

const overnight = Slot { shelf: :cool, position: 0 }

fn wait(edit bakery: Bakery, minutes: Int) {
  for _ in 0..minutes { bakery.pass_minute() }
}

fn wanting(recipe: Recipe, crust: order.Crust = :either) -> Bakery {
  Bakery([Order { customer: :remy, recipe, count: 1, crust, placed: 0, due: 300 }])
}

test "she takes an order from the bowl to the counter" {
  var bakery = wanting(:bun)
  patch = Patch { lane: 0, row: :front }
  expect advise(bakery) == :mix(:bun)
  bakery.play(:mix(:bun))
  expect advise(bakery) == :wait
  wait(edit bakery, 30)
  expect advise(bakery) == :chill(:bun)
  bakery.play(:shift(Slot { shelf: :warm, position: 0 }))
  wait(edit bakery, 50)
  expect advise(bakery) == :load(:bun)
  bakery.play(:load(overnight, patch))
  expect advise(bakery) == :wait
  wait(edit bakery, 15)
  expect advise(bakery) == :take_out(:bun)
  bakery.play(:unload(patch))
  expect advise(bakery) == :serve(:remy)
}

test "she asks for a fire when the oven has fallen too far, and says when it's enough" {
  var bakery = wanting(:loaf)
  wait(edit bakery, 100)
  bakery.play(:mix(:loaf))
  expect advise(bakery) == :refire(:loaf)
  bakery.play(:light_fire)
  expect advise(bakery) == :let_burn
  wait(edit bakery, 9)
  expect advise(bakery) == :rake_out(:loaf)
}

test "she notices a loaf that's done behind another" {
  var bakery = Day.monday.open()
  bakery.play(:load(overnight, Patch { lane: 0, row: :back }))
  wait(edit bakery, 10)
  bakery.play(:load(overnight, Patch { lane: 0, row: :front }))
  wait(edit bakery, 6)
  expect advise(bakery) == :dig_out(:baguette)
}

test "she leaves a golden baguette in for a customer who wants it dark" {
  var bakery = Bakery(wanting(:baguette, crust: :dark).orders, overnight: [
    Day.monday.open().kitchen.items[0].dough,
  ])
  bakery.play(:load(overnight, Patch { lane: 0, row: :back }))
  wait(edit bakery, 16)
  expect advise(bakery) == :wait
  wait(edit bakery, 4)
  expect advise(bakery) == :take_out(:baguette)
}

test "with no room, she names what's due first, even while a fire burns" {
  var bakery = Bakery(wanting(:loaf).orders + [Order { ..wanting(:bun).orders[0], due: 310 }])
  for _ in 0..6 { bakery.play(:mix(:custard)) }
  expect advise(bakery) == :no_room(:loaf)
  wait(edit bakery, 100)
  bakery.play(:light_fire)
  expect advise(bakery) == :no_room(:loaf)
}

test "she finds an overblown tray on the cool shelf, behind good ones" {
  var bakery = wanting(:loaf)
  bakery.play(:mix(:bun))
  wait(edit bakery, 45)
  for _ in 0..2 { bakery.play(:mix(:custard)) }
  bakery.play(:shift(Slot { shelf: :warm, position: 0 }))
  for _ in 0..3 { bakery.play(:mix(:bun)) }
  expect advise(bakery) == :feed_hens(:cool, :bun)
  bakery.play(:discard_tray(Slot { shelf: :cool, position: 2 }))
  expect advise(bakery) == :mix(:loaf)
}

test "she leaves a spare tray in the cool, and fetches it once the orders need it" {
  later = Order { ..wanting(:loaf).orders[0], count: 3, placed: 5 }
  var bakery = Bakery(wanting(:loaf).orders + [later])
  for _ in 0..2 { bakery.play(:mix(:loaf)) }
  bakery.play(:shift(Slot { shelf: :warm, position: 0 }))
  expect advise(bakery) == :wait
  wait(edit bakery, 5)
  expect advise(bakery) == :warm_up(:loaf)
}

test "she makes room on the warm shelf only when a tray there is overblown" {
  var bakery = wanting(:loaf)
  for recipe in [Recipe.bun, :bun, :bun, :loaf, :custard, :custard] { bakery.play(:mix(recipe)) }
  wait(edit bakery, 35)
  expect advise(bakery) == :wait
  wait(edit bakery, 10)
  expect advise(bakery) == :feed_hens(:warm, :bun)
  bakery.play(:discard_tray(Slot { shelf: :warm, position: 1 }))
  expect advise(bakery) == :warm_up(:loaf)
}
