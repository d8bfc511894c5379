import ./days { Day }
import ./fixtures { baguettes, cool_tray, wait, warm_tray }

fn back(lane: floor.Lane) -> Patch { Patch { lane, row: :back } }

// By minute 66, the window has a doughy baguette, a golden one and a dark one, in that order.
fn with_three_baguettes(orders: List<Order>) -> Bakery {
  var bakery = Bakery(orders)
  bakery.play(:mix(:baguette))
  wait(edit bakery, 35)
  bakery.play(:light_fire)
  wait(edit bakery, 7)
  for lane in 0..3 { bakery.play(:load(warm_tray, back(lane))) }
  for lane, minutes in [8, 8, 8] {
    wait(edit bakery, minutes)
    bakery.play(:unload(back(lane)))
  }

  bakery
}

fn places(bakery: Bakery) -> List<item.Place> { bakery.kitchen.items.map(item => item.place) }

test "the fixture bakes what it says" {
  items = with_three_baguettes([baguettes(1)]).kitchen.items
  expect items.map(item => item.dough.fault()) == [:doughy, none, none]
  expect items.map(item => item.dough.shade()) == [:pale, :golden, :dark]
}

test "an order is filled whole or not at all, and only once" {
  var bakery = with_three_baguettes([baguettes(3), baguettes(2), baguettes(1, crust: :dark)])
  expect bakery.play(:serve(0)) fails Refusal.too_few
  bakery.play(:serve(1))
  expect bakery.play(:serve(1)) fails Refusal.not_waiting
  expect bakery.play(:serve(2)) fails Refusal.too_few
  expect bakery.play(:discard(2)) fails Refusal.not_on_show

  // Two baguettes at 5 and two tips, less a tray at 3 and wood at 5.
  expect (bakery.takings(), bakery.profit()) == (12, 4)
}

test "an easy customer leaves the crust that a particular one is waiting for" {
  var bakery = with_three_baguettes([baguettes(1), baguettes(1, crust: :dark)])
  bakery.play(:serve(0))
  bakery.play(:serve(1))
  expect places(bakery) == [:window(50), :sold(:order(0), 6), :sold(:order(1), 8)]
  expect bakery.is_closed()
  expect bakery.play(:mix(:bun)) fails Refusal.closed
}

test "Saturday's dark, easy and golden orders are all filled, whoever is served first" {
  var bakery = Day.saturday.open()
  rows = [floor.Row.back, :middle, :front]
  for position, row in rows {
    for lane in 0..3 {
      bakery.play(:load(Slot { shelf: :cool, position }, Patch { lane, row }))
    }
  }

  // Six baguettes come out golden, and then three dark, which are the freshest.
  for (row, minutes) in [(floor.Row.front, 17), (:middle, 0), (:back, 5)] {
    wait(edit bakery, minutes)
    for lane in 0..3 { bakery.play(:unload(Patch { lane, row })) }
  }

  for id in each([0, 1, 2], [0, 2, 1], [1, 0, 2], [1, 2, 0], [2, 0, 1], [2, 1, 0]) {
    expect bakery.play(:serve(id)) succeeds
  }
}

test "the tip lasts for fifteen minutes" {
  minutes = each(14, 15)
  var bakery = with_three_baguettes([baguettes(1)])
  wait(edit bakery, minutes)
  bakery.play(:serve(0))
  expect places(bakery)[2] == :sold(:order(0), if minutes == 14 { 6 } else { 5 })
}

test "at the due time, a customer takes what's ready or goes without" {
  var bakery = with_three_baguettes([
    baguettes(2, crust: :golden, due: 70),
    baguettes(1, crust: :golden, due: 70),
  ])
  wait(edit bakery, 3)
  expect bakery.orders_that_are(:waiting) == [0, 1]
  wait(edit bakery, 1)
  expect [bakery.status(0), bakery.status(1)] == [:missed, :served]
  expect bakery.is_closed()
}

test "an order can't be served before it's placed" {
  var bakery = with_three_baguettes([baguettes(1, placed: 67)])
  expect bakery.play(:serve(0)) fails Refusal.not_waiting
  expect not bakery.is_closed()
  wait(edit bakery, 1)
  bakery.play(:serve(0))
}

test "no run of moves panics, or sells more than was ordered" (steps: List<(Move, u8)>) {
  var bakery = with_three_baguettes([baguettes(1), baguettes(1, due: 80)])
  for (move, minutes) in steps {
    _ = bakery.play(move) catch Refusal(_) {}
    wait(edit bakery, minutes % 8)
  }

  expect bakery.kitchen.items.count(item => item.is_sold()) <= 2
}

test "bread in the window gets no fresher when more goes into the oven" {
  var bakery = with_three_baguettes([baguettes(1)])
  bakery.play(:mix(:custard))
  wait(edit bakery, 15)
  bakery.play(:load(cool_tray, back(0)))
  bakery.play(:serve(0))
  expect places(bakery)[..3] == [:window(50), :window(58), :sold(:order(0), 5)]
}

test "what the hens were given stays given when a tray is moved" {
  var bakery = Bakery([baguettes(1)])
  for move in [Move.mix(:bun), :discard_tray(warm_tray), :mix(:loaf), :shift(warm_tray)] {
    bakery.play(move)
  }

  moved = item.Place.shelf(cool_tray)
  expect places(bakery) == [:hens, :hens, :hens, moved, moved, moved]
}

test "the hens pay nothing for a tray or a crust" {
  var bakery = with_three_baguettes([baguettes(1)])
  for move in [Move.mix(:loaf), :discard_tray(warm_tray), :discard(0)] { bakery.play(move) }

  // Baguettes at 3, wood at 5 and loaves at 4.
  expect (bakery.spent, bakery.profit()) == (12, -12)
}
