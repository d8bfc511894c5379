// Old Marthe's advice through whole days and drawn bakes, against her slow model. advice.tests has
// the cases that are worked out by hand.
import ./advice { advise }
import ./advice_model { check }
import ./bakery { Bakery, Move }
import ./days { Day, clock_time }
import ./dough { Dough }
import ./fixtures { baguette, one, wait }
import ./floor { Patch, Row, patches }
import ./newcomer { obey }
import ./order { Count, Crust, Customer, Order }
import ./recipe { Recipe, band }
import ./refusal { Refusal }
import ./shelves { Shelf, Slot }

type Minutes = Int where 1 <= it <= 45
type Step = meddle(Move) | fill_shelves(Recipe) | fill_oven(Slot) | dawdle(Minutes) | obey(Minutes)
type Steps = List<Step> where it.size <= 16

test "her advice holds up, whatever the baker did before" (day: Day, steps: Steps) {
  var bakery = day.open()
  for step in steps {
    match step {
      :meddle(move) => _ = bakery.play(move) catch Refusal(_) {}
      :fill_shelves(recipe) => for _ in 0..6 {
        _ = bakery.play(:mix(recipe)) catch Refusal(_) {}
      }
      :fill_oven(slot) => for patch in patches {
        _ = bakery.play(:load(slot, patch)) catch Refusal(_) {}
      }
      :dawdle(minutes) => wait(edit bakery, minutes)
      :obey(minutes) => obey(edit bakery, minutes)
    }

    if bakery.is_closed() { return }
    check(bakery, advise(bakery))
  }
}

test "her advice holds up through every day of the week" {
  var bakery = Day.all[each(0..7)].open()
  obey(edit bakery, 400)
  expect bakery.is_closed()
}

test "a baker who obeys her on Wednesday burns nothing" {
  var bakery = Day.wednesday.open()
  obey(edit bakery, 400)
  expect bakery.kitchen.items.count(item => item.dough.fault() == :burnt) == 0
}

test "a baker who obeys her on Wednesday loads nothing at 8:19, and has two dark for Gaspard" {
  var bakery = Day.wednesday.open()
  obey(edit bakery, 199)
  expect clock_time(bakery.kitchen.minute) == "8:19"
  loaded = bakery.kitchen.loaded_patches()
  obey(edit bakery, 1)
  expect bakery.kitchen.loaded_patches().all(patch => loaded.has(patch))
  obey(edit bakery, 200)
  expect bakery.orders_that_are(:served).any(id => {
    bakery.orders[id] is Order { customer: :gaspard, recipe: :baguette, count: 2, crust: :dark, .. }
  })
}

test "a baker who obeys her on Thursday fills every order" {
  var bakery = Day.thursday.open()
  obey(edit bakery, 400)
  expect bakery.orders_that_are(:served).size == bakery.orders.size
}

test "a baker who obeys her on Saturday dries no loaf" {
  var bakery = Day.saturday.open()
  obey(edit bakery, 400)
  expect not bakery.kitchen.items.any(
    item => item.dough.recipe == :loaf and item.dough.fault() == :dry
  )
}

test "a baker who obeys her on Monday fills every order, and sells nothing to passers-by" {
  var bakery = Day.monday.open()

  // The last custards are done and served at 7:20, so this reads her at 7:21.
  obey(edit bakery, 140)
  expect advise(bakery) == :take_out(:custard)
  obey(edit bakery, 1)
  expect bakery.orders_that_are(:served).size == 8 and advise(bakery) == :wait_for(:schoolchildren)
  obey(edit bakery, 24)
  expect not bakery.is_closed()
  obey(edit bakery, 1)
  expect bakery.is_closed() and clock_time(bakery.kitchen.minute) == "7:46"
  expect bakery.visits.size == 9 and bakery.visits.all(visit => visit.outcome is :walked_on(_))
  expect bakery.profit() == 62 and Day.monday.stars(62) == 2
}

type Few = Int where 0 <= it <= 3
type Wishes = List<(Crust, Few, Few)> where it.size <= 4

// The orders come in any order, and several may be due at once.
fn orders_for(wishes: Wishes, recipe: Recipe, due: Int) -> List<Order> {
  var orders = List<Order>()
  for at, (crust, count, delay) in wishes {
    plain = one(recipe, due: due + delay)
    orders.push(Order { ..plain, customer: Customer.all[at], count: Count(max(count, 1)), crust })
  }

  orders
}

test "she shares out a batch, whatever is ordered and whatever is in the window" (
  wishes: Wishes,
  golden: Few,
  dark: Few,
  in_oven: Few,
) {
  orders = orders_for(wishes, :baguette, due: 100)
  if orders.is_empty() { return }
  var bakery =
    Bakery(orders, overnight: [baguette(baked: 16), baguette(baked: 25), baguette(baked: 16)])
  for position, count in [golden, dark, in_oven] {
    for patch in patches[..count] {
      bakery.play(:load(Shelf.cool.slots()[position], patch))
      if position < 2 { bakery.play(:unload(patch)) }
    }
  }

  check(bakery, advise(bakery))
}

test "her advice holds up through a bake, whatever crusts are wanted and whatever the heat" (
  wishes: Wishes,
  recipe: Recipe,
  delay: Minutes,
) {
  var piece = Dough(recipe)
  while piece.ripeness() == :young { piece.spend(:resting(30)) }
  var bakery = Bakery(orders_for(wishes, recipe, due: 300), overnight: [piece, piece, piece])
  while bakery.kitchen.oven.degrees() > band(recipe).high { bakery.pass_minute() }
  wait(edit bakery, delay - 1)
  obey(edit bakery, 45)
}

type Gap = Int where 0 <= it <= 16
type Window = List<(Bool, Gap)> where it.size <= 6

// A warm piece may be kept back for someone else, so it isn't enough that the window has one.
test "she's right about the tip, whatever is ordered and however old each piece is" (
  wishes: Wishes,
  window: Window,
) {
  if wishes.is_empty() { return }
  orders = orders_for(wishes, :baguette, due: 200)
  var bakery = Bakery(orders, overnight: [baguette(baked: 16), baguette(baked: 25)])
  for (is_dark, minutes) in window {
    tray = Shelf.cool.slots()[if is_dark { 1 } else { 0 }]
    if bakery.kitchen.tray_at(tray).is_empty() { continue }
    bakery.play(:load(tray, patches[0]))
    bakery.play(:unload(patches[0]))
    for _ in 0..minutes {
      bakery.pass_minute()
      check(bakery, advise(bakery))
    }
  }
}

type Baked = Int where 12 <= it <= 31
type Heat = Int where 235 <= it <= 275
type Lane = List<(Bool, Baked, Heat)> where it.size <= 3

// The orders are for dark, so she'd keep whatever is golden.
test "she saves what she can of a lane, whatever is in it" (lane: Lane) {
  var pieces = List<Dough>()
  for (is_loaf, minutes, heat) in lane {
    var piece = Dough(if is_loaf { :loaf } else { :baguette })
    while piece.ripeness() == :young { piece.spend(:resting(30)) }
    for _ in 0..minutes {
      piece.spend(:baking(heat - if is_loaf { 30 } else { 0 }))
    }

    pieces.push(piece)
  }

  orders =
    [Recipe.baguette, :loaf].flat_map(recipe => orders_for([(:dark, 3, 0)], recipe, due: 100))
  var bakery = Bakery(orders, overnight: pieces)
  for at in 0..lane.size {
    tray = Shelf.cool.slots()[at]
    bakery.play(:load(tray, Patch { lane: 0, row: Row.all.reversed()[at] }))
    bakery.play(:discard_tray(tray))
  }

  for _ in 0..20 {
    check(bakery, advise(bakery))
    bakery.pass_minute()
  }
}
