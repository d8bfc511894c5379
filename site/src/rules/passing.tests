import ./apprentice
import ./bakery { Bakery }
import ./crowd { Crowd }
import ./days { Day }
import ./fixtures { baguette, baguettes, wait_until }
import ./floor { patches }
import ./order { Count, Crust }
import ./shelves { Shelf }

// Fills the floor from the back, with whatever is first on the shelves.
fn load(edit bakery: Bakery, count: Int, shelf: Shelf = :cool) {
  for patch in patches[..count] {
    slot = shelf.slots().first_where(slot => not bakery.kitchen.tray_at(slot).is_empty())
    bakery.play(:load(slot else panic("there's dough enough"), patch))
  }
}

fn draw(edit bakery: Bakery, minute: Int) {
  wait_until(edit bakery, minute)
  for patch in patches.reversed() {
    if bakery.kitchen.dough_at(patch) is not none { bakery.play(:unload(patch)) }
  }
}

fn baked(day: Day, count: Int, drawn_at: Int = 16) -> Bakery {
  var bakery = day.open()
  load(edit bakery, count)
  draw(edit bakery, drawn_at)
  bakery
}

fn outcomes(bakery: Bakery) -> List<Outcome> { bakery.visits.map(visit => visit.outcome) }

const spoken_for = Outcome.walked_on(:spoken_for)
const nothing = Outcome.walked_on(:nothing)

test "of five baguettes on Monday, one is spare" {
  var bakery = baked(:monday, 5)
  wait_until(edit bakery, 65)
  expect bakery.visits.map(visit => visit.minute) == [40, 43, 46]
  expect outcomes(bakery) == [:paid(5), spoken_for, spoken_for]
  expect bakery.orders_that_are(:served) == [0, 1] and bakery.profit() == 25
}

test "passers-by tip for warm bread, but take the oldest first" {
  is_served = each(true, false)
  var bakery = baked(:monday, 4)
  if is_served {
    for id in 0..2 { bakery.play(:serve(id)) }
  }

  load(edit bakery, 2)
  draw(edit bakery, 38)
  wait_until(edit bakery, 46)
  if is_served {
    expect outcomes(bakery) == [:paid(6), :paid(6), nothing] and bakery.profit() == 36
  } else {
    expect outcomes(bakery) == [:paid(5), :paid(5), spoken_for] and bakery.profit() == 10
  }
}

test "golden baguettes aren't kept back for someone who wants them dark" {
  var bakery = baked(:saturday, 9)
  wait_until(edit bakery, 75)
  expect outcomes(bakery) == List.filled(3, Outcome.paid(5)) + List.filled(3, spoken_for)
  expect [0, 1, 2].map(id => bakery.status(id)) == [:missed, :served, :served]
  expect bakery.profit() == 48
}

test "a loaf is fresh for 44 minutes, and not for 45" {
  (drawn_at, last, profit) =
    each((61, Outcome.walked_on(:not_fresh), 28), (62, Outcome.paid(6), 34))
  var bakery = Day.monday.open()
  for _ in 0..3 { bakery.play(:mix(:loaf)) }
  wait_until(edit bakery, 35)
  load(edit bakery, 7, shelf: :warm)
  draw(edit bakery, drawn_at)
  for id in 2..4 { bakery.play(:serve(id)) }
  expect bakery.profit() == 16
  wait_until(edit bakery, 106)
  expect outcomes(bakery)[3..] == [:paid(6), :paid(6), last] and bakery.profit() == profit
}

test "nobody buys a doughy baguette" {
  var bakery = baked(:monday, 6, drawn_at: 10)
  wait_until(edit bakery, 46)
  expect outcomes(bakery) == [nothing, nothing, nothing] and bakery.profit() == 0
}

test "everyone in every crowd passes, and what they're seen to pay is what's in the till" {
  bakery =
    apprentice.play(Day.all[each(0..7)]).replay() else panic("the apprentice keeps to the rules")
  for crowd in bakery.crowds {
    visits = bakery.visits.filter(visit => visit.folk == crowd.folk)
    expect visits.size == crowd.size
    expect visits.count(visit => visit.outcome is :paid(_)) == bakery.sales_to(crowd.folk)
  }

  expect bakery.takings_from_crowds()
    == outcomes(bakery).sum(outcome => if outcome is :paid(coins) { coins } else { 0 })
}

// One golden baguette is in the window from the start, and two field hands will pass.
fn with_one_baguette(order: Order) -> Bakery {
  var bakery = Bakery([order], overnight: [baguette(baked: 16)], crowds: [
    Crowd { folk: :field_hands, size: 2 },
  ])
  load(edit bakery, 1)
  draw(edit bakery, 0)
  bakery
}

test "an order counts from the minute that it's placed, and goes first at the minute that it's due" {
  (order, outcome) = each(
    (baguettes(1, placed: 40), spoken_for),
    (baguettes(1, placed: 41), Outcome.paid(5)),
    (baguettes(1, due: 40), nothing),
    (baguettes(2, due: 40), Outcome.paid(5)),
    (baguettes(2, due: 41), spoken_for),
  )
  var bakery = with_one_baguette(order)
  wait_until(edit bakery, 40)
  expect outcomes(bakery) == [outcome]
}

test "the shop stays open until the last passer-by has gone" {
  var bakery = with_one_baguette(baguettes(1))
  bakery.play(:serve(0))
  wait_until(edit bakery, 42)
  expect not bakery.is_closed()
  wait_until(edit bakery, 43)
  expect bakery.is_closed() and bakery.visits.size == 2
}

// Hands out the window a piece at a time, to the particular orders first, and counts what's
// lacking.
fn lacking(window: [Item], orders: [Order]) -> Int {
  var wants = orders.flat_map(order => List.filled(order.count, order))
  for item in window {
    taker = wants.find_where(order => order.crust != :either and order.can_take(item))
      else wants.find_where(order => order.can_take(item))
    if taker is some(at) { wants.remove(at) }
  }

  wants.size
}

type Bake = doughy | golden | dark
type Few = Int where 1 <= it <= 3
type Window = List<(Bake, Few)> where it.size <= 8
type Wishes = List<(Crust, Few)> where it.size <= 3

// At minute 50, what was drawn at minute 5 is just too old.
test "the pick is what trying the orders without each piece would find" (
  pieces: Window,
  wishes: Wishes,
) {
  window = pieces.map(((bake, age)) => Item {
    dough: baguette(baked: [8, 16, 25][Int(bake)]),
    place: :window(4 + age),
  })

  orders = wishes.map(((crust, count)) => baguettes(Count(count), crust: crust))
  var choices = List<(Int, Int)>()
  for at, (bake, age) in pieces {
    is_spare = lacking(window[..at] + window[at + 1..], orders) == lacking(window, orders)
    if bake != :doughy and age > 1 and is_spare { choices.push((age, Int(bake))) }
  }

  picked = pick(window, orders, :baguette, 50).map(at => (Int(pieces[at].1), Int(pieces[at].0)))
  expect picked == choices.sorted().first()
  expect pick(window, orders, :loaf, 50) is none and reason(window, :loaf, 50) == :nothing
}
