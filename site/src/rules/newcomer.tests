// A player who does just what Old Marthe says, and holds her to account. It counts the dough for
// itself, so that a slip in her counting shows.
import ./advice { Advice, advise }
import ./bakery { Bakery, Move }
import ./batch
import ./days { Day, clock_time }
import ./dough { Dough, Ripeness }
import ./fixtures { baguette, one, wait }
import ./floor { Patch, Row, patches }
import ./order { Count, Crust, Customer, Order }
import ./recipe { Recipe, band }
import ./refusal { Refusal }
import ./shelves { Shelf, Slot }

type Minutes = Int where 1 <= it <= 45
type Step = meddle(Move) | fill_shelves(Recipe) | fill_oven(Slot) | dawdle(Minutes) | obey(Minutes)
type Steps = List<Step> where it.size <= 16

test "her advice holds up, whatever the baker did before" (day: Day, steps: Steps) {
  var bakery = day.open()
  for step in steps {
    match step {
      :meddle(move) => _ = bakery.play(move) catch Refusal(_) {}
      :fill_shelves(recipe) => for _ in 0..6 {
        _ = bakery.play(:mix(recipe)) catch Refusal(_) {}
      }
      :fill_oven(slot) => for patch in patches {
        _ = bakery.play(:load(slot, patch)) catch Refusal(_) {}
      }
      :dawdle(minutes) => wait(edit bakery, minutes)
      :obey(minutes) => obey(edit bakery, minutes)
    }

    if bakery.is_closed() { return }
    check(bakery, advise(bakery))
  }
}

test "her advice holds up through every day of the week" {
  var bakery = Day.all[each(0..7)].open()
  obey(edit bakery, 400)
  expect bakery.is_closed()
}

test "a baker who obeys her on Wednesday burns nothing" {
  var bakery = Day.wednesday.open()
  obey(edit bakery, 400)
  expect bakery.kitchen.items.count(item => item.dough.fault() == :burnt) == 0
}

test "a baker who obeys her on Wednesday loads nothing at 8:19, and has two dark for Gaspard" {
  var bakery = Day.wednesday.open()
  obey(edit bakery, 199)
  expect clock_time(bakery.kitchen.minute) == "8:19"
  loaded = bakery.kitchen.loaded_patches()
  obey(edit bakery, 1)
  expect bakery.kitchen.loaded_patches().all(patch => loaded.has(patch))
  obey(edit bakery, 200)
  expect bakery.orders_that_are(:served).any(id => {
    bakery.orders[id] is Order { customer: :gaspard, recipe: :baguette, count: 2, crust: :dark, .. }
  })
}

test "a baker who obeys her on Thursday fills every order" {
  var bakery = Day.thursday.open()
  obey(edit bakery, 400)
  expect bakery.orders_that_are(:served).size == bakery.orders.size
}

test "a baker who obeys her on Saturday dries no loaf" {
  var bakery = Day.saturday.open()
  obey(edit bakery, 400)
  expect not bakery.kitchen.items.any(
    item => item.dough.recipe == :loaf and item.dough.fault() == :dry
  )
}

test "a baker who obeys her on Monday fills every order, and sells nothing to passers-by" {
  var bakery = Day.monday.open()

  // The last custards are done and served at 7:20, so this reads her at 7:21.
  obey(edit bakery, 140)
  expect advise(bakery) == :take_out(:custard)
  obey(edit bakery, 1)
  expect bakery.orders_that_are(:served).size == 8 and advise(bakery) == :wait_for(:schoolchildren)
  obey(edit bakery, 24)
  expect not bakery.is_closed()
  obey(edit bakery, 1)
  expect bakery.is_closed() and clock_time(bakery.kitchen.minute) == "7:46"
  expect bakery.visits.size == 9 and bakery.visits.all(visit => visit.outcome is :walked_on(_))
  expect bakery.profit() == 62 and Day.monday.stars(62) == 2
}

type Few = Int where 0 <= it <= 3
type Wishes = List<(Crust, Few, Few)> where it.size <= 4

// The orders come in any order, and several may be due at once.
fn orders_for(wishes: Wishes, recipe: Recipe, due: Int) -> List<Order> {
  var orders = List<Order>()
  for at, (crust, count, delay) in wishes {
    plain = one(recipe, due: due + delay)
    orders.push(Order { ..plain, customer: Customer.all[at], count: Count(max(count, 1)), crust })
  }

  orders
}

test "she shares out a batch, whatever is ordered and whatever is in the window" (
  wishes: Wishes,
  golden: Few,
  dark: Few,
  in_oven: Few,
) {
  orders = orders_for(wishes, :baguette, due: 100)
  if orders.is_empty() { return }
  var bakery =
    Bakery(orders, overnight: [baguette(baked: 16), baguette(baked: 25), baguette(baked: 16)])
  for position, count in [golden, dark, in_oven] {
    for patch in patches[..count] {
      bakery.play(:load(Shelf.cool.slots()[position], patch))
      if position < 2 { bakery.play(:unload(patch)) }
    }
  }

  check(bakery, advise(bakery))
}

test "her advice holds up through a bake, whatever crusts are wanted and whatever the heat" (
  wishes: Wishes,
  recipe: Recipe,
  delay: Minutes,
) {
  var piece = Dough(recipe)
  while piece.ripeness() == :young { piece.spend(:resting(30)) }
  var bakery = Bakery(orders_for(wishes, recipe, due: 300), overnight: [piece, piece, piece])
  while bakery.kitchen.oven.degrees() > band(recipe).high { bakery.pass_minute() }
  wait(edit bakery, delay - 1)
  obey(edit bakery, 45)
}

type Gap = Int where 0 <= it <= 16
type Window = List<(Bool, Gap)> where it.size <= 6

// A warm piece may be kept back for someone else, so it isn't enough that the window has one.
test "she's right about the tip, whatever is ordered and however old each piece is" (
  wishes: Wishes,
  window: Window,
) {
  if wishes.is_empty() { return }
  orders = orders_for(wishes, :baguette, due: 200)
  var bakery = Bakery(orders, overnight: [baguette(baked: 16), baguette(baked: 25)])
  for (is_dark, minutes) in window {
    tray = Shelf.cool.slots()[if is_dark { 1 } else { 0 }]
    if bakery.kitchen.tray_at(tray).is_empty() { continue }
    bakery.play(:load(tray, patches[0]))
    bakery.play(:unload(patches[0]))
    for _ in 0..minutes {
      bakery.pass_minute()
      check(bakery, advise(bakery))
    }
  }
}

type Baked = Int where 12 <= it <= 31
type Heat = Int where 235 <= it <= 275
type Lane = List<(Bool, Baked, Heat)> where it.size <= 3

// The orders are for dark, so she'd keep whatever is golden.
test "she saves what she can of a lane, whatever is in it" (lane: Lane) {
  var pieces = List<Dough>()
  for (is_loaf, minutes, heat) in lane {
    var piece = Dough(if is_loaf { :loaf } else { :baguette })
    while piece.ripeness() == :young { piece.spend(:resting(30)) }
    for _ in 0..minutes {
      piece.spend(:baking(heat - if is_loaf { 30 } else { 0 }))
    }

    pieces.push(piece)
  }

  orders =
    [Recipe.baguette, :loaf].flat_map(recipe => orders_for([(:dark, 3, 0)], recipe, due: 100))
  var bakery = Bakery(orders, overnight: pieces)
  for at in 0..lane.size {
    tray = Shelf.cool.slots()[at]
    bakery.play(:load(tray, Patch { lane: 0, row: Row.all.reversed()[at] }))
    bakery.play(:discard_tray(tray))
  }

  for _ in 0..20 {
    check(bakery, advise(bakery))
    bakery.pass_minute()
  }
}

fn obey(edit bakery: Bakery, minutes: Int) {
  for _ in 0..minutes {
    var fire_moves = List<Move>()
    while not bakery.is_closed() {
      advice = advise(bakery)
      check(bakery, advice)
      move = move_for(bakery, advice) else break
      bakery.play(move)

      // She doesn't undo a fire, or its raking, in the same minute. Only new dough can make a fire
      // worth lighting again.
      if move is :mix(_) { fire_moves.retain(made => made != :rake_out) }
      if move is :light_fire | :rake_out { fire_moves.push(move) }
      expect fire_moves.size <= 1
    }

    bakery.pass_minute()
  }
}

fn move_for(bakery: Bakery, advice: Advice) -> Move? {
  kitchen = bakery.kitchen
  in_reach = patches.filter(patch => kitchen.can_reach(patch))
  match advice {
    :take_out(recipe) => :unload(
      try in_reach
        .filter(patch => kitchen.dough_at(patch)?.recipe == recipe)
        .max_by(patch => kitchen.dough_at(patch)?.bake else 0)
    )
    :serve(customer, _) => :serve(try bakery.orders_that_are(:waiting).first_where(id => {
      bakery.orders[id].customer == customer and bakery.can_serve(id)
    }))
    :load(recipe, patch) => {
      ripe = trays(bakery, :warm, recipe, :ripe) + trays(bakery, :cool, recipe, :ripe)
      :load(ripe[0], patch)
    }
    :mix(recipe) => :mix(recipe)
    :chill(recipe) => :shift(trays(bakery, :warm, recipe, :ripe)[0])
    :warm_up(recipe) => :shift(trays(bakery, :cool, recipe, :young)[0])
    :feed_hens(shelf, recipe) => :discard_tray(trays(bakery, shelf, recipe, :overblown)[0])
    :refire(_) => :light_fire
    :rake_out(_) => :rake_out
    :stuck(_) | :no_room(_) | :let_burn | :wait_for(_) | :wait => none
  }
}

fn check(bakery: Bakery, advice: Advice) {
  orders = waiting(bakery)
  wanted = orders.map(order => order.recipe)
  lacking =
    wanted.filter(recipe => uncovered(bakery, recipe) > pieces(bakery, :cool, recipe, :young))
  cold = wanted.filter(
    recipe => uncovered(bakery, recipe) > 0 and pieces(bakery, :cool, recipe, :young) > 0
  )
  if advice is :wait | :wait_for(_) | :chill(_) | :no_room(_) {
    expect not wanted.any(recipe => could_load(bakery, recipe))
  }

  check_first_things(bakery, advice)
  match advice {
    :serve(customer, has_tip) => {
      filled = orders.filter(order => not unmet(bakery, order.recipe).has(order))
      expect filled.is_empty() or filled.any(order => order.customer == customer)
      some(:serve(id)) = move_for(bakery, advice) else panic("they can't be served")
      var served = copy bakery
      served.play(:serve(id))
      expect has_tip == (served.profit() - bakery.profit() > bakery.orders[id].price())
    }
    :wait | :wait_for(_) | :let_burn =>
      expect lacking.is_empty() and (cold.is_empty() or good_trays(bakery, :warm) == 3)
    :no_room(recipe) => expect lacking.first() == recipe
      and good_trays(bakery, :warm) + good_trays(bakery, :cool) == 6
    :load(recipe, patch) => expect best_patch(bakery, recipe) == patch
    :mix(recipe) => expect lacking.has(recipe)
    :warm_up(recipe) => expect cold.has(recipe)
    :feed_hens(shelf, _) => {
      expect bakery.kitchen.free_slot(:warm) is none
      expect (shelf == :warm and not cold.is_empty())
        or (bakery.kitchen.free_slot(:cool) is none and not lacking.is_empty())
    }
    :refire(recipe) => {
      expect Shelf.all.any(
        shelf => pieces(bakery, shelf, recipe, :young) + pieces(bakery, shelf, recipe, :ripe) > 0
      )
      expect orders.any(
        order => order.recipe == recipe
          and order.due - bakery.kitchen.minute >= recipe.baking_minutes + 10
      )
    }
    else => {}
  }
}

// Drawing out comes first, then serving, and then saying that something is stuck.
fn check_first_things(bakery: Bakery, advice: Advice) {
  kitchen = bakery.kitchen
  wanted_out = patches.filter(
    patch => kitchen.dough_at(patch) is some(piece) and wants_out(bakery, piece, patch)
  )
  at_risk = batch.to_draw(bakery).filter(patch => is_about_to_spoil(bakery, patch))
  to_draw = kitchen.loaded_patches().filter(patch => {
    kitchen.can_reach(patch)
      and (wanted_out.has(patch) or at_risk.any(other => other.lane == patch.lane))
  })

  if not to_draw.is_empty() {
    expect advice is :take_out(recipe)
      and to_draw.any(patch => kitchen.dough_at(patch)?.recipe == recipe)
  } else if bakery.orders_that_are(:waiting).any(id => bakery.can_serve(id)) {
    expect advice is :serve(_, _)
  } else if not wanted_out.is_empty() {
    expect advice is :stuck(recipe)
      and wanted_out.any(patch => kitchen.dough_at(patch)?.recipe == recipe)
  } else {
    expect advice is not :take_out(_) | :serve(_, _) | :stuck(_)
  }
}

fn is_about_to_spoil(bakery: Bakery, patch: Patch) -> Bool {
  var later = copy bakery.kitchen
  later.pass_minute()
  bakery.kitchen.dough_at(patch)?.fault() is none and later.dough_at(patch)?.fault() is not none
}

fn waiting(bakery: Bakery) -> List<Order> {
  bakery.orders_that_are(:waiting).map(id => bakery.orders[id]).sorted_by(order => order.due)
}

// Hands out the window a piece at a time. It lists each order once for each piece that it's short
// of, by due time.
fn unmet(bakery: Bakery, recipe: Recipe) -> List<Order> {
  var wants = waiting(bakery)
    .filter(order => order.recipe == recipe)
    .flat_map(order => List.filled(order.count, order))
  for item in bakery.kitchen.items {
    taker = wants.find_where(order => order.crust != :either and order.can_take(item))
      else wants.find_where(order => order.can_take(item))
    if taker is some(at) { wants.remove(at) }
  }

  wants
}

fn baking(bakery: Bakery, recipe: Recipe) -> Int {
  bakery.kitchen.items.count(item => {
    item.is_in_oven()
      and item.dough.recipe == recipe
      and item.dough.fault() is not some(:dense | :collapsed | :burnt | :dry)
  })
}

fn wants_out(bakery: Bakery, piece: Dough, patch: Patch) -> Bool {
  if piece.fault() is some(fault) { return fault is not :doughy | :pale and piece.is_set() }
  var later = copy bakery.kitchen
  later.pass_minute()
  if later.dough_at(patch)?.fault() == :dry { return true }
  (wants, count) = (unmet(bakery, piece.recipe), baking(bakery, piece.recipe))
  piece.shade() == :dark or count > wants.size or wants[..count].any(order => order.crust != :dark)
}

// What the window leaves short, less what's baking well, ripe, or unripe on the warm shelf.
fn uncovered(bakery: Bakery, recipe: Recipe) -> Int {
  unmet(bakery, recipe).size
    - baking(bakery, recipe)
    - Shelf.all.sum(shelf => pieces(bakery, shelf, recipe, :ripe))
    - pieces(bakery, :warm, recipe, :young)
}

fn could_load(bakery: Bakery, recipe: Recipe) -> Bool {
  unmet(bakery, recipe).size > baking(bakery, recipe)
    and band(recipe).low <= bakery.kitchen.oven.degrees() <= band(recipe).high
    and best_patch(bakery, recipe) is not none
}

fn best_patch(bakery: Bakery, recipe: Recipe) -> Patch? {
  tray = try Shelf.all.flat_map(shelf => trays(bakery, shelf, recipe, :ripe)).first()
  wants = unmet(bakery, recipe)
  still_wanted = wants[min(baking(bakery, recipe), wants.size)..]
  var behind = List<Patch>()
  for row in [Row.back, :middle, :front] {
    for lane in 0..4 {
      patch = Patch { lane, row }
      would_trap = behind.any(other => {
        other.lane == lane and (bakery.kitchen.dough_at(other)?.bake_percent() else 0) >= 50
      })

      if not would_trap and comes_to_suit(bakery, tray, patch, still_wanted) { return patch }
      behind.push(patch)
    }
  }

  none
}

// Bakes a piece there on a copy of the kitchen, and takes no forecast's word for it.
fn comes_to_suit(bakery: Bakery, tray: Slot, patch: Patch, orders: [Order]) -> Bool {
  var kitchen = copy bakery.kitchen
  kitchen.load(tray, patch) catch Refusal(_) { return false }
  while kitchen.dough_at(patch) is some(piece) and piece.bake_percent() < 190 {
    if orders.any(order => order.accepts(piece)) { return true }
    kitchen.pass_minute()
  }

  false
}

fn trays(bakery: Bakery, shelf: Shelf, recipe: Recipe, ripeness: Ripeness) -> List<Slot> {
  shelf.slots().filter(slot => {
    tray = bakery.kitchen.tray_at(slot)
    not tray.is_empty()
      and tray.all(piece => piece.recipe == recipe and piece.ripeness() == ripeness)
  })
}

fn pieces(bakery: Bakery, shelf: Shelf, recipe: Recipe, ripeness: Ripeness) -> Int {
  trays(bakery, shelf, recipe, ripeness).sum(slot => bakery.kitchen.tray_at(slot).size)
}

fn good_trays(bakery: Bakery, shelf: Shelf) -> Int {
  shelf.slots()
    .count(slot => bakery.kitchen.tray_at(slot).any(piece => piece.ripeness() != :overblown))
}
