// A slow model of Old Marthe. It counts the dough for itself and bakes on copies of the kitchen, so
// that a slip in her counting shows. Keep it apart from advice.stet and shares.stet.
import ./advice { Advice }
import ./bakery { Bakery }
import ./batch
import ./dough { Dough, Ripeness }
import ./floor { Patch, Row, patches }
import ./order { Customer, Order }
import ./recipe { Recipe, band }
import ./refusal { Refusal }
import ./shelves { Shelf, Slot }

pub fn check(bakery: Bakery, advice: Advice) {
  orders = waiting(bakery)
  wanted = orders.map(order => order.recipe)
  lacking =
    wanted.filter(recipe => uncovered(bakery, recipe) > pieces(bakery, :cool, recipe, :young))
  cold = wanted.filter(
    recipe => uncovered(bakery, recipe) > 0 and pieces(bakery, :cool, recipe, :young) > 0
  )
  if advice is :wait | :wait_for(_) | :chill(_) | :no_room(_) {
    expect not wanted.any(recipe => could_load(bakery, recipe))
  }

  check_first_things(bakery, advice)
  match advice {
    :serve(customer, has_tip) => {
      filled = orders.filter(order => not unmet(bakery, order.recipe).has(order))
      expect filled.is_empty() or filled.any(order => order.customer == customer)
      id = ready_order(bakery, customer) else panic("they can't be served")
      var served = copy bakery
      served.play(:serve(id))
      expect has_tip == (served.profit() - bakery.profit() > bakery.orders[id].price())
    }
    :wait | :wait_for(_) | :let_burn =>
      expect lacking.is_empty() and (cold.is_empty() or good_trays(bakery, :warm) == 3)
    :no_room(recipe) => expect lacking.first() == recipe
      and good_trays(bakery, :warm) + good_trays(bakery, :cool) == 6
    :load(recipe, patch) => expect best_patch(bakery, recipe) == patch
    :mix(recipe) => expect lacking.has(recipe)
    :warm_up(recipe) => expect cold.has(recipe)
    :feed_hens(shelf, _) => {
      expect bakery.kitchen.free_slot(:warm) is none
      expect (shelf == :warm and not cold.is_empty())
        or (bakery.kitchen.free_slot(:cool) is none and not lacking.is_empty())
    }
    :refire(recipe) => {
      expect Shelf.all.any(
        shelf => pieces(bakery, shelf, recipe, :young) + pieces(bakery, shelf, recipe, :ripe) > 0
      )
      expect orders.any(
        order => order.recipe == recipe
          and order.due - bakery.kitchen.minute >= recipe.baking_minutes + 10
      )
    }
    else => {}
  }
}

// Drawing out comes first, then serving, and then saying that something is stuck.
fn check_first_things(bakery: Bakery, advice: Advice) {
  kitchen = bakery.kitchen
  wanted_out = patches.filter(
    patch => kitchen.dough_at(patch) is some(piece) and wants_out(bakery, piece, patch)
  )
  at_risk = batch.to_draw(bakery).filter(patch => is_about_to_spoil(bakery, patch))
  to_draw = kitchen.loaded_patches().filter(patch => {
    kitchen.can_reach(patch)
      and (wanted_out.has(patch) or at_risk.any(other => other.lane == patch.lane))
  })

  if not to_draw.is_empty() {
    expect advice is :take_out(recipe)
      and to_draw.any(patch => kitchen.dough_at(patch)?.recipe == recipe)
  } else if bakery.orders_that_are(:waiting).any(id => bakery.can_serve(id)) {
    expect advice is :serve(_, _)
  } else if not wanted_out.is_empty() {
    expect advice is :stuck(recipe)
      and wanted_out.any(patch => kitchen.dough_at(patch)?.recipe == recipe)
  } else {
    expect advice is not :take_out(_) | :serve(_, _) | :stuck(_)
  }
}

fn is_about_to_spoil(bakery: Bakery, patch: Patch) -> Bool {
  var later = copy bakery.kitchen
  later.pass_minute()
  bakery.kitchen.dough_at(patch)?.fault() is none and later.dough_at(patch)?.fault() is not none
}

// The customer's first order that can be served.
pub fn ready_order(bakery: Bakery, customer: Customer) -> Int? {
  bakery.orders_that_are(:waiting).first_where(id => {
    bakery.orders[id].customer == customer and bakery.can_serve(id)
  })
}

fn waiting(bakery: Bakery) -> List<Order> {
  bakery.orders_that_are(:waiting).map(id => bakery.orders[id]).sorted_by(order => order.due)
}

// Hands out the window a piece at a time. It lists each order once for each piece that it's short
// of, by due time.
fn unmet(bakery: Bakery, recipe: Recipe) -> List<Order> {
  var wants = waiting(bakery)
    .filter(order => order.recipe == recipe)
    .flat_map(order => List.filled(order.count, order))
  for item in bakery.kitchen.items {
    taker = wants.find_where(order => order.crust != :either and order.can_take(item))
      else wants.find_where(order => order.can_take(item))
    if taker is some(at) { wants.remove(at) }
  }

  wants
}

fn baking(bakery: Bakery, recipe: Recipe) -> Int {
  bakery.kitchen.items.count(item => {
    item.is_in_oven()
      and item.dough.recipe == recipe
      and item.dough.fault() is not some(:dense | :collapsed | :burnt | :dry)
  })
}

fn wants_out(bakery: Bakery, piece: Dough, patch: Patch) -> Bool {
  if piece.fault() is some(fault) { return fault is not :doughy | :pale and piece.is_set() }
  var later = copy bakery.kitchen
  later.pass_minute()
  if later.dough_at(patch)?.fault() == :dry { return true }
  (wants, count) = (unmet(bakery, piece.recipe), baking(bakery, piece.recipe))
  piece.shade() == :dark or count > wants.size or wants[..count].any(order => order.crust != :dark)
}

// What the window leaves short, less what's baking well, ripe, or unripe on the warm shelf.
fn uncovered(bakery: Bakery, recipe: Recipe) -> Int {
  unmet(bakery, recipe).size
    - baking(bakery, recipe)
    - Shelf.all.sum(shelf => pieces(bakery, shelf, recipe, :ripe))
    - pieces(bakery, :warm, recipe, :young)
}

fn could_load(bakery: Bakery, recipe: Recipe) -> Bool {
  unmet(bakery, recipe).size > baking(bakery, recipe)
    and band(recipe).low <= bakery.kitchen.oven.degrees() <= band(recipe).high
    and best_patch(bakery, recipe) is not none
}

fn best_patch(bakery: Bakery, recipe: Recipe) -> Patch? {
  tray = try Shelf.all.flat_map(shelf => trays(bakery, shelf, recipe, :ripe)).first()
  wants = unmet(bakery, recipe)
  still_wanted = wants[min(baking(bakery, recipe), wants.size)..]
  var behind = List<Patch>()
  for row in [Row.back, :middle, :front] {
    for lane in 0..4 {
      patch = Patch { lane, row }
      would_trap = behind.any(other => {
        other.lane == lane and (bakery.kitchen.dough_at(other)?.bake_percent() else 0) >= 50
      })

      if not would_trap and comes_to_suit(bakery, tray, patch, still_wanted) { return patch }
      behind.push(patch)
    }
  }

  none
}

// Bakes a piece there on a copy of the kitchen, and takes no forecast's word for it.
fn comes_to_suit(bakery: Bakery, tray: Slot, patch: Patch, orders: [Order]) -> Bool {
  var kitchen = copy bakery.kitchen
  kitchen.load(tray, patch) catch Refusal(_) { return false }
  while kitchen.dough_at(patch) is some(piece) and piece.bake_percent() < 190 {
    if orders.any(order => order.accepts(piece)) { return true }
    kitchen.pass_minute()
  }

  false
}

pub fn trays(bakery: Bakery, shelf: Shelf, recipe: Recipe, ripeness: Ripeness) -> List<Slot> {
  shelf.slots().filter(slot => {
    tray = bakery.kitchen.tray_at(slot)
    not tray.is_empty()
      and tray.all(piece => piece.recipe == recipe and piece.ripeness() == ripeness)
  })
}

fn pieces(bakery: Bakery, shelf: Shelf, recipe: Recipe, ripeness: Ripeness) -> Int {
  trays(bakery, shelf, recipe, ripeness).sum(slot => bakery.kitchen.tray_at(slot).size)
}

fn good_trays(bakery: Bakery, shelf: Shelf) -> Int {
  shelf.slots()
    .count(slot => bakery.kitchen.tray_at(slot).any(piece => piece.ripeness() != :overblown))
}
