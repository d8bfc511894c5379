// A plain-minded player, which shows that each day can be won with what the page tells a person.
import ./bakery { Bakery, Move }
import ./days { Day }
import ./dough { Dough }
import ./floor { Patch, patches }
import ./forecast
import ./journal { Entry, Journal }
import ./order { Order }
import ./recipe { Recipe }
import ./shelves { Shelf, Slot }
import ./version { rules_version }

pub fn play(day: Day, until: Int = 1000) -> Journal {
  var bakery = day.open(), entries = List<Entry>()
  while not bakery.is_closed() and bakery.kitchen.minute < until {
    while not bakery.is_closed() and next_move(bakery) is some(move) {
      bakery.play(move)
      entries.push(Entry { minute: bakery.kitchen.minute, move })
    }

    bakery.pass_minute()
  }

  Journal { day, entries, minute: bakery.kitchen.minute, version: rules_version }
}

fn next_move(bakery: Bakery) -> Move? {
  serving(bakery)
    else unloading(bakery)
    else loading(bakery)
    else firing(bakery)
    else shelving(bakery)
    else mixing(bakery)
}

fn waiting(bakery: Bakery) -> List<Order> {
  bakery.orders_that_are(:waiting).map(id => bakery.orders[id])
}

fn slots() -> List<Slot> { Shelf.cool.slots() + Shelf.warm.slots() }

// How many more of a recipe have to go into the oven.
fn shortfall(bakery: Bakery, recipe: Recipe) -> Int {
  orders = waiting(bakery).filter(order => order.recipe == recipe)
  coming = bakery.kitchen.items.count(item => {
    (item.is_in_oven() and item.dough.recipe == recipe) or orders.any(order => order.can_take(item))
  })

  orders.sum(order => order.count) - coming
}

fn wanted(bakery: Bakery) -> List<Recipe> {
  waiting(bakery).map(order => order.recipe).filter(recipe => shortfall(bakery, recipe) > 0)
}

// Whoever is due first for a recipe is served first.
fn serving(bakery: Bakery) -> Move? {
  :serve(try bakery.orders_that_are(:waiting).first_where(id => {
    order = bakery.orders[id]
    bakery.can_serve(id)
      and not waiting(bakery).any(other => other.recipe == order.recipe and other.due < order.due)
  }))
}

fn unloading(bakery: Bakery) -> Move? {
  :unload(try patches.first_where(patch => {
    bakery.kitchen.can_reach(patch)
      and bakery.kitchen.dough_at(patch) is some(baking)
      and is_done(bakery, baking)
  }))
}

fn is_done(bakery: Bakery, baking: Dough) -> Bool {
  if baking.color_percent() >= 80 or baking.bake_percent() >= 180 { return baking.is_set() }
  if baking.fault() is not none { return false }
  first = waiting(bakery).first_where(order => order.recipe == baking.recipe) else return true
  first.crust != :dark or first.accepts(baking)
}

fn loading(bakery: Bakery) -> Move? {
  kitchen = bakery.kitchen
  if kitchen.oven.is_firing() { return none }
  for slot in slots() {
    tray = kitchen.tray_at(slot)
    piece = tray.first() else continue
    if piece.ripeness() != :ripe or shortfall(bakery, piece.recipe) <= 0 { continue }
    if wanted(bakery).first() is some(urgent)
        and is_cold_for(bakery, urgent)
        and urgent != piece.recipe {
      continue
    }

    for patch in patches {
      if would_trap(bakery, patch, piece.recipe) { continue }
      if kitchen.dough_at(patch) is none
          and kitchen.can_reach(patch)
          and forecast.outlook(kitchen, piece.recipe, patch) is :good(_) {
        return :load(slot, patch)
      }
    }
  }

  none
}

// Whether something behind this patch would be done long before a new piece.
fn would_trap(bakery: Bakery, patch: Patch, recipe: Recipe) -> Bool {
  patches.filter(behind => patch.is_in_front_of(behind)).any(behind => {
    bakery.kitchen.dough_at(behind) is some(baking)
      and (baking.bake_percent() > 20 or baking.recipe != recipe)
  })
}

fn firing(bakery: Bakery) -> Move? {
  kitchen = bakery.kitchen
  recipes = wanted(bakery)
  recipe = try recipes.first()
  if kitchen.oven.is_firing() {
    return if kitchen.oven.degrees() >= recipe.best_heat + 28 { :rake_out } else { none }
  }

  if is_cold_for(bakery, recipe) and kitchen.loaded_patches().is_empty() {
    :light_fire
  } else {
    none
  }
}

fn is_cold_for(bakery: Bakery, recipe: Recipe) -> Bool {
  bakery.kitchen.oven.degrees() < recipe.best_heat
}

fn shelving(bakery: Bakery) -> Move? {
  for slot in slots() {
    tray = bakery.kitchen.tray_at(slot)
    piece = tray.first() else continue
    if piece.ripeness() == :overblown { return :discard_tray(slot) }
    is_misplaced = (slot.shelf == :warm) == (piece.ripeness() == :ripe)
    if is_misplaced and bakery.kitchen.free_slot(slot.shelf.other()) is not none {
      return :shift(slot)
    }
  }

  none
}

fn mixing(bakery: Bakery) -> Move? {
  if slots().all(slot => not bakery.kitchen.tray_at(slot).is_empty()) { return none }
  :mix(try wanted(bakery).first_where(recipe => {
    mixed =
      bakery.kitchen.items.count(item => item.place is :shelf(_) and item.dough.recipe == recipe)
    mixed < shortfall(bakery, recipe)
  }))
}
