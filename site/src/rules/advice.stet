// What the old baker would point out first, if she were looking over your shoulder.
import ./bakery { Bakery }
import ./dough { Dough }
import ./item { Item }
import ./kitchen { Kitchen }
import ./order { Customer, Order }
import ./recipe { Recipe, band }

pub type Advice =
  | take_out(Recipe)
  | dig_out(Recipe)
  | serve(Customer)
  | rake_out(Recipe)
  | chill(Recipe)
  | load(Recipe)
  | mix(Recipe)
  | refire(Recipe)
  | let_burn
  | wait

pub fn advise(bakery: Bakery) -> Advice {
  claim is_sound(bakery, result)

  about_oven(bakery)
    else about_counter(bakery)
    else about_orders(bakery)
    else about_shelves(bakery)
    else if bakery.kitchen.oven.is_firing() { :let_burn } else { :wait }
}

// What a baker who does as she says is relying on.
spec fn is_sound(bakery: Bakery, advice: Advice) -> Bool {
  match advice {
    :wait | :let_burn => every order in waiting(bakery) { not lacks_dough(bakery, order.recipe) }
    else => true
  }
}

fn waiting(bakery: Bakery) -> List<Order> {
  bakery.orders_that_are(:waiting).map(id => bakery.orders[id])
}

fn about_oven(bakery: Bakery) -> Advice? {
  var trapped: Advice? = none
  for item in bakery.kitchen.items {
    patch = item.patch() else continue
    if not is_done(item.dough, waiting(bakery)) { continue }
    if bakery.kitchen.can_reach(patch) { return :take_out(item.dough.recipe) }
    trapped = :dig_out(item.dough.recipe)
  }

  trapped
}

// A golden piece isn't done if the next customer for it wants it dark.
fn is_done(piece: Dough, orders: [Order]) -> Bool {
  if not piece.is_set() or piece.fault() is some(:doughy | :pale) { return false }
  next = orders.first_where(order => order.recipe == piece.recipe)
  not (piece.fault() is none and piece.shade() == :golden and next?.crust == :dark)
}

fn about_counter(bakery: Bakery) -> Advice? {
  id = try bakery.orders_that_are(:waiting).first_where(id => bakery.can_serve(id))
  :serve(bakery.orders[id].customer)
}

// Looks at each recipe that's short, in the order that they're due.
fn about_orders(bakery: Bakery) -> Advice? {
  kitchen = bakery.kitchen
  short = waiting(bakery).map(order => order.recipe).filter(recipe => shortfall(bakery, recipe) > 0)
  for turn, recipe in short {
    (degrees, suited) = (kitchen.oven.degrees(), band(recipe))
    is_ripe = shelved(kitchen, recipe).any(item => item.dough.ripeness() == :ripe)
    if kitchen.oven.is_firing() {
      if turn == 0 and degrees >= suited.high - 5 { return :rake_out(recipe) }
    } else if is_ripe and suited.low <= degrees <= suited.high {
      return :load(recipe)
    }

    has_room = kitchen.free_slot(:warm) is not none or kitchen.free_slot(:cool) is not none
    if lacks_dough(bakery, recipe) and has_room { return :mix(recipe) }
    can_fire = not kitchen.oven.is_firing() and kitchen.loaded_patches().is_empty()
    if turn == 0 and degrees < suited.low and can_fire { return :refire(recipe) }
  }

  none
}

// The pieces on the shelves that are fit to bake, or will be.
fn shelved(kitchen: Kitchen, recipe: Recipe) -> List<Item> {
  kitchen.items.filter(item => {
    item.place is :shelf(_) and item.dough.recipe == recipe and item.dough.ripeness() != :overblown
  })
}

fn lacks_dough(bakery: Bakery, recipe: Recipe) -> Bool {
  shelved(bakery.kitchen, recipe).size < shortfall(bakery, recipe)
}

// How many more of a recipe have to go into the oven.
fn shortfall(bakery: Bakery, recipe: Recipe) -> Int {
  orders = waiting(bakery).filter(order => order.recipe == recipe)
  baking = bakery.kitchen.items.count(item => item.is_in_oven() and item.dough.recipe == recipe)
  baked = bakery.kitchen.items.count(item => orders.any(order => order.can_take(item)))
  orders.sum(order => order.count) - baking - baked
}

fn about_shelves(bakery: Bakery) -> Advice? {
  if bakery.kitchen.free_slot(:cool) is none { return none }
  item = try bakery.kitchen.items.first_where(item => {
    item.place is :shelf(slot)
      and slot.shelf == :warm
      and item.dough.ripeness() == :ripe
      and item.dough.rise_percent() >= 95
  })

  :chill(item.dough.recipe)
}
