// What the bakery's claims hold a move or a minute to. None of this runs, and it's worded apart
// from the code, so that one slip can't change both.
import ./bakery { Bakery, Move }
import ./crowd { Folk }
import ./dough { Dough, Shade }
import ./floor { Patch }
import ./item { Item, Place }
import ./kitchen { Kitchen }
import ./order { Crust, Order }
import ./oven { Oven }
import ./recipe { Recipe }
import ./shelves { Shelf, Slot }

// The moves that have to be accepted. All the rest have to be refused.
pub spec fn allows(bakery: Bakery, move: Move) -> Bool {
  kitchen = bakery.kitchen
  is_open(bakery) and match move {
    :mix(_) => has_room(kitchen, :warm) or has_room(kitchen, :cool)
    :shift(slot) => not is_bare(kitchen, :shelf(slot))
      and has_room(kitchen, if slot.shelf == :cool { :warm } else { :cool })
    :discard_tray(slot) => not is_bare(kitchen, :shelf(slot))
    :load(slot, patch) => kitchen.oven.fire_minutes is none
      and not is_bare(kitchen, :shelf(slot))
      and is_bare(kitchen, :oven(patch))
      and is_clear_to(patch, kitchen.items)
    :unload(patch) => is_clear_to(patch, kitchen.items)
      and any item in kitchen.items { item.place == :oven(patch) and item.dough.bake >= 25_00 }
    :discard(id) => 0 <= id < kitchen.items.size and kitchen.items[id].place is :window(_)
    :light_fire => kitchen.oven.fire_minutes is none
      and kitchen.oven.heat < 280_00
      and every item in kitchen.items { item.place is not :oven(_) }
    :rake_out => kitchen.oven.fire_minutes is not none
    :serve(id) => is_waiting(bakery, id) and can_fill(kitchen, bakery.orders[id])
  }
}

// Whether a move may leave this item in that place.
pub spec fn may_leave(move: Move, before: Kitchen, id: Int, now: Place) -> Bool {
  require 0 <= id < before.items.size

  was = before.items[id].place
  match move {
    :mix(_) | :light_fire | :rake_out => now == was
    :shift(from) => if was == :shelf(from) {
      now is :shelf(to) and to.shelf != from.shelf and is_bare(before, now)
    } else {
      now == was
    }
    :discard_tray(slot) => now == if was == :shelf(slot) { :hens } else { was }
    :load(slot, patch) => now == was or (was == :shelf(slot) and now == :oven(patch))
    :unload(patch) => now == if was == :oven(patch) { :window(before.minute) } else { was }
    :discard(chosen) => if id == chosen { was is :window(_) and now == :hens } else { now == was }
    :serve(order) =>
      now == was or (was is :window(_) and now is :sold(:order(buyer), _) and buyer == order)
  }
}

// Bread only goes forward. So it gets no second bake, it's never fresher than when it left the
// oven, and nothing comes back from a customer or the hens.
pub spec fn goes_forward(was: Item, now: Item, minute: Int) -> Bool {
  match was.place {
    :shelf(_) => now.place is :shelf(_) | :oven(_) | :hens
    :oven(_) => now.place == was.place or now.place == :window(minute)
    :window(_) =>
      now.dough == was.dough and (now.place == was.place or now.place is :sold(_, _) | :hens)
    :sold(_, _) | :hens => now == was
  }
}

pub spec fn is_bare(kitchen: Kitchen, place: Place) -> Bool {
  every item in kitchen.items { item.place != place }
}

pub spec fn has_room(kitchen: Kitchen, shelf: Shelf) -> Bool {
  any position in 0..3 { is_bare(kitchen, :shelf(Slot { shelf, position })) }
}

pub spec fn is_in_reach(item: Item, items: [Item]) -> Bool {
  if item.place is :oven(patch) { is_clear_to(patch, items) } else { true }
}

spec fn is_clear_to(patch: Patch, items: [Item]) -> Bool {
  every other in items {
    if other.place is :oven(near) and near.lane == patch.lane {
      near.row == patch.row or near.row == :back or patch.row == :front
    }
  }
}

// It's fully baked and golden or dark, or it's burnt, or it's dry.
pub spec fn is_done(piece: Dough) -> Bool {
  (piece.bake >= 100_00 and 40_00 <= piece.color < 92_00)
    or piece.color >= 92_00
    or piece.bake >= 190_00
}

// The shop is open, the piece on this patch is done, and so is all between it and the door.
pub spec fn is_in_batch(bakery: Bakery, patch: Patch) -> Bool {
  is_open(bakery)
    and not is_bare(bakery.kitchen, :oven(patch))
    and every item in bakery.kitchen.items {
      if item.place is :oven(near) and near.lane == patch.lane {
        is_done(item.dough)
          or (near.row != patch.row and (near.row == :back or patch.row == :front))
      }
    }
}

// The dough has spent one minute at the temperature of its shelf or its patch.
pub spec fn has_aged(was: Item, now: Dough, oven: Oven) -> Bool {
  now.recipe == was.dough.recipe and match was.place {
    :shelf(slot) => now.history == was.dough.history + [:resting(slot.shelf.degrees(oven))]
    :oven(patch) => now.history == was.dough.history + [:baking(oven.degrees_at(patch))]
    else => now == was.dough
  }
}

pub spec fn cost(move: Move) -> Int {
  match move {
    :mix(:baguette) | :mix(:custard) => 3
    :mix(:loaf) => 4
    :mix(:bun) => 2
    :light_fire => 5
    else => 0
  }
}

// What this order's customer owes for an item that's taken from the window at this minute.
pub spec fn bill(order: Order, item: Item, minute: Int) -> Int {
  extra = match order.crust {
    :either => 0
    :golden => 1
    :dark => 2
  }

  plain_bill(order.recipe, item, minute) + extra
}

// The same with no crust's extra, which is what a passer-by owes.
pub spec fn plain_bill(recipe: Recipe, item: Item, minute: Int) -> Int {
  price = match recipe {
    :baguette => 5
    :loaf => 6
    :bun => 3
    :custard => 4
  }

  price + if item.place is :window(since) and minute < since + 15 { 1 } else { 0 }
}

pub spec fn paid(item: Item) -> Int {
  if item.place is :sold(_, coins) { coins } else { 0 }
}

pub spec fn paid_by_order(item: Item) -> Int {
  if item.place is :sold(:order(_), coins) { coins } else { 0 }
}

pub spec fn paid_by_passer_by(item: Item) -> Int {
  if item.place is :sold(:passer_by(_), coins) { coins } else { 0 }
}

pub spec fn is_served(bakery: Bakery, id: Int) -> Bool {
  any item in bakery.kitchen.items { item.place is :sold(:order(buyer), _) and buyer == id }
}

pub spec fn is_waiting(bakery: Bakery, id: Int) -> Bool {
  0 <= id < bakery.orders.size
    and bakery.orders[id].placed <= bakery.kitchen.minute < bakery.orders[id].due
    and not is_served(bakery, id)
}

pub spec fn waiting(bakery: Bakery) -> [Order] {
  range_list(0, bakery.orders.size)
    .filter(id => is_waiting(bakery, id))
    .map(id => bakery.orders[id])
}

// Someone is still waiting, still to come, or still to pass by.
pub spec fn is_open(bakery: Bakery) -> Bool {
  now = bakery.kitchen.minute
  (any id, order in bakery.orders {
    now < max(order.placed, order.due) and not is_served(bakery, id)
  }) or any crowd in bakery.crowds { now < first_minute(crowd.folk) + 3 * (crowd.size - 1) }
}

pub spec fn first_minute(folk: Folk) -> Int {
  match folk {
    :field_hands => 40
    :neighbors => 100
    :schoolchildren => 160
    :coach_travelers => 220
    :carters => 280
  }
}

// One of this crowd is at the window this very minute.
pub spec fn is_passing(bakery: Bakery, folk: Folk) -> Bool {
  since = bakery.kitchen.minute - first_minute(folk)
  since % 3 == 0
    and any crowd in bakery.crowds { crowd.folk == folk and 0 <= since < 3 * crowd.size }
}

// It's whole, fresh and spare, and it's the passer-by's recipe.
pub spec fn is_on_offer(
  item: Item,
  items: [Item],
  orders: [Order],
  recipe: Recipe,
  minute: Int,
) -> Bool {
  item.place is :window(since)
    and minute < since + 45
    and item.dough.recipe == recipe
    and item.dough.fault() is none
    and is_unmissed(item.dough, items, orders)
}

// With one piece fewer like this in the window, the orders would lack no more than they do.
pub spec fn is_unmissed(piece: Dough, items: [Item], orders: [Order]) -> Bool {
  golden = spare(items, orders, piece.recipe, :golden)
  dark = spare(items, orders, piece.recipe, :dark)
  easy = demand(orders, piece.recipe, :either)
  if piece.shade() == :dark {
    lack(golden, dark - 1, easy) <= lack(golden, dark, easy)
  } else {
    lack(golden - 1, dark, easy) <= lack(golden, dark, easy)
  }
}

// An order that would take a piece that won't be missed has enough without it.
pub proof fn unmissed_is_extra(piece: Dough, items: [Item], orders: [Order], order: Order) {
  require orders.has(order) and order.accepts(piece) and is_unmissed(piece, items, orders)
  claim items.count(item => item.place is :window(_) and order.accepts(item.dough)) > order.count

  prove demand(orders, order.recipe, order.crust) >= order.count
  prove items.count(item => item.place is :window(_) and order.accepts(item.dough))
    == (if order.crust == :dark { 0 } else { stock(items, order.recipe, :golden) })
      + (if order.crust == :golden { 0 } else { stock(items, order.recipe, :dark) })
}

// It's on offer, and nothing else that is would be older, or as old and golden where it's dark.
pub spec fn is_first_choice(
  item: Item,
  items: [Item],
  orders: [Order],
  recipe: Recipe,
  minute: Int,
) -> Bool {
  :window(since) = item.place else return false
  is_on_offer(item, items, orders, recipe, minute) and every rival in items {
    if is_on_offer(rival, items, orders, recipe, minute) and rival.place is :window(rival_since) {
      since < rival_since
        or (since == rival_since
          and (item.dough.shade() == :golden or rival.dough.shade() == :dark))
    }
  }
}

pub spec fn can_fill(kitchen: Kitchen, order: Order) -> Bool {
  kitchen.items.count(item => item.place is :window(_) and order.accepts(item.dough)) >= order.count
}

pub spec fn others_waiting(bakery: Bakery, id: Int) -> [Order] {
  range_list(0, bakery.orders.size)
    .filter(other => is_waiting(bakery, other))
    .filter(other => other != id)
    .map(other => bakery.orders[other])
}

// The window could fill all of these orders for the recipe at once.
pub spec fn can_fill_all(items: [Item], orders: [Order], recipe: Recipe) -> Bool {
  (golden, dark) = (spare(items, orders, recipe, :golden), spare(items, orders, recipe, :dark))
  golden >= 0 and dark >= 0 and golden + dark >= demand(orders, recipe, :either)
}

// The fewest pieces that would have to be added to the window, for it to fill all these orders.
pub spec fn unfilled(items: [Item], orders: [Order], recipe: Recipe) -> Int {
  claim (result == 0) == can_fill_all(items, orders, recipe)

  golden = spare(items, orders, recipe, :golden)
  dark = spare(items, orders, recipe, :dark)
  lack(golden, dark, demand(orders, recipe, :either))
}

// golden and dark are what's left by those who insist on them, and easy is what the rest ask for.
spec fn lack(golden: Int, dark: Int, easy: Int) -> Int {
  max(-golden, 0) + max(-dark, 0) + max(easy - max(golden, 0) - max(dark, 0), 0)
}

// What the window has of a shade, less what these orders insist on having in that shade.
pub spec fn spare(items: [Item], orders: [Order], recipe: Recipe, shade: Shade) -> Int {
  stock(items, recipe, shade) - demand(orders, recipe, if shade == :dark { :dark } else { :golden })
}

spec fn stock(items: [Item], recipe: Recipe, shade: Shade) -> Int {
  items.count(item => {
    item.place is :window(_)
      and item.dough.recipe == recipe
      and item.dough.fault() is none
      and item.dough.shade() == shade
  })
}

pub spec fn demand(orders: [Order], recipe: Recipe, crust: Crust) -> Int {
  orders.sum(order => if order.recipe == recipe and order.crust == crust { order.count } else { 0 })
}

pub spec fn is_spare(item: Item, items: [Item], others: [Order]) -> Bool {
  spare(items, others, item.dough.recipe, item.dough.shade()) > 0
}

// It's spare and the other isn't. Failing that, fewer of the other customers would take it, or as
// many would and it's fresher.
pub spec fn is_better_given(item: Item, than: Item, items: [Item], others: [Order]) -> Bool {
  (:window(since), :window(rival_since)) = (item.place, than.place) else return false
  can_go = is_spare(item, items, others)
  if can_go != is_spare(than, items, others) { return can_go }
  takers = others.count(other => other.accepts(item.dough))
  rival_takers = others.count(other => other.accepts(than.dough))
  takers < rival_takers or (takers == rival_takers and since > rival_since)
}
