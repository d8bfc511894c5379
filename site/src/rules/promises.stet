// What Old Marthe's claims hold her advice to. None of this runs, and it's worded apart from
// advice.stet, so that one slip can't change both.
import ./advice { Advice, after_serving }
import ./bakery { Bakery }
import ./dough { Ripeness }
import ./floor { Patch }
import ./forecast
import ./item { Item }
import ./kitchen { Kitchen }
import ./order { Order }
import ./recipe { Recipe }
import ./rulebook
import ./shelves { Shelf, Slot }

// What a baker who does as she says is relying on.
pub spec fn is_sound(bakery: Bakery, advice: Advice) -> Bool {
  kitchen = bakery.kitchen
  (can_be_done(bakery, advice) or not rulebook.is_open(bakery)) and match advice {
    :wait | :wait_for(_) | :let_burn => every order in bakery.waiting() {
      not must_mix(bakery, order.recipe) and is_seen_to(bakery, order.recipe)
    }
    :stuck(recipe) => any item in kitchen.items {
      item.dough.recipe == recipe and is_stuck(kitchen, item)
    }
    :serve(customer, has_tip) => any id, order in bakery.orders {
      order.customer == customer
        and bakery.can_serve(id)
        and if after_serving(bakery, id) returns served { has_tip == has_sold_warm(bakery, served) }
    }
    :no_room(recipe) =>
      must_mix(bakery, recipe) and is_jammed(kitchen, :warm) and is_jammed(kitchen, :cool)
    :load(recipe, patch) =>
      spoils_nothing(kitchen, recipe, patch) and has_taker(bakery, recipe, patch)
    :feed_hens(shelf, recipe) => has_tray(kitchen, shelf, recipe, :overblown)
    :chill(recipe) =>
      has_tray(kitchen, :warm, recipe, :ripe) and kitchen.free_slot(:cool) is not none
    :warm_up(recipe) => must_warm(bakery, recipe)
      and has_tray(kitchen, :cool, recipe, :young)
      and kitchen.free_slot(:warm) is not none
    :refire(recipe) => any order in bakery.waiting() {
      order.recipe == recipe and has_dough_and_time(kitchen, order)
    }
    else => true
  }
}

// The rules accept the move that she names. With no `else`, new advice has to be listed too.
spec fn can_be_done(bakery: Bakery, advice: Advice) -> Bool {
  items = bakery.kitchen.items
  match advice {
    :take_out(recipe) => any item in items {
      item.dough.recipe == recipe
        and item.place is :oven(patch)
        and rulebook.allows(bakery, :unload(patch))
    }
    :serve(customer, _) => any id, order in bakery.orders {
      order.customer == customer and rulebook.allows(bakery, :serve(id))
    }
    :load(recipe, patch) => any item in items {
      item.dough.recipe == recipe
        and item.dough.ripeness() == :ripe
        and item.place is :shelf(slot)
        and rulebook.allows(bakery, :load(slot, patch))
    }
    :chill(recipe) | :warm_up(recipe) => any item in items {
      item.dough.recipe == recipe
        and item.place is :shelf(slot)
        and (slot.shelf == :warm) == (advice is :chill(_))
        and rulebook.allows(bakery, :shift(slot))
    }
    :feed_hens(shelf, recipe) => any item in items {
      item.dough.recipe == recipe
        and item.place is :shelf(slot)
        and slot.shelf == shelf
        and rulebook.allows(bakery, :discard_tray(slot))
    }
    :mix(recipe) => rulebook.allows(bakery, :mix(recipe))
    :refire(_) => rulebook.allows(bakery, :light_fire)
    :rake_out(_) => rulebook.allows(bakery, :rake_out)
    :stuck(_) | :no_room(_) | :let_burn | :wait_for(_) | :wait => true
  }
}

// The new piece is forecast to come good, and it shuts in nothing that's half baked.
pub spec fn spoils_nothing(kitchen: Kitchen, recipe: Recipe, patch: Patch) -> Bool {
  (if forecast.outlook(kitchen, recipe, patch) returns told { told is not :too_hot | :too_cool })
    and every item in kitchen.items {
      if item.place is :oven(other)
          and other.lane == patch.lane
          and (patch.row, other.row) is (:front, :middle | :back) | (:middle, :back) {
        item.dough.bake < 50_00
      }
    }
}

// Dough that's on a shelf is forecast to come out there as someone who's waiting wants it.
pub spec fn has_taker(bakery: Bakery, recipe: Recipe, patch: Patch) -> Bool {
  any item in bakery.kitchen.items {
    is_usable(item, recipe) and any order in bakery.waiting() {
      order.recipe == recipe
        and if forecast.would_suit(bakery.kitchen, item.dough, patch, order) returns told { told }
    }
  }
}

// A piece that was less than 15 minutes out of the oven has been sold since.
pub spec fn has_sold_warm(before: Bakery, after: Bakery) -> Bool {
  any at, was in before.kitchen.items {
    was.place is :window(since)
      and before.kitchen.minute < since + 15
      and after.kitchen.items.get(at)?.place is some(:sold(_, _))
  }
}

spec fn has_tray(kitchen: Kitchen, shelf: Shelf, recipe: Recipe, ripeness: Ripeness) -> Bool {
  any item in kitchen.items {
    item.is_on(shelf) and item.dough.recipe == recipe and item.dough.ripeness() == ripeness
  }
}

pub spec fn has_dough_and_time(kitchen: Kitchen, order: Order) -> Bool {
  kitchen.minute + 10 + order.recipe.baking_minutes <= order.due and any shelf: Shelf {
    has_tray(kitchen, shelf, order.recipe, :young) or has_tray(kitchen, shelf, order.recipe, :ripe)
  }
}

// The shelf is full, and everything on it is too good for the hens.
spec fn is_jammed(kitchen: Kitchen, shelf: Shelf) -> Bool {
  kitchen.free_slot(shelf) is none
    and every item in kitchen.items { not item.is_on(shelf) or item.dough.ripeness() != :overblown }
}

// Whatever mixing or warming the recipe needs is held up by shelves that she can't clear.
pub spec fn is_seen_to(bakery: Bakery, recipe: Recipe) -> Bool {
  (warm, cool) = (is_jammed(bakery.kitchen, :warm), is_jammed(bakery.kitchen, :cool))
  (warm or not must_warm(bakery, recipe)) and ((warm and cool) or not must_mix(bakery, recipe))
}

pub spec fn must_mix(bakery: Bakery, recipe: Recipe) -> Bool {
  bakery.kitchen.items.count(item => is_usable(item, recipe)) < unbaked(bakery, recipe)
}

pub spec fn must_warm(bakery: Bakery, recipe: Recipe) -> Bool {
  items = bakery.kitchen.items
  slow = items.count(item => is_slow(item, recipe))
  slow > 0 and items.count(item => is_usable(item, recipe)) - slow < unbaked(bakery, recipe)
}

pub spec fn is_usable(item: Item, recipe: Recipe) -> Bool {
  item.dough.recipe == recipe
    and item.place is :shelf(_)
    and item.dough.ripeness() is :young | :ripe
}

pub spec fn is_slow(item: Item, recipe: Recipe) -> Bool {
  item.dough.recipe == recipe
    and item.place is :shelf(Slot { shelf: :cool, .. })
    and item.dough.ripeness() == :young
}

// It's in the oven, good and golden, and either the next minute would dry it or those who want it
// dark need fewer than are baking.
pub spec fn darkens_in_vain(bakery: Bakery, item: Item) -> Bool {
  (items, recipe) = (bakery.kitchen.items, item.dough.recipe)
  item.place is :oven(patch)
    and item.dough.fault() is none
    and item.dough.shade() == :golden
    and (item.dough.bake_after(bakery.kitchen.oven.degrees_at(patch)) >= 190_00
      or items.count(other => is_coming(other, recipe))
        > -rulebook.spare(items, bakery.waiting(), recipe, :dark))
}

// It's good, the oven's button would draw it out, and the next minute would dry or burn it.
pub spec fn has_last_chance(bakery: Bakery, item: Item) -> Bool {
  :oven(patch) = item.place else return false
  degrees = bakery.kitchen.oven.degrees_at(patch)
  item.dough.fault() is none
    and rulebook.is_in_batch(bakery, patch)
    and (item.dough.bake_after(degrees) >= 190_00 or item.dough.color_after(degrees) >= 92_00)
}

// It's behind another piece, and it's either done or was spoiled before it went in.
pub spec fn is_stuck(kitchen: Kitchen, item: Item) -> Bool {
  not rulebook.is_in_reach(item, kitchen.items)
    and (rulebook.is_done(item.dough) or item.dough.ripeness() != :ripe)
}

// What the waiting orders ask for, less what the window can give them and what's baking for them.
pub spec fn unbaked(bakery: Bakery, recipe: Recipe) -> Int {
  items = bakery.kitchen.items
  rulebook.unfilled(items, bakery.waiting(), recipe) - items.count(item => is_coming(item, recipe))
}

// It's in the oven, it rose as it should, and it's neither dry nor burnt yet.
pub spec fn is_coming(item: Item, recipe: Recipe) -> Bool {
  piece = item.dough
  piece.recipe == recipe
    and item.place is :oven(_)
    and (recipe == :custard or 80_00 <= piece.rise < 140_00)
    and piece.bake < 190_00
    and piece.color < 92_00
}
