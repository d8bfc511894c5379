// What the old baker would point out first, if she were looking over your shoulder.
import ./bakery { Bakery }
import ./batch
import ./crowd { Folk }
import ./dough { Dough, Ripeness }
import ./floor { Patch }
import ./forecast
import ./item { Item }
import ./kitchen { Kitchen }
import ./order { Customer, Order }
import ./recipe { Recipe, band }
import ./refusal { Refusal }
import ./rulebook
import ./shares { Lack }
import ./shelves { Shelf, Slot }

// What she allows for a fire, on top of the baking.
const firing_minutes = 10

// A piece that's baked this far would spoil while it waited for a new one in front of it.
const half_baked = 50

// She mentions a crowd this long before it begins.
const crowd_notice = 90

pub type Advice =
  | take_out(Recipe)
  | dig_out(Recipe)
  | serve(Customer, has_tip: Bool)
  | rake_out(Recipe)
  | chill(Recipe)
  | load(Recipe, Patch)
  | mix(Recipe)
  | warm_up(Recipe)
  | feed_hens(Shelf, Recipe)
  | refire(Recipe)
  | no_room(Recipe)
  | let_burn
  | wait_for(Folk)
  | wait

pub fn advise(bakery: Bakery) -> Advice {
  claim is_sound(bakery, result)
  claim result is :take_out(_) or every item in bakery.kitchen.items {
    if darkens_in_vain(bakery, item) {
      is_stuck(bakery.kitchen, item) and result is :serve(_, _) | :dig_out(_)
    }
  }

  claim result is :take_out(_)
    or every item in bakery.kitchen.items { not has_last_chance(bakery, item) }
  claim result is :take_out(_) | :serve(_, _)
    or every id in 0..bakery.orders.size { not rulebook.allows(bakery, :serve(id)) }

  about_oven(bakery)
    else about_counter(bakery)
    else about_stuck(bakery)
    else about_orders(bakery)
    else about_shelves(bakery)
    else about_room(bakery)
    else if bakery.kitchen.oven.is_firing() { :let_burn } else { about_crowds(bakery) }
}

// What a baker who does as she says is relying on.
spec fn is_sound(bakery: Bakery, advice: Advice) -> Bool {
  kitchen = bakery.kitchen
  (can_be_done(bakery, advice) or not rulebook.is_open(bakery)) and match advice {
    :wait | :wait_for(_) | :let_burn => every order in bakery.waiting() {
      not must_mix(bakery, order.recipe) and is_seen_to(bakery, order.recipe)
    }
    :dig_out(recipe) => any item in kitchen.items {
      item.dough.recipe == recipe and is_stuck(kitchen, item)
    }
    :serve(customer, has_tip) => any id, order in bakery.orders {
      order.customer == customer
        and bakery.can_serve(id)
        and if after_serving(bakery, id) returns served { has_tip == has_sold_warm(bakery, served) }
    }
    :no_room(recipe) =>
      must_mix(bakery, recipe) and is_jammed(kitchen, :warm) and is_jammed(kitchen, :cool)
    :load(recipe, patch) =>
      spoils_nothing(kitchen, recipe, patch) and has_taker(bakery, recipe, patch)
    :feed_hens(shelf, recipe) => has_tray(kitchen, shelf, recipe, :overblown)
    :chill(recipe) =>
      has_tray(kitchen, :warm, recipe, :ripe) and kitchen.free_slot(:cool) is not none
    :warm_up(recipe) => must_warm(bakery, recipe)
      and has_tray(kitchen, :cool, recipe, :young)
      and kitchen.free_slot(:warm) is not none
    :refire(recipe) => any order in bakery.waiting() {
      order.recipe == recipe and has_dough_and_time(kitchen, order)
    }
    else => true
  }
}

// The rules accept the move that she names. With no `else`, new advice has to be listed too.
spec fn can_be_done(bakery: Bakery, advice: Advice) -> Bool {
  items = bakery.kitchen.items
  match advice {
    :take_out(recipe) => any item in items {
      item.dough.recipe == recipe
        and item.place is :oven(patch)
        and rulebook.allows(bakery, :unload(patch))
    }
    :serve(customer, _) => any id, order in bakery.orders {
      order.customer == customer and rulebook.allows(bakery, :serve(id))
    }
    :load(recipe, patch) => any item in items {
      item.dough.recipe == recipe
        and item.dough.ripeness() == :ripe
        and item.place is :shelf(slot)
        and rulebook.allows(bakery, :load(slot, patch))
    }
    :chill(recipe) | :warm_up(recipe) => any item in items {
      item.dough.recipe == recipe
        and item.place is :shelf(slot)
        and (slot.shelf == :warm) == (advice is :chill(_))
        and rulebook.allows(bakery, :shift(slot))
    }
    :feed_hens(shelf, recipe) => any item in items {
      item.dough.recipe == recipe
        and item.place is :shelf(slot)
        and slot.shelf == shelf
        and rulebook.allows(bakery, :discard_tray(slot))
    }
    :mix(recipe) => rulebook.allows(bakery, :mix(recipe))
    :refire(_) => rulebook.allows(bakery, :light_fire)
    :rake_out(_) => rulebook.allows(bakery, :rake_out)
    :dig_out(_) | :no_room(_) | :let_burn | :wait_for(_) | :wait => true
  }
}

// The new piece is forecast to come good, and it shuts in nothing that's half baked.
spec fn spoils_nothing(kitchen: Kitchen, recipe: Recipe, patch: Patch) -> Bool {
  (if forecast.outlook(kitchen, recipe, patch) returns told { told is not :too_hot | :too_cool })
    and every item in kitchen.items {
      if item.place is :oven(other)
          and other.lane == patch.lane
          and (patch.row, other.row) is (:front, :middle | :back) | (:middle, :back) {
        item.dough.bake < 50_00
      }
    }
}

// Dough that's on a shelf is forecast to come out there as someone who's waiting wants it.
spec fn has_taker(bakery: Bakery, recipe: Recipe, patch: Patch) -> Bool {
  any item in bakery.kitchen.items {
    is_usable(item, recipe) and any order in bakery.waiting() {
      order.recipe == recipe
        and if forecast.would_suit(bakery.kitchen, item.dough, patch, order) returns told { told }
    }
  }
}

// A piece that was less than 15 minutes out of the oven has been sold since.
spec fn has_sold_warm(before: Bakery, after: Bakery) -> Bool {
  any at, was in before.kitchen.items {
    was.place is :window(since)
      and before.kitchen.minute < since + 15
      and after.kitchen.items.get(at)?.place is some(:sold(_, _))
  }
}

spec fn has_tray(kitchen: Kitchen, shelf: Shelf, recipe: Recipe, ripeness: Ripeness) -> Bool {
  any item in kitchen.items {
    item.is_on(shelf) and item.dough.recipe == recipe and item.dough.ripeness() == ripeness
  }
}

spec fn has_dough_and_time(kitchen: Kitchen, order: Order) -> Bool {
  kitchen.minute + 10 + order.recipe.baking_minutes <= order.due and any shelf: Shelf {
    has_tray(kitchen, shelf, order.recipe, :young) or has_tray(kitchen, shelf, order.recipe, :ripe)
  }
}

// The shelf is full, and everything on it is too good for the hens.
spec fn is_jammed(kitchen: Kitchen, shelf: Shelf) -> Bool {
  kitchen.free_slot(shelf) is none
    and every item in kitchen.items { not item.is_on(shelf) or item.dough.ripeness() != :overblown }
}

// Whatever mixing or warming the recipe needs is held up by shelves that she can't clear.
spec fn is_seen_to(bakery: Bakery, recipe: Recipe) -> Bool {
  (warm, cool) = (is_jammed(bakery.kitchen, :warm), is_jammed(bakery.kitchen, :cool))
  (warm or not must_warm(bakery, recipe)) and ((warm and cool) or not must_mix(bakery, recipe))
}

spec fn must_mix(bakery: Bakery, recipe: Recipe) -> Bool {
  bakery.kitchen.items.count(item => is_usable(item, recipe)) < unbaked(bakery, recipe)
}

spec fn must_warm(bakery: Bakery, recipe: Recipe) -> Bool {
  items = bakery.kitchen.items
  slow = items.count(item => is_slow(item, recipe))
  slow > 0 and items.count(item => is_usable(item, recipe)) - slow < unbaked(bakery, recipe)
}

spec fn is_usable(item: Item, recipe: Recipe) -> Bool {
  item.dough.recipe == recipe
    and item.place is :shelf(_)
    and item.dough.ripeness() is :young | :ripe
}

spec fn is_slow(item: Item, recipe: Recipe) -> Bool {
  item.dough.recipe == recipe
    and item.place is :shelf(Slot { shelf: :cool, .. })
    and item.dough.ripeness() == :young
}

// It's in the oven, good and golden, and either the next minute would dry it or those who want it
// dark need fewer than are baking.
spec fn darkens_in_vain(bakery: Bakery, item: Item) -> Bool {
  (items, recipe) = (bakery.kitchen.items, item.dough.recipe)
  item.place is :oven(patch)
    and item.dough.fault() is none
    and item.dough.shade() == :golden
    and (item.dough.bake_after(bakery.kitchen.oven.degrees_at(patch)) >= 190_00
      or items.count(other => is_coming(other, recipe))
        > -rulebook.spare(items, bakery.waiting(), recipe, :dark))
}

// It's good, the oven's button would draw it out, and the next minute would dry or burn it.
spec fn has_last_chance(bakery: Bakery, item: Item) -> Bool {
  :oven(patch) = item.place else return false
  degrees = bakery.kitchen.oven.degrees_at(patch)
  item.dough.fault() is none
    and rulebook.is_in_batch(bakery, patch)
    and (item.dough.bake_after(degrees) >= 190_00 or item.dough.color_after(degrees) >= 92_00)
}

// It's behind another piece, and it's either done or was spoiled before it went in.
spec fn is_stuck(kitchen: Kitchen, item: Item) -> Bool {
  not rulebook.is_in_reach(item, kitchen.items)
    and (rulebook.is_done(item.dough) or item.dough.ripeness() != :ripe)
}

// What the waiting orders ask for, less what the window can give them and what's baking for them.
spec fn unbaked(bakery: Bakery, recipe: Recipe) -> Int {
  items = bakery.kitchen.items
  rulebook.unfilled(items, bakery.waiting(), recipe) - items.count(item => is_coming(item, recipe))
}

// It's in the oven, it rose as it should, and it's neither dry nor burnt yet.
spec fn is_coming(item: Item, recipe: Recipe) -> Bool {
  piece = item.dough
  piece.recipe == recipe
    and item.place is :oven(_)
    and (recipe == :custard or 80_00 <= piece.rise < 140_00)
    and piece.bake < 190_00
    and piece.color < 92_00
}

fn about_oven(bakery: Bakery) -> Advice? {
  claim if result is some(advice) { is_sound(bakery, advice) and advice is :take_out(_) }
  claim if result is none {
    every item in bakery.kitchen.items {
      not has_last_chance(bakery, item)
        and (is_stuck(bakery.kitchen, item) or not darkens_in_vain(bakery, item))
    }
  }

  item = try bakery.kitchen.items.first_where(item => {
    item.place is :oven(patch)
      and bakery.kitchen.can_reach(patch)
      and (is_done(bakery, item.dough, patch) or is_in_the_way(bakery, patch))
  })

  :take_out(item.dough.recipe)
}

// Behind this patch there's a good piece that can't stand another minute, and that the oven's
// button would draw out.
fn is_in_the_way(bakery: Bakery, patch: Patch) -> Bool {
  bakery.kitchen.items.any(item => {
    behind = item.patch() else return false
    degrees = bakery.kitchen.oven.degrees_at(behind)
    patch.is_in_front_of(behind)
      and item.dough.fault() is none
      and (item.dough.would_dry(degrees) or item.dough.would_burn(degrees))
      and batch.to_draw(bakery).has(behind)
  })
}

fn about_stuck(bakery: Bakery) -> Advice? {
  claim if result is some(advice) { is_sound(bakery, advice) and advice is :dig_out(_) }
  claim if result is none {
    every item in bakery.kitchen.items {
      not (is_stuck(bakery.kitchen, item) and darkens_in_vain(bakery, item))
    }
  }

  for item in reverse bakery.kitchen.items {
    patch = item.patch() else continue
    if not bakery.kitchen.can_reach(patch) and is_done(bakery, item.dough, patch) {
      return :dig_out(item.dough.recipe)
    }
  }

  none
}

// A good golden piece isn't done if all of its recipe that's baking goes to dark orders, and it can
// stand another minute.
fn is_done(bakery: Bakery, piece: Dough, patch: Patch) -> Bool {
  if not piece.is_set() or piece.fault() is some(:doughy | :pale) { return false }
  if piece.fault() is not none or piece.shade() != :golden { return true }
  if piece.would_dry(bakery.kitchen.oven.degrees_at(patch)) { return true }
  not shares.is_all_for_dark(lacks(bakery, piece.recipe), baking(bakery, piece.recipe))
}

// Whoever has a full share of the window comes before one who'd be taking another's.
fn about_counter(bakery: Bakery) -> Advice? {
  claim if result is some(advice) { is_sound(bakery, advice) and advice is :serve(_, _) }
  claim if result is none {
    every id in 0..bakery.orders.size { not bakery.can_serve(id) }
  }

  ready = bakery.orders_that_are(:waiting).filter(id => bakery.can_serve(id))
  id = try (ready.first_where(id => has_full_share(bakery, bakery.orders[id])) else ready.first())
  :serve(bakery.orders[id].customer, has_tip: would_tip(bakery, id))
}

// She tries it on a copy, since a warm piece in the window may be kept back for someone else.
fn would_tip(bakery: Bakery, id: Int) -> Bool {
  require bakery.can_serve(id)
  claim if after_serving(bakery, id) returns served { result == has_sold_warm(bakery, served) }

  after_serving(bakery, id).kitchen.items.any(item => {
    item.is_sold_to(id) and item.coins() > bakery.orders[id].unit_price()
  })
}

fn after_serving(take bakery: Bakery, id: Int) -> Bakery {
  bakery.play(:serve(id)) catch Refusal(_) { panic("she names only someone who can be served") }
  bakery
}

fn has_full_share(bakery: Bakery, order: Order) -> Bool {
  lacks(bakery, order.recipe).has(Lack { order, count: 0 })
}

// Looks at each order whose recipe is short, in the order that they're due.
fn about_orders(bakery: Bakery) -> Advice? {
  claim if result is some(advice) { is_sound(bakery, advice) }
  claim if result is none {
    every order in bakery.waiting() { is_seen_to(bakery, order.recipe) }
  }

  kitchen = bakery.kitchen
  short = bakery.waiting().filter(order => shortfall(bakery, order.recipe) > 0)

  // One order decides both when a fire is lit and when it's raked out, or she'd undo her own fires.
  fire_turn = short.find_where(order => is_worth_a_fire(kitchen, order))
  for turn, order in short {
    invariant every earlier in short[..turn] { is_seen_to(bakery, earlier.recipe) }

    recipe = order.recipe
    if kitchen.oven.is_firing() {
      if turn == (fire_turn else 0) and is_hot_enough(kitchen, recipe) { return :rake_out(recipe) }
    } else if is_ready(kitchen, recipe) and patch_for(bakery, recipe) is some(patch) {
      return :load(recipe, patch)
    }

    if about_dough(bakery, recipe) is some(advice) { return advice }
    can_fire = not kitchen.oven.is_firing() and kitchen.loaded_patches().is_empty()
    is_cold = kitchen.oven.degrees() < band(recipe).low
    if turn == fire_turn and is_cold and can_fire { return :refire(recipe) }
  }

  none
}

fn is_hot_enough(kitchen: Kitchen, recipe: Recipe) -> Bool {
  kitchen.oven.degrees() >= band(recipe).high - 5
}

// The dough is ripe, and the heat suits it.
fn is_ready(kitchen: Kitchen, recipe: Recipe) -> Bool {
  band(recipe).low <= kitchen.oven.degrees() <= band(recipe).high
    and shelved(kitchen, recipe).any(item => item.dough.ripeness() == :ripe)
}

// The first free patch where the recipe would come good for an order that still needs it, without
// shutting in what's nearly done.
fn patch_for(bakery: Bakery, recipe: Recipe) -> Patch? {
  claim if result is some(patch) {
    bakery.kitchen.can_reach(patch)
      and rulebook.is_bare(bakery.kitchen, :oven(patch))
      and spoils_nothing(bakery.kitchen, recipe, patch)
      and has_taker(bakery, recipe, patch)
  }

  kitchen = bakery.kitchen
  ripe = try shelved(kitchen, recipe).first_where(item => item.dough.ripeness() == :ripe)
  short = shares.still_short(lacks(bakery, recipe), baking(bakery, recipe))
  kitchen.free_patches().first_where(patch => {
    would_trap = kitchen.items.any(item => {
      item.place is :oven(other)
        and patch.is_in_front_of(other)
        and item.dough.bake_percent() >= half_baked
    })

    not would_trap
      and forecast.outlook(kitchen, recipe, patch) is :good(_) | :hot(_)
      and short.any(order => forecast.would_suit(kitchen, ripe.dough, patch, order))
  })
}

// A fire that's burning is using up its own minutes, so they don't count against the order. But if
// the heat has come and the dough can't go in, the fire is better left to the next order.
fn is_worth_a_fire(kitchen: Kitchen, order: Order) -> Bool {
  claim if not kitchen.oven.is_firing() { result == has_dough_and_time(kitchen, order) }

  recipe = order.recipe
  has_missed_heat = is_hot_enough(kitchen, recipe) and not is_ready(kitchen, recipe)
  burnt = if has_missed_heat { 0 } else { kitchen.oven.fire_minutes else 0 }
  has_time = order.due - kitchen.minute + burnt >= firing_minutes + recipe.baking_minutes
  has_time and not shelved(kitchen, recipe).is_empty()
}

// Gets enough dough rising, and clears out an overblown tray if that's in the way. Dough that's
// already mixed has first call on the warm shelf.
fn about_dough(bakery: Bakery, recipe: Recipe) -> Advice? {
  claim if result is some(advice) { is_sound(bakery, advice) }
  claim (result is none) == is_seen_to(bakery, recipe)

  kitchen = bakery.kitchen
  if needs_warming(bakery, recipe) {
    if kitchen.free_slot(:warm) is not none { return :warm_up(recipe) }
    if for_hens(kitchen, :warm) is some(advice) { return advice }
  }

  if not lacks_dough(bakery, recipe) { return none }
  has_room = kitchen.free_slot(:warm) is not none or kitchen.free_slot(:cool) is not none
  if has_room { :mix(recipe) } else { for_hens(kitchen, :warm) else for_hens(kitchen, :cool) }
}

fn for_hens(kitchen: Kitchen, shelf: Shelf) -> Advice? {
  spoiled = try kitchen.items.first_where(item => {
    item.is_on(shelf) and item.dough.ripeness() == :overblown
  })

  :feed_hens(shelf, spoiled.dough.recipe)
}

// The pieces on the shelves that are fit to bake, or will be.
fn shelved(kitchen: Kitchen, recipe: Recipe) -> List<Item> {
  kitchen.items.filter(item => {
    item.place is :shelf(_) and item.dough.recipe == recipe and item.dough.ripeness() != :overblown
  })
}

fn lacks_dough(bakery: Bakery, recipe: Recipe) -> Bool {
  claim result == must_mix(bakery, recipe)

  shelved(bakery.kitchen, recipe).size < shortfall(bakery, recipe)
}

// Whether the orders are counting on dough that's still unripe on the cool shelf.
fn needs_warming(bakery: Bakery, recipe: Recipe) -> Bool {
  claim result == must_warm(bakery, recipe)

  pieces = shelved(bakery.kitchen, recipe)
  slow = pieces.count(item => item.is_on(:cool) and item.dough.ripeness() == :young)
  prove pieces.size == bakery.kitchen.items.count(item => is_usable(item, recipe))
  prove slow == bakery.kitchen.items.count(item => is_slow(item, recipe))
  slow > 0 and pieces.size - slow < shortfall(bakery, recipe)
}

// How many more of a recipe have to go into the oven.
fn shortfall(bakery: Bakery, recipe: Recipe) -> Int {
  claim result == unbaked(bakery, recipe)

  lacks(bakery, recipe).sum(lack => lack.count) - baking(bakery, recipe)
}

fn lacks(bakery: Bakery, recipe: Recipe) -> List<Lack> {
  shares.share_window(bakery.kitchen.items, bakery.waiting(), recipe)
}

// How many are in the oven with nothing wrong that more baking wouldn't mend.
fn baking(bakery: Bakery, recipe: Recipe) -> Int {
  claim result == bakery.kitchen.items.count(item => is_coming(item, recipe))

  bakery.kitchen.items.count(item => {
    item.is_in_oven()
      and item.dough.recipe == recipe
      and item.dough.fault() is none | some(:doughy | :pale)
  })
}

fn about_shelves(bakery: Bakery) -> Advice? {
  if bakery.kitchen.free_slot(:cool) is none { return none }
  item = try bakery.kitchen.items.first_where(item => {
    item.place is :shelf(slot)
      and slot.shelf == :warm
      and item.dough.ripeness() == :ripe
      and item.dough.rise_percent() >= 95
  })

  :chill(item.dough.recipe)
}

// If dough is still lacking, it's because about_orders found no way to make room for it.
fn about_room(bakery: Bakery) -> Advice? {
  order = try bakery.waiting().first_where(order => lacks_dough(bakery, order.recipe))
  :no_room(order.recipe)
}

// She has nothing to say for the orders, so she names the next crowd if it's near.
fn about_crowds(bakery: Bakery) -> Advice {
  now = bakery.kitchen.minute
  near =
    bakery.crowds.map(crowd => crowd.folk).filter(folk => 0 < folk.begins - now <= crowd_notice)
  :wait_for(near.min_by(folk => folk.begins) else return :wait)
}
