// What the old baker would point out first, if she were looking over your shoulder. Her claims
// are worded in promises.stet.
import ./bakery { Bakery }
import ./batch
import ./crowd { Folk }
import ./dough { Dough }
import ./floor { Patch }
import ./forecast
import ./item { Item }
import ./kitchen { Kitchen }
import ./order { Customer, Order }
import ./promises
import ./recipe { Recipe, band }
import ./refusal { Refusal }
import ./rulebook
import ./shares { Lack }
import ./shelves { Shelf }

// What she allows for a fire, on top of the baking.
const firing_minutes = 10

// She has a fire raked out this many degrees short of the top of a recipe's band, since another
// minute of it can add 7°.
const raking_margin = 5

// She has ripe dough moved to the cool shelf once it has risen this far. That leaves a few minutes
// to load it first, and the cool shelf can still hold it for over an hour.
const chill_from = 95

// A piece that's baked this far would spoil while it waited for a new one in front of it.
const half_baked = 50

// She mentions a crowd this long before it begins.
const crowd_notice = 90

pub type Advice =
  | take_out(Recipe)
  | stuck(Recipe)
  | serve(Customer, has_tip: Bool)
  | rake_out(Recipe)
  | chill(Recipe)
  | load(Recipe, Patch)
  | mix(Recipe)
  | warm_up(Recipe)
  | feed_hens(Shelf, Recipe)
  | refire(Recipe)
  | no_room(Recipe)
  | let_burn
  | wait_for(Folk)
  | wait

pub fn advise(bakery: Bakery) -> Advice {
  claim promises.is_sound(bakery, result)
  claim result is :take_out(_) or every item in bakery.kitchen.items {
    if promises.darkens_in_vain(bakery, item) {
      promises.is_stuck(bakery.kitchen, item) and result is :serve(_, _) | :stuck(_)
    }
  }

  claim result is :take_out(_)
    or every item in bakery.kitchen.items { not promises.has_last_chance(bakery, item) }
  claim result is :take_out(_) | :serve(_, _)
    or every id in 0..bakery.orders.size { not rulebook.allows(bakery, :serve(id)) }

  about_oven(bakery)
    else about_counter(bakery)
    else about_stuck(bakery)
    else about_orders(bakery)
    else about_shelves(bakery)
    else about_room(bakery)
    else if bakery.kitchen.oven.is_firing() { :let_burn } else { about_crowds(bakery) }
}

fn about_oven(bakery: Bakery) -> Advice? {
  claim if result is some(advice) { promises.is_sound(bakery, advice) and advice is :take_out(_) }
  claim if result is none {
    every item in bakery.kitchen.items {
      not promises.has_last_chance(bakery, item)
        and (promises.is_stuck(bakery.kitchen, item) or not promises.darkens_in_vain(bakery, item))
    }
  }

  item = try bakery.kitchen.items.first_where(item => {
    item.place is :oven(patch)
      and bakery.kitchen.can_reach(patch)
      and (wants_out(bakery, item.dough, patch) or is_in_the_way(bakery, patch))
  })

  :take_out(item.dough.recipe)
}

// Behind this patch there's a good piece that can't stand another minute, and that the oven's
// button would draw out.
fn is_in_the_way(bakery: Bakery, patch: Patch) -> Bool {
  bakery.kitchen.items.any(item => {
    behind = item.patch() else return false
    degrees = bakery.kitchen.oven.degrees_at(behind)
    patch.is_in_front_of(behind)
      and item.dough.fault() is none
      and (item.dough.would_dry(degrees) or item.dough.would_burn(degrees))
      and batch.to_draw(bakery).has(behind)
  })
}

fn about_stuck(bakery: Bakery) -> Advice? {
  claim if result is some(advice) { promises.is_sound(bakery, advice) and advice is :stuck(_) }
  claim if result is none {
    every item in bakery.kitchen.items {
      not (promises.is_stuck(bakery.kitchen, item) and promises.darkens_in_vain(bakery, item))
    }
  }

  for item in reverse bakery.kitchen.items {
    patch = item.patch() else continue
    if not bakery.kitchen.can_reach(patch) and wants_out(bakery, item.dough, patch) {
      return :stuck(item.dough.recipe)
    }
  }

  none
}

// This isn't `Dough.is_done`, which the oven's button goes by. She wants a dense or collapsed piece
// out as soon as it has set. And she leaves a good golden one in, if all of its recipe that's
// baking goes to dark orders and it can stand another minute.
fn wants_out(bakery: Bakery, piece: Dough, patch: Patch) -> Bool {
  if not piece.is_set() or piece.fault() is some(:doughy | :pale) { return false }
  if piece.fault() is not none or piece.shade() != :golden { return true }
  if piece.would_dry(bakery.kitchen.oven.degrees_at(patch)) { return true }
  not shares.is_all_for_dark(lacks(bakery, piece.recipe), baking(bakery, piece.recipe))
}

// Whoever has a full share of the window comes before one who'd be taking another's.
fn about_counter(bakery: Bakery) -> Advice? {
  claim if result is some(advice) { promises.is_sound(bakery, advice) and advice is :serve(_, _) }
  claim if result is none {
    every id in 0..bakery.orders.size { not bakery.can_serve(id) }
  }

  ready = bakery.orders_that_are(:waiting).filter(id => bakery.can_serve(id))
  id = try (ready.first_where(id => has_full_share(bakery, bakery.orders[id])) else ready.first())
  :serve(bakery.orders[id].customer, has_tip: would_tip(bakery, id))
}

// She tries it on a copy, since a warm piece in the window may be kept back for someone else.
fn would_tip(bakery: Bakery, id: Int) -> Bool {
  require bakery.can_serve(id)
  claim if after_serving(bakery, id) returns served {
    result == promises.has_sold_warm(bakery, served)
  }

  after_serving(bakery, id).kitchen.items.any(item => {
    item.is_sold_to(id) and item.coins() > bakery.orders[id].unit_price()
  })
}

pub fn after_serving(take bakery: Bakery, id: Int) -> Bakery {
  bakery.play(:serve(id)) catch Refusal(_) { panic("she names only someone who can be served") }
  bakery
}

fn has_full_share(bakery: Bakery, order: Order) -> Bool {
  lacks(bakery, order.recipe).has(Lack { order, count: 0 })
}

// Looks at each order whose recipe is short, in the order that they're due.
fn about_orders(bakery: Bakery) -> Advice? {
  claim if result is some(advice) { promises.is_sound(bakery, advice) }
  claim if result is none {
    every order in bakery.waiting() { promises.is_seen_to(bakery, order.recipe) }
  }

  short = bakery.waiting().filter(order => shortfall(bakery, order.recipe) > 0)
  fire_turn = whose_fire(bakery.kitchen, short)
  for turn, order in short {
    invariant every earlier in short[..turn] { promises.is_seen_to(bakery, earlier.recipe) }

    if about_order(bakery, order.recipe, turn == fire_turn) is some(advice) { return advice }
  }

  none
}

// What one order needs most. Only the order that has the fire may have it lit or raked out.
fn about_order(bakery: Bakery, recipe: Recipe, has_fire: Bool) -> Advice? {
  if not has_fire {
    return about_loading(bakery, recipe) else about_dough(bakery, recipe)
  }

  about_raking(bakery.kitchen, recipe)
    else about_loading(bakery, recipe)
    else about_dough(bakery, recipe)
    else about_refiring(bakery.kitchen, recipe)
}

// One order decides both when a fire is lit and when it's raked out, or she'd undo her own fires.
// This is its position among those that are short.
fn whose_fire(kitchen: Kitchen, short: [Order]) -> Int? {
  if short.find_where(order => is_worth_a_fire(kitchen, order)) is some(turn) { return turn }

  // She'd light no fire now, but one that's burning still has to be raked out. So it goes to the
  // first order.
  if kitchen.oven.is_firing() and not short.is_empty() { 0 } else { none }
}

// A fire that's burning is using up its own minutes, so they don't count against the order. But if
// the heat has come and the dough can't go in, the fire is better left to the next order.
fn is_worth_a_fire(kitchen: Kitchen, order: Order) -> Bool {
  claim if not kitchen.oven.is_firing() { result == promises.has_dough_and_time(kitchen, order) }

  recipe = order.recipe
  has_missed_heat = is_hot_enough(kitchen, recipe) and not is_ready(kitchen, recipe)
  burnt = if has_missed_heat { 0 } else { kitchen.oven.fire_minutes else 0 }
  has_time = order.due - kitchen.minute + burnt >= firing_minutes + recipe.baking_minutes
  has_time and not shelved(kitchen, recipe).is_empty()
}

fn about_raking(kitchen: Kitchen, recipe: Recipe) -> Advice? {
  if kitchen.oven.is_firing() and is_hot_enough(kitchen, recipe) { :rake_out(recipe) } else { none }
}

fn about_refiring(kitchen: Kitchen, recipe: Recipe) -> Advice? {
  is_cold = kitchen.oven.degrees() < band(recipe).low
  can_fire = not kitchen.oven.is_firing() and kitchen.loaded_patches().is_empty()
  if is_cold and can_fire { :refire(recipe) } else { none }
}

fn is_hot_enough(kitchen: Kitchen, recipe: Recipe) -> Bool {
  kitchen.oven.degrees() >= band(recipe).high - raking_margin
}

fn about_loading(bakery: Bakery, recipe: Recipe) -> Advice? {
  claim if result is some(advice) { promises.is_sound(bakery, advice) }

  if bakery.kitchen.oven.is_firing() or not is_ready(bakery.kitchen, recipe) { return none }
  :load(recipe, try patch_for(bakery, recipe))
}

// The dough is ripe, and the heat suits it.
fn is_ready(kitchen: Kitchen, recipe: Recipe) -> Bool {
  band(recipe).low <= kitchen.oven.degrees() <= band(recipe).high
    and shelved(kitchen, recipe).any(item => item.dough.ripeness() == :ripe)
}

// The first free patch where the recipe would come good for an order that still needs it, without
// shutting in what's nearly done.
fn patch_for(bakery: Bakery, recipe: Recipe) -> Patch? {
  claim if result is some(patch) {
    bakery.kitchen.can_reach(patch)
      and rulebook.is_bare(bakery.kitchen, :oven(patch))
      and promises.spoils_nothing(bakery.kitchen, recipe, patch)
      and promises.has_taker(bakery, recipe, patch)
  }

  kitchen = bakery.kitchen
  ripe = try shelved(kitchen, recipe).first_where(item => item.dough.ripeness() == :ripe)
  short = shares.still_short(lacks(bakery, recipe), baking(bakery, recipe))
  kitchen.free_patches().first_where(patch => {
    would_trap = kitchen.items.any(item => {
      item.place is :oven(other)
        and patch.is_in_front_of(other)
        and item.dough.bake_percent() >= half_baked
    })

    not would_trap
      and forecast.outlook(kitchen, recipe, patch) is :good(_) | :hot(_)
      and short.any(order => forecast.would_suit(kitchen, ripe.dough, patch, order))
  })
}

// Gets enough dough rising, and clears out an overblown tray if that's in the way. Dough that's
// already mixed has first call on the warm shelf.
fn about_dough(bakery: Bakery, recipe: Recipe) -> Advice? {
  claim if result is some(advice) { promises.is_sound(bakery, advice) }
  claim (result is none) == promises.is_seen_to(bakery, recipe)

  kitchen = bakery.kitchen
  if needs_warming(bakery, recipe) {
    if kitchen.free_slot(:warm) is not none { return :warm_up(recipe) }
    if for_hens(kitchen, :warm) is some(advice) { return advice }
  }

  if not lacks_dough(bakery, recipe) { return none }
  has_room = kitchen.free_slot(:warm) is not none or kitchen.free_slot(:cool) is not none
  if has_room { :mix(recipe) } else { for_hens(kitchen, :warm) else for_hens(kitchen, :cool) }
}

fn for_hens(kitchen: Kitchen, shelf: Shelf) -> Advice? {
  spoiled = try kitchen.items.first_where(item => {
    item.is_on(shelf) and item.dough.ripeness() == :overblown
  })

  :feed_hens(shelf, spoiled.dough.recipe)
}

// The pieces on the shelves that are fit to bake, or will be.
fn shelved(kitchen: Kitchen, recipe: Recipe) -> List<Item> {
  kitchen.items.filter(item => {
    item.place is :shelf(_) and item.dough.recipe == recipe and item.dough.ripeness() != :overblown
  })
}

fn lacks_dough(bakery: Bakery, recipe: Recipe) -> Bool {
  claim result == promises.must_mix(bakery, recipe)

  shelved(bakery.kitchen, recipe).size < shortfall(bakery, recipe)
}

// Whether the orders are counting on dough that's still unripe on the cool shelf.
fn needs_warming(bakery: Bakery, recipe: Recipe) -> Bool {
  claim result == promises.must_warm(bakery, recipe)

  pieces = shelved(bakery.kitchen, recipe)
  slow = pieces.count(item => item.is_on(:cool) and item.dough.ripeness() == :young)
  prove pieces.size == bakery.kitchen.items.count(item => promises.is_usable(item, recipe))
  prove slow == bakery.kitchen.items.count(item => promises.is_slow(item, recipe))
  slow > 0 and pieces.size - slow < shortfall(bakery, recipe)
}

// How many more of a recipe have to go into the oven.
fn shortfall(bakery: Bakery, recipe: Recipe) -> Int {
  claim result == promises.unbaked(bakery, recipe)

  lacks(bakery, recipe).sum(lack => lack.count) - baking(bakery, recipe)
}

fn lacks(bakery: Bakery, recipe: Recipe) -> List<Lack> {
  shares.share_window(bakery.kitchen.items, bakery.waiting(), recipe)
}

// How many are in the oven with nothing wrong that more baking wouldn't mend.
fn baking(bakery: Bakery, recipe: Recipe) -> Int {
  claim result == bakery.kitchen.items.count(item => promises.is_coming(item, recipe))

  bakery.kitchen.items.count(item => {
    item.is_in_oven()
      and item.dough.recipe == recipe
      and item.dough.fault() is none | some(:doughy | :pale)
  })
}

fn about_shelves(bakery: Bakery) -> Advice? {
  if bakery.kitchen.free_slot(:cool) is none { return none }
  item = try bakery.kitchen.items.first_where(item => {
    item.place is :shelf(slot)
      and slot.shelf == :warm
      and item.dough.ripeness() == :ripe
      and item.dough.rise_percent() >= chill_from
  })

  :chill(item.dough.recipe)
}

// If dough is still lacking, it's because about_orders found no way to make room for it.
fn about_room(bakery: Bakery) -> Advice? {
  order = try bakery.waiting().first_where(order => lacks_dough(bakery, order.recipe))
  :no_room(order.recipe)
}

// She has nothing to say for the orders, so she names the next crowd if it's near.
fn about_crowds(bakery: Bakery) -> Advice {
  now = bakery.kitchen.minute
  near =
    bakery.crowds.map(crowd => crowd.folk).filter(folk => 0 < folk.begins - now <= crowd_notice)
  :wait_for(near.min_by(folk => folk.begins) else return :wait)
}
