// A plain-minded player, which shows that each day can be won with what the page tells a person.
import ./bakery { Bakery, Move }
import ./crowd { Folk }
import ./days { Day }
import ./dough { Dough }
import ./floor { Patch, patches }
import ./forecast
import ./journal { Entry, Journal }
import ./order { Count, Order }
import ./recipe { Recipe }
import ./shelves { Shelf, Slot }
import ./version { rules_version }

// It starts on a crowd `notice` minutes ahead, unless that's one that it ignores. It refires when
// the oven is less than `margin` degrees over a recipe's best heat.
data Plan { notice: Int, margin: Int, ignored: List<Folk> }

// These were found by trying, as a person would by playing a day again.
table plan_for(day: Day) -> Plan {
  :monday    => Plan { notice: 60, margin: 10, ignored: [] }
  :tuesday   => Plan { notice: 75, margin: 10, ignored: [:coach_travelers] }
  :wednesday => Plan { notice: 90, margin: 10, ignored: [:field_hands] }
  :thursday  => Plan { notice: 75, margin: 10, ignored: [:schoolchildren] }
  :friday    => Plan { notice: 105, margin: 10, ignored: [:schoolchildren] }
  :saturday  => Plan { notice: 75, margin: 5, ignored: [:coach_travelers] }
  :sunday    => Plan { notice: 105, margin: 0, ignored: [:field_hands, :schoolchildren, :coach_travelers, :carters] }
}

pub fn play(day: Day, until: Int = 1000) -> Journal {
  plan = plan_for(day)
  var bakery = day.open(), entries = List<Entry>()
  while not bakery.is_closed() and bakery.kitchen.minute < until {
    while not bakery.is_closed() and next_move(bakery, plan) is some(move) {
      bakery.play(move)
      entries.push(Entry { minute: bakery.kitchen.minute, move })
    }

    bakery.pass_minute()
  }

  Journal { day, entries, minute: bakery.kitchen.minute, version: rules_version }
}

fn next_move(bakery: Bakery, plan: Plan) -> Move? {
  serving(bakery)
    else unloading(bakery)
    else loading(bakery, plan)
    else firing(bakery, plan)
    else shelving(bakery)
    else mixing(bakery, plan)
}

// The waiting orders, and what's left of each crowd that's near as if it were one more, by due
// time.
fn wishes(bakery: Bakery, plan: Plan) -> List<Order> {
  var found = bakery.waiting()
  for crowd in bakery.crowds {
    (folk, now) = (crowd.folk, bakery.kitchen.minute)
    left = crowd.size - bakery.visits.count(visit => visit.folk == folk)
    is_near = folk.begins - plan.notice <= now <= crowd.ends() - folk.recipe.baking_minutes
    if not is_near or plan.ignored.has(folk) { continue }
    found.push(Order {
      customer: :odile,
      recipe: folk.recipe,
      count: Count(left),
      crust: :either,
      placed: 0,
      due: folk.begins,
    })
  }

  found.sorted_by(order => order.due)
}

fn slots() -> List<Slot> { Shelf.cool.slots() + Shelf.warm.slots() }

// How many more of a recipe have to go into the oven.
fn shortfall(bakery: Bakery, plan: Plan, recipe: Recipe) -> Int {
  orders = wishes(bakery, plan).filter(order => order.recipe == recipe)
  coming = bakery.kitchen.items.count(item => {
    (item.is_in_oven() and item.dough.recipe == recipe) or orders.any(order => order.can_take(item))
  })

  orders.sum(order => order.count) - coming
}

fn wanted(bakery: Bakery, plan: Plan) -> List<Recipe> {
  wishes(bakery, plan)
    .map(order => order.recipe)
    .filter(recipe => shortfall(bakery, plan, recipe) > 0)
}

// Whoever is due first for a recipe is served first.
fn serving(bakery: Bakery) -> Move? {
  :serve(try bakery.orders_that_are(:waiting).first_where(id => {
    order = bakery.orders[id]
    bakery.can_serve(id)
      and not bakery.waiting().any(other => other.recipe == order.recipe and other.due < order.due)
  }))
}

fn unloading(bakery: Bakery) -> Move? {
  :unload(try patches.first_where(patch => {
    bakery.kitchen.can_reach(patch)
      and bakery.kitchen.dough_at(patch) is some(baking)
      and is_done(bakery, baking)
  }))
}

fn is_done(bakery: Bakery, baking: Dough) -> Bool {
  if baking.color_percent() >= 80 or baking.bake_percent() >= 180 { return baking.is_set() }
  if baking.fault() is not none { return false }
  first = bakery.waiting().first_where(order => order.recipe == baking.recipe) else return true
  first.crust != :dark or first.accepts(baking)
}

fn loading(bakery: Bakery, plan: Plan) -> Move? {
  kitchen = bakery.kitchen
  if kitchen.oven.is_firing() { return none }
  for slot in slots() {
    tray = kitchen.tray_at(slot)
    piece = tray.first() else continue

    // What's baked for a crowd has to be fresh when it comes.
    soon = Plan { ..plan, notice: piece.recipe.baking_minutes + 30 }
    if piece.ripeness() != :ripe or shortfall(bakery, soon, piece.recipe) <= 0 { continue }
    if wanted(bakery, plan).first() is some(urgent)
        and is_cold_for(bakery, plan, urgent)
        and urgent != piece.recipe {
      continue
    }

    for patch in patches {
      if would_trap(bakery, patch, piece.recipe) { continue }
      if kitchen.dough_at(patch) is none
          and kitchen.can_reach(patch)
          and forecast.outlook(kitchen, piece.recipe, patch) is :good(_) {
        return :load(slot, patch)
      }
    }
  }

  none
}

// Whether something behind this patch would be done long before a new piece.
fn would_trap(bakery: Bakery, patch: Patch, recipe: Recipe) -> Bool {
  patches.filter(behind => patch.is_in_front_of(behind)).any(behind => {
    bakery.kitchen.dough_at(behind) is some(baking)
      and (baking.bake_percent() > 20 or baking.recipe != recipe)
  })
}

fn firing(bakery: Bakery, plan: Plan) -> Move? {
  kitchen = bakery.kitchen
  recipes = wanted(bakery, plan)
  recipe = try recipes.first()
  if kitchen.oven.is_firing() {
    return if kitchen.oven.degrees() >= recipe.best_heat + 22 { :rake_out } else { none }
  }

  if is_cold_for(bakery, plan, recipe) and kitchen.loaded_patches().is_empty() {
    :light_fire
  } else {
    none
  }
}

fn is_cold_for(bakery: Bakery, plan: Plan, recipe: Recipe) -> Bool {
  bakery.kitchen.oven.degrees() < recipe.best_heat + plan.margin
}

fn shelving(bakery: Bakery) -> Move? {
  for slot in slots() {
    tray = bakery.kitchen.tray_at(slot)
    piece = tray.first() else continue
    if piece.ripeness() == :overblown { return :discard_tray(slot) }
    is_misplaced = (slot.shelf == :warm) == (piece.ripeness() == :ripe)
    if is_misplaced and bakery.kitchen.free_slot(slot.shelf.other()) is not none {
      return :shift(slot)
    }
  }

  none
}

fn mixing(bakery: Bakery, plan: Plan) -> Move? {
  if slots().all(slot => not bakery.kitchen.tray_at(slot).is_empty()) { return none }
  :mix(try wanted(bakery, plan).first_where(recipe => {
    mixed =
      bakery.kitchen.items.count(item => item.place is :shelf(_) and item.dough.recipe == recipe)
    mixed < shortfall(bakery, plan, recipe)
  }))
}
