// One day's trade. The baker changes it only by `play`, and the clock only by `pass_minute`.
import json { Json }
import ./crowd { Crowd, Folk }
import ./dough { Dough, Shade }
import ./floor { Patch }
import ./item { Item }
import ./kitchen { Kitchen }
import ./order { Order, tip, tip_for }
import ./passing { Visit }
import ./recipe { Recipe }
import ./refusal { Refusal }
import ./rulebook
import ./serving
import ./shelves { Shelf, Slot }

pub const firewood_cost = 5

pub type Move =
  | mix(Recipe)
  | shift(Slot)
  | discard_tray(Slot)
  | load(Slot, Patch)
  | unload(Patch)
  | discard(item: Int)
  | light_fire
  | rake_out
  | serve(order: Int)

pub Move is Json

pub type Status = unplaced | waiting | served | missed

// An order is known by its position in `orders`.
pub type Bakery {
  pub readonly kitchen: Kitchen,
  pub readonly orders: List<Order>,
  pub readonly crowds: List<Crowd>,
  // Everyone who has passed by so far, in turn.
  pub readonly visits: List<Visit>,
  pub readonly spent: Int,
}
  // Customers take only items that meet their order.
  claim every item in @kitchen.items {
    if item.place is :sold(:order(id), _) {
      0 <= id < @orders.size and @orders[id].accepts(item.dough)
    }
  }
  // Nobody pays less than the price, or more than that and a tip.
  claim every item in @kitchen.items {
    if item.place is :sold(:order(id), coins) { 0 <= coins - @orders[id].unit_price() <= tip }
  }
  // Passers-by take only what's fit and is their recipe, for its price and at most a tip.
  claim every item in @kitchen.items {
    if item.place is :sold(:passer_by(folk), coins) {
      item.dough.recipe == folk.recipe
        and item.dough.fault() is none
        and 0 <= coins - folk.recipe.price <= tip
    }
  }
  // Customers take the whole order or nothing, and never take it twice.
  claim every id, order in @orders {
    sold = @kitchen.items.count(item => item.is_sold_to(id))
    sold == 0 or sold == order.count
  }
  // Nothing is lost, and nothing goes back the way that it came. So each item sells once, and then
  // never changes.
  claim every pub method {
    @kitchen.items.size >= old @kitchen.items.size and every id, was in old @kitchen.items {
      rulebook.goes_forward(was, @kitchen.items[id], old @kitchen.minute)
    }
  }
  claim every pub method { @crowds == old @crowds }
  // There are no refunds, and no free dough or fire.
  claim every pub method {
    is_lit = @kitchen.oven.is_firing() and not old @kitchen.oven.is_firing()
    @spent >= old @spent
      and (@spent > old @spent or (@kitchen.items.size == old @kitchen.items.size and not is_lit))
  }
  // Each sale is to someone who's waiting or passing, at their price, with a tip just when it's
  // warm.
  claim every pub method {
    every id, was in old @kitchen.items {
      if not was.is_sold() and @kitchen.items[id].place is :sold(buyer, coins) {
        match buyer {
          :order(order) => rulebook.is_waiting(old self, order)
            and coins == rulebook.bill(@orders[order], was, old @kitchen.minute)
          :passer_by(folk) => @kitchen.minute == old @kitchen.minute + 1
            and rulebook.is_passing(self, folk)
            and coins == rulebook.plain_bill(folk.recipe, was, @kitchen.minute)
        }
      }
    }
  }

pub fn Bakery.new(
  orders: List<Order>,
  overnight: [Dough] = [],
  crowds: List<Crowd> = [],
) -> Bakery {
  claim result.orders == orders and result.crowds == crowds and result.spent == 0
  claim result.kitchen.minute == 0 and result.kitchen.oven.heat == 280_00

  Bakery { kitchen: Kitchen(overnight: overnight), orders, crowds, visits: [], spent: 0 }
}

pub fn Bakery.takings(self) -> Int {
  claim result == @kitchen.items.sum(rulebook.paid)

  @kitchen.items.sum(item => item.coins())
}

pub fn Bakery.takings_from_orders(self) -> Int {
  claim result == @kitchen.items.sum(rulebook.paid_by_order)

  @kitchen.items.filter(item => item.place is :sold(:order(_), _)).sum(item => item.coins())
}

pub fn Bakery.takings_from_crowds(self) -> Int {
  claim result == @kitchen.items.sum(rulebook.paid_by_passer_by)

  @kitchen.items.filter(item => item.place is :sold(:passer_by(_), _)).sum(item => item.coins())
}

pub fn Bakery.profit(self) -> Int {
  claim result == @kitchen.items.sum(rulebook.paid) - @spent
  claim result
    == @kitchen.items.sum(rulebook.paid_by_order)
      + @kitchen.items.sum(rulebook.paid_by_passer_by)
      - @spent

  @takings() - @spent
}

pub fn Bakery.status(self, id: Int) -> Status {
  require 0 <= id < @orders.size
  claim (result == :served) == rulebook.is_served(self, id)
  claim (result == :waiting) == rulebook.is_waiting(self, id)
  claim (result == :unplaced) == (@kitchen.minute < @orders[id].placed and result != :served)

  if @kitchen.items.any(item => item.is_sold_to(id)) { return :served }
  if @kitchen.minute < @orders[id].placed { return :unplaced }
  if @kitchen.minute < @orders[id].due { :waiting } else { :missed }
}

pub fn Bakery.orders_that_are(self, status: Status) -> List<Int> {
  claim result == range_list(0, @orders.size).filter(id => @status(id) == status)

  var found = List<Int>()
  for id in 0..@orders.size {
    if @status(id) == status { found.push(id) }
  }

  found
}

pub fn Bakery.waiting(self) -> List<Order> {
  claim result == rulebook.waiting(self)

  @orders_that_are(:waiting).map(id => @orders[id])
}

pub fn Bakery.is_closed(self) -> Bool {
  claim result == not rulebook.is_open(self)

  @orders_that_are(:unplaced).is_empty()
    and @orders_that_are(:waiting).is_empty()
    and @crowds.all(crowd => crowd.ends() <= @kitchen.minute)
}

// How many items in the window would do for this order.
fn Bakery.ready_for(self, id: Int) -> Int {
  @kitchen.items.count(item => @orders[id].can_take(item))
}

pub fn Bakery.can_serve(self, id: Int) -> Bool {
  claim result == (rulebook.is_waiting(self, id) and rulebook.can_fill(@kitchen, @orders[id]))

  0 <= id < @orders.size and @status(id) == :waiting and @ready_for(id) >= @orders[id].count
}

pub fn Bakery.play(edit self, move: Move) {
  spec before = old @kitchen
  claim succeeds == rulebook.allows(old self, move)
  claim if fails { identical(self, old self) }
  claim @kitchen.minute == before.minute and @kitchen.oven.heat == before.oven.heat
  claim @orders == old @orders and @visits == old @visits
  claim @kitchen.items.size >= before.items.size

  // No move touches the oven, except to light its fire or rake it out.
  claim @kitchen.oven.chills == before.oven.chills
  claim if succeeds {
    @kitchen.oven.fire_minutes == match move {
      :light_fire => some(0)
      :rake_out => none
      else => before.oven.fire_minutes
    }
  }

  // No move changes any dough.
  claim every id, was in before.items { @kitchen.items[id].dough == was.dough }

  // A move takes only what it names, and only to where it says.
  claim if succeeds {
    every id in 0..before.items.size {
      rulebook.may_leave(move, before, id, @kitchen.items[id].place)
    }
  }

  claim if succeeds and move is :serve(id) { rulebook.is_served(self, id) }
  claim if succeeds and move is :load(_, patch) {
    @kitchen.items.any(item => item.place == :oven(patch))
  }

  // Nothing enters or leaves the oven past another loaf.
  claim every id, was in before.items {
    now = @kitchen.items[id]
    now.place == was.place
      or (rulebook.is_in_reach(was, before.items) and rulebook.is_in_reach(now, before.items))
  }

  // What's newly mixed has no history, and starts on a shelf.
  claim every id in before.items.size..@kitchen.items.size {
    @kitchen.items[id].dough.history.is_empty() and @kitchen.items[id].place is :shelf(_)
  }

  // Only a tray or a fire costs anything, and a tray is three pieces of what was paid for.
  claim if succeeds { @spent == old @spent + rulebook.cost(move) }
  claim if succeeds {
    @kitchen.items.size == before.items.size + if move is :mix(_) { 3 } else { 0 }
  }

  claim every id in before.items.size..@kitchen.items.size {
    move == :mix(@kitchen.items[id].dough.recipe)
  }

  // It goes on the warm shelf if it has to rise and the cool one if not, unless that's full.
  claim if move is :mix(recipe) {
    best: Shelf = if recipe == :custard { :cool } else { :warm }
    every id in before.items.size..@kitchen.items.size {
      @kitchen.items[id].is_on(best) == rulebook.has_room(before, best)
        and rulebook.is_bare(before, @kitchen.items[id].place)
    }
  }

  if @is_closed() { fail Refusal.closed }
  match move {
    :mix(recipe) => {
      @kitchen.mix(recipe)
      @spent += recipe.tray_cost
    }
    :shift(slot) => @kitchen.shift(slot)
    :discard_tray(slot) => @kitchen.discard_tray(slot)
    :load(slot, patch) => @kitchen.load(slot, patch)
    :unload(patch) => @kitchen.unload(patch)
    :discard(id) => @kitchen.discard(id)
    :light_fire => {
      @kitchen.light_fire()
      @spent += firewood_cost
    }
    :rake_out => @kitchen.rake_out()
    :serve(id) => @serve(id)
  }
}

// A customer whose time is up takes the order from the window if it's there, and leaves either way.
// Then the clock moves on, and whoever is passing looks in at what's left.
pub fn Bakery.pass_minute(edit self) {
  spec before = old @kitchen
  claim @kitchen.minute == old @kitchen.minute + 1
    and @kitchen.items.size == old @kitchen.items.size

  claim @orders == old @orders and @spent == old @spent

  // It fills an order only for someone whose time is up, who never leaves while the window has it.
  claim every id, was in before.items {
    if not was.is_sold() and @kitchen.items[id].place is :sold(:order(order), _) {
      @orders[order].due == @kitchen.minute
    }
  }

  claim every id, order in @orders {
    if rulebook.is_waiting(old self, id) and order.due == @kitchen.minute {
      rulebook.is_served(self, id) or not rulebook.can_fill(@kitchen, order)
    }
  }

  // Whoever is passing buys one piece, unless there's nothing whole, fresh and spare for them.
  claim every folk: Folk {
    sales = @sales_to(folk) - old @sales_to(folk)
    has_choice = rulebook.is_passing(self, folk) and any item in @kitchen.items {
      rulebook.is_on_offer(
        item,
        @kitchen.items,
        rulebook.waiting(self),
        folk.recipe,
        @kitchen.minute,
      )
    }

    sales == 1 or (sales == 0 and not has_choice)
  }

  // With that piece put back, it's the one to choose, and the orders would lack just as much.
  claim every id, was in before.items {
    if not was.is_sold() and @kitchen.items[id].place is :sold(:passer_by(folk), _) {
      (found, waiting) = (@kitchen.items + [was], rulebook.waiting(self))
      rulebook.is_first_choice(was, found, waiting, folk.recipe, @kitchen.minute)
        and rulebook.unfilled(@kitchen.items, waiting, folk.recipe)
          == rulebook.unfilled(found, waiting, folk.recipe)
    }
  }

  // Time takes nothing out of the oven, and puts nothing in.
  claim every id, was in old @kitchen.items { @kitchen.items[id].patch() == was.patch() }

  // Each item's history gains the temperature of the place where it is.
  claim every id, was in before.items {
    rulebook.has_aged(was, @kitchen.items[id].dough, before.oven)
  }

  // The oven falls unless it's being fired, and no fire lights itself.
  claim if not before.oven.is_firing() {
    not @kitchen.oven.is_firing()
      and (@kitchen.oven.heat < before.oven.heat or @kitchen.oven.heat == 20_00)
  }

  // A fire heats it until it's full, and nothing bakes meanwhile.
  claim if before.oven.is_firing() {
    (@kitchen.oven.heat > before.oven.heat or @kitchen.oven.heat == 280_00)
      and @kitchen.oven.is_firing() == (@kitchen.oven.heat < 280_00)
  }

  claim if before.oven.is_firing() {
    every id, was in before.items {
      now = @kitchen.items[id].dough
      now.bake == was.dough.bake and now.color == was.dough.color
    }
  }

  // Each loaf chills the patch that it's on, and the bare ones recover.
  claim every patch: Patch {
    if before.items.any(item => item.place == :oven(patch)) {
      @kitchen.oven.is_chilled_since(before.oven, patch)
    } else {
      @kitchen.oven.has_recovered_since(before.oven, patch)
    }
  }

  for id in 0..@orders.size {
    invariant every at, was in before.items {
      now = @kitchen.items[at]
      now == was
        or (was.is_in_window()
          and now.dough == was.dough
          and now.place is :sold(:order(order), coins)
          and rulebook.is_waiting(old self, order)
          and @orders[order].due == before.minute + 1
          and coins == rulebook.bill(@orders[order], was, before.minute))
    }

    invariant every earlier in 0..id {
      if rulebook.is_waiting(old self, earlier) and @orders[earlier].due == before.minute + 1 {
        rulebook.is_served(self, earlier) or not rulebook.can_fill(@kitchen, @orders[earlier])
      }
    }

    if @orders[id].due == @kitchen.minute + 1 and @can_serve(id) {
      // Serving those ahead can't have brought this customer in. This step speeds up the proof.
      prove rulebook.is_waiting(old self, id)
      @hand_over(id)
    }
  }

  @kitchen.pass_minute()

  // The passer-by finds the window as the orders left it. These steps speed up the proof.
  prove every at, was in before.items {
    now = @kitchen.items[at]
    rulebook.goes_forward(was, now, before.minute)
      and (not now.is_in_window() or now == was)
      and (now.place == was.place
        or (now.place is :sold(:order(order), coins)
          and rulebook.is_waiting(old self, order)
          and coins == rulebook.bill(@orders[order], was, before.minute)))
  }

  prove every folk: Folk { @sales_to(folk) == old @sales_to(folk) }
  prove every id, order in @orders {
    if rulebook.is_waiting(old self, id) and order.due == @kitchen.minute {
      rulebook.is_served(self, id) or not rulebook.can_fill(@kitchen, order)
    }
  }

  if @crowds.first_where(crowd => crowd.passes_at(@kitchen.minute)) is some(crowd) {
    prove every folk: Folk { rulebook.is_passing(self, folk) == (folk == crowd.folk) }
    @greet(crowd.folk)
  }
}

// One passer-by buys a piece, or walks on.
fn Bakery.greet(edit self, folk: Folk) {
  // Whatever the rule for what's spare, no order that the window could fill is left unable to be.
  claim every order in rulebook.waiting(old self) {
    if rulebook.can_fill(old @kitchen, order) { rulebook.can_fill(@kitchen, order) }
  }

  claim every order in @orders {
    if rulebook.can_fill(@kitchen, order) { rulebook.can_fill(old @kitchen, order) }
  }

  // They buy one piece if there's any on offer, and otherwise nothing changes.
  spec has_choice = any item in old @kitchen.items {
    rulebook.is_on_offer(
      item,
      old @kitchen.items,
      rulebook.waiting(old self),
      folk.recipe,
      old @kitchen.minute,
    )
  }

  claim every other: Folk {
    @sales_to(other) == old @sales_to(other) + if has_choice and other == folk { 1 } else { 0 }
  }

  claim has_choice or @kitchen == old @kitchen

  // Nobody starts or stops waiting, and only the piece that's chosen changes.
  claim rulebook.waiting(self) == rulebook.waiting(old self)
  claim every id, was in old @kitchen.items {
    (found, waiting) = (@kitchen.items + [was], rulebook.waiting(self))
    @kitchen.items[id] == was
      or (@kitchen.items[id].dough == was.dough
        and @kitchen.items[id].place
          == :sold(:passer_by(folk), rulebook.plain_bill(folk.recipe, was, @kitchen.minute))
        and rulebook.is_first_choice(was, found, waiting, folk.recipe, @kitchen.minute)
        and rulebook.unfilled(@kitchen.items, waiting, folk.recipe)
          == rulebook.unfilled(found, waiting, folk.recipe))
  }

  minute = @kitchen.minute
  outcome: passing.Outcome = if passing.pick(@kitchen.items, @waiting(), folk.recipe, minute)
      is some(id) {
    coins = folk.recipe.price + tip_for(@kitchen.items[id], minute)
    spec (found, piece, waiting) = (@kitchen.items, @kitchen.items[id], rulebook.waiting(self))
    @kitchen.sell(id, :passer_by(folk), coins)
    prove every shade: Shade {
      rulebook.spare(@kitchen.items + [piece], waiting, folk.recipe, shade)
        == rulebook.spare(found, waiting, folk.recipe, shade)
    }

    prove every order in waiting {
      if rulebook.can_fill(old @kitchen, order) { rulebook.can_fill(@kitchen, order) }
    } by {
      if order.accepts(piece.dough) {
        rulebook.unmissed_is_extra(piece.dough, found, waiting, order)
      }
    }

    :paid(coins)
  } else {
    :walked_on(passing.reason(@kitchen.items, folk.recipe, minute))
  }

  @visits.push(Visit { folk, minute, outcome })
}

fn Bakery.serve(edit self, id: Int) {
  claim succeeds == old @can_serve(id)
  claim if succeeds { @status(id) == :served }

  if not 0 <= id < @orders.size or @status(id) != :waiting { fail Refusal.not_waiting }
  if not @can_serve(id) { fail Refusal.too_few }
  @hand_over(id)
}

fn Bakery.hand_over(edit self, id: Int) {
  require @can_serve(id)

  // It changes no item, except by selling it from the window to this customer at their price.
  claim @kitchen.items.size == old @kitchen.items.size and every at, was in old @kitchen.items {
    now = @kitchen.items[at]
    now == was
      or (was.is_in_window()
        and now.dough == was.dough
        and now.place == :sold(:order(id), rulebook.bill(@orders[id], was, @kitchen.minute)))
  }

  // If the window has enough for everyone, it doesn't matter who is served first.
  spec rest = rulebook.others_waiting(old self, id)
  spec recipe = (old @orders)[id].recipe
  spec had_enough = rulebook.can_fill_all(old @kitchen.items, rest + [(old @orders)[id]], recipe)
  claim if had_enough { rulebook.can_fill_all(@kitchen.items, rest, recipe) }

  order = @orders[id]
  others = @others_waiting(id)
  for handed in 0..order.count {
    invariant @kitchen.items.count(item => item.is_sold_to(id)) == handed
    invariant @kitchen.items.size == old @kitchen.items.size
    invariant every at, was in old @kitchen.items {
      now = @kitchen.items[at]
      now == was
        or (order.can_take(was)
          and now.dough == was.dough
          and now.is_sold_to(id)
          and now.coins() == rulebook.bill(order, was, @kitchen.minute))
    }

    invariant every other in 0..@orders.size {
      other == id
        or @kitchen.items.count(item => item.is_sold_to(other))
          == (old @kitchen.items).count(item => item.is_sold_to(other))
    }

    // The window never runs out partway through an order.
    invariant @kitchen.items.count(item => order.can_take(item)) >= order.count - handed

    // There's still enough for the others, on top of the rest of this order.
    invariant if had_enough {
      golden = rulebook.spare(@kitchen.items, others, recipe, :golden)
      dark = rulebook.spare(@kitchen.items, others, recipe, :dark)
      left = order.count - handed
      golden >= (if order.crust == :golden { left } else { 0 })
        and dark >= (if order.crust == :dark { left } else { 0 })
        and golden + dark >= rulebook.demand(others, recipe, :either) + left
    }

    pick = serving.pick(@kitchen.items, order, others) else panic("the window was counted first")
    coins = order.unit_price() + tip_for(@kitchen.items[pick], @kitchen.minute)
    @kitchen.sell(pick, :order(id), coins)
  }
}

fn Bakery.others_waiting(self, id: Int) -> List<Order> {
  claim result == rulebook.others_waiting(self, id)

  @orders_that_are(:waiting).filter(other => other != id).map(other => @orders[other])
}

// How many of a crowd have bought something.
pub fn Bakery.sales_to(self, folk: Folk) -> Int {
  @kitchen.items.count(item => item.is_sold_to_crowd(folk))
}

// What an order's customer paid, with tips.
pub fn Bakery.paid_for(self, id: Int) -> Int {
  claim result == @kitchen.items.sum(item => {
    if item.place is :sold(:order(buyer), coins) and buyer == id { coins } else { 0 }
  })

  @kitchen.items.filter(item => item.is_sold_to(id)).sum(item => item.coins())
}
