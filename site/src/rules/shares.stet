// How a recipe is shared out among the waiting orders, counting each piece once. The counter's
// tallies, Old Marthe's advice, and what a customer or a passer-by is handed all rest on this.
import ./dough { Dough, Shade }
import ./item { Item }
import ./order { Crust, Order }
import ./recipe { Recipe }
import ./rulebook

// How many more pieces an order needs, once it has had a share.
pub data Lack { order: Order, count: Int } where count >= 0

// A count of one recipe's fit pieces, by their crust.
pub data Stock { golden: Int, dark: Int }

pub fn Stock.of_shade(self, shade: Shade) -> Int {
  if shade == :dark { @dark } else { @golden }
}

fn Stock.total(self) -> Int { @golden + @dark }

fn on_show(items: [Item], recipe: Recipe) -> Stock {
  Stock { golden: count_shown(items, recipe, :golden), dark: count_shown(items, recipe, :dark) }
}

// The orders that name a crust have first call on it, and this is what they leave.
fn Stock.left_by(self, orders: [Order], recipe: Recipe) -> Stock {
  Stock {
    golden: max(@golden - wanted(orders, recipe, :golden), 0),
    dark: max(@dark - wanted(orders, recipe, :dark), 0),
  }
}

// What's in the window for an easy customer or a passer-by.
pub fn unreserved(items: [Item], orders: [Order], recipe: Recipe) -> Stock {
  claim result.golden == max(rulebook.spare(items, orders, recipe, :golden), 0)
  claim result.dark == max(rulebook.spare(items, orders, recipe, :dark), 0)

  on_show(items, recipe).left_by(orders, recipe)
}

// The window goes to the orders that name a crust, and then to the easy ones, each by due time.
// The result is by due time too.
pub fn share_window(items: [Item], orders: [Order], recipe: Recipe) -> List<Lack> {
  claim result.sum(lack => lack.count) == rulebook.unfilled(items, orders, recipe)
  claim result.sum(dark_count) == max(-rulebook.spare(items, orders, recipe, :dark), 0)
  claim every lack in result { orders.has(lack.order) and lack.order.recipe == recipe }

  queue = orders.filter(order => order.recipe == recipe).sorted_by(order => order.due)
  stock = on_show(items, recipe)
  var golden = stock.golden, dark = stock.dark
  var spare = stock.left_by(queue, recipe).total()
  var lacks = List<Lack>()

  // Filtering and sorting lose none of the demand. This step steadies the proof.
  prove every crust: Crust {
    rulebook.demand(queue, recipe, crust) == rulebook.demand(orders, recipe, crust)
  }

  spec (all_golden, all_dark, all_spare) = (golden, dark, spare)
  for turn, order in queue {
    invariant {
      for_golden = rulebook.demand(queue[..turn], recipe, :golden)
      for_dark = rulebook.demand(queue[..turn], recipe, :dark)
      for_either = rulebook.demand(queue[..turn], recipe, :either)
      golden == max(all_golden - for_golden, 0)
        and dark == max(all_dark - for_dark, 0)
        and spare == max(all_spare - for_either, 0)
        and lacks.sum(dark_count) == max(for_dark - all_dark, 0)
        and lacks.sum(lack => lack.count)
          == max(for_golden - all_golden, 0)
            + max(for_dark - all_dark, 0)
            + max(for_either - all_spare, 0)
    }

    edit pile = match order.crust {
      :golden => golden
      :dark => dark
      :either => spare
    }

    share = min(pile, order.count)
    pile -= share
    lacks.push(Lack { order, count: order.count - share })
  }

  lacks
}

// How many pieces in the window are this order's. It has to be one of the orders.
pub fn share_of(items: [Item], orders: [Order], order: Order) -> Int {
  lack = share_window(items, orders, order.recipe).first_where(lack => lack.order == order)
  order.count - (lack else panic("the order is among those that share")).count
}

// What's baking goes to what the orders lack, in turn. Any that's left over is for nobody.
fn share_oven(lacks: [Lack], baking: Int) -> List<Lack> {
  var left = baking, remaining = List<Lack>()
  for lack in lacks {
    share = min(left, lack.count)
    left -= share
    remaining.push(Lack { ..lack, count: lack.count - share })
  }

  remaining
}

// Whether every piece that's baking goes to an order for dark.
pub fn is_all_for_dark(lacks: [Lack], baking: Int) -> Bool {
  claim if result { baking <= lacks.sum(dark_count) }

  lacking_dark(lacks) - lacking_dark(share_oven(lacks, baking)) == baking
}

fn lacking_dark(lacks: [Lack]) -> Int {
  lacks.sum(lack => if lack.order.crust == :dark { lack.count } else { 0 })
}

// The orders that still lack some, once they've had their shares of what's baking too.
pub fn still_short(lacks: [Lack], baking: Int) -> List<Order> {
  claim every order in result { lacks.any(lack => lack.order == order) }

  share_oven(lacks, baking).filter(lack => lack.count > 0).map(lack => lack.order)
}

// Whether a piece like this one, which is fit and in the window, would be left over after the
// shares.
pub fn can_spare(items: [Item], orders: [Order], piece: Dough) -> Bool {
  claim result == rulebook.is_unmissed(piece, items, orders)

  left = unreserved(items, orders, piece.recipe)
  left.of_shade(piece.shade()) > 0 and left.total() > wanted(orders, piece.recipe, :either)
}

pub spec fn dark_count(lack: Lack) -> Int {
  if lack.order.crust == :dark { lack.count } else { 0 }
}

fn count_shown(items: [Item], recipe: Recipe, shade: Shade) -> Int {
  items.count(item => {
    piece = item.dough
    item.is_in_window()
      and piece.fault() is none
      and (piece.recipe, piece.shade()) == (recipe, shade)
  })
}

fn wanted(orders: [Order], recipe: Recipe, crust: Crust) -> Int {
  orders.sum(order => if (order.recipe, order.crust) == (recipe, crust) { order.count } else { 0 })
}
