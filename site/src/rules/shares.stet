// How Old Marthe shares out a recipe among the orders, counting each piece once.
import ./dough { Dough, Shade }
import ./item { Item }
import ./order { Crust, Order }
import ./recipe { Recipe }
import ./rulebook

// How many more pieces an order needs, once it has had its share of the window.
pub data Lack { order: Order, count: Int } where count >= 0

// The window goes to the orders that name a crust, and then to the easy ones, each by due time.
// The result is by due time too.
pub fn share_window(items: [Item], orders: [Order], recipe: Recipe) -> List<Lack> {
  claim result.sum(lack => lack.count) == rulebook.unfilled(items, orders, recipe)
  claim result.sum(dark_count) == max(-rulebook.spare(items, orders, recipe, :dark), 0)
  claim every lack in result { orders.has(lack.order) and lack.order.recipe == recipe }

  queue = orders.filter(order => order.recipe == recipe).sorted_by(order => order.due)
  var golden = on_show(items, recipe, :golden), dark = on_show(items, recipe, :dark)
  var spare = max(golden - wanted(queue, :golden), 0) + max(dark - wanted(queue, :dark), 0)
  var lacks = List<Lack>()

  // Filtering and sorting lose none of the demand. This step steadies the proof.
  prove every crust: Crust {
    rulebook.demand(queue, recipe, crust) == rulebook.demand(orders, recipe, crust)
  }

  spec (all_golden, all_dark, all_spare) = (golden, dark, spare)
  for turn, order in queue {
    invariant {
      for_golden = rulebook.demand(queue[..turn], recipe, :golden)
      for_dark = rulebook.demand(queue[..turn], recipe, :dark)
      for_either = rulebook.demand(queue[..turn], recipe, :either)
      golden == max(all_golden - for_golden, 0)
        and dark == max(all_dark - for_dark, 0)
        and spare == max(all_spare - for_either, 0)
        and lacks.sum(dark_count) == max(for_dark - all_dark, 0)
        and lacks.sum(lack => lack.count)
          == max(for_golden - all_golden, 0)
            + max(for_dark - all_dark, 0)
            + max(for_either - all_spare, 0)
    }

    edit pile = match order.crust {
      :golden => golden
      :dark => dark
      :either => spare
    }

    share = min(pile, order.count)
    pile -= share
    lacks.push(Lack { order, count: order.count - share })
  }

  lacks
}

// How many pieces in the window are this order's. It has to be one of the orders.
pub fn share_of(items: [Item], orders: [Order], order: Order) -> Int {
  lack = share_window(items, orders, order.recipe).first_where(lack => lack.order == order)
  order.count - (lack else panic("the order is among those that share")).count
}

// What's baking goes to what the orders lack, in turn. Any that's left over is for nobody.
pub fn is_all_for_dark(lacks: [Lack], baking: Int) -> Bool {
  claim if result { baking <= lacks.sum(dark_count) }

  var left = baking
  for lack in lacks {
    if lack.order.crust == :dark { left -= lack.count } else if lack.count > 0 { break }
  }

  left <= 0
}

// The orders that still lack some, once they've had those shares of what's baking too.
pub fn still_short(lacks: [Lack], baking: Int) -> List<Order> {
  claim every order in result { lacks.any(lack => lack.order == order) }

  var left = baking, short = List<Order>()
  for lack in lacks {
    if lack.count > left { short.push(lack.order) }
    left -= min(left, lack.count)
  }

  short
}

// Whether a piece like this one, which is fit and in the window, would be left over after the
// shares.
pub fn can_spare(items: [Item], orders: [Order], piece: Dough) -> Bool {
  claim result == rulebook.is_unmissed(piece, items, orders)

  queue = orders.filter(order => order.recipe == piece.recipe)
  golden = max(on_show(items, piece.recipe, :golden) - wanted(queue, :golden), 0)
  dark = max(on_show(items, piece.recipe, :dark) - wanted(queue, :dark), 0)
  (if piece.shade() == :dark { dark } else { golden }) > 0
    and golden + dark > wanted(queue, :either)
}

pub spec fn dark_count(lack: Lack) -> Int {
  if lack.order.crust == :dark { lack.count } else { 0 }
}

fn on_show(items: [Item], recipe: Recipe, shade: Shade) -> Int {
  items.count(item => {
    piece = item.dough
    item.is_in_window()
      and piece.fault() is none
      and (piece.recipe, piece.shade()) == (recipe, shade)
  })
}

fn wanted(orders: [Order], crust: Crust) -> Int {
  orders.sum(order => if order.crust == crust { order.count } else { 0 })
}
