// Which piece in the window a customer is handed. passing.stet has a passer-by's pick.
import ./item { Item }
import ./order { Order }
import ./rulebook
import ./shares

// Keeps back what particular customers need. Of the rest, it picks what the fewest others would
// take, and then the freshest.
pub fn pick(items: [Item], order: Order, others: [Order]) -> Int? {
  claim if result is some(id) { 0 <= id < items.size and order.can_take(items[id]) }
  claim (result is none) == (items.count(item => order.can_take(item)) == 0)
  claim if result is some(id) {
    every rival in 0..items.size {
      if order.can_take(items[rival]) {
        not rulebook.is_better_given(items[rival], items[id], items, others)
      }
    }
  }

  // An easy customer gets something spare, unless nothing is.
  claim if result is some(id) and order.crust == :either {
    rulebook.is_spare(items[id], items, others)
      or (rulebook.spare(items, others, order.recipe, :golden) <= 0
        and rulebook.spare(items, others, order.recipe, :dark) <= 0)
  }

  var fitting = List<Int>()
  for id, item in items {
    invariant every at: Int {
      fitting.has(at) == (0 <= at < id and order.can_take(items[at]))
    }

    if order.can_take(item) { fitting.push(id) }
  }

  // A piece is reserved if those who asked for its very crust need all that the window has of it.
  left = shares.unreserved(items, others, order.recipe)
  fitting.min_by(id => {
    piece = items[id].dough
    is_reserved = left.of_shade(piece.shade()) == 0
    takers = others.count(other => other.accepts(piece))
    (is_reserved, takers, -items[id].shown_since())
  })
}
