// What one passer-by makes of the shop window.
import ./crowd { Folk }
import ./item { Item }
import ./order { Order }
import ./recipe { Recipe }
import ./rulebook
import ./shares

// A passer-by wants nothing that has been out of the oven this long.
pub const fresh_minutes = 45

pub table Reason | text: Str {
  spoken_for     | "spoken for"
  not_fresh      | "not fresh"
  nothing        | "nothing for me"
}

pub type Outcome = paid(coins: Int) | walked_on(Reason)
pub data Visit { folk: Folk, key minute: Int, outcome: Outcome }

fn is_fresh(item: Item, minute: Int) -> Bool {
  item.place is :window(since) and minute - since < fresh_minutes
}

fn is_fit(item: Item, recipe: Recipe) -> Bool {
  item.is_in_window() and item.dough.recipe == recipe and item.dough.fault() is none
}

// It's in the window and an order would take it, but it's too old for passers-by.
pub fn is_past_fresh(item: Item, minute: Int) -> Bool {
  is_fit(item, item.dough.recipe) and not is_fresh(item, minute)
}

// The oldest piece that's fit, fresh and spare, and golden before dark.
pub fn pick(items: [Item], waiting: [Order], recipe: Recipe, minute: Int) -> Int? {
  claim if result is some(id) {
    0 <= id < items.size and rulebook.is_first_choice(items[id], items, waiting, recipe, minute)
  } else {
    every item in items {
      not rulebook.is_on_offer(item, items, waiting, recipe, minute)
    }
  }

  var offered = List<Int>()
  for id, item in items {
    invariant every at: Int {
      offered.has(at)
        == (0 <= at < id and rulebook.is_on_offer(items[at], items, waiting, recipe, minute))
    }

    if is_fit(item, recipe)
        and is_fresh(item, minute)
        and shares.can_spare(items, waiting, item.dough) {
      offered.push(id)
    }
  }

  offered.min_by(id => (items[id].shown_since(), items[id].dough.shade() == :dark))
}

// Why someone walks on when there's nothing to pick.
pub fn reason(items: [Item], recipe: Recipe, minute: Int) -> Reason {
  if items.any(item => is_fit(item, recipe) and is_fresh(item, minute)) { return :spoken_for }
  if items.any(item => is_fit(item, recipe)) { :not_fresh } else { :nothing }
}
