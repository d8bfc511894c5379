// Looks ahead on a copy of the oven, as an old hand does by throwing flour on the floor.
import ./dough { Dough }
import ./floor { Patch }
import ./kitchen { Kitchen }
import ./order { Order }
import ./recipe { Recipe }

// hot bakes dark with no golden moment, and too_hot burns before the middle is baked.
pub type Outlook = good(minutes: Int) | hot(minutes: Int) | too_hot | too_cool

// How a fresh piece would bake on this patch, if nothing else went in or out meanwhile.
pub fn outlook(kitchen: Kitchen, recipe: Recipe, patch: Patch) -> Outlook {
  loaded = kitchen.loaded_patches() + [patch]
  var oven = copy kitchen.oven, piece = Dough(recipe)
  while piece.bake_percent() < dough.baked_from or piece.shade() == :pale {
    piece.spend(:baking(oven.degrees_at(patch)))
    oven.pass_minute(loaded)
    if piece.shade() == :burnt { return :too_hot }
    if piece.bake_percent() >= dough.dry_from { return :too_cool }
  }

  minutes = piece.history.size
  if piece.shade() == :golden { :good(minutes) } else { :hot(minutes) }
}

// Whether the order would take this piece at some minute of its bake there, on the same terms.
pub fn would_suit(kitchen: Kitchen, take piece: Dough, patch: Patch, order: Order) -> Bool {
  loaded = kitchen.loaded_patches() + [patch]
  var oven = copy kitchen.oven
  while not order.accepts(piece) {
    if piece.bake_percent() >= dough.dry_from { return false }
    piece.spend(:baking(oven.degrees_at(patch)))
    oven.pass_minute(loaded)
  }

  true
}

// The oven's temperature now and after each coming minute, with nothing baking in it.
pub fn coming_degrees(kitchen: Kitchen, minutes: Int) -> List<Int> {
  var oven = copy kitchen.oven, degrees = List<Int>()
  for _ in 0..=minutes {
    degrees.push(oven.degrees())
    oven.pass_minute([])
  }

  degrees
}
