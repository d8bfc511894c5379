// Looks ahead on a copy of the oven, as an old hand does by throwing flour on the floor.
import ./dough { Dough }
import ./floor { Patch }
import ./kitchen { Kitchen }
import ./order { Order }
import ./oven { Oven }
import ./recipe { Recipe }

// hot bakes dark with no golden moment, and too_hot burns before the middle is baked.
pub type Outlook = good(minutes: Int) | hot(minutes: Int) | too_hot | too_cool

// The terms of every forecast: one more piece goes onto a patch, and nothing else goes in or out
// while it bakes.
type Trial { oven: Oven, loaded: List<Patch>, patch: Patch, piece: Dough }

fn Trial.new(kitchen: Kitchen, take piece: Dough, patch: Patch) -> Trial {
  Trial { oven: kitchen.oven, loaded: kitchen.loaded_patches() + [patch], patch, piece }
}

fn Trial.pass_minute(edit self) {
  @piece.spend(:baking(@oven.degrees_at(@patch)))
  @oven.pass_minute(@loaded)
}

fn Trial.has_dried(self) -> Bool { @piece.bake_percent() >= dough.dry_from }

// How a fresh piece would bake on this patch.
pub fn outlook(kitchen: Kitchen, recipe: Recipe, patch: Patch) -> Outlook {
  var trial = Trial(kitchen, Dough(recipe), patch)
  while trial.piece.bake_percent() < dough.baked_from or trial.piece.shade() == :pale {
    trial.pass_minute()
    if trial.piece.shade() == :burnt { return :too_hot }
    if trial.has_dried() { return :too_cool }
  }

  minutes = trial.piece.history.size
  if trial.piece.shade() == :golden { :good(minutes) } else { :hot(minutes) }
}

// Whether the order would take this piece at some minute of its bake there.
pub fn would_suit(kitchen: Kitchen, take piece: Dough, patch: Patch, order: Order) -> Bool {
  var trial = Trial(kitchen, piece, patch)
  while not order.accepts(trial.piece) {
    if trial.has_dried() { return false }
    trial.pass_minute()
  }

  true
}

// The oven's temperature now and after each coming minute, with nothing baking in it.
pub fn coming_degrees(kitchen: Kitchen, minutes: Int) -> List<Int> {
  var oven = copy kitchen.oven, degrees = List<Int>()
  for _ in 0..=minutes {
    degrees.push(oven.degrees())
    oven.pass_minute([])
  }

  degrees
}
