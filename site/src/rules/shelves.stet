// Trays wait on two shelves: a warm one against the oven's wall, and a cool one in the larder.
import json { Json }
import ./dough { Degrees }
import ./oven { Oven }

pub const slots_per_shelf = 3
pub const cool_degrees = 8

pub type Shelf = warm | cool
pub type Position = Int where 0 <= it < slots_per_shelf
pub data Slot { shelf: Shelf, position: Position }
pub Slot is Json

pub fn Shelf.other(self) -> Shelf {
  if self == :warm { :cool } else { :warm }
}

pub fn Shelf.slots(self) -> List<Slot> { [0, 1, 2].map(position => Slot { shelf: self, position }) }

// The warm shelf borrows its heat from the oven, so it falls too.
pub fn Shelf.degrees(self, oven: Oven) -> Degrees {
  claim if self == :warm { 22 <= result <= 32 } else { result == 8 }

  if self == :warm { 22 + oven.degrees() / 28 } else { cool_degrees }
}
