// Which pieces come out of the oven when the baker draws out what's done.
import ./bakery { Bakery }
import ./floor { Patch, patches }
import ./kitchen { Kitchen }
import ./rulebook

// They're listed from the front, so that each is in reach when its turn comes.
pub fn to_draw(bakery: Bakery) -> List<Patch> {
  claim every patch: Patch { result.has(patch) == rulebook.is_in_batch(bakery, patch) }
  claim every later in 0..result.size {
    every earlier in 0..later {
      result[earlier] != result[later] and not result[later].is_in_front_of(result[earlier])
    }
  }

  if bakery.is_closed() { return [] }
  prove every patch: Patch { patches.has(patch) }
  prove every patch: Patch {
    can_come_out(bakery.kitchen, patch) == rulebook.is_in_batch(bakery, patch)
  }

  patches.reversed().filter(patch => can_come_out(bakery.kitchen, patch))
}

// The paddle can't reach through another loaf, so whatever is in front has to be done too.
fn can_come_out(kitchen: Kitchen, patch: Patch) -> Bool {
  kitchen.items.any(item => item.place == :oven(patch) and item.dough.is_done())
    and not kitchen.items.any(item => {
      item.place is :oven(near) and near.is_in_front_of(patch) and not item.dough.is_done()
    })
}
