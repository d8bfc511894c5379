// What the tests of the rules share.
import ./bakery { Bakery }
import ./dough { Degrees, Dough }
import ./journal { Workday }
import ./kitchen { Kitchen }
import ./order { Count, Crust, Order }
import ./recipe { Recipe }
import ./shelves { Slot }

// The first place on each shelf.
pub const warm_tray = Slot { shelf: :warm, position: 0 }
pub const cool_tray = Slot { shelf: :cool, position: 0 }

pub trait Clocked {
  now(self) -> Int
  tick(edit self)
}

pub Kitchen is Clocked {
  fn now(self) -> Int { @minute }
  fn tick(edit self) { @pass_minute() }
}

pub Bakery is Clocked {
  fn now(self) -> Int { @kitchen.minute }
  fn tick(edit self) { @pass_minute() }
}

pub Workday is Clocked {
  fn now(self) -> Int { @journal.minute }
  fn tick(edit self) { @pass_minute() }
}

pub fn wait<T: Clocked>(edit clocked: T, minutes: Int) {
  for _ in 0..minutes { clocked.tick() }
}

pub fn wait_until<T: Clocked>(edit clocked: T, minute: Int) {
  wait(edit clocked, minute - clocked.now())
}

// Unless it's told otherwise, it has risen fully and been baked at its best heat.
pub fn baguette(baked: Int = 0, rested: Int = 35, degrees: Degrees = 250) -> Dough {
  var piece = Dough(:baguette)
  for _ in 0..rested { piece.spend(:resting(30)) }
  for _ in 0..baked { piece.spend(:baking(degrees)) }
  piece
}

expect [16, 25].map(baked => (baguette(baked).fault(), baguette(baked).shade()))
  == [(none, :golden), (none, :dark)]

// An easy order for one piece, which is waiting from the start.
pub fn one(recipe: Recipe, due: Int) -> Order {
  Order { customer: :remy, recipe, count: 1, crust: :either, placed: 0, due }
}

pub fn baguettes(count: Count, crust: Crust = :either, placed: Int = 0, due: Int = 100) -> Order {
  Order { ..one(:baguette, due), count, crust, placed }
}
