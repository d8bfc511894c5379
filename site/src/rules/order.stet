// What the villagers ask for, and what they pay.
import ./dough { Dough }
import ./item { Item }
import ./recipe { Recipe }

// Anything that's sold this soon after it leaves the oven earns a tip.
pub const warm_minutes = 15
pub const tip = 1

pub table Customer | title: Str {
  odile            | "Widow Odile"
  anselm           | "Father Anselm"
  margot           | "Margot of the inn"
  bastien          | "Bastien the smith"
  perrin           | "Doctor Perrin"
  lucie            | "Little Lucie"
  gaspard          | "Mayor Gaspard"
  colette          | "Colette the post"
  remy             | "Rémy the shepherd"
  yasmine          | "Miss Yasmine"
}

// A customer who is particular about the crust pays extra for each item.
pub table Crust | title: Str       | extra: Int {
  either        | "golden or dark" | 0
  golden        | "golden"         | 1
  dark          | "dark"           | 2
}

pub type Count = Int where it >= 1

// placed and due are minutes since the shop opened.
pub data Order {
  customer: Customer,
  recipe: Recipe,
  count: Count,
  crust: Crust,
  placed: Int,
  due: Int,
}

pub fn Order.unit_price(self) -> Int { @recipe.price + @crust.extra }

pub fn Order.price(self) -> Int { @count * @unit_price() }

pub fn Order.accepts(self, dough: Dough) -> Bool {
  claim result
    == (dough.recipe == @recipe
      and dough.fault() is none
      and (@crust != :golden or dough.shade() == :golden)
      and (@crust != :dark or dough.shade() == :dark))

  // The same in the dough's own figures, which no helper or constant can move. So nobody is handed
  // something raw or burnt, or that never rose.
  claim result
    == (dough.recipe == @recipe
      and (@recipe == :custard or 80_00 <= dough.rise < 140_00)
      and 100_00 <= dough.bake < 190_00
      and match @crust {
        :either => 40_00 <= dough.color < 92_00
        :golden => 40_00 <= dough.color < 65_00
        :dark => 65_00 <= dough.color < 92_00
      })

  dough.recipe == @recipe and dough.fault() is none and match @crust {
    :either => true
    :golden => dough.shade() == :golden
    :dark => dough.shade() == :dark
  }
}

pub fn Order.can_take(self, item: Item) -> Bool { item.is_in_window() and @accepts(item.dough) }

pub fn tip_for(item: Item, minute: Int) -> Int {
  if is_warm(item, minute) { tip } else { 0 }
}

pub fn is_warm(item: Item, minute: Int) -> Bool {
  item.place is :window(since) and minute - since < warm_minutes
}
