// The four things that the bakery makes, from the hottest bake to the coolest.

pub const tray_size = 3

// rising_minutes is on a shelf at 30°, and baking_minutes is on a floor at best_heat.
pub table Recipe | title: Str | price: Int | tray_cost: Int | rising_minutes: Int | best_heat: Int
    | baking_minutes: Int {
  baguette | "Baguette" | 5 | 3 | 35 | 250 | 16
  loaf     | "Loaf"     | 6 | 4 | 45 | 220 | 24
  bun      | "Bun"      | 3 | 2 | 30 | 190 | 14
  custard  | "Custard"  | 4 | 3 | 0  | 160 | 20
}

pub fn Recipe.has_yeast(self) -> Bool { @rising_minutes > 0 }

pub fn Recipe.plural(self) -> Text {
  if self == :loaf { "loaves" } else { "{@name}s" }
}

// Gives words such as "1 loaf" or "3 loaves".
pub fn Recipe.counted(self, count: Int) -> Text {
  if count == 1 { "1 {@name}" } else { "{count} {@plural()}" }
}

// The range of the oven's temperature that suits a recipe, in which at least one row of the floor
// bakes it golden. It's above best_heat, since dough chills the floor.
pub data Band { low: Int, high: Int }

pub table band(recipe: Recipe) -> Band {
  :baguette => Band { low: 255, high: 280 }
  :loaf     => Band { low: 230, high: 255 }
  :bun      => Band { low: 195, high: 230 }
  :custard  => Band { low: 160, high: 195 }
}
