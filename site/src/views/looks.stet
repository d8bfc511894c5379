// How dough and heat look. Colors and shapes are worked out from the same figures as the rules use.
import ../rules/dough { Dough }
import ../rules/recipe { Recipe }

pub data Color { red: Int, green: Int, blue: Int }

// A ramp gives a color for each of some rising values, and blends between them.
data Stop { at: Int, color: Color }

fn stop(at: Int, hex: Int) -> Stop {
  Stop { at, color: Color { red: hex >> 16, green: (hex >> 8) & 255, blue: hex & 255 } }
}

const crust_ramp: List<Stop> = [
  stop(0, 0xf3e7cb),
  stop(25, 0xefd59e),
  stop(dough.golden_from, 0xe8b158),
  stop(dough.dark_from, 0xbd6d26),
  stop(dough.burnt_from, 0x63300f),
  stop(115, 0x211712),
]

const brick_ramp: List<Stop> = [
  stop(100, 0x353238),
  stop(160, 0x54403c),
  stop(200, 0x70402e),
  stop(240, 0x9a4220),
  stop(280, 0xcb5a1c),
]

// By minutes since the shop opened.
const sky_ramp: List<Stop> = [
  stop(0, 0x1b2347),
  stop(45, 0x4b3f6e),
  stop(90, 0xd98a72),
  stop(140, 0xe9c79a),
  stop(155, 0xc4e0ee),
  stop(220, 0x8cc4e8),
]

fn blend(ramp: [Stop], value: Int) -> Color {
  above = ramp.find_where(stop => stop.at > value) else return ramp[ramp.size - 1].color
  if above == 0 { return ramp[0].color }
  (low, high) = (ramp[above - 1], ramp[above])
  (part, whole) = (value - low.at, high.at - low.at)
  Color {
    red: low.color.red + (high.color.red - low.color.red) * part / whole,
    green: low.color.green + (high.color.green - low.color.green) * part / whole,
    blue: low.color.blue + (high.color.blue - low.color.blue) * part / whole,
  }
}

pub fn crust_color(piece: Dough) -> Color { blend(crust_ramp, piece.color_percent()) }

pub fn brick_color(degrees: Int) -> Color { blend(brick_ramp, degrees) }

pub fn sky_color(minute: Int) -> Color { blend(sky_ramp, minute) }

// Ripe dough springs in its first minutes in the oven. This goes from 0 to 1 as it does.
pub fn spring(piece: Dough) -> F64 {
  if piece.ripeness() != :ripe { return 0.0 }
  F64(min(piece.bake_percent(), 40)) / 40.0
}

// Its height, where 1 is fully risen. Dough swells until it's overblown, and then it sinks.
pub fn height(piece: Dough) -> F64 {
  if not piece.recipe.has_yeast() { return 1.0 }
  swelling = F64(min(piece.rise_percent(), dough.ripe_until)) * 0.005
  sinking = F64((piece.rise_percent() - dough.ripe_until).clamp(0, 12)) * 0.055
  0.5 + swelling - sinking + 0.2 * spring(piece)
}

pub fn width(piece: Dough) -> F64 {
  if not piece.recipe.has_yeast() { return 1.0 }
  0.8 + F64(min(piece.rise_percent(), 150)) * 0.002
}

// A piece that was made just as its recipe says, for the pictures on buttons and orders.
pub fn ideal(recipe: Recipe, shade: dough.Shade = :golden) -> Dough {
  var piece = Dough(recipe)
  for _ in 0..recipe.rising_minutes { piece.spend(:resting(30)) }
  color = if shade == :dark { 82 } else { 52 }
  while piece.color_percent() < color { piece.spend(:baking(dough.Degrees(recipe.best_heat))) }
  piece
}
