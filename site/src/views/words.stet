// The words that the page uses for dough, patches and money.
import ../rules/dough { Dough }
import ../rules/floor { Patch }
import ../rules/forecast { Outlook }
import ../rules/order { Order }

// A tone colors a label.
pub type Tone = neutral | good | golden | dark | bad
pub data Label { text: Text, tone: Tone }

pub fn patch_name(patch: Patch) -> Text { "Lane {patch.lane + 1}, {patch.row.name}" }

// What a customer would call it.
pub fn verdict(piece: Dough) -> Label {
  if piece.fault() is some(fault) { return Label { text: fault.name, tone: :bad } }
  Label { text: piece.shade().name, tone: if piece.shade() == :dark { :dark } else { :golden } }
}

// The same, except that more time in the oven may still mend it.
pub fn progress(piece: Dough) -> Label {
  match piece.fault() {
    some(:doughy) => Label { text: "{piece.bake_percent()}%", tone: :neutral }
    some(:pale) => Label { text: "still pale", tone: :neutral }
    else => verdict(piece)
  }
}

pub fn prospect(outlook: Outlook) -> Label {
  match outlook {
    :good(minutes) => Label { text: "{minutes} min", tone: :good }
    :hot(_) => Label { text: "runs hot", tone: :dark }
    :too_hot => Label { text: "too hot", tone: :bad }
    :too_cool => Label { text: "too cool", tone: :bad }
  }
}

pub fn sous(coins: Int) -> Text { "{coins} {if coins.abs() == 1 { "sou" } else { "sous" }}" }

// How a tray is doing on a shelf at this temperature.
pub fn readiness(piece: Dough, degrees: dough.Degrees) -> Label {
  match (piece.ripeness(), piece.minutes_to_turn(degrees)) {
    (:overblown, _) => Label { text: "overblown", tone: :bad }
    (:young, some(minutes)) => Label { text: "{minutes} min to go", tone: :neutral }
    (:young, none) => Label { text: "young", tone: :neutral }
    (:ripe, some(minutes)) if minutes <= 15 => Label { text: "{minutes} min left!", tone: :golden }
    (:ripe, _) => Label { text: "ready", tone: :good }
  }
}

// Gives words such as "2 loaves" or "2 dark loaves".
pub fn wish(order: Order) -> Text {
  counted = order.recipe.counted(order.count)
  if order.crust == :either { counted } else { counted.replace(" ", " {order.crust.name} ") }
}

// Gives words such as "golden loaf" or "burnt bun".
pub fn described(piece: Dough) -> Text { "{verdict(piece).text} {piece.recipe.name}" }
