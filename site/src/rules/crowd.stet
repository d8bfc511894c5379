// The crowds that pass the shop window, one person at a time.
import ./recipe { Recipe }

pub const minutes_apart = 3

// begins is in minutes since the shop opened.
pub table Folk    | title: Str        | member: Str      | recipe: Recipe | begins: Int {
  field_hands     | "Field hands"     | "field hand"     | :baguette      | 40
  neighbors       | "Neighbors"       | "neighbor"       | :loaf          | 100
  schoolchildren  | "Schoolchildren"  | "schoolchild"    | :bun           | 160
  coach_travelers | "Coach travelers" | "coach traveler" | :custard       | 220
  carters         | "Carters"         | "carter"         | :baguette      | 280
}

// So each crowd has gone long before the next begins.
pub type Headcount = Int where 1 <= it <= 6

pub data Crowd { key folk: Folk, size: Headcount }

// The minute at which its last member passes.
pub fn Crowd.ends(self) -> Int { @folk.begins + minutes_apart * (@size - 1) }

pub fn Crowd.passes_at(self, minute: Int) -> Bool {
  @folk.begins <= minute <= @ends() and (minute - @folk.begins) % minutes_apart == 0
}
