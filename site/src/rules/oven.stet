// The oven's heat: how it falls, how loaves chill their patches, and how a fire brings it back.
import ./dough { Degrees }
import ./floor { Patch, patch_count }

// Heat is counted in hundredths of a degree.
const degree = 100

pub const room_degrees = 20
pub const full_degrees = 280

// Each minute, the bricks lose this fraction of their lead over the room, and more for each loaf.
const cooling_minutes = 330
const heat_per_loaf = 2

type Heat = Int where room_degrees * degree <= it <= full_degrees * degree

const deepest_chill = 22 * degree
type Chill = Int where 0 <= it <= deepest_chill

pub type Oven {
  pub readonly heat: Heat,
  // How far each patch is below the bricks round it.
  pub readonly chills: List<Chill>,
  // How long the fire has been burning, if there is one.
  pub readonly fire_minutes: Int?,
}
  claim @chills.size == patch_count
  claim if @fire_minutes is some(minutes) { minutes >= 0 }

// An oven whose fire has just been raked out.
pub fn Oven.new() -> Oven {
  claim not result.is_firing()

  Oven { heat: full_degrees * degree, chills: List.filled(patch_count, 0), fire_minutes: none }
}

pub fn Oven.is_firing(self) -> Bool { @fire_minutes is not none }

pub fn Oven.degrees(self) -> Degrees { @heat / degree }

pub fn Oven.chill_at(self, patch: Patch) -> Int { @chills[patch.index()] / degree }

pub fn Oven.degrees_at(self, patch: Patch) -> Degrees {
  claim room_degrees <= result <= @degrees()

  max(@degrees() - @chill_at(patch) - patch.row.draught, room_degrees)
}

pub fn Oven.light(edit self) {
  claim @is_firing() and @heat == old @heat

  @fire_minutes = 0
}

pub fn Oven.rake_out(edit self) {
  claim not @is_firing() and @heat == old @heat

  @fire_minutes = none
}

// `loaded` has the patches that something is baking on.
pub fn Oven.pass_minute(edit self, loaded: [Patch]) {
  // Without a fire it's always cooling, and with one it never is. So it's hottest when that ends.
  claim if not old @is_firing() { @heat < old @heat or @heat == room_degrees * degree }
  claim if not old @is_firing() { not @is_firing() }
  claim if old @is_firing() { @heat > old @heat or @heat == full_degrees * degree }

  // A loaf chills its own patch, down to a limit, and no other.
  claim every patch in loaded { @is_chilled_since(old self, patch) }

  claim every index in 0..patch_count {
    loaded.any(patch => patch.index() == index) or @chills[index] <= old @chills[index]
  }

  if @fire_minutes is some(minutes) {
    @heat = warmed(@heat, minutes)
    @fire_minutes = if @heat == full_degrees * degree { none } else { minutes + 1 }
  } else {
    @heat = cooled(@heat, loaded.size)
  }

  for index, edit chill in @chills {
    chill = next_chill(chill, loaded.any(patch => patch.index() == index))
  }
}

pub spec fn Oven.is_chilled_since(self, before: Oven, patch: Patch) -> Bool {
  @chills[patch.index()] > before.chills[patch.index()] or @chills[patch.index()] == deepest_chill
}

// A fire is slow to catch, so one long firing gives more heat than two short ones.
fn warmed(heat: Heat, fire_minutes: Int) -> Heat {
  min(heat + (min(fire_minutes, 6) + 1) * degree, full_degrees * degree)
}

fn cooled(heat: Heat, loaves: Size) -> Heat {
  loss = (heat - room_degrees * degree).ceil_div(cooling_minutes) + loaves * heat_per_loaf
  max(heat - loss, room_degrees * degree)
}

// A patch chills quickly, and is slow to recover.
fn next_chill(chill: Chill, is_loaded: Bool) -> Chill {
  if is_loaded { chill + (deepest_chill - chill).ceil_div(7) } else { chill - chill.ceil_div(12) }
}
