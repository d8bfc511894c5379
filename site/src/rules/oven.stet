// The oven's heat: how it falls, how loaves chill their patches, and how a fire brings it back.
import ./dough { Degrees }
import ./floor { Patch, patch_count }

// Heat is counted in hundredths of a degree.
const degree = 100

pub const room_degrees = 20
pub const full_degrees = 280

// Each minute, the bricks lose this fraction of their lead over the room, and more for each loaf.
const cooling_minutes = 330
const heat_per_loaf = 2

type Heat = Int where room_degrees * degree <= it <= full_degrees * degree

// A loaf takes its patch at most this far below the bricks round it.
pub const deepest_chill_degrees = 22
const deepest_chill = deepest_chill_degrees * degree
type Chill = Int where 0 <= it <= deepest_chill

pub type Oven {
  pub readonly heat: Heat,
  // How far each patch is below the bricks round it.
  pub readonly chills: List<Chill>,
  // How long the fire has been burning, if there is one.
  pub readonly fire_minutes: Int?,
}
  claim @chills.size == patch_count
  claim if @fire_minutes is some(minutes) { minutes >= 0 }

// An oven whose fire has just been raked out.
pub fn Oven.new() -> Oven {
  claim not result.is_firing()

  Oven { heat: full_degrees * degree, chills: List.filled(patch_count, 0), fire_minutes: none }
}

pub fn Oven.is_firing(self) -> Bool { @fire_minutes is not none }

pub fn Oven.degrees(self) -> Degrees {
  claim result == @heat / 100

  @heat / degree
}

pub fn Oven.chill_at(self, patch: Patch) -> Int { @chills[patch.index()] / degree }

pub fn Oven.degrees_at(self, patch: Patch) -> Degrees {
  claim room_degrees <= result <= @degrees()
  claim result == @reading_at(patch)

  max(@degrees() - @chill_at(patch) - patch.row.draught, room_degrees)
}

// A patch reads the bricks' heat, less its own chill and its row's draught, or else the room's.
pub spec fn Oven.reading_at(self, patch: Patch) -> Int {
  draught = match patch.row {
    :front => 8
    :middle => 4
    :back => 0
  }

  max(@heat / 100 - @chills[patch.index()] / 100 - draught, 20)
}

pub fn Oven.light(edit self) {
  claim @is_firing() and @heat == old @heat

  @fire_minutes = 0
}

pub fn Oven.rake_out(edit self) {
  claim not @is_firing() and @heat == old @heat

  @fire_minutes = none
}

// `loaded` has the patches that something is baking on.
pub fn Oven.pass_minute(edit self, loaded: [Patch]) {
  // Without a fire it's always cooling, and with one it never is. So it's hottest when that ends.
  claim if not old @is_firing() { @heat < old @heat or @heat == room_degrees * degree }
  claim if not old @is_firing() { not @is_firing() }
  claim if old @is_firing() { @heat > old @heat or @heat == full_degrees * degree }
  claim if old @is_firing() { @is_firing() == (@heat < 280_00) }

  // A loaf chills its own patch, down to a limit, and every other patch recovers.
  claim every patch in loaded { @is_chilled_since(old self, patch) }
  claim every patch: Patch { loaded.has(patch) or @has_recovered_since(old self, patch) }

  if @fire_minutes is some(minutes) {
    @heat = warmed(@heat, minutes)
    @fire_minutes = if @heat == full_degrees * degree { none } else { minutes + 1 }
  } else {
    @heat = cooled(@heat, loaded.size)
  }

  for index, edit chill in @chills {
    chill = next_chill(chill, loaded.any(patch => patch.index() == index))
  }
}

// The chill has deepened, and the loaf feels it: its patch reads at least 3° below the bricks.
pub spec fn Oven.is_chilled_since(self, before: Oven, patch: Patch) -> Bool {
  chill = @chills[patch.index()]
  (chill > before.chills[patch.index()] or chill == 22_00)
    and @reading_at(patch) <= max(@heat / 100 - 3, 20)
}

pub spec fn Oven.has_recovered_since(self, before: Oven, patch: Patch) -> Bool {
  @chills[patch.index()] < before.chills[patch.index()] or @chills[patch.index()] == 0
}

// A fire is slow to catch, so one long firing gives more heat than two short ones.
fn warmed(heat: Heat, fire_minutes: Int) -> Heat {
  min(heat + (min(fire_minutes, 6) + 1) * degree, full_degrees * degree)
}

fn cooled(heat: Heat, loaves: Size) -> Heat {
  loss = (heat - room_degrees * degree).ceil_div(cooling_minutes) + loaves * heat_per_loaf
  max(heat - loss, room_degrees * degree)
}

// A patch chills quickly, and is slow to recover.
fn next_chill(chill: Chill, is_loaded: Bool) -> Chill {
  if is_loaded { chill + (deepest_chill - chill).ceil_div(7) } else { chill - chill.ceil_div(12) }
}
