// One piece of dough, from the mixing bowl to its crust. It knows only the temperatures that it has
// met, and everything else about it is added up from those.
import ./recipe { Recipe }

// Rise, bake and color are counted in hundredths of a percent.
const percent = 100

// These are percentages. Dough that's baked outside its ripe range comes out dense or collapsed.
pub const ripe_from = 80
pub const ripe_until = 140

// The paddle would tear anything that's less baked than set_from.
pub const set_from = 25
pub const baked_from = 100
pub const dry_from = 190

pub const golden_from = 40
pub const dark_from = 65
pub const burnt_from = 92

pub type Degrees = Int where 0 <= it <= 300
pub type Minute = resting(Degrees) | baking(Degrees)
pub type Ripeness = young | ripe | overblown
pub type Shade = pale | golden | dark | burnt
pub type Fault = burnt | collapsed | dense | doughy | dry | pale

pub type Dough {
  pub readonly recipe: Recipe,
  pub readonly history: List<Minute>,
  pub readonly rise: Int,
  pub readonly bake: Int,
  pub readonly color: Int,
}
  // A loaf's rise and color come from its own history of temperatures, and from nothing else.
  claim @rise == @history.sum(minute => rise_in(@recipe, minute))
  claim @bake == @history.sum(minute => bake_in(@recipe, minute))
  claim @color == @history.sum(minute => color_in(@recipe, minute))
  // Even on the hottest floor, the crust can get only so far ahead of the middle.
  claim @color <= 3 * @bake

pub fn Dough.new(recipe: Recipe) -> Dough {
  claim result.recipe == recipe and result.history.is_empty()

  Dough { recipe, history: [], rise: 0, bake: 0, color: 0 }
}

pub fn Dough.spend(edit self, minute: Minute) {
  claim @recipe == old @recipe and @history == old @history + [minute]

  // Nothing that happens to dough can be undone.
  claim @rise >= old @rise and @bake >= old @bake and @color >= old @color

  // It only bakes and browns in the oven, and only rises outside it.
  claim if minute is :resting(_) { @bake == old @bake and @color == old @color }
  claim if minute is :baking(_) { @rise == old @rise }

  // Yeast works on any shelf that's warmer than 4°.
  claim if minute is :resting(degrees) and degrees > 4 and @recipe.has_yeast() { @rise > old @rise }

  // Even a cold oven bakes a little, so that nothing stays too wet to take out.
  claim if minute is :baking(_) { @bake > old @bake }

  @history.push(minute)
  @rise += rise_in(@recipe, minute)
  @bake += bake_in(@recipe, minute)
  @color += color_in(@recipe, minute)
}

// Yeast sleeps at 4°, keeps the recipe's time at 30°, and dies in the oven.
fn rise_in(recipe: Recipe, minute: Minute) -> Int {
  :resting(degrees) = minute else return 0
  if not recipe.has_yeast() { return 0 }
  100 * percent * max(degrees - 4, 0) / (26 * recipe.rising_minutes)
}

// The middle bakes in step with the heat.
fn bake_in(recipe: Recipe, minute: Minute) -> Int {
  :baking(degrees) = minute else return 0
  100 * percent * max(degrees - 40, 40) / ((recipe.best_heat - 40) * recipe.baking_minutes)
}

// The crust browns with the square of the heat. So a floor that's too hot burns it before the
// middle is baked, and one that's too cool dries the middle before there's any color.
fn color_in(recipe: Recipe, minute: Minute) -> Int {
  :baking(degrees) = minute else return 0
  excess = max(degrees - (recipe.best_heat - 70), 0)
  45 * percent * excess * excess / (70 * 70 * recipe.baking_minutes)
}

// Temperature counts, and the right way round.
pub proof fn heat_hurries_dough(recipe: Recipe, lower: Degrees, higher: Degrees) {
  require lower <= higher
  claim rise_in(recipe, :resting(lower)) <= rise_in(recipe, :resting(higher))
  claim bake_in(recipe, :baking(lower)) <= bake_in(recipe, :baking(higher))
  claim color_in(recipe, :baking(lower)) <= color_in(recipe, :baking(higher))

  // Each degree tells, on any shelf and on any floor that's near the recipe's best heat or over it.
  claim if 4 <= lower < higher and recipe != :custard {
    rise_in(recipe, :resting(lower)) < rise_in(recipe, :resting(higher))
  }

  claim if recipe.best_heat - 50 <= lower < higher {
    bake_in(recipe, :baking(lower)) < bake_in(recipe, :baking(higher))
      and color_in(recipe, :baking(lower)) < color_in(recipe, :baking(higher))
  } by {
    (less, more) = (lower - recipe.best_heat + 70, higher - recipe.best_heat + 70)
    prove more * more >= less * less + 41
  }
}

pub fn Dough.rise_percent(self) -> Int { @rise / percent }
pub fn Dough.bake_percent(self) -> Int { @bake / percent }
pub fn Dough.color_percent(self) -> Int { @color / percent }

// The claims below spell out each edge, so that a slip in a constant can't move its claim too.
pub fn Dough.is_set(self) -> Bool {
  claim result == (@bake >= 25_00)

  @bake_percent() >= set_from
}

pub fn Dough.ripeness(self) -> Ripeness {
  claim (result == :young) == (@recipe != :custard and @rise < 80_00)
  claim (result == :overblown) == (@recipe != :custard and @rise >= 140_00)

  if not @recipe.has_yeast() { return :ripe }
  if @rise_percent() < ripe_from { return :young }
  if @rise_percent() < ripe_until { :ripe } else { :overblown }
}

pub fn Dough.shade(self) -> Shade {
  claim match result {
    :pale => @color < 40_00
    :golden => 40_00 <= @color < 65_00
    :dark => 65_00 <= @color < 92_00
    :burnt => 92_00 <= @color
  }

  color = @color_percent()
  if color < golden_from { return :pale }
  if color < dark_from { return :golden }
  if color < burnt_from { :dark } else { :burnt }
}

// The worst thing that's wrong with it, or none if it's fit to sell.
pub fn Dough.fault(self) -> Fault? {
  claim (result is none)
    == (@ripeness() == :ripe
      and baked_from <= @bake_percent() < dry_from
      and golden_from <= @color_percent() < burnt_from)

  if @shade() == :burnt { return :burnt }
  if @ripeness() == :overblown { return :collapsed }
  if @ripeness() == :young { return :dense }
  if @bake_percent() < baked_from { return :doughy }
  if @bake_percent() >= dry_from { return :dry }
  if @shade() == :pale { return :pale }
  none
}

// It's baked through and has a crust, or it's past saving. How it rose doesn't matter.
pub fn Dough.is_done(self) -> Bool {
  // Nothing burns before it has set, so the paddle can lift whatever is done.
  claim if result { @is_set() }

  if @shade() == :burnt or @bake_percent() >= dry_from { return true }
  @bake_percent() >= baked_from and @shade() != :pale
}

// Whether one more minute on a floor this hot would leave it dry.
pub fn Dough.would_dry(self, degrees: Degrees) -> Bool {
  @bake + bake_in(@recipe, :baking(degrees)) >= dry_from * percent
}

pub fn Dough.would_burn(self, degrees: Degrees) -> Bool {
  @color + color_in(@recipe, :baking(degrees)) >= burnt_from * percent
}

pub spec fn Dough.bake_after(self, degrees: Degrees) -> Int {
  (@history + [:baking(degrees)]).sum(minute => bake_in(@recipe, minute))
}

pub spec fn Dough.color_after(self, degrees: Degrees) -> Int {
  (@history + [:baking(degrees)]).sum(minute => color_in(@recipe, minute))
}

// How long it can rest at this temperature before it's ripe, or if it is, before it's overblown.
pub fn Dough.minutes_to_turn(self, degrees: Degrees) -> Int? {
  rate = rise_in(@recipe, :resting(degrees))
  if rate <= 0 or @ripeness() == :overblown { return none }
  limit = if @ripeness() == :young { ripe_from } else { ripe_until }
  (limit * percent - @rise).ceil_div(rate)
}
