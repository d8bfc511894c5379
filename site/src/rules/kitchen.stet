// The shelves, the oven and everything that's been mixed today.
import ./dough { Dough }
import ./floor { Patch, patches }
import ./item { Buyer, Item }
import ./oven { Oven, full_degrees }
import ./recipe { Recipe, tray_size }
import ./refusal { Refusal }
import ./rulebook
import ./shelves { Position, Shelf, Slot }

pub type Kitchen {
  pub readonly minute: Int,
  pub readonly oven: Oven,
  pub readonly items: List<Item>,
  // The oven's temperature at each minute before this one.
  pub readonly past_degrees: List<Int>,
}
  // The oven is empty for the whole of a firing.
  claim if @oven.is_firing() {
    every item in @items { not item.is_in_oven() }
  }
  // No two items share a patch.
  claim every a in 0..@items.size {
    every b in 0..a {
      not @items[a].is_in_oven() or @items[a].place != @items[b].place
    }
  }
  // A tray holds three pieces at most, and they're alike, so the page can show one for them all.
  claim every slot: Slot { @items.count(item => item.place == :shelf(slot)) <= 3 }
  claim every a in @items {
    every b in @items {
      if a.place is :shelf(_) and a.place == b.place { a.dough == b.dough }
    }
  }

// The trays that were mixed the night before are on the cool shelf, as far as there's room.
pub fn Kitchen.new(overnight: [Dough] = []) -> Kitchen {
  claim every item in result.items { item.place is :shelf(_) }

  var items = List<Item>()
  for position, dough in overnight {
    slot = Slot { shelf: :cool, position: Position.of(position) else break }
    for _ in 0..tray_size { items.push(Item { dough, place: :shelf(slot) }) }
  }

  Kitchen { minute: 0, oven: Oven(), items, past_degrees: [] }
}

pub fn Kitchen.tray_at(self, slot: Slot) -> List<Dough> {
  @items.filter(item => item.place == :shelf(slot)).map(item => item.dough)
}

pub fn Kitchen.dough_at(self, patch: Patch) -> Dough? {
  @items.first_where(item => item.place == :oven(patch))?.dough
}

pub fn Kitchen.free_slot(self, shelf: Shelf) -> Slot? {
  claim (result is not none) == rulebook.has_room(self, shelf)
  claim if result is some(slot) { slot.shelf == shelf and rulebook.is_bare(self, :shelf(slot)) }

  shelf.slots().first_where(slot => not @items.any(item => item.place == :shelf(slot)))
}

pub fn Kitchen.loaded_patches(self) -> List<Patch> { @items.filter_map(item => item.patch()) }

pub fn Kitchen.can_reach(self, patch: Patch) -> Bool {
  not @items.any(item => item.place is :oven(other) and other.is_in_front_of(patch))
}

// The bare patches that the paddle can get to, from the back and then by lane.
pub fn Kitchen.free_patches(self) -> List<Patch> {
  patches.filter(patch => @can_reach(patch) and not @items.any(item => item.place == :oven(patch)))
}

// A new tray goes on the warm shelf if it has to rise, and wherever there's room if that's full.
pub fn Kitchen.mix(edit self, recipe: Recipe) {
  shelf: Shelf = if recipe.has_yeast() { :warm } else { :cool }
  slot = @free_slot(shelf) else @free_slot(shelf.other()) else fail Refusal.shelves_full
  for _ in 0..tray_size {
    @items.push(Item { dough: Dough(recipe), place: :shelf(slot) })
  }
}

// Moves a tray to the other shelf.
pub fn Kitchen.shift(edit self, from: Slot) {
  if not @items.any(item => item.place == :shelf(from)) { fail Refusal.no_tray }
  to = @free_slot(from.shelf.other()) else fail Refusal.shelf_full
  for edit item in @items {
    if item.place == :shelf(from) { item.place = :shelf(to) }
  }
}

pub fn Kitchen.discard_tray(edit self, slot: Slot) {
  if not @items.any(item => item.place == :shelf(slot)) { fail Refusal.no_tray }
  for edit item in @items {
    if item.place == :shelf(slot) { item.place = :hens }
  }
}

// Slides one piece from a tray onto a patch.
pub fn Kitchen.load(edit self, slot: Slot, patch: Patch) {
  claim succeeds
    == old (not @oven.is_firing()
      and @can_reach(patch)
      and @items.any(item => item.place == :shelf(slot))
      and not @items.any(item => item.place == :oven(patch)))
  claim if succeeds { @items.any(item => item.place == :oven(patch)) }

  if @oven.is_firing() { fail Refusal.firing }
  if not @can_reach(patch) { fail Refusal.blocked }
  if @items.any(item => item.place == :oven(patch)) { fail Refusal.patch_taken }
  id = @items.find_where(item => item.place == :shelf(slot)) else fail Refusal.no_tray
  @items[id].place = :oven(patch)
}

// Draws an item out of the oven, and sets it in the shop window.
pub fn Kitchen.unload(edit self, patch: Patch) {
  claim succeeds
    == old (@can_reach(patch)
      and @items.any(item => item.place == :oven(patch) and item.dough.is_set()))
  claim if succeeds { not @items.any(item => item.place == :oven(patch)) }

  id = @items.find_where(item => item.place == :oven(patch)) else fail Refusal.patch_empty
  if not @can_reach(patch) { fail Refusal.blocked }
  if not @items[id].dough.is_set() { fail Refusal.too_wet }
  @items[id].place = :window(@minute)
}

pub fn Kitchen.discard(edit self, id: Int) {
  if not 0 <= id < @items.size or not @items[id].is_in_window() { fail Refusal.not_on_show }
  @items[id].place = :hens
}

pub fn Kitchen.sell(edit self, id: Int, buyer: Buyer, coins: Int) {
  require 0 <= id < @items.size and @items[id].is_in_window()

  @items[id].place = :sold(buyer, coins)
}

pub fn Kitchen.light_fire(edit self) {
  if @oven.is_firing() { fail Refusal.firing }
  if @items.any(item => item.is_in_oven()) { fail Refusal.not_empty }
  if @oven.degrees() == full_degrees { fail Refusal.full_heat }
  @oven.light()
}

pub fn Kitchen.rake_out(edit self) {
  if not @oven.is_firing() { fail Refusal.no_fire }
  @oven.rake_out()
}

pub fn Kitchen.pass_minute(edit self) {
  claim @minute == old @minute + 1 and @items.size == old @items.size

  // Each item stays put, and its history gains the temperature of the place where it is.
  claim every id, was in old @items {
    now = @items[id]
    now.place == was.place and now.dough.recipe == was.dough.recipe and match was.place {
      :shelf(slot) =>
        now.dough.history == was.dough.history + [:resting(slot.shelf.degrees(old @oven))]
      :oven(patch) =>
        now.dough.history == was.dough.history + [:baking((old @oven).degrees_at(patch))]
      else => now == was
    }
  }

  // The oven falls unless it's being fired, and each loaf chills the patch that it's on.
  claim if not old @oven.is_firing() {
    not @oven.is_firing() and (@oven.heat < old @oven.heat or @oven.heat == 20_00)
  }

  claim if old @oven.is_firing() {
    (@oven.heat > old @oven.heat or @oven.heat == 280_00)
      and @oven.is_firing() == (@oven.heat < 280_00)
  }

  claim every item in @items {
    if item.place is :oven(patch) { @oven.is_chilled_since(old @oven, patch) }
  }

  claim every patch: Patch {
    @items.any(item => item.place == :oven(patch)) or @oven.has_recovered_since(old @oven, patch)
  }

  // Nothing bakes during a firing.
  claim if old @oven.is_firing() {
    every id, was in old @items {
      @items[id].dough.bake == was.dough.bake and @items[id].dough.color == was.dough.color
    }
  }

  for edit item in @items {
    match item.place {
      :shelf(slot) => item.dough.spend(:resting(slot.shelf.degrees(@oven)))
      :oven(patch) => item.dough.spend(:baking(@oven.degrees_at(patch)))
      else => continue
    }
  }

  @past_degrees.push(@oven.degrees())
  loaded = @loaded_patches()
  @oven.pass_minute(loaded)
  @minute += 1
}
