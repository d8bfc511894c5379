// An item is a piece of dough and the one place where it is. It keeps its position in the day's
// list of items from first to last, so it can't be lost, or be in two places at once.
import ./crowd { Folk }
import ./dough { Dough }
import ./floor { Patch }
import ./shelves { Shelf, Slot }

// An order is known by its position in the day's list.
pub type Buyer = order(Int) | passer_by(Folk)

pub type Place =
  | shelf(Slot)
  | oven(Patch)
  | window(since: Int)
  | sold(buyer: Buyer, coins: Int)
  | hens

pub data Item { dough: Dough, place: Place }

pub fn Item.patch(self) -> Patch? {
  if @place is :oven(patch) { patch } else { none }
}

pub fn Item.is_on(self, shelf: Shelf) -> Bool { @place is :shelf(slot) and slot.shelf == shelf }

pub fn Item.is_in_oven(self) -> Bool { @place is :oven(_) }
pub fn Item.is_in_window(self) -> Bool { @place is :window(_) }
pub fn Item.is_sold(self) -> Bool { @place is :sold(_, _) }

// It has come out of the oven, wherever it has gone since.
pub fn Item.has_been_drawn(self) -> Bool { @dough.is_set() and not @is_in_oven() }

pub fn Item.is_sold_to(self, order: Int) -> Bool { @place is :sold(:order(id), _) and id == order }

pub fn Item.is_sold_to_crowd(self, folk: Folk) -> Bool {
  @place is :sold(:passer_by(buyer), _) and buyer == folk
}

// The minute at which it left the oven. This only compares pieces that are in the window.
pub fn Item.shown_since(self) -> Int {
  if @place is :window(since) { since } else { 0 }
}

pub fn Item.coins(self) -> Int {
  if @place is :sold(_, coins) { coins } else { 0 }
}
