// The day that's being played, its clock, and what the baker has in hand.
import storage
import widgets/toasts
import ./chimes
import ./records
import ./rules/bakery { Move }
import ./rules/days { Day }
import ./rules/dough { Dough }
import ./rules/floor { Patch }
import ./rules/journal { Journal, Workday }
import ./rules/recipe { Recipe }
import ./rules/refusal { Refusal }
import ./rules/shelves { Slot }

// One trip of the paddle. Each has a new number, so that it's drawn afresh.
pub data Stroke { number: Int, patch: Patch, drawn_out: Dough? }

// The clock stands still while one of these is open.
pub type Overlay = story(item: Int) | closing | week | help

const overnight_tray = Slot { shelf: :cool, position: 0 }

pub var is_running = false
pub var is_fast = false
pub var held: Slot? = overnight_tray
pub var stroke: Stroke? = none
pub var overlay: Overlay? = none

var workday = Workday(:monday)
live journal = storage.slot("journal", Journal {})

pub live day = @workday.journal.day
pub live shop = @workday.bakery
pub live kitchen = @shop.kitchen

// Whether there's work to lose, which may have been done before the shop opened.
pub live is_under_way = @workday.journal != Journal { day: @day } and not @shop.is_closed()

pub live held_dough: Dough? = if @held is some(slot) {
  @kitchen.tray_at(slot).first()
} else {
  none
}

// A day that was left half done comes back paused.
task resume {
  saved = @journal.value
  resumed = Workday.resume(saved)
  if @journal.is_unreadable or resumed is none {
    toasts.show(
      "Your saved day couldn't be brought back, so this is a fresh one.",
      kind: :error,
      duration: 0s,
    )
  }

  @workday = resumed else Workday(saved.day)
  if not @workday.journal.entries.is_empty() { @held = none }
}

fn save() { @journal.set(@workday.journal) }

task keep_time {
  run while @is_running and @overlay is none and not @shop.is_closed()
  restart on @is_fast

  loop {
    await sleep(if @is_fast { 250ms } else { 1s })
    pass_minute()
  }
}

fn pass_minute() {
  waiting = @shop.orders_that_are(:waiting)
  baked = baked_patches()
  @workday.pass_minute()
  if baked_patches().any(patch => not baked.has(patch)) { chimes.ring(:baked) }
  if @shop.orders.any(order => order.placed == @kitchen.minute) { chimes.ring(:order) }
  for id in waiting { announce(id) }
  save()
  close_if_done()
}

fn baked_patches() -> List<Patch> {
  @kitchen.items.filter(item => item.dough.fault() is none).filter_map(item => item.patch())
}

fn close_if_done() {
  if not @shop.is_closed() { return }
  records.enter(@day, @shop.profit())
  @is_running = false
  @overlay = :closing
}

pub fn begin(chosen: Day) {
  @workday = Workday(chosen)
  @is_running = false
  @is_fast = false
  @held = overnight_tray
  @stroke = none
  @overlay = none
  save()
}

// Says how an order has ended, if it has.
fn announce(id: Int) {
  order = @shop.orders[id]
  name = order.customer.title
  if @shop.status(id) == :served {
    toasts.show("{name} pays {@shop.paid_for(id)} sous.", kind: :success, duration: 3s)
    chimes.ring(:paid)
  } else if @shop.status(id) == :missed {
    toasts.show("{name} leaves with no {order.recipe.plural()}.", kind: :warning)
    chimes.ring(:missed)
  }
}

// Bread shouldn't burn while its baker is looking at another tab.
task pause_when_hidden {
  loop {
    await Window.wait_for(["visibilitychange"])
    if not Window.is_visible() { @is_running = false }
  }
}

pub fn toggle_clock() {
  if @shop.is_closed() { @overlay = :closing } else { @is_running = not @is_running }
}

pub fn toggle_speed() { @is_fast = not @is_fast }

// Makes a move, or else says why it can't be made and returns false.
fn attempt(move: Move) -> Bool {
  @workday.play(move) catch Refusal(refusal) { return refuse(refusal) }
  if @held_dough is none { @held = none }
  save()
  close_if_done()
  true
}

fn refuse(refusal: Refusal) -> Bool {
  toasts.show(refusal.message, kind: :warning, duration: 3s)
  false
}

// Takes out what's on a patch, or if it's bare, puts in a piece from the tray in hand.
pub fn use_paddle(patch: Patch) {
  drawn_out = copy @kitchen.dough_at(patch)
  is_made = if drawn_out is not none {
    attempt(:unload(patch))
  } else if @held is some(slot) {
    attempt(:load(slot, patch))
  } else {
    refuse(if @kitchen.oven.is_firing() { :firing } else { :no_tray })
  }

  if is_made {
    @stroke = Stroke { number: (@stroke?.number else 0) + 1, patch, drawn_out }
  }
}

pub fn tend_fire() {
  _ = attempt(if @kitchen.oven.is_firing() { :rake_out } else { :light_fire })
}

pub fn mix(recipe: Recipe) { _ = attempt(:mix(recipe)) }

pub fn hold(slot: Slot) { @held = slot }

// A tray that's in hand stays in hand.
pub fn shift(slot: Slot) {
  was_held = @held == slot
  destination = @kitchen.free_slot(slot.shelf.other())
  if attempt(:shift(slot)) and was_held { @held = destination }
}

pub fn discard_tray(slot: Slot) { _ = attempt(:discard_tray(slot)) }

pub fn serve(id: Int) {
  if attempt(:serve(id)) { announce(id) }
}

pub fn discard(id: Int) {
  if attempt(:discard(id)) { close_overlay() }
}

pub fn open_overlay(chosen: Overlay) { @overlay = chosen }

pub fn close_overlay() { @overlay = none }
