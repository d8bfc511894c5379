// The day that's being played, its clock, and what the baker has in hand.
import widgets/dialog
import widgets/toasts
import ./chimes
import ./notices
import ./records
import ./rules/bakery { Move }
import ./rules/batch
import ./rules/days { Day }
import ./rules/dough { Dough }
import ./rules/floor { Patch }
import ./rules/journal { Journal }
import ./rules/recipe { Recipe }
import ./rules/refusal { Refusal }
import ./rules/shelves { Slot }
import ./rules/version { rules_version }
import ./saving { saved_day }

// One trip of the paddle. Each has a new number, so that it's drawn afresh.
pub data Stroke { number: Int, patch: Patch, drawn_out: Dough? }

// The clock stands still while one of these is open.
pub type Overlay = story(item: Int) | closing | week | help

const overnight_tray = Slot { shelf: :cool, position: 0 }

pub var is_running = false
pub var is_fast = false
pub var held: Slot? = overnight_tray
pub var stroke: Stroke? = none
pub var overlay: Overlay? = none

// This is private, so that only the functions here can change the day.
live today = saved_day(on.follow: stand_back())

pub live day = @today.workday.journal.day
pub live shop = @today.workday.bakery
pub live kitchen = @shop.kitchen
pub live batch_size = batch.to_draw(@shop).size

// Whether there's work to lose, which may have been done before the shop opened.
live is_under_way =
  @today.workday.journal != Journal { day: @day, version: rules_version } and not @shop.is_closed()

pub live held_dough: Dough? = if @held is some(slot) {
  @kitchen.tray_at(slot).first()
} else {
  none
}

// A day that was left half done comes back paused.
task resume {
  _ = @today.bring_back()
  if not @today.workday.journal.entries.is_empty() { @held = none }
}

// Another tab's day has taken over, so this one pauses and drops whatever referred to its own.
fn stand_back() {
  @is_running = false
  @held = none
  @stroke = none
  if ask_to_give_up.running or @overlay is some(:story(_) | :closing) { close_overlay() }
  ask_to_give_up.stop()
}

task keep_time {
  run while @is_running and @overlay is none and not @shop.is_closed()
  restart on @is_fast

  loop {
    await sleep(if @is_fast { 250ms } else { 1s })
    pass_minute()
  }
}

fn pass_minute() {
  if @today.catch_up() { return }
  waiting = @shop.orders_that_are(:waiting)
  was_fit = fit_patches()
  @today.pass_minute()
  if fit_patches().any(patch => not was_fit.has(patch)) { chimes.ring(:baked) }
  if @shop.orders.any(order => order.placed == @kitchen.minute) { chimes.ring(:order) }
  for id in waiting { announce(id) }
  close_if_done()
}

// The patches whose piece is fit to sell.
fn fit_patches() -> List<Patch> {
  @kitchen.items.filter(item => item.dough.fault() is none).filter_map(item => item.patch())
}

fn close_if_done() {
  if not @shop.is_closed() { return }
  records.enter(@day, @shop.profit())
  @is_running = false
  @overlay = :closing
}

pub fn choose(chosen: Day) {
  _ = @today.catch_up()
  if @is_under_way { ask_to_give_up(chosen) } else { begin(chosen) }
}

action ask_to_give_up(chosen: Day) {
  skip if running

  is_sure = await dialog.confirm(
    "Give up on this {@day.title}?",
    detail: "Today's baking will be lost.",
    accept: "Give up",
    decline: "Keep baking",
  )
  if is_sure and not @today.catch_up() { begin(chosen) } else { close_overlay() }
}

fn begin(chosen: Day) {
  @today.begin(chosen)
  @is_running = false
  @is_fast = false
  @held = overnight_tray
  @stroke = none
  @overlay = none
}

// Says how an order has ended, if it has.
fn announce(id: Int) {
  order = @shop.orders[id]
  name = order.customer.title
  if @shop.status(id) == :served {
    toasts.show("{name} pays {@shop.paid_for(id)} sous.", kind: :success, duration: 3s)
    chimes.ring(:paid)
  } else if @shop.status(id) == :missed {
    toasts.show("{name} leaves with no {order.recipe.plural()}.", kind: :warning)
    chimes.ring(:missed)
  }
}

// Bread shouldn't burn while its baker is looking at another tab.
task pause_when_hidden {
  loop {
    await Window.wait_for(["visibilitychange"])
    if not Window.is_visible() { @is_running = false }
  }
}

pub fn toggle_clock() {
  if @today.catch_up() { return }
  if @shop.is_closed() { @overlay = :closing } else { @is_running = not @is_running }
  notices.reset()
}

pub fn toggle_speed() { @is_fast = not @is_fast }

// Makes a move, or else says why it can't be made and returns false.
fn attempt(move: Move) -> Bool {
  if @today.catch_up() { return false }
  @today.play(move) catch Refusal(refusal) { return refuse(refusal) }
  if @held_dough is none { @held = none }
  close_if_done()
  true
}

fn refuse(refusal: Refusal) -> Bool {
  toasts.show(refusal.message, kind: :warning, duration: 3s)
  false
}

// Takes out what's on a patch, or if it's bare, puts in a piece from the tray in hand.
pub fn use_paddle(patch: Patch) {
  drawn_out = copy @kitchen.dough_at(patch)
  is_made = if drawn_out is not none {
    attempt(:unload(patch))
  } else if @held is some(slot) {
    attempt(:load(slot, patch))
  } else {
    refuse(if @kitchen.oven.is_firing() { :firing } else { :no_tray })
  }

  if is_made {
    @stroke = Stroke { number: (@stroke?.number else 0) + 1, patch, drawn_out }
  }
}

pub fn draw_batch() {
  if @today.catch_up() or @batch_size == 0 { return }
  @today.draw_batch()
}

pub fn tend_fire() {
  _ = attempt(if @kitchen.oven.is_firing() { :rake_out } else { :light_fire })
}

pub fn mix(recipe: Recipe) { _ = attempt(:mix(recipe)) }

pub fn hold(slot: Slot) { @held = slot }

// A tray that's in hand stays in hand.
pub fn shift(slot: Slot) {
  was_held = @held == slot
  destination = @kitchen.free_slot(slot.shelf.other())
  if attempt(:shift(slot)) and was_held { @held = destination }
}

pub fn discard_tray(slot: Slot) { _ = attempt(:discard_tray(slot)) }

pub fn serve(id: Int) {
  if attempt(:serve(id)) { announce(id) }
}

pub fn discard(id: Int) {
  if attempt(:discard(id)) { close_overlay() }
}

pub fn open_overlay(chosen: Overlay) { @overlay = chosen }

pub fn close_overlay() { @overlay = none }
