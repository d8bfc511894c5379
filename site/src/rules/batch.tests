import json
import ./days { Day }
import ./fixtures { wait, wait_until }
import ./floor { Row }
import ./journal { Journal, Workday }
import ./recipe { Recipe }
import ./refusal { Refusal }
import ./shelves { Shelf }

fn at(lane: floor.Lane, row: Row) -> Patch { Patch { lane, row } }

// Loads whatever is first on the shelves.
fn load(edit workday: Workday, patch: Patch) {
  slots = Shelf.cool.slots() + Shelf.warm.slots()
  slot = slots.first_where(slot => not workday.bakery.kitchen.tray_at(slot).is_empty())
  workday.play(:load(slot else fail Refusal.no_tray, patch))
}

test "a lane that's all done is drawn from the front, and saved as so many clicks" {
  var workday = Workday(:monday)
  for row in Row.all.reversed() { load(edit workday, at(0, row)) }
  wait_until(edit workday, 16)
  expect to_draw(workday.bakery) == [at(0, :front), at(0, :middle), at(0, :back)]
  var by_hand = copy workday
  for row in Row.all { by_hand.play(:unload(at(0, row))) }
  workday.draw_batch()
  expect workday == by_hand and to_draw(workday.bakery).is_empty()
}

test "a piece that isn't done keeps in what's behind it, but nothing in another lane" {
  var workday = Workday(:monday)
  for patch in [at(0, :back), at(1, :back), at(1, :middle), at(2, :back)] {
    load(edit workday, patch)
  }

  wait_until(edit workday, 5)
  for lane in 0..2 { load(edit workday, at(lane, :front)) }
  wait_until(edit workday, 16)
  expect to_draw(workday.bakery) == [at(2, :back)]
  workday.draw_batch()
  expect workday.bakery.kitchen.loaded_patches().size == 5
  wait_until(edit workday, 22)
  expect to_draw(workday.bakery).size == 5
}

test "nothing is drawn once the shop has closed" {
  var workday = Workday(:monday)
  load(edit workday, at(0, :back))
  wait_until(edit workday, 199)
  expect to_draw(workday.bakery) == [at(0, :back)]
  wait_until(edit workday, 200)
  before = copy workday
  workday.draw_batch()
  expect to_draw(before.bakery).is_empty() and workday == before
}

// The slow way: click whatever is done, until the paddle lifts no more.
fn drawn_by_hand(take workday: Workday) -> Workday {
  for _ in Row.all {
    for patch in patches {
      piece = copy workday.bakery.kitchen.dough_at(patch) else continue
      is_baked = piece.bake_percent() >= 100 and piece.shade() is :golden | :dark
      if is_baked or piece.shade() == :burnt or piece.bake_percent() >= 190 {
        _ = workday.play(:unload(patch)) catch Refusal(_) {}
      }
    }
  }

  workday
}

type Minutes = Int where 0 <= it <= 12
type Rounds = List<(Recipe, List<Patch>, Minutes)> where it.size <= 12

test "a batch is what clicking each done piece would draw, and it comes back after a reload" (
  day: Day,
  rounds: Rounds,
) {
  var workday = Workday(day)
  for (recipe, chosen, minutes) in rounds {
    _ = workday.play(:mix(recipe)) catch Refusal(_) {}
    for patch in chosen {
      _ = load(edit workday, patch) catch Refusal(_) {}
    }

    wait(edit workday, minutes)
    left = workday.bakery.kitchen.loaded_patches().size - to_draw(workday.bakery).size
    by_hand = drawn_by_hand(workday)
    workday.draw_batch()
    expect workday.bakery == by_hand.bakery and workday.bakery.kitchen.loaded_patches().size == left
  }

  expect Workday.resume(json.decode<Journal>(json.encode(workday.journal))) == workday
}
