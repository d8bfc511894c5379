import codec
import sha256
import ./bakery { Bakery, Move, firewood_cost }
import ./crowd
import ./days { Day }
import ./dough { Dough, Minute }
import ./floor { patches }
import ./order { Crust }
import ./oven { Oven }
import ./passing
import ./recipe { Recipe, tray_size }
import ./refusal { Refusal }
import ./shelves { Shelf }

// One for each version, from the first. If the rules have changed, raise rules_version and add the
// new fingerprint at the end. Don't replace one, or old saves will replay by the wrong rules.
const fingerprints: List<Text> = ["fa8aa83eb648689d", "890d7cf247c73f37"]

test "the rules don't change unless their version does" {
  figures = concat([order_books(), prices(), dough_figures(), oven_figures(), played_days()])
  expect fingerprints.size == rules_version
  expect fingerprints.last() == codec.hex(sha256.sha256(figures)[..8])
}

fn order_books() -> Text {
  var text = ""
  for day in Day.all {
    for wish in day.orders() {
      text.add("{wish.customer.name} {wish.count} {wish.crust.name} {wish.recipe.name} ")
      text.add("{wish.placed} {wish.due}\n")
    }

    for group in day.crowds() {
      text.add("{group.size} {group.folk.recipe.name} {group.folk.begins}\n")
    }
  }

  text
}

fn prices() -> Text {
  var text = "{firewood_cost} {order.tip} {order.warm_minutes} {tray_size}\n"
  text.add("{crowd.minutes_apart} {passing.fresh_minutes}\n")
  for recipe in Recipe.all { text.add("{recipe.price} {recipe.tray_cost}\n") }
  for crust in Crust.all { text.add("{crust.extra}\n") }
  text
}

// Every edge, and what a minute at each temperature does to each recipe.
fn dough_figures() -> Text {
  var text = "{dough.ripe_from} {dough.ripe_until} {dough.set_from} {dough.baked_from} "
  text.add("{dough.dry_from} {dough.golden_from} {dough.dark_from} {dough.burnt_from}\n")
  for recipe in Recipe.all {
    for degrees in 0..=300 {
      var piece = Dough(recipe)
      for minute in [Minute.resting(degrees), :baking(degrees)] { piece.spend(minute) }
      text.add("{piece.rise} {piece.bake} {piece.color}\n")
    }
  }

  text
}

// The oven falls with a load and without one, and is fired back to full.
fn oven_figures() -> Text {
  var text = "", bricks = Oven()
  for minute in 0..460 {
    if minute == 400 { bricks.light() }
    bricks.pass_minute(if minute % 200 < 60 { patches[..5] } else { [] })
    text.add("{bricks.heat} {Shelf.warm.degrees(bricks)} {Shelf.cool.degrees(bricks)}")
    for patch in patches {
      text.add(" {bricks.chills[patch.index()]} {bricks.degrees_at(patch)}")
    }
  }

  text
}

// A fixed routine on each day, for the rules that aren't numbers, such as who is handed which
// crust. It owes nothing to Old Marthe or the apprentice, who can change without harm to a save.
fn played_days() -> Text {
  var text = ""
  for day in Day.all {
    var shop = day.open()
    while not shop.is_closed() {
      for move in routine(shop) {
        _ = shop.play(move) catch Refusal(_) {}
      }

      shop.pass_minute()
      text.add("{shop.profit()} ")
    }

    for item in shop.kitchen.items {
      buyer = match item.place {
        :sold(:order(id), _) => "{id}"
        :sold(:passer_by(folk), _) => folk.name
        else => "nobody"
      }

      text.add("{item.dough.rise} {item.dough.bake} {item.dough.color} {buyer}\n")
    }
  }

  text
}

// Every 45 minutes it loads all that it has, mixes for those who are waiting, and later refires.
fn routine(shop: Bakery) -> List<Move> {
  (slots, waiting) = (Shelf.cool.slots() + Shelf.warm.slots(), shop.orders_that_are(:waiting))
  match shop.kitchen.minute % 45 {
    0 => slots.flat_map(slot => patches.map(patch => Move.load(slot, patch)))
      + waiting.map(id => Move.mix(shop.orders[id].recipe))
    16 => patches[3..].reversed().map(patch => Move.unload(patch))
    22 => patches[..3].map(patch => Move.unload(patch))
    23 => waiting.filter(id => shop.orders[id].crust == :either).map(id => Move.serve(id))
    40 => [:light_fire]
    44 => [:rake_out]
    else => []
  }
}
