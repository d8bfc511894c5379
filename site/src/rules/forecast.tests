import ./fixtures { wait, warm_tray }
import ./recipe { band }

const patch = Patch { lane: 1, row: :middle }

fn aged(minutes: Int) -> Kitchen {
  var kitchen = Kitchen()
  wait(edit kitchen, minutes)
  kitchen
}

test "a fresh oven is too hot for buns, and an old one is too cool for baguettes" {
  expect outlook(aged(0), :baguette, patch) is :good(_)
  expect outlook(aged(0), :bun, patch) == :too_hot
  expect outlook(aged(120), :baguette, patch) == :too_cool
  expect outlook(aged(120), :bun, patch) is :good(_)
}

test "the outlook is what then happens" {
  recipe = each(Recipe.baguette, Recipe.loaf, Recipe.bun)
  var kitchen = aged(each(0, 20, 45, 70, 110, 160))
  kitchen.mix(recipe)
  wait(edit kitchen, recipe.rising_minutes)
  told = outlook(kitchen, recipe, patch)
  kitchen.load(warm_tray, patch)
  var first_fit: (Int, dough.Shade)? = none
  for minute in 1..120 {
    kitchen.pass_minute()
    baking = kitchen.items[0].dough
    if first_fit is none and baking.fault() is none { first_fit = (minute, baking.shade()) }
  }

  match told {
    :good(minutes) => expect first_fit == some((minutes, :golden))
    :hot(minutes) => expect first_fit == some((minutes, :dark))
    :too_hot | :too_cool => expect first_fit is none
  }
}

test "the coming temperatures follow the fire, if there is one" {
  var kitchen = aged(60)
  expect coming_degrees(kitchen, 2) == [236, 235, 235]
  kitchen.light_fire()
  expect coming_degrees(kitchen, 3) == [236, 237, 239, 242]
}

test "an oven in a recipe's band has a row that bakes it golden" {
  recipe = Recipe.all[each(0..4)]
  var kitchen = Kitchen()
  while kitchen.oven.degrees() >= band(recipe).low {
    if kitchen.oven.degrees() <= band(recipe).high {
      expect floor.Row.all.any(row => outlook(kitchen, recipe, Patch { lane: 0, row }) is :good(_))
    }

    kitchen.pass_minute()
  }
}
