fn after(recipe: Recipe, stages: [(Int, Minute)]) -> Dough {
  var dough = Dough(recipe)
  for (count, minute) in stages {
    for _ in 0..count { dough.spend(minute) }
  }

  dough
}

fn proved_and_baked(recipe: Recipe, minutes: Int, degrees: Degrees) -> Dough {
  after(recipe, [(recipe.rising_minutes, :resting(30)), (minutes, :baking(degrees))])
}

fn can_be_baked_at(recipe: Recipe, degrees: Degrees) -> Bool {
  for minutes in 0..90 {
    if proved_and_baked(recipe, minutes, degrees).fault() is none { return true }
  }

  false
}

test "a loaf's figures are the sums of its minutes" {
  // A minute adds 2.22% of rise at 30°, and 0.34% at 8°. At 220° it adds 4.16% of bake and 1.87% of
  // color.
  loaf = after(:loaf, [(40, :resting(30)), (30, :resting(8)), (25, :baking(220))])
  expect (loaf.rise, loaf.bake, loaf.color) == (9900, 10400, 4675)
  expect loaf.fault() is none and loaf.shade() == :golden
}

test "each recipe comes out golden when it's followed" {
  for recipe in Recipe.all {
    baked = proved_and_baked(recipe, recipe.baking_minutes + 1, Degrees(recipe.best_heat))
    expect baked.fault() is none and baked.shade() == :golden
  }
}

test "a falling oven suits baguettes, then loaves, then buns and custards" {
  expect Recipe.all.filter(recipe => can_be_baked_at(recipe, 275)) == [:baguette]
  expect Recipe.all.filter(recipe => can_be_baked_at(recipe, 240)) == [:baguette, :loaf]
  expect Recipe.all.filter(recipe => can_be_baked_at(recipe, 210)) == [:loaf, :bun]
  expect Recipe.all.filter(recipe => can_be_baked_at(recipe, 175)) == [:bun, :custard]
  expect Recipe.all.filter(recipe => can_be_baked_at(recipe, 145)) == [:custard]
  expect Recipe.all.filter(recipe => can_be_baked_at(recipe, 110)).is_empty()
}

test "each mistake leaves its own fault" {
  expect after(:loaf, [(30, :resting(30)), (25, :baking(220))]).fault() == :dense
  expect after(:loaf, [(70, :resting(30)), (25, :baking(220))]).fault() == :collapsed
  expect proved_and_baked(:loaf, 20, 220).fault() == :doughy
  expect proved_and_baked(:loaf, 22, 270).fault() == :burnt
  expect proved_and_baked(:loaf, 35, 180).fault() == :pale
  expect proved_and_baked(:loaf, 65, 180).fault() == :dry
}

test "of several faults, the worst is named" {
  expect after(:loaf, [(70, :resting(30)), (22, :baking(270))]).fault() == :burnt
  expect after(:loaf, [(70, :resting(30)), (10, :baking(220))]).fault() == :collapsed
  expect after(:loaf, [(10, :baking(220))]).fault() == :dense
  expect proved_and_baked(:loaf, 10, 220).fault() == :doughy
  expect proved_and_baked(:loaf, 100, 150).fault() == :dry
}

test "a piece is done once it's baked and has a crust, or is burnt or dry, however it rose" {
  rest = each(0, 45, 70)
  (degrees, minutes, bake, shade): (Degrees, Int, Int, Shade) = each(
    (220, 25, 104, :golden),
    (240, 22, 101, :dark),
    (200, 43, 159, :golden),
    (270, 17, 90, :burnt),
    (180, 59, 191, :pale),
  )
  loaf = after(:loaf, [(rest, :resting(30)), (minutes, :baking(degrees))])
  expect loaf.is_done() and (loaf.bake_percent(), loaf.shade()) == (bake, shade)
  expect not after(:loaf, [(rest, :resting(30)), (minutes - 1, :baking(degrees))]).is_done()
}

test "the cool shelf holds ripe dough for hours, and a custard needs no rise" {
  expect after(:loaf, [(40, :resting(30)), (120, :resting(8))]).ripeness() == :ripe
  expect Dough(:custard).ripeness() == :ripe
}

test "dough turns ripe, and then overblown, on the minute that it says" {
  degrees = Degrees(each(8, 27, 32))
  var bun = Dough(:bun)
  for next in [Ripeness.ripe, Ripeness.overblown] {
    minutes = bun.minutes_to_turn(degrees) else panic("a bun has yeast")
    for _ in 1..minutes { bun.spend(:resting(degrees)) }
    expect bun.ripeness() != next
    bun.spend(:resting(degrees))
    expect bun.ripeness() == next
  }

  expect bun.minutes_to_turn(degrees) is none and Dough(:custard).minutes_to_turn(degrees) is none
}

test "a crust changes shade on the minute that its color crosses an edge" {
  // A minute at 200° adds 0.95% to a loaf's color, so it stops at least once in each whole percent.
  shades = [42, 43, 68, 69, 96, 97].map(minutes => {
    loaf = proved_and_baked(:loaf, minutes, 200)
    (loaf.color_percent(), loaf.shade())
  })

  expect shades
    == [(39, :pale), (40, :golden), (64, :golden), (65, :dark), (91, :dark), (92, :burnt)]
}
