import ./apprentice

test "every day can be played to three stars" {
  day = Day.all[each(0..7)]
  bakery = apprentice.play(day).replay() else panic("the apprentice keeps to the rules")
  expect day.stars(bakery.profit()) == 3
}

test "orders come in due order, and early enough to mix, raise and bake" {
  orders = Day.all[each(0..7)].orders()
  expect orders == orders.sorted_by(order => order.due)
  expect orders.all(
    order => order.due - order.placed >= order.recipe.rising_minutes + order.recipe.baking_minutes
  )
}

// These figures were recorded from the game. Saved days and best profits depend on them.
test "each day has the orders that it always had" {
  sums = Day.all.map(day => {
    orders = day.orders()
    (
      orders.size,
      orders.sum(order => order.price()),
      orders.sum(order => order.placed),
      orders.sum(order => order.due),
    )
  })

  expect sums == [
    (8, 64, 330, 1020), (10, 108, 697, 1580), (12, 134, 1056, 2150), (12, 175, 1154, 2230),
    (12, 188, 1058, 2150), (21, 233, 2503, 4440), (21, 266, 2474, 4440),
  ]
}

test "a day has the crowds that begin before its last order is due" {
  expect Day.all.map(day => day.crowds().map(crowd => Int(crowd.size))) == [
    List.filled(3, 3), List.filled(4, 4), List.filled(5, 5), List.filled(5, 6), List.filled(5, 6),
    List.filled(5, 6), List.filled(5, 6),
  ]
  expect Day.sunday.crowds()
      .map(crowd => "{clock_time(crowd.folk.begins)} {crowd.folk.recipe.name}")
    == ["5:40 baguette", "6:40 loaf", "7:40 bun", "8:40 custard", "9:40 baguette"]
}

test "a day opens with enough ripe baguettes for the first round" {
  bakery = Day.monday.open()
  expect bakery.kitchen.items.map(item => item.dough.rise_percent()) == List.filled(6, 90)
}

test "the goals count each passer-by at the recipe's price" {
  expect [Day.monday, :tuesday, :sunday].map(day => day.goals())
    == [[26, 47, 63], [45, 81, 108], [101, 181, 242]]
}

test "a star is earned at its goal, and not a coin before" {
  goals = Day.monday.goals()
  expect [-5, goals[0] - 1, goals[0], goals[2] - 1, goals[2]].map(
    profit => Day.monday.stars(profit)
  ) == [0, 0, 1, 2, 3]
}

expect [0, 65, 359].map(clock_time) == ["5:00", "6:05", "10:59"]
expect Day.monday.next() == :tuesday and Day.sunday.next() is none
