// The week's seven days. Each always has the same orders, so it can be learned and played better.
import random
import ./bakery { Bakery }
import ./crowd { Crowd, Folk, Headcount }
import ./dough { Dough }
import ./order { Count, Crust, Customer, Order }
import ./recipe { Recipe, tray_size }
import ./shelves { cool_degrees }

const opening_hour = 5
const first_due = 55
const minutes_between_rounds = 45
const minutes_to_refire = 20
const least_notice = 90

// This long on the cool shelf raises a baguette to 90%. So it's ripe at opening, and keeps there
// for nearly two hours more.
const overnight_minutes = 210

// Orders come in rounds of one recipe. One in every `picky_odds` asks for a particular crust.
pub table Day | title: Str  | per_round: Int | largest: Int | picky_odds: Int | story: Str {
  monday      | "Monday"    | 2              | 2            | 0               | "A quiet start. One firing will see you through."
  tuesday     | "Tuesday"   | 2              | 3            | 0               | "The village wants a second bake. You'll have to refire."
  wednesday   | "Wednesday" | 2              | 3            | 3               | "Word has got round, and people have views on crust."
  thursday    | "Thursday"  | 2              | 4            | 3               | "The threshers are in the village, and hungry."
  friday      | "Friday"    | 2              | 4            | 2               | "Nobody orders in the oven's order. Think ahead."
  saturday    | "Saturday"  | 3              | 3            | 3               | "Market day. There won't be room for everything."
  sunday      | "Sunday"    | 3              | 4            | 2               | "The harvest feast. The whole valley is coming."
}

table rounds(day: Day) -> List<Recipe> {
  :monday    => [:baguette, :loaf, :bun, :custard]
  :tuesday   => [:baguette, :loaf, :bun, :baguette, :loaf]
  :wednesday => [:baguette, :loaf, :bun, :custard, :baguette, :loaf]
  :thursday  => [:baguette, :loaf, :baguette, :loaf, :bun, :custard]
  :friday    => [:baguette, :bun, :loaf, :custard, :baguette, :bun]
  :saturday  => [:baguette, :loaf, :bun, :baguette, :loaf, :bun, :custard]
  :sunday    => [:baguette, :loaf, :custard, :baguette, :bun, :loaf, :custard]
}

pub fn Day.next(self) -> Day? { Day.all.get(Int(self) + 1) }

// The orders are listed by when they're due.
pub fn Day.orders(self) -> List<Order> {
  var rng = random.new(Int(self) + 1), customers = Customer.all.map(customer => customer)
  rng.shuffle(edit customers)
  var orders = List<Order>(), round_due = first_due
  for round, recipe in rounds(self) {
    if round > 0 { round_due += minutes_before(recipe) }
    for turn in 0..@per_round {
      due = round_due + 10 * turn
      orders.push(Order {
        customer: customers[orders.size % customers.size],
        recipe,
        count: Count(rng.between(1, @largest) + if recipe == :bun { 1 } else { 0 }),
        crust: pick_crust(edit rng, recipe, @picky_odds),
        placed: max(due - least_notice - rng.below(15), 0),
        due,
      })
    }
  }

  orders
}

fn minutes_before(recipe: Recipe) -> Int {
  minutes_between_rounds + if recipe == :baguette { minutes_to_refire } else { 0 }
}

// Only bread is ever wanted dark.
fn pick_crust(edit rng: random.Rng, recipe: Recipe, odds: Int) -> Crust {
  if odds == 0 or rng.below(odds) > 0 { return :either }
  if recipe is :baguette | :loaf and rng.below(2) == 0 { :dark } else { :golden }
}

table headcount(day: Day) -> Headcount {
  :monday    => 3
  :tuesday   => 4
  :wednesday => 5
  else       => 6
}

// Those that begin before the last order is due, by when they begin.
pub fn Day.crowds(self) -> List<Crowd> {
  orders = @orders()
  Folk.all
    .filter(folk => orders.any(order => folk.begins < order.due))
    .map(folk => Crowd { folk, size: headcount(self) })
}

// The day begins with a hot oven, and with the first round's baguettes ripe from a night in the
// cool.
pub fn Day.open(self) -> Bakery {
  orders = @orders()
  trays = orders[..@per_round].sum(order => order.count).ceil_div(tray_size)
  var baguette = Dough(:baguette)
  for _ in 0..overnight_minutes { baguette.spend(:resting(cool_degrees)) }
  Bakery(orders, overnight: List.filled(trays, baguette), crowds: @crowds())
}

// The profits that earn one, two and three stars, which are shares of what the day is worth.
pub fn Day.goals(self) -> List<Int> {
  worth = @orders().sum(order => order.price())
    + @crowds().sum(crowd => crowd.size * crowd.folk.recipe.price)
  [25, 45, 60].map(percent => worth * percent / 100)
}

pub fn Day.stars(self, profit: Int) -> Int { @goals().count(goal => profit >= goal) }

pub fn clock_time(minute: Int) -> Text {
  "{opening_hour + minute / 60}:{(minute % 60).zero_pad(2)}"
}
