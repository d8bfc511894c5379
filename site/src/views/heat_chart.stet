// The oven's fall through the day, against the heat that each recipe needs and when it's due.
import ../game
import ../rules/days { clock_time }
import ../rules/forecast
import ../rules/recipe { Recipe, band }

const left = 28.0
const right = 312.0
const top_degrees = 285
const plot_height = 145

live last_minute = game.shop.orders.map(order => order.due).max() else 1

fn x_of(minute: Int) -> F64 { left + (right - left) * F64(minute) / F64(@last_minute) }

// One unit of the picture is one degree.
fn y_of(degrees: Int) -> Int { top_degrees - degrees }

fn line(first_minute: Int, temperatures: [Int]) -> Text {
  var points = List<Text>()
  for offset, degrees in temperatures {
    points.push("{x_of(first_minute + offset).to_fixed(1)},{y_of(degrees)}")
  }

  points.join(" ")
}

pub view HeatChart() {
  live now = game.kitchen.minute
  live degrees = game.kitchen.oven.degrees()
  live coming = forecast.coming_degrees(game.kitchen, @last_minute - @now)

  <section class="chart">
    <h2>
      "The oven's fall" <small>"● order due " <span class="crowd-key">"◇ crowd"</span></small>
    </h2>
    <svg
      viewBox="0 0 320 160"
      role="img"
      aria-label="The oven is at {@degrees}°, {suited(@degrees)}"
    >
      for recipe in Recipe.all { <Band recipe={recipe}/> }
      for minute in 0..=@last_minute - 15 by 60 {
        <path class="hour" d="M{x_of(minute)} 5V{plot_height}"/>
        <text x={x_of(minute)} y="157" text-anchor="middle">{clock_time(minute)}</text>
      }
      // This inner picture cuts off whatever falls below the chart.
      <svg height={plot_height}>
        <polyline class="coming" points={line(@now, @coming)}/>
        <polyline class="past" points={line(0, game.kitchen.past_degrees + [@degrees])}/>
        // A crowd's mark is hollow, since an order can be due at the same spot.
        for crowd in game.shop.crowds {
          (x, y) = (x_of(crowd.folk.begins), y_of(band(crowd.folk.recipe).low + 7))
          <path class="crowd" d="M{x.to_fixed(1)} {y}m-7 0l7 -7l7 7l-7 7Z"/>
        }
        for id in game.shop.orders_that_are(:waiting) {
          order = game.shop.orders[id]
          <circle class="due" cx={x_of(order.due)} cy={y_of(band(order.recipe).low + 7)} r="3.5"/>
        }
        <circle class="now" cx={x_of(@now)} cy={y_of(@degrees)} r="4.5"/>
      </svg>
    </svg>
  </section>
}

view Band(recipe: Recipe) {
  (top, bottom) = (y_of(band(recipe).high), y_of(band(recipe).low))

  <rect class="band-{recipe.name}" x={left} y={top} width={right - left} height={bottom - top - 1}/>
  <text class="recipe" x={right - 4.0} y={top + 12} text-anchor="end">{recipe.plural()}</text>
  <text x={left - 4.0} y={bottom + 3} text-anchor="end">"{band(recipe).low}°"</text>
}

fn suited(degrees: Int) -> Text {
  recipe =
    Recipe.all.first_where(recipe => degrees >= band(recipe).low) else return "and needs a fire"
  "which suits {recipe.plural()}"
}
