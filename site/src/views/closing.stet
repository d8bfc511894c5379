// The end of a day: its stars, its sums, every crust that was baked, and how each order ended.
import fields
import extra/data_table
import ../game
import ./bread { BreadPicture }
import ./overlay { OverlayDialog }
import ./stars { Stars }
import ./words

pub data Line { number: Int, customer: Text, order: Text, paid: Int }
pub Line is fields.Fields

const headlines: List<Text> = [
  "The hens ate well today",
  "A day's bread, more or less",
  "A good morning's baking",
  "The talk of the village",
]

pub view Closing() {
  profit = game.shop.profit()
  stars = game.day.stars(profit)

  <OverlayDialog label="The day's takings" is_broad>
    <div class="closing">
      <div class="award"><Stars count={stars}/></div>
      <h2>{headlines[stars]}</h2>
      <dl>
        <div>
          <dt>"Orders filled"</dt>
          <dd>"{game.shop.orders_that_are(:served).size} of {game.shop.orders.size}"</dd>
        </div>
        <div><dt>"From orders"</dt><dd>{words.sous(game.shop.takings_from_orders())}</dd></div>
        <div>
          <dt>"Passers-by who bought"</dt>
          <dd>
            "{game.shop.crowds.sum(crowd => game.shop.sales_to(crowd.folk))} of {game.shop.visits.size}"
          </dd>
        </div>
        <div>
          <dt>"From passing trade"</dt><dd>{words.sous(game.shop.takings_from_crowds())}</dd>
        </div>
        <div><dt>"Flour and wood"</dt><dd>{words.sous(game.shop.spent)}</dd></div>
        <div><dt>"Profit"</dt><dd>{words.sous(profit)}</dd></div>
      </dl>
      if game.day.goals().get(stars) is some(goal) {
        <p class="next-star">"The next star takes a profit of {words.sous(goal)}."</p>
      }
      <div class="crusts">
        for id, item in game.kitchen.items key id {
          if item.is_sold() or item.is_in_window() {
            <span><BreadPicture piece={item.dough}/></span>
          }
        }
      </div>
      <details><summary>"The order book"</summary><OrderBook/></details>
      <footer>
        <button on.click={game.choose(game.day)}>"Try {game.day.title} again"</button>
        if game.day.next() is some(next) {
          <button class="primary" autofocus on.click={game.choose(next)}>
            "On to {next.title}"
          </button>
        } else {
          <button class="primary" autofocus on.click={game.open_overlay(:week)}>
            "See the week"
          </button>
        }
      </footer>
    </div>
  </OverlayDialog>
}

view OrderBook() {
  live columns = [
    data_table.column("customer", "Customer"),
    data_table.column("order", "Order"),
    data_table.column("paid", "Sous paid", numeric: true),
  ]
  live book = data_table.table(lines(), line => "{line.number}", @columns, is_paged: false)

  <data_table.Table table={@book} label="The order book" cards={false}/>
}

fn lines() -> List<Line> {
  var found = List<Line>()
  for number, order in game.shop.orders {
    found.push(Line {
      number,
      customer: order.customer.title,
      order: words.wish(order),
      paid: game.shop.paid_for(number),
    })
  }

  found
}
