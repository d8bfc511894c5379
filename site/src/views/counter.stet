// The orders that are waiting, with the most urgent first.
import ../game
import ../rules/days { clock_time }
import ../rules/shares
import ./portrait { Portrait }
import ./stars { Stars }
import ./words

const worry_minutes = 20

pub view Counter() {
  live waiting = game.shop.orders_that_are(:waiting)
  live coming = game.shop.orders_that_are(:unplaced).size

  <section class="counter">
    <h2>
      "Orders" if @coming > 0 { <small>"{@coming} more to come"</small> }
    </h2>
    <ul tabindex="-1">
      for id in @waiting { <Ticket id={id}/> }
    </ul>
    if @waiting.is_empty() {
      <p class="quiet">
        if @coming > 0 { "Nobody is waiting just now." } else { "No more orders today." }
      </p>
    }
    <Slate/>
  </section>
}

view Ticket(id: Int) {
  order = game.shop.orders.get(id) else return
  left = order.due - game.kitchen.minute

  <li class="ticket" class.urgent={left <= worry_minutes}>
    <Portrait customer={order.customer} is_worried={left <= worry_minutes}/>
    <div class="wish">
      <strong>{words.wish(order)}</strong>
      <small>"{order.customer.title}, by {clock_time(order.due)}"</small>
    </div>
    if game.shop.can_serve(id) {
      <button
        class="small serve"
        aria-label="Serve {order.customer.title}"
        on.click={game.serve(id)}
      >
        "Serve"
      </button>
    } else {
      <div class="tally">
        <strong>
          "{shares.share_of(game.kitchen.items, game.shop.waiting(), order)} of {order.count}"
        </strong>
        <small>{words.sous(order.price())}</small>
      </div>
    }
    <div class="patience" style.width="{100 * left / (order.due - order.placed)}%"></div>
  </li>
}

// What kind of day it is, and the profit that earns each star.
view Slate() {
  <aside class="slate">
    <p>{game.day.story}</p>
    <div class="goals">
      for stars, goal in game.day.goals() key stars {
        <span><Stars count={stars + 1}/>" {words.sous(goal)}"</span>
      }
    </div>
  </aside>
}
