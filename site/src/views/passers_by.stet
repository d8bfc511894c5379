// The latest crowd, in the street behind the window. Those who have gone fade, but what came of
// their visit can be read until the next crowd begins.
import ../game
import ../rules/crowd { minutes_apart }
import ../rules/days { clock_time }
import ../rules/passing { Visit }
import ./portrait { Figure }
import ./words

pub view PassersBy() {
  latest = game.shop.visits.last()?.folk

  <ol class="passers-by" aria-label="Passers-by">
    for visit in game.shop.visits {
      if visit.folk == latest { <PasserBy visit={visit}/> }
    }
  </ol>
}

view PasserBy(visit: Visit) {
  has_bought = visit.outcome is :paid(_)

  <li class.gone={game.kitchen.minute >= visit.minute + minutes_apart}>
    <span class="sr-only">"A {visit.folk.member} at {clock_time(visit.minute)}: "</span>
    <span class="remark" class.paid={has_bought}>
      match visit.outcome {
        :paid(coins) => "paid {words.sous(coins)}"
        :walked_on(reason) => "{reason.text}"
      }
    </span>
    <Figure folk={visit.folk} is_let_down={not has_bought}/>
  </li>
}
