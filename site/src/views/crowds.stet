// The day's crowds, with when each comes, what for, and then how many bought.
import ../game
import ../rules/crowd { Crowd }
import ../rules/days { clock_time }

pub view Crowds() {
  <section class="crowds">
    <h2>"Passing trade"</h2>
    <ul>
      for crowd in game.shop.crowds { <Notice crowd={crowd}/> }
    </ul>
  </section>
}

view Notice(crowd: Crowd) {
  folk = crowd.folk

  <li class.gone={game.kitchen.minute >= crowd.ends()}>
    <time>{clock_time(folk.begins)}</time>
    <span class="who">"{crowd.size} {folk.title.lower_ascii()}, for {folk.recipe.plural()}"</span>
    if game.kitchen.minute >= folk.begins {
      <strong class="bought">"{game.shop.sales_to(folk)} bought"</strong>
    }
  </li>
}
