// The shop window, where every crust of the day is on show against the village street.
import ../game
import ../rules/item { Item }
import ../rules/order { is_warm }
import ../rules/passing { is_past_fresh }
import ./bread { BreadPicture }
import ./looks
import ./passers_by { PassersBy }
import ./tag { Tag }
import ./words { Label }

pub view ShopWindow() {
  live sky = looks.sky_color(game.kitchen.minute)

  <section class="window" aria-label="The shop window">
    <div class="awning"></div>
    <div class="glass" style.background-color="rgb({@sky.red} {@sky.green} {@sky.blue})">
      <div class="outside">
        <div class="sun" style.bottom="{game.kitchen.minute / 3 - 30}%"></div>
        <Street/>
        <PassersBy/>
      </div>
      if not game.kitchen.items.any(item => item.has_been_drawn()) {
        <p class="sign">"What you take from the oven goes on show here."</p>
      }
      <ul class="for-sale" aria-label="For sale" tabindex="-1">
        for id, item in game.kitchen.items key id {
          if item.is_in_window() { <li><OnShow id={id} item={item}/></li> }
        }
      </ul>
    </div>
    <div class="ledge">
      <h2>"Sold today: {game.kitchen.items.count(item => item.is_sold())}"</h2>
      <ul class="sold" aria-label="Sold">
        for id, item in game.kitchen.items key id {
          if item.is_sold() {
            <li>
              <button
                class="plain"
                aria-label="Sold {words.described(item.dough)}"
                on.click={game.open_overlay(:story(id))}
              >
                <BreadPicture piece={item.dough}/>
              </button>
            </li>
          }
        }
      </ul>
    </div>
  </section>
}

view OnShow(id: Int, item: Item) {
  is_old = is_past_fresh(item, game.kitchen.minute)

  <button
    class="crust plain"
    aria-label="Look at the {words.described(item.dough)}{if is_old { ", not fresh" } else { "" }}"
    on.click={game.open_overlay(:story(id))}
  >
    if is_warm(item, game.kitchen.minute) {
      <svg class="steam" viewBox="0 0 40 24" aria-hidden="true">
        <path d="M8 23q-5 -5 0 -10t0 -10M20 23q-5 -5 0 -10t0 -10M32 23q-5 -5 0 -10t0 -10"/>
      </svg>
    }
    <BreadPicture piece={item.dough}/>
    <Tag label={words.verdict(item.dough)}/>
    if is_old { <Tag label={Label { text: "not fresh", tone: :neutral }}/> }
  </button>
}

view Street() {
  <svg
    class="street"
    viewBox="0 0 1000 100"
    preserveAspectRatio="xMidYMax slice"
    aria-hidden="true"
  >
    <path d="M0 100V62Q130 30 290 58T600 50T1000 56V100Z" fill="#2a2c45" opacity="0.55"/>
    <path d="M0 100V66L36 44L72 66V74H96V58L104 48H124V38H132V48H170L180 58V80H230V62L264 40L298 62V76H340V66L352 52H420L432 66V84H560V70L590 52L620 70H650V40L668 6L686 40V58H750L764 74V82H810V60L842 40L874 60V72H900V62L910 50H930V41H938V50H985L1000 64V100Z"/>
    <path
      d="M31 70h9v11h-9ZM120 64h9v11h-9ZM150 64h9v11h-9ZM259 62h10v12h-10ZM380 68h9v10h-9ZM664 42h8v13h-8ZM837 62h10v12h-10ZM950 66h9v11h-9Z"
      fill="#ffd37a"
      opacity={(1.0 - F64(game.kitchen.minute) / 150.0).clamp(0.1, 0.8)}
    />
  </svg>
}
