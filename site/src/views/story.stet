// A close look at one baked item, with the history of temperatures that made it.
import widgets/dialog
import ../game
import ../rules/days { clock_time }
import ../rules/dough { Dough, Fault, Minute }
import ../rules/item { Buyer }
import ../rules/passing { fresh_minutes, is_past_fresh }
import ./bread { BreadPicture }
import ./words

table lesson(fault: Fault) -> Str {
  :burnt     => "The floor was too hot for it, or it stayed in too long."
  :collapsed => "It rose too far and sank. The cool shelf would have held it."
  :dense     => "It went into the oven before it had risen."
  :doughy    => "It came out before the middle was baked."
  :dry       => "It sat in the oven until it dried out."
  :pale      => "It needed longer, or a hotter floor, to take some color."
}

pub view Story(id: Int) {
  item = game.kitchen.items.get(id) else return
  piece = item.dough

  <dialog.Dialog aria-label="The story of a {piece.recipe.name}" on.close={game.close_overlay()}>
    <div class="story">
      <h2>"A {words.described(piece)}"</h2>
      <div class="plate"><BreadPicture piece={piece}/></div>
      <p class="lesson">
        if piece.fault() is some(fault) {
          "{lesson(fault)} Nobody will buy it."
        } else if item.place is :sold(buyer, coins) {
          "{name_of(buyer)} bought it for {words.sous(coins)}."
        } else if is_past_fresh(item, game.kitchen.minute) {
          "It's too old for passers-by, but an order will still take it."
        } else if item.place is :window(since) {
          "It's baked through and fit to sell. It'll be too old for passers-by at {clock_time(since + fresh_minutes)}."
        }
      </p>
      <dl>
        if piece.recipe.has_yeast() {
          <Measure
            name="Rise"
            percent={piece.rise_percent()}
            from={dough.ripe_from}
            until={dough.ripe_until}
          />
        }
        <Measure
          name="Bake"
          percent={piece.bake_percent()}
          from={dough.baked_from}
          until={dough.dry_from}
        />
        <Measure
          name="Color"
          percent={piece.color_percent()}
          from={dough.golden_from}
          until={dough.burnt_from}
        />
      </dl>
      <History piece={piece}/>
      <footer>
        if item.is_in_window() {
          <button on.click={game.discard(id)}>"Give it to the hens"</button>
        }
        <button class="primary" autofocus on.click={game.close_overlay()}>"Close"</button>
      </footer>
    </div>
  </dialog.Dialog>
}

fn name_of(buyer: Buyer) -> Text {
  match buyer {
    :order(id) => game.shop.orders[id].customer.title
    :passer_by(folk) => "A passing {folk.member}"
  }
}

view Measure(name: Str, percent: Int, from: Int, until: Int) {
  <div class.off={not from <= percent < until}>
    <dt>{name}</dt>
    <dd class="figure">"{percent}%"</dd>
    <dd class="aim">"aim for {from} to {until - 1}"</dd>
  </div>
}

// There's a bar for each minute, as tall as that minute was hot, and lines for what came of it.
view History(piece: Dough) {
  baked = piece.history.filter(minute => minute is :baking(_)).map(degrees_of)

  <figure>
    <svg viewBox="0 0 {piece.history.size} 300" preserveAspectRatio="none" aria-hidden="true">
      for at, minute in piece.history key at {
        <rect
          class.baking={minute is :baking(_)}
          class.cool={degrees_of(minute) < 15}
          x={at}
          y={300 - degrees_of(minute)}
          width="1"
          height={degrees_of(minute)}
        />
      }
      <polyline class="rise-line" points={curve(piece, stage => stage.rise_percent())}/>
      <polyline class="color-line" points={curve(piece, stage => stage.color_percent())}/>
    </svg>
    <p class="legend">
      <span class="heat-key">"temperature"</span>
      <span class="rise-key">"rise"</span>
      <span class="color-key">"color"</span>
    </p>
    <figcaption>
      "{(piece.history.size - baked.size).with_noun("minute", "minutes")} on the shelves, then "
      "{baked.size} in the oven, from {baked.first() else 0}° down to {baked.last() else 0}°."
    </figcaption>
  </figure>
}

fn degrees_of(minute: Minute) -> Int {
  match minute {
    :resting(degrees) | :baking(degrees) => degrees
  }
}

// Lives the piece's minutes over again, and plots a percentage after each. The chart's top is 150%.
fn curve(piece: Dough, percent_of: fn(Dough) -> Int) -> Text {
  var stage = Dough(piece.recipe), points = "0,300"
  for minute in piece.history {
    stage.spend(minute)
    points.add(" {stage.history.size},{300 - 2 * min(percent_of(stage), 149)}")
  }

  points
}
