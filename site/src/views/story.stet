// A close look at one baked item, with the history of temperatures that made it.
import ../game
import ../rules/days { clock_time }
import ../rules/dough { Dough, Fault, Minute }
import ../rules/item { Buyer }
import ../rules/passing { fresh_minutes, is_past_fresh }
import ./bread { BreadPicture }
import ./overlay { OverlayDialog }
import ./words

table lesson(fault: Fault) -> Str {
  :burnt     => "The floor was too hot for it, or it stayed in too long."
  :collapsed => "It rose too far and sank. The cool shelf would have held it."
  :dense     => "It went into the oven before it had risen."
  :doughy    => "It came out before the middle was baked."
  :dry       => "It sat in the oven until it dried out."
  :pale      => "It needed longer, or a hotter floor, to take some color."
}

pub view Story(id: Int) {
  item = game.kitchen.items.get(id) else return
  piece = item.dough

  <OverlayDialog label="The story of a {piece.recipe.name}">
    <div class="story">
      <h2>"A {words.described(piece)}"</h2>
      <div class="plate"><BreadPicture piece={piece}/></div>
      <p class="lesson">
        if piece.fault() is some(fault) {
          "{lesson(fault)} Nobody will buy it."
        } else if item.place is :sold(buyer, coins) {
          "{name_of(buyer)} bought it for {words.sous(coins)}."
        } else if is_past_fresh(item, game.kitchen.minute) {
          "It's too old for passers-by, but an order will still take it."
        } else if item.place is :window(since) {
          "It's baked through and fit to sell. It'll be too old for passers-by at {clock_time(since + fresh_minutes)}."
        }
      </p>
      <dl>
        if piece.recipe.has_yeast() {
          <Measure
            name="Rise"
            percent={piece.rise_percent()}
            from={dough.ripe_from}
            until={dough.ripe_until}
          />
        }
        <Measure
          name="Bake"
          percent={piece.bake_percent()}
          from={dough.baked_from}
          until={dough.dry_from}
        />
        <Measure
          name="Color"
          percent={piece.color_percent()}
          from={dough.golden_from}
          until={dough.burnt_from}
        />
      </dl>
      <History piece={piece}/>
      <footer>
        if item.is_in_window() {
          <button on.click={game.discard(id)}>"Give it to the hens"</button>
        }
        <button class="primary" autofocus on.click={game.close_overlay()}>"Close"</button>
      </footer>
    </div>
  </OverlayDialog>
}

fn name_of(buyer: Buyer) -> Text {
  match buyer {
    :order(id) => game.shop.orders[id].customer.title
    :passer_by(folk) => "A passing {folk.member}"
  }
}

view Measure(name: Str, percent: Int, from: Int, until: Int) {
  <div class.off={not from <= percent < until}>
    <dt>{name}</dt>
    <dd class="figure">"{percent}%"</dd>
    <dd class="aim">"aim for " <span>"{from} to {until - 1}"</span></dd>
  </div>
}

// The plot's own units are 900 across, and one for each degree up to 300.
const plot_width = 900.0

// The shelves and the oven each have their own scale of time, so that the bake has two thirds of
// the width however long the dough rested.
fn x_of(minute: Int, rested: Int, total: Int) -> F64 {
  door = if rested == 0 { 0.0 } else { plot_width / 3.0 }
  if minute < rested { return door * F64(minute) / F64(rested) }
  door + (plot_width - door) * F64(minute - rested) / F64(total - rested)
}

// There's a bar for each minute, as tall as that minute was hot, and lines for what came of it.
view History(piece: Dough) {
  baked = piece.history.filter(minute => minute is :baking(_)).map(degrees_of)
  total = piece.history.size
  rested = total - baked.size

  <figure>
    <svg class="history" viewBox="0 0 340 150" aria-hidden="true">
      <Axes rested={rested} total={total}/>
      <svg
        x="33"
        y="8"
        width="270"
        height="111"
        viewBox="0 0 {plot_width} 300"
        preserveAspectRatio="none"
      >
        for at, minute in piece.history key at {
          <rect
            class.baking={minute is :baking(_)}
            class.cool={degrees_of(minute) < 15}
            x={x_of(at, rested, total)}
            y={300 - degrees_of(minute)}
            width={x_of(at + 1, rested, total) - x_of(at, rested, total)}
            height={degrees_of(minute)}
          />
        }
        <polyline class="rise-line" points={curve(piece, rested, stage => stage.rise_percent())}/>
        <polyline class="color-line" points={curve(piece, rested, stage => stage.color_percent())}/>
      </svg>
    </svg>
    <p class="legend">
      <span class="heat-key">"temperature"</span>
      <span class="rise-key">"rise"</span>
      <span class="color-key">"color"</span>
    </p>
    <figcaption>
      "{rested.with_noun("minute", "minutes")} on the shelves, then "
      "{baked.size} in the oven, from {baked.first() else 0}° down to {baked.last() else 0}°."
    </figcaption>
  </figure>
}

// Degrees go up the left, percentages up the right, and minutes along the bottom.
view Axes(rested: Int, total: Int) {
  door = 33.0 + 270.0 * x_of(rested, rested, total) / plot_width

  <path class="plot" d="M33 8h270v111h-270Z"/>
  for step in 0..=3 {
    y = 119 - 37 * step
    <path class="grid" d="M33 {y}h270"/>
    <text class="heat-label" x="29" y={y + 3} text-anchor="end">"{100 * step}°"</text>
    <text class="percent-label" x="307" y={y + 3}>"{50 * step}%"</text>
  }
  <g class="time-labels" text-anchor="middle">
    <text x="33" y="133">"0"</text>
    if rested > 0 {
      <path class="grid" d="M{door} 8V123"/>
      <text x={(33.0 + door) / 2.0} y="146">"on the shelves"</text>
      <text x={door} y="133">"{rested}"</text>
    }
    <text x={(door + 303.0) / 2.0} y="146">"in the oven"</text>
    <text x="303" y="133">"{total} min"</text>
  </g>
}

fn degrees_of(minute: Minute) -> Int {
  match minute {
    :resting(degrees) | :baking(degrees) => degrees
  }
}

// Lives the piece's minutes over again, and plots a percentage after each. The chart's top is 150%.
fn curve(piece: Dough, rested: Int, percent_of: fn(Dough) -> Int) -> Text {
  var stage = Dough(piece.recipe), points = "0,300"
  for minute in piece.history {
    stage.spend(minute)
    x = x_of(stage.history.size, rested, piece.history.size)
    points.add(" {x.to_fixed(1)},{300 - 2 * min(percent_of(stage), 149)}")
  }

  points
}
