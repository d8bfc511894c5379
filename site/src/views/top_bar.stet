// The title, the clock, the profit so far, and the controls.
import icons { Icon }
import ../chimes
import ../game
import ../rules/days { clock_time }
import ./stars { Stars }
import ./words

pub view TopBar() {
  live profit = game.shop.profit()

  <header>
    <h1>"The Falling Oven"</h1>
    <p class="clock">"{game.day.title} " <time>{clock_time(game.kitchen.minute)}</time></p>
    <p class="purse">
      "Profit " <strong>{words.sous(@profit)}</strong> <Stars count={game.day.stars(@profit)}/>
    </p>
    <div class="controls">
      <RunButton/>
      <Tool label="Hurry the clock" aria-pressed={game.is_fast} on.click={game.toggle_speed()}>
        <Icon name={icons.fast_forward}/>
      </Tool>
      <Tool label="Mute the bells" aria-pressed={chimes.is_muted} on.click={chimes.toggle_mute()}>
        <Icon name={if chimes.is_muted { icons.bell_off } else { icons.bell }}/>
      </Tool>
      <Tool label="Choose a day" on.click={game.open_overlay(:week)}>
        <Icon name={icons.calendar_days}/>
      </Tool>
      <Tool label="How to play" on.click={game.open_overlay(:help)}>
        <Icon name={icons.circle_help}/>
      </Tool>
    </div>
  </header>
}

view RunButton() {
  <button class="run" class.primary={not game.is_running} on.click={game.toggle_clock()}>
    if game.shop.is_closed() {
      "See the takings"
    } else if game.is_running {
      <Icon name={icons.pause}/>"Pause"
    } else {
      <Icon name={icons.play}/>
      if game.kitchen.minute == 0 { "Open the shop" } else { "Carry on" }
    }
  </button>
}

view Tool(label: Str, children: view(), ...button) {
  <button class="icon" aria-label={label} data-tip={label} ...>children()</button>
}
