// The title, the clock and its controls.
import icons { Icon }
import ../game
import ../rules/days { clock_time }
import ./stars { Stars }
import ./words

pub view TopBar() {
  <header>
    <h1>"The Falling Oven"</h1>
    <p class="clock">"{game.day.title} " <time>{clock_time(game.kitchen.minute)}</time></p>
    <p class="purse">
      "Profit "
      <strong>{words.sous(game.shop.profit())}</strong> <Stars
        count={game.day.stars(game.shop.profit())}
      />
    </p>
    <div class="controls">
      <button class="run" class.primary={not game.is_running} on.click={game.toggle_clock()}>
        if game.shop.is_closed() {
          "See the takings"
        } else if game.is_running {
          <Icon name={icons.pause}/>"Pause"
        } else {
          <Icon name={icons.play}/>
          if game.kitchen.minute == 0 { "Open the shop" } else { "Carry on" }
        }
      </button>
      <button
        class="icon"
        aria-label="Hurry the clock"
        data-tip="Hurry the clock"
        aria-pressed={game.is_fast}
        on.click={game.toggle_speed()}
      >
        <Icon name={icons.fast_forward}/>
      </button>
      <button
        class="icon"
        aria-label="Choose a day"
        data-tip="Choose a day"
        on.click={game.open_overlay(:week)}
      >
        <Icon name={icons.calendar_days}/>
      </button>
      <button
        class="icon"
        aria-label="How to play"
        data-tip="How to play"
        on.click={game.open_overlay(:help)}
      >
        <Icon name={icons.circle_help}/>
      </button>
    </div>
  </header>
}
