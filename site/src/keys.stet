// The keyboard's shortcuts.
import widgets/shortcuts { Command }
import ./game
import ./rules/recipe { Recipe }

pub type Shortcut = clock | speed | draw | fire | mix(Recipe) | help

pub const commands: List<Command<Shortcut>> = [
  Command { id: :clock, label: "Pause or carry on", keys: "p" },
  Command { id: :speed, label: "Hurry the clock", keys: "h" },
  Command { id: :draw, label: "Draw out what's done", keys: "d" },
  Command { id: :fire, label: "Refire or rake out", keys: "f" },
  Command { id: :help, label: "How to play", keys: "?" },
  Command { id: :mix(:baguette), label: "Mix baguettes", keys: "1" },
  Command { id: :mix(:loaf), label: "Mix loaves", keys: "2" },
  Command { id: :mix(:bun), label: "Mix buns", keys: "3" },
  Command { id: :mix(:custard), label: "Mix custards", keys: "4" },
]

var listener = shortcuts.Listener()

// A key that's held down counts once, so that it can't fill the shelves or burn the firewood.
pub fn press(event: KeyEvent) {
  if event.repeat { return }
  shortcut = @listener.press(event, commands) else return
  match shortcut {
    :clock => game.toggle_clock()
    :speed => game.toggle_speed()
    :draw => game.draw_batch()
    :fire => game.tend_fire()
    :mix(recipe) => game.mix(recipe)
    :help => game.open_overlay(:help)
  }
}
