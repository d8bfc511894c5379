// The Falling Oven. The rules are in rules/, the state is in game.stet, and the rest is in views/.
import widgets/dialog
import widgets/toasts
import widgets/tooltips
import ./chimes { Bells, BrowserBells }
import ./game
import ./keys
import ./rules/journal { Workday }
import ./views/bench { Bench }
import ./views/bread { BreadPaints }
import ./views/closing { Closing }
import ./views/counter { Counter }
import ./views/crowds { Crowds }
import ./views/heat_chart { HeatChart }
import ./views/hearth { Hearth }
import ./views/help { Help }
import ./views/shop_window { ShopWindow }
import ./views/story { Story }
import ./views/top_bar { TopBar }
import ./views/week { Week }

with Bells = BrowserBells {}

// No handler can make a move, draw a batch or pass a minute, except by the three functions that
// then save the day.
claim never uses Workday.play except [game.attempt, Workday.draw_batch]
claim never uses Workday.draw_batch except [game.draw_batch]
claim never uses Workday.pass_minute except [game.pass_minute]

view Page() {
  <main class="bakery dark" on.keydown={keys.press(event)}>
    <BreadPaints/>
    <TopBar/>
    <Hearth/>
    <Bench/>
    <div class="side"><HeatChart/><Crowds/><Counter/></div>
    <ShopWindow/>
    match game.overlay {
      some(:story(id)) => <Story id={id}/>
      some(:closing) => <Closing/>
      some(:week) => <Week/>
      some(:help) => <Help/>
      none => {}
    }
    <tooltips.Tooltips/>
    <dialog.ConfirmDialog/>
    <toasts.ToastList/>
  </main>
}
