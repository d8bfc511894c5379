// The Falling Oven. The rules are in rules/, the state is in game.stet, and the rest is in views/.
import widgets/toasts
import widgets/tooltips
import ./views/bench { Bench }
import ./views/bread { BreadPaints }
import ./views/counter { Counter }
import ./views/hearth { Hearth }
import ./views/top_bar { TopBar }

view Page() {
  <main class="bakery dark">
    <BreadPaints/>
    <TopBar/>
    <Bench/>
    <Hearth/>
    <Counter/>
    <tooltips.Tooltips/>
    <toasts.ToastList/>
  </main>
}
