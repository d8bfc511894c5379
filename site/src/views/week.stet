// The list of days to choose from, with the best that's been done on each.
import ../game
import ../records
import ../rules/days { Day }
import ./overlay { OverlayDialog }
import ./stars { Stars }
import ./words

pub view Week() {
  <OverlayDialog label="The week" is_broad>
    <h2>"The week"</h2>
    <ul>
      for day in Day.all { <li><DayButton day={day}/></li> }
    </ul>
    <footer><button on.click={game.close_overlay()}>"Close"</button></footer>
  </OverlayDialog>
}

view DayButton(day: Day) {
  best = records.best_profit(day)

  <button
    id="day-{day.name}"
    class="plain day"
    class.today={day == game.day}
    on.click={game.choose(day)}
  >
    <strong>{day.title}</strong>
    <span class="story">{day.story}</span>
    <span class="best">
      <Stars count={best.map(profit => day.stars(profit)) else 0}/>
      <small>
        if best is some(profit) { "best {words.sous(profit)}" } else { "not played" }
      </small>
    </span>
  </button>
}
