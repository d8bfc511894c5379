// The best profit for each day, which is kept in the browser.
import json { Json }
import storage
import ./rules/days { Day }

data Records { best_profits: Map<Text, Int> = Map() }
Records is Json

live saved = storage.slot("records", Records {})

pub fn best_profit(day: Day) -> Int? { @saved.value.best_profits.get(day.name) }

pub fn enter(day: Day, profit: Int) {
  @saved.change(records => {
    records.best_profits[day.name] = max(profit, records.best_profits.get(day.name) else profit)
  })
}
