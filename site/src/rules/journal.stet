// A day has no chance in it, so a list of its moves is enough to bring it back after a reload. A
// replay goes through the same rules as play does, so a journal that was tampered with can't break
// them.
import json { Json }
import ./bakery { Bakery, Move }
import ./days { Day }
import ./refusal { Refusal }

pub data Entry { minute: Int, move: Move }
pub Entry is Json

pub data Journal { day: Day = :monday, entries: List<Entry> = [], minute: Int = 0 }
pub Journal is Json

// This is none if the rules refuse one of the moves.
pub fn Journal.replay(self) -> Bakery? {
  var bakery = @day.open()
  for entry in @entries {
    wait_until(edit bakery, entry.minute)
    bakery.play(entry.move) catch Refusal(_) { return none }
  }

  wait_until(edit bakery, @minute)
  bakery
}

fn wait_until(edit bakery: Bakery, minute: Int) {
  while bakery.kitchen.minute < minute and not bakery.is_closed() { bakery.pass_minute() }
}
