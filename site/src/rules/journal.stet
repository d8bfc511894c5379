// A day has no chance in it, so a list of its moves is enough to bring it back after a reload. A
// replay goes through the same rules as play does, so a journal that was tampered with can't break
// them.
import json { Json }
import ./bakery { Bakery, Move }
import ./batch
import ./days { Day }
import ./floor { Patch }
import ./item { Item }
import ./refusal { Refusal }
import ./rulebook
import ./version { rules_version }

pub data Entry { minute: Int, move: Move }
pub Entry is Json

// The version's default is for journals that were saved before they had one, so it's always 1.
pub data Journal {
  day: Day = :monday,
  entries: List<Entry> = [],
  minute: Int = 0,
  version: Int = 1,
}

pub Journal is Json

// A day in play, and the journal that the page saves of it, which always replays to that very day.
pub type Workday { pub readonly bakery: Bakery, pub readonly journal: Journal }
  claim replayed(@journal) == some(@bakery)
  claim @journal.minute == @bakery.kitchen.minute
  claim @journal.version == rules_version
  claim every method { @journal.day == old @journal.day }

pub fn Workday.new(day: Day) -> Workday {
  claim result.journal == Journal { day, version: rules_version }

  Workday { bakery: day.open(), journal: Journal { day, version: rules_version } }
}

// This is none if it was played by other rules, or if these refuse one of its moves.
pub fn Workday.resume(saved: Journal) -> Workday? {
  claim result?.bakery == if saved.version == rules_version { replayed(saved) } else { none }
  claim if result is some(workday) {
    workday.journal == Journal { ..saved, minute: workday.bakery.kitchen.minute }
  }

  if saved.version != rules_version { return none }
  bakery = try saved.replay()
  proof if after_entries(saved.day, saved.entries) is some(played) {
    wait_ends(played, saved.minute)
  }

  Workday { journal: Journal { ..saved, minute: bakery.kitchen.minute }, bakery }
}

// What's saved of a day in play is never refused, and nothing is lost on the way through JSON.
pub proof fn a_reload_changes_nothing(workday: Workday) {
  claim json.try_decode<Journal>(json.encode(workday.journal)) == some(workday.journal)
  claim if Workday.resume(workday.journal) returns resumed { resumed == some(workday) }
}

pub fn Workday.play(edit self, move: Move) {
  claim succeeds == rulebook.allows(old @bakery, move)
  claim if fails {
    identical(self, old self)
  } else {
    after_move(old @bakery, move) == some(@bakery)
  }

  @bakery.play(move)
  @journal.entries.push(Entry { minute: @journal.minute, move })
}

// The journal gets a move for each piece, as if they had been drawn out one by one.
pub fn Workday.draw_batch(edit self) {
  spec before = old @bakery.kitchen
  claim succeeds

  // The batch goes to the window, as fresh as this minute, and no other piece is touched.
  claim @bakery.kitchen.items.size == before.items.size and every id, was in before.items {
    is_drawn = was.place is :oven(patch) and rulebook.is_in_batch(old @bakery, patch)
    @bakery.kitchen.items[id]
      == if is_drawn { Item { ..was, place: :window(before.minute) } } else { was }
  }

  // The window gains just as many as the button said.
  claim @bakery.kitchen.items.count(item => item.is_in_window())
    == before.items.count(item => item.is_in_window()) + batch.to_draw(old @bakery).size

  // Nothing comes out that isn't done, or past a loaf that's left in.
  claim every id, was in before.items {
    @bakery.kitchen.items[id] == was
      or (rulebook.is_done(was.dough) and rulebook.is_in_reach(was, @bakery.kitchen.items))
  }

  claim @bakery.spent == old @bakery.spent and @bakery.kitchen.minute == before.minute

  drawing = batch.to_draw(@bakery)
  for done, patch in drawing {
    invariant @bakery.spent == old @bakery.spent and @bakery.kitchen.minute == before.minute
    invariant rulebook.is_open(@bakery) == rulebook.is_open(old @bakery)
    invariant @bakery.kitchen.items.size == before.items.size and every id, was in before.items {
      is_drawn = was.place is :oven(from) and drawing[..done].has(from)
      @bakery.kitchen.items[id]
        == if is_drawn { Item { ..was, place: :window(before.minute) } } else { was }
    }

    invariant @bakery.kitchen.items.count(item => item.is_in_window())
      == before.items.count(item => item.is_in_window()) + done

    // Whatever was in front of this piece was in the batch too, and has already come out.
    prove rulebook.is_in_batch(old @bakery, patch) and not drawing[..done].has(patch)
    prove every near: Patch {
      if near.is_in_front_of(patch) and not rulebook.is_bare(before, :oven(near)) {
        drawing[..done].has(near)
      }
    } by {
      if near.is_in_front_of(patch) and not rulebook.is_bare(before, :oven(near)) {
        prove rulebook.is_in_batch(old @bakery, near)
        prove drawing.has(near)
      }
    }

    prove @bakery.kitchen.can_reach(patch)
    prove any item in @bakery.kitchen.items {
      item.place == :oven(patch) and item.dough.bake >= 25_00
    }

    prove rulebook.allows(@bakery, :unload(patch))
    @play(:unload(patch))
  }
}

// The clock stops at closing time, as it does in a replay.
pub fn Workday.pass_minute(edit self) {
  claim if rulebook.is_open(old @bakery) {
    after_minute(old @bakery) == some(@bakery)
  } else {
    identical(self, old self)
  }

  if @bakery.is_closed() { return }
  proof if after_entries(@journal.day, @journal.entries) is some(played) {
    waits_add_up(played, @journal.minute, @journal.minute + 1)
  }

  @bakery.pass_minute()
  @journal.minute += 1
}

// This is none if the rules refuse one of the moves.
pub fn Journal.replay(self) -> Bakery? {
  claim result == replayed(self)

  var bakery = @day.open()
  for done, entry in @entries {
    invariant after_entries(@day, @entries[..done]) == some(bakery)

    wait_until(edit bakery, entry.minute)
    bakery.play(entry.move) catch Refusal(_) {
      proof refusal_is_final(@day, @entries, done + 1)
      return none
    }
  }

  wait_until(edit bakery, @minute)
  bakery
}

fn wait_until(edit bakery: Bakery, minute: Int) {
  claim bakery == waited(old bakery, minute)

  while bakery.kitchen.minute < minute and not bakery.is_closed() {
    invariant waited(bakery, minute) == waited(old bakery, minute)

    bakery.pass_minute()
  }
}

// What a journal stands for: the day as it opened, after each wait and each move in turn.
spec fn replayed(journal: Journal) -> Bakery? {
  waited(try after_entries(journal.day, journal.entries), journal.minute)
}

spec fn after_entries(day: Day, entries: [Entry]) -> Bakery? {
  last = entries.last() else return opened(day)
  before = try after_entries(day, entries[..entries.size - 1])
  after_move(waited(before, last.minute), last.move)
}

spec fn waited(bakery: Bakery, minute: Int) -> Bakery {
  decreases max(minute - bakery.kitchen.minute, 0)

  if bakery.kitchen.minute >= minute or not rulebook.is_open(bakery) { return bakery }
  next = after_minute(bakery) else return bakery
  waited(next, minute)
}

proof fn refusal_is_final(day: Day, entries: [Entry], count: Int) {
  require 0 <= count <= entries.size and after_entries(day, entries[..count]) is none
  claim after_entries(day, entries) is none

  if count < entries.size { refusal_is_final(day, entries[..entries.size - 1], count) }
}

// Waiting in two spells is the same as waiting in one.
proof fn waits_add_up(bakery: Bakery, first: Int, second: Int) {
  require first <= second
  claim waited(waited(bakery, first), second) == waited(bakery, second)
  decreases max(first - bakery.kitchen.minute, 0)

  if bakery.kitchen.minute < first
      and rulebook.is_open(bakery)
      and after_minute(bakery) is some(next) {
    waits_add_up(next, first, second)
  }
}

// A wait that ended at some minute may as well have been until that minute.
proof fn wait_ends(bakery: Bakery, minute: Int) {
  spec end = waited(bakery, minute)
  claim end.kitchen.minute >= bakery.kitchen.minute
  claim waited(bakery, end.kitchen.minute) == end

  decreases max(minute - bakery.kitchen.minute, 0)

  if bakery.kitchen.minute < minute
      and rulebook.is_open(bakery)
      and after_minute(bakery) is some(next) {
    wait_ends(next, minute)
  }
}

// A claim can't call a method that edits, so it calls these. To a proof, each is none if it panics.
fn opened(day: Day) -> Bakery? { day.open() }

fn after_move(take bakery: Bakery, move: Move) -> Bakery? {
  bakery.play(move) catch Refusal(_) { return none }
  bakery
}

fn after_minute(take bakery: Bakery) -> Bakery? {
  bakery.pass_minute()
  bakery
}
