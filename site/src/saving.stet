// The browser's one day. Each change to it is saved as it's made, and it follows other tabs' saves.
import storage
import ./notices
import ./rules/bakery { Move }
import ./rules/days { Day }
import ./rules/journal { Journal, Workday }
import ./rules/version { rules_version }

// `on.follow` runs when another tab's day has taken this one's place.
pub helper saved_day(on.follow) {
  pub var workday = Workday(:monday)

  live stored =
    storage.slot("journal", Journal { version: rules_version }, on.outside_change: follow())

  pub fn begin(day: Day) {
    @workday = Workday(day)
    save()
  }

  pub fn play(move: Move) {
    @workday.play(move)
    save()
  }

  pub fn draw_batch() {
    @workday.draw_batch()
    save()
  }

  pub fn pass_minute() {
    @workday.pass_minute()
    save()
  }

  // After a failed save this tab follows no other. `change` then refuses to erase what another has
  // saved meanwhile, which `set` would do.
  fn save() {
    latest = copy @workday.journal
    @stored.change(saved => saved = copy latest)
    notices.reset()
  }

  // Takes up the saved day, or else starts afresh, says why and returns false.
  pub fn bring_back() -> Bool {
    saved = @stored.value
    resumed = if @stored.is_unreadable { none } else { Workday.resume(saved) }
    if resumed is none {
      notices.report(if saved.version == rules_version { :lost } else { :new_rules })
    }

    @workday = resumed else Workday(saved.day)
    resumed is not none
  }

  fn follow() {
    // If storage was only cleared, the day here is all that's left.
    if @stored.found is none and not @stored.is_unreadable { return }
    if bring_back() { notices.report(:following) }
    on.follow()
  }

  // A tab that was frozen may have missed a save. If it has, it follows now and this returns true,
  // since whatever it was about to do was meant for a day that's gone.
  pub fn catch_up() -> Bool {
    before = copy @workday.journal
    @stored.read_again()
    @workday.journal != before
  }
}
