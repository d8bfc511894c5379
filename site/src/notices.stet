// Tells the baker why the day on screen isn't the one that they left there.
import widgets/toasts

pub table Notice | text: Str {
  following      | "The day has moved on in another tab, so this one has paused to keep up with it."
  lost           | "Your saved day couldn't be brought back, so this is a fresh one."
  new_rules      | "The rules have changed since your day was saved, so it starts afresh."
}

// Another tab saves each minute, and once is enough to say it.
var last_reported: Notice? = none

// A forgotten tab may not be seen for hours, so every notice stays until it's dismissed.
pub fn report(notice: Notice) {
  if @last_reported == notice { return }
  reset()
  @last_reported = notice
  match notice {
    :following => explain_following()
    :lost | :new_rules => toasts.show(notice.text, kind: :error, duration: 0s)
  }
}

// The tab is no longer following, so that notice goes, and whatever comes next is news.
pub fn reset() {
  @last_reported = none
  explain_following.stop()
}

// Stopping this takes its toast away.
action explain_following() {
  restart if running

  _ = await toasts.show_with_button(Notice.following.text, "OK", duration: 0s)
}
