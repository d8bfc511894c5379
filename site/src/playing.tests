// Steps that the page tests share.
import test_tabs { BrowserTab, css, wait }

// Runs the clock for some minutes, and leaves it paused.
pub fn pass(tab: BrowserTab, minutes: Int) {
  tab.click(css(".run"))
  wait(1s * minutes + 100ms)
  if tab.is_visible("Pause") { tab.click("Pause") }
}
