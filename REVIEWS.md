# Reviews

## 2027-01-09, at c369fe9

One bug, in the layout on a narrow phone. None in the rules, the money or the saved day.

**Tried,** in Chromium:

- All seven days, played at random through the page beside a separate model of the rules, with
  batches, trapped loaves, fires and reloads. The clock, profit, oven, button's count, window, Serve
  buttons and passers-by agreed at each of about 5,400 checks.
- Double clicks, double taps and held keys, on Serve, a crust, the fire and "Give up". Each counts
  once. D does nothing behind the help, wherever the focus is.
- Saves that are cut short, reordered or of another version, a day of 600 moves, full storage, two
  tabs at once, and screens from 320 to 1920 wide.

### Bug: on a narrow phone, the top bar covers the oven's buttons and its temperature

- **Input:** On a touch screen of 320 by 568, choose Wednesday and load three baguettes in the back
  row. Open the shop, and at 5:16 tap the middle of "Draw out 3".
- **Right answer:** Three golden baguettes go to the window. The ticket wants the button usable on a
  phone, where there's no D key, and the temperature left in sight.
- **What it did:** The game paused, and nothing was drawn. The top bar's buttons lie over two thirds
  of the button's height, so its words can't be read, and over most of the temperature. A tap on the
  middle of "Refire for 5 sous" opened the week.
- **Where else:** At 320 wide it's so on Wednesday from the start, and was on Thursday, Saturday and
  Sunday once profit had three digits. At 344 it was so late on Wednesday and Saturday. I didn't see
  it at 360 or wider. This was with DejaVu Serif, the last of the page's named heading fonts, and a
  narrower font didn't show it.
- **In the same bar,** with either font: on a fresh day at 320 wide, "How to play" is wholly off the
  right edge until you scroll sideways. At 360 it's cut by 6 pixels.

### For the owner to decide

README.md names or allows each of these, and each can cost a player something.

- **A done piece can burn while the button reads "Nothing to draw".** On Monday load lane 1, back, at
  5:00 and lane 1, front, at 5:15. The first is golden at 5:16 and burnt by 5:32. Marthe does say
  that it's stuck. This is README.md's open question.
- **A best profit that couldn't be saved stays lost.** Close Monday with storage full, make room, and
  play on into Tuesday. The week shows Monday's best until a reload, and then "not played". The page
  does warn that it couldn't save.
- **One failed save can cost a tab all its later moves.** Mix buns with storage full, make room, mix
  loaves in a second tab, and play on in the first. It keeps its warning, and after a reload has only
  the loaves.
- **Of two moves in two tabs in the same millisecond, one is lost,** three times out of three. That
  tab says only that the day has moved on. One person could hardly do this.
