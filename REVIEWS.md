# Reviews

## 2027-01-09, at c369fe9

One bug, in the layout on a narrow phone. None in the rules, the money or the saved day.

**Tried,** in Chromium:

- All seven days, played at random through the page beside a separate model of the rules, with
  batches, trapped loaves, fires and reloads. The clock, profit, oven, button's count, window, Serve
  buttons and passers-by agreed at each of about 5,400 checks.
- Double clicks, double taps and held keys, on Serve, a crust, the fire and "Give up". Each counts
  once. D does nothing behind the help, wherever the focus is.
- Saves that are cut short, reordered or of another version, a day of 600 moves, full storage, two
  tabs at once, and screens from 320 to 1920 wide.

### Bug: on a narrow phone, the top bar covers the oven's buttons and its temperature

- **Input:** On a touch screen of 320 by 568, choose Wednesday and load three baguettes in the back
  row. Open the shop, and at 5:16 tap the middle of "Draw out 3".
- **Right answer:** Three golden baguettes go to the window. The ticket wants the button usable on a
  phone, where there's no D key, and the temperature left in sight.
- **What it did:** The game paused, and nothing was drawn. The top bar's buttons lie over two thirds
  of the button's height, so its words can't be read, and over most of the temperature. A tap on the
  middle of "Refire for 5 sous" opened the week.
- **Where else:** At 320 wide it's so on Wednesday from the start, and was on Thursday, Saturday and
  Sunday once profit had three digits. At 344 it was so late on Wednesday and Saturday. I didn't see
  it at 360 or wider. This was with DejaVu Serif, the last of the page's named heading fonts, and a
  narrower font didn't show it.
- **In the same bar,** with either font: on a fresh day at 320 wide, "How to play" is wholly off the
  right edge until you scroll sideways. At 360 it's cut by 6 pixels.

### For the owner to decide

README.md names or allows each of these, and each can cost a player something.

- **A done piece can burn while the button reads "Nothing to draw".** On Monday load lane 1, back, at
  5:00 and lane 1, front, at 5:15. The first is golden at 5:16 and burnt by 5:32. Marthe does say
  that it's stuck. This is README.md's open question.
- **A best profit that couldn't be saved stays lost.** Close Monday with storage full, make room, and
  play on into Tuesday. The week shows Monday's best until a reload, and then "not played". The page
  does warn that it couldn't save.
- **One failed save can cost a tab all its later moves.** Mix buns with storage full, make room, mix
  loaves in a second tab, and play on in the first. It keeps its warning, and after a reload has only
  the loaves.
- **Of two moves in two tabs in the same millisecond, one is lost,** three times out of three. That
  tab says only that the day has moved on. One person could hardly do this.

## 2027-01-09, a second look, at 3bbd131

One small bug, in how two dialogs open on a short screen. None in the rules, the money or the saved
day. The top bar's bug, above, is still open.

**Tried,** on the released page in Chromium, where the first review hadn't looked:

- All seven days, doing just what Old Marthe's words say. Each move that she named could be made.
- 129 of the floor's forecasts, of all four kinds, each baked out from the middle of a day. All came
  true, and those that gave a time did so to the minute.
- A click that's held while the minute changes, quick taps on neighboring patches, the keys once the
  focused button has gone, Caps Lock, and the keys behind a story and the question about giving up.
- A hidden tab, the Back button, blocked storage, damaged best profits, and 156 pieces in the window
  on a slowed processor.
- 22 sizes of screen, with sideways phones and tablets among them, on which every button outside the
  dialogs could be reached. Also light mode, reduced motion, large text, and sorting the order book.

### Bug, small: on a short screen, the day's takings and a crust's story open at their end

- **Input:** On a sideways phone, 844 by 340, load four baguettes on Monday and draw them out at
  5:16. Tap one in the window. Then close its story, and let the day run out.
- **Right answer:** Each dialog opens at its top, as the help does. That's where the story says what
  the piece is and what's wrong with it, and where the takings give the day's stars.
- **What it did:** Both opened scrolled to the bottom. The story's title, picture, verdict and three
  figures were out of sight. So were the takings' stars, headline and orders filled. Scrolling up
  shows them, and nothing is lost.
- **Where else:** Upright, at 360 by 640 and 375 by 553, the stars are wholly out of sight after a
  Saturday played as Marthe says. The story loses its title at 375 by 553, and in a window of 1280
  by 600. I didn't see either at 390 by 664 or 1366 by 650.

### For the owner to decide

README.md's rules for Marthe allow the first three. Each comes of doing just as she says from 5:00.

- **She lets a good loaf dry behind one that she could have had drawn out.** On Saturday, from 6:33
  to 6:36, she says only that a loaf is stuck. The one in front is golden and fit to sell, but she's
  keeping it for a dark order. The back one dries, and the front one comes out golden all the same.
  Meanwhile she names neither of the two customers who could be served.
- **She loads for an order on a patch that can't give its crust.** On Wednesday at 8:19 she has two
  baguettes put in for Gaspard, who wants them dark. One comes out golden and one dry, and he leaves
  with none. On Thursday at 8:34 she has six buns put on patches marked "runs hot", when only five
  are wanted by someone who'd take them dark.
- **She spends on an order that can't be met.** On Wednesday at 8:53 she has baguettes mixed and a
  fire lit, 8 sous in all, for that order of Gaspard's at 9:25. The dough isn't ripe until 9:21, when
  she has it loaded. In between she calls 278° "heat enough for loaves", which the help puts at 230
  to 255°.
- **On a phone, the order book's sums are off its right edge** until you scroll the table sideways.
  At 390 wide the orders are cut short too, as in "3 golden b…", which could be baguettes or buns.
