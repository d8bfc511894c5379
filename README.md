# The Falling Oven

A game about running a village bakery round one brick oven that is always cooling. It's a web page
of HTML and SVG, written in Stet. Stet's pages are experimental, and this one has been tried only in
Chromium.

    stet run --watch    # serves it at http://127.0.0.1:8080, and needs Node 22.15 or later
    stet prove          # proves the rules
    stet test           # runs the tests, some of them in Chromium
    stet release        # writes the site to site/dist

## How to play

Mix a tray, and let it rise on the warm shelf or wait on the cool one. Click the tray and then the
oven's floor to slide a piece in, and click the piece to draw it out, or press `D` for all that's
done. Serve each customer before they're due. The oven suits baguettes, then loaves, then buns and
custards, and when it has fallen too far you empty it and refire. Crowds pass at set times, and buy
what's spare. Old Marthe says what to do next, and `?` opens the help.

A second is a minute, and you can pause, hurry, or make moves while paused. There are seven days,
each with the same orders and crowds every time and three stars to earn by profit. Click any crust
in the shop window to see the temperatures that made it. The day in progress and your best profits
are kept in the browser. The page says so if it can't save them, or can't bring the day back, and it
asks before you give up a day that you've begun. A day that was saved under another version of the
rules isn't replayed: that weekday starts afresh, the page says that the rules have changed, and
best profits stay. A save with no version counts as the first, and crowds came with the second.

## Drawing out a batch

The button at the top left of the oven draws out what's done. So does the D key, unless a dialog is
open.

- A piece is done if it's at least 100% baked and is golden or dark, or if it's burnt or dry. How it
  rose doesn't matter, and nor do the orders.
- Each lane is drawn from the front, as far as the first piece that isn't done. A done piece behind
  that one stays in, and isn't counted.
- The button reads "Draw out 4", with the number that it would draw out now. If that's none, or the
  shop has closed, it reads "Nothing to draw" and is disabled, and D does nothing.
- It costs nothing, takes no time and works while paused. It serves nobody, shows no toast, and
  leaves the tray in hand.
- The pieces go to the window, as fresh as any that's drawn that minute. The day is saved as if each
  had been clicked.

## Passing trade

A day has each of these crowds that begins before its last order is due. A crowd has three people on
Monday, four on Tuesday, five on Wednesday and otherwise six. They pass three minutes apart.

| Begins | Crowd           | Buys      |
|--------|-----------------|-----------|
| 5:40   | field hands     | baguettes |
| 6:40   | neighbors       | loaves    |
| 7:40   | schoolchildren  | buns      |
| 8:40   | coach travelers | custards  |
| 9:40   | carters         | baguettes |

- As the clock reaches their minute, each buys one piece from the window or walks on. Anyone whose
  time is up that minute goes first.
- The piece must be their recipe, fit for an easy customer, and less than 45 minutes out of the oven.
  Orders still take older bread.
- It must be spare too: without it the waiting orders, sharing the window as well as they can, lack
  no more pieces. An order that's placed that minute counts. Later ones, and what's baking, don't.
- They take the oldest such piece, golden before dark in a tie, and pay the recipe's price and the
  usual tip.
- One who walks on says "spoken for" if there's a fit, fresh piece of their recipe, or else "not
  fresh" if there's a fit one, or else "nothing for me".
- The street shows the latest crowd, and what came of each visit, until the next crowd begins.
- A fit piece is tagged "not fresh" once it's too old for them, and until then its story gives the
  time.
- The shop closes once every order is settled and the last passer-by has gone.
- The stars are at 25%, 45% and 60% of the day's worth, which is its orders and each passer-by at the
  recipe's price. Best profits from before there were crowds are judged by these goals.

## Small screens

- From 320 wide up, on any day and with any profit or loss, the whole top bar fits the screen's
  width. It covers none of the oven while the page is at its top.
- Every dialog opens at its top, on any screen. Enter closes a story, and goes on from the takings,
  even if that button is out of sight.

## Several tabs

A browser has one day. When a tab saves a move, a minute or a choice of day, every other tab pauses
and shows that day. It lets go of its tray, and closes a crust's story, the day's takings or a
question about giving up. It says why once, in a notice that stays until it's dismissed or you play
in that tab.

- A tab that was frozen, and missed a save, catches up before it does anything. The move or the
  "Give up" that woke it isn't carried out, since it was meant for another day.
- A tab that can't save plays on with its warning, and follows nobody.

## Old Marthe

She looks only at the orders now waiting, and plans for none that are still to come. So doing just
as she says won't win every day. Drawing out comes first, then serving, then saying that a done piece
is stuck behind another, and then the orders by when they're due.

- She shares out each recipe, counting each piece once. What's fit in the window goes to the orders
  that name a crust, and then to the easy ones, each by due time. What's in the oven goes to what
  the orders still lack, by due time.
- Her shares decide whom she has served. If nobody's is full, she names the first who can be served.
  A ticket counts its share of the window too, and has Serve whenever that would work.
- She mentions the tip just when serving that customer now would earn one, on any piece.
- She leaves a good golden piece in just when all of that recipe in the oven goes to dark orders, and
  one more minute wouldn't dry it. She looks no further ahead than that.
- A piece that went in unripe or overblown, or is burnt or dry, is left out of both of those rules.
  She has it drawn out as soon as the paddle can lift it.
- If one more minute would dry or burn a good piece, and the oven's button would draw it out now,
  she has the pieces in front of it drawn, front first, even one that she'd keep for a dark order.
- She says to load when a recipe is short, has ripe dough and suits the oven's heat, and she names
  the patch. It's bare and in reach, its forecast is neither too hot nor too cool, and nothing
  behind it is 50% baked or more. And a piece put there now, with nothing else changed, would at
  some minute suit a waiting order that still lacks some after its shares. Of several she takes the
  furthest back, and then the lowest lane. With none she goes on to her other advice.
- If an order needs more dough and both shelves are full, she has an overblown tray given to the
  hens, from the warm shelf if it has one. If there's none, and nothing else to do, she says what
  there's no room to mix.
- She has an unripe tray moved from the cool shelf to the warm one when the rest of the dough and
  bread won't cover its orders. If the warm shelf is full, an overblown tray there goes to the hens
  first, and if they're all good she leaves it.
- She calls for a fire only for an order that has dough on a shelf that isn't overblown, and that's
  due in no less than the help card's baking time plus ten minutes. That's 26 minutes for baguettes.
  The first such order decides, and she passes over the ones before it.
- She has the fire raked out for that same order, and the minutes that it has burnt don't count
  against the order. If the heat comes when the order is out of time and its dough can't go in, the
  next order takes the fire over. If no order is worth a fire, she goes by the first that's short.
- With nothing to be done she names the nearest crowd that begins within 90 minutes, if there is one.
  She has nothing mixed or baked for it.

## The rules

These are **proved**, for every sequence of moves and minutes:

- **A loaf's rise and color come from its own history of temperatures.** Each is a sum over that
  history, in which a warmer shelf or a hotter floor never counts for less. Each minute of the day
  adds the temperature of the piece's own shelf or patch, and no move changes any dough.
- **The paddle can't reach through another loaf,** going in or coming out, and no two pieces share a
  patch.
- **Drawing out a batch takes only pieces that are done, and just as many as were counted for the
  button.** While the shop is open it takes every done piece that has only done pieces in front of
  it, and once the shop has closed it takes none. They go to the window at that minute. No other
  piece changes, nothing is spent and no time passes.
- **Nothing bakes during a firing.** The oven is empty for the whole of it. Only the baker lights a
  fire, and it heats the oven until it's raked out or reaches 280°.
- **The oven is always cooling** unless there's a fire, until it's as cool as the room.
- **Each loaf chills its own patch,** by up to 22°, and a bare patch recovers. A patch reads the
  oven's temperature less its chill and its row's draught, and never less than the room's 20°.
- **Customers take only whole items that meet their order:** the right recipe, risen from 80% to
  under 140% if it has yeast, baked from 100% to under 190%, and golden or dark, as they asked. A
  crust is golden from 40% color, dark from 65% and burnt from 92%. They take the whole order or
  nothing, and only while they're waiting. Nobody whose time is up leaves without an order that the
  window could still fill.
- **If the window has enough for all who are waiting for a recipe,** serving one of them leaves
  enough for the rest.
- **A passer-by buys exactly one whole, fresh, spare piece if there is one, and otherwise nothing.**
  It's the oldest, golden before dark, and it's sold only at that person's own minute.
- **A passer-by never leaves the waiting orders shorter than they were,** and any of them that the
  window could fill before, it can still fill.
- **Each item sells once, to anyone.** Once it's sold, nothing about it changes.
- **A move takes only what it names, and bread only goes forward.** Nothing returns to a shelf or
  the oven, comes back from the hens, or gets any fresher in the window.
- **The money adds up.** Profit is what orders and passers-by paid, less spending.
  - A tray of three costs 3 sous for baguettes or custards, 4 for loaves and 2 for buns. A fire
    costs 5. Nothing else costs anything, and nothing is refunded.
  - A baguette sells for 5 sous, a loaf for 6, a bun for 3 and a custard for 4. An order pays 1 more
    for each if it asked for golden, and 2 more for dark.
  - A piece that left the oven less than 15 minutes before earns a tip of 1 sou.
- **A move is accepted just when the rules allow it,** and a refused one changes nothing. The shop
  is closed just when nobody is waiting, still to come or still to pass by.
- A tray's pieces are alike, and there are never more than three.
- **A saved day replays to the day that was in play,** with every piece's history and every batch
  that was drawn, and reads back unchanged from its JSON. One that's marked with another version of
  the rules is never resumed.
- **Old Marthe never says just to wait,** for a crowd or otherwise, while a waiting order needs more
  dough mixed, or needs a tray warmed and the warm shelf has room or an overblown tray. She counts
  nothing in the oven that went in unripe or overblown, or is burnt or dry, and a piece in the
  window only toward one order that would take it. She counts the rest of what's in the oven
  whatever its color.
- **While a good golden piece is in the oven, she has something drawn.** If it's behind another, she
  may instead have someone served, or say that something is stuck. She may pass it over only if the
  dark orders lack at least as many of its recipe as are baking, and the next minute won't dry it.
- **If the next minute would dry or burn a good piece that the oven's button could save, she has
  something drawn.**
- **While anyone can be served, she says only to serve or to draw out.**
- **When she calls a piece stuck, one of that recipe is behind another,** and it's done, or went in
  unripe or overblown.
- **She promises a tip just when serving that customer now would sell a warm piece,** which earns
  one.
- **She never calls for a fire** without both the dough and the time for a waiting order.
- **While the shop is open, the rules accept any move that she advises.** When she says to load,
  there's ripe dough, the patch that she names takes it, and nothing behind that is half baked. Its
  forecast is neither too hot nor too cool, and a waiting order is forecast to take the piece. What
  she picks for the hens is overblown.

**Where the proofs stop:**

- They're about site/src/rules/. No proof says what the page draws, which move a click makes, or
  when it saves. The compiler does check that one function of the page makes every single move, one
  draws every batch and one passes every minute, and tests show that those three save the day.
- They don't show that Marthe is right when she has a piece drawn, but only that the paddle can lift
  it. That she names the right piece at the right time, such as the one in front of what's about to
  spoil, is only tested. So is that a forecast comes true, and that the order that she loads for
  still lacks some after its shares.
- They don't show that the game never crashes or hangs. Sums that could overflow and some indexes
  are **checked at run time**, and so is that the window doesn't run out partway through an order.
  A replay or a batch is proved to give the right day if it finishes, and that it finishes is only
  tested. That's why the prover lists 19 claims in journal.stet under "Assumed".
- That the version goes up when the rules change is only tested, by a fingerprint of the orders, the
  crowds, the prices, the baking numbers and a fixed routine on each day. A change of logic that the
  routine doesn't meet gets past it.
- The best piece to hand an easy customer is proved to be worked out rightly. That they're then
  handed that very piece is only tested.

These are **only tested**:

- The other numbers: how fast dough rises and browns, how fast the oven and its patches cool and
  warm, just what the warm shelf reads, and which heat suits which recipe.
- Each day's orders, crowds and overnight dough, which recipe a crowd wants, the stars, and the best
  profits.
- Why a passer-by walked on, and that what the street says they paid is what went into the till.
- That someone whose time is up goes before a passer-by, and each ticket's count.
- Which fault is named when a piece has several, and the reason that's given for a refusal.
- The forecasts on the floor and the trays, and the rest of Old Marthe's advice: what comes first,
  which order gets which share, that she does leave a piece in when it's wanted dark, which of
  several patches she names, that she does say to load when one will do, that she does call for a
  fire when one would help, when she has it raked out, which crowd she names, and her words.
- That the oven's button shows the count and draws the batch, that D does too unless a dialog is
  open, that the tray stays in hand, and where the button sits on a phone.
- That the top bar fits, at nine widths from 320 and with a loss of up to 1,005 sous, and that each
  dialog opens at its top, on five screens.
- That every day can be played to three stars, which a simple automatic player does with a plan for
  each day. On Sunday it makes the 242 sous exactly.
- That no tab discards a saved move of a day under way, unless you agree to give that day up or are
  told that it can't be brought back. Two tabs are put through drawn steps, with full storage and
  missed saves among them.
- Everything that the page draws and does, including that it saves after each move and each minute,
  and resumes after a reload. Of the bells, only when they ring for an order or for bread is tested.

## Limits

- A done piece can burn behind one that isn't done, while the button reads "Nothing to draw". To
  save it, click out the one in front.
- Marthe can spend on an order that can't be met. She has dough mixed and a fire lit without asking
  whether the dough will be ripe in time, and has it loaded even if it'll be done too late. She may
  also call the oven "heat enough" for a recipe when it's above the help's range for it.
- On a phone, the order book's sums are off its right edge until you scroll the table sideways, and
  its orders can be cut short, as in "3 golden b…".
- A best profit that couldn't be saved is gone after a reload, even if there's room by then. The
  page does warn that it couldn't save.
- One failed save can cost a tab all its later moves. If another tab saves meanwhile, that day is
  the one that's kept, and this tab can't save again until it's reloaded.
- A browser has no lock on its storage. If two tabs save within a few milliseconds of each other,
  one of those two saves can be lost, and that tab says only that the day has moved on.

## Where the brief was silent

- "Whole" is taken both ways: nothing half baked is sold, and no order is part filled.
- The paddle won't lift a piece that's less than a quarter baked, and what comes out can't go back in.
- A fire needs an empty oven. You can rake it out early, and it's raked for you at 280°.
- A customer whose time is up takes the order from the window if it's there, and tips as if served
  a minute before.
- An easy customer is handed what the particular ones can spare. Of that, it's what the fewest other
  customers would take, and then the freshest.
- Custards have no yeast, so they're ready at once and keep all day.
- Profit can go below zero, so you're never stuck.
- The chart's dotted line is the fall of an empty oven. A full one falls a little faster.

## The code

- site/src/rules/ has the game, with no page in it. Start at bakery.stet, kitchen.stet and
  dough.stet, at passing.stet for what a passer-by buys, and at batch.stet for what the oven's button
  draws. Beside them, rulebook.stet words the rules again for the claims. Keep it apart from the
  code, and its numbers written out, so that changing a price or an edge takes two edits and a slip
  is caught.
- If you change the rules, raise the number in rules/version.stet, and add the new fingerprint to
  version.tests.
- site/src/game.stet has the page's state, and site/src/views/ draws it. The day in play is one
  `Workday`, from rules/journal.stet, which keeps the bakery and its journal in step.

It uses Stet's look, icons, dialogs, toasts, tooltips, shortcuts and data table. It leaves out
extra/sortable, which reorders lists, since a tray keeps a fixed place on a shelf that may be full.
