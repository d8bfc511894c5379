# The Falling Oven

The Falling Oven is a game about running a village bakery round one brick oven that is always
cooling. The oven suits baguettes first, then loaves, and then buns and custards, while your dough
rises whether there's room for it or not. You fill the villagers' orders, sell what's spare to
passers-by, and choose when to lose time to a new fire. Old Marthe, who ran the oven before you,
says what to do next.

It's a web page of HTML and SVG, written in Stet.

## Starting and playing

Run this in the project's folder, and open http://127.0.0.1:8080. It needs Node 22.15 or later.

    stet run --watch

You mix a tray, and let it rise on the warm shelf or wait on the cool one. Click the tray and then
the oven's floor to slide a piece in, and click the piece to draw it out into the shop window. Serve
each customer before they're due. When the oven has fallen too far, empty it and refire. Click any
crust in the window to read its story, which shows the temperatures that made it.

The `?` key opens the help, which lists the other keys.

### Your first sale

A first visit opens on Monday at 5:00, with the clock stopped. Two trays of baguettes have risen
overnight, and the first is already in your hand.

1. Click the patch at the back left of the oven's floor, which Marthe calls "lane 1, back". Then
   click the one to its right. Each now has a baguette on it.
2. Click "Open the shop", and watch them bake for 16 seconds.
3. At 5:16 both read "golden". Click "Pause".
4. Click "Draw out 2", at the oven's top left. The baguettes go to the shop window.
5. Click "Serve" on Bastien the smith's ticket. He pays 5 sous for each baguette and a tip on each,
   so your profit reads "12 sous".

Mayor Gaspard wants two as well, by 6:05.

## The rules

### The day

- There are seven days, and each has the same orders and crowds every time.
- A second is a minute. You can pause the clock or hurry it, and you can make any move while it's
  paused.
- A move takes no time, and touches only what it names. A move that's refused changes nothing.
- The shop closes once every order is settled and the last passer-by has gone. No move can be made
  after that.
- The page asks before you give up a day that you've begun.

### Dough

| Recipe   | A tray costs | A piece sells for | Suits an oven at | Bakes in about |
|----------|--------------|-------------------|------------------|----------------|
| Baguette | 3 sous       | 5 sous            | 255 to 280°      | 16 minutes     |
| Loaf     | 4 sous       | 6 sous            | 230 to 255°      | 24 minutes     |
| Bun      | 2 sous       | 3 sous            | 195 to 230°      | 14 minutes     |
| Custard  | 3 sous       | 4 sous            | 160 to 195°      | 20 minutes     |

- A tray is mixed with three pieces, which stay alike for as long as they're on it.
- A piece's rise, bake and color come from its own history of temperatures. Each minute adds the
  temperature of its shelf or its patch of floor, and a warmer one never counts for less.
- Dough is *ripe* from 80% risen, and *overblown* from 140%. Custards have no yeast, so they're ripe
  at once and keep all day.
- A piece is baked through at 100%, and *dry* from 190%.
- A crust is *golden* from 40% color, *dark* from 65% and *burnt* from 92%.
- A piece is *fit* to sell if it went in ripe, is baked through but not dry, and is golden or dark.
- Bread only goes forward. Nothing returns to a shelf or the oven, comes back from the hens, or gets
  any fresher in the window.

### The oven

- The oven is always cooling unless there's a fire, until it's as cool as the room, which is 20°.
  The chart's dotted line is the fall of an empty oven, and a full one falls a little faster.
- A patch holds one piece. That piece chills it by up to 22°, and a bare patch recovers. A patch
  reads the oven's temperature less its chill and its row's draught, and never less than the room's.
- The paddle can't reach through another piece, going in or coming out. It won't lift one that's
  less than a quarter baked.
- Only you light a fire. It needs an empty oven, and nothing goes in or bakes while it burns. It
  heats the oven until you rake it out, and it's raked for you at 280°.

### Drawing out a batch

The button at the oven's top left draws out what's done. So does the D key, unless a dialog is open.

- A piece is *done* if it's baked through and golden or dark, or if it's burnt or dry. How it rose
  doesn't matter, and nor do the orders.
- Each lane is drawn from the front, as far as the first piece that isn't done. A done piece behind
  that one stays in, and isn't counted.
- The button gives the number that it would draw out now, as in "Draw out 4". If that's none, or the
  shop has closed, it reads "Nothing to draw" and is disabled, and D does nothing.
- The pieces go to the window, and the day is saved, just as if each had been clicked that minute.
  Drawing a batch serves nobody, shows no toast, and leaves the tray in hand.

### Orders

An order is for some number of one recipe. A *particular* customer asks for golden or for dark, and
an *easy* one takes either.

- Customers take only fit pieces of their recipe and crust, however old those are. They take the
  whole order or nothing, and only while they're waiting.
- A customer whose time is up takes the order from the window if it's there, and tips as if served a
  minute before.
- An easy customer is handed what the particular ones can spare. Of that, it's what the fewest other
  customers would take, and then the freshest.
- The waiting orders have *shares* of each recipe, in which each piece counts once. What's fit in
  the window goes to the particular orders and then to the easy ones, each by due time. What's in
  the oven goes to what the orders still lack, by due time. A piece there counts whatever its color,
  unless it went in unripe or overblown, or is burnt or dry.
- A ticket counts its share of the window, and has a Serve button whenever serving would work.

### Passing trade

A day has each of these crowds that begins before its last order is due. A crowd has three people on
Monday, four on Tuesday, five on Wednesday and otherwise six. They pass three minutes apart.

| Begins | Crowd           | Buys      |
|--------|-----------------|-----------|
| 5:40   | field hands     | baguettes |
| 6:40   | neighbors       | loaves    |
| 7:40   | schoolchildren  | buns      |
| 8:40   | coach travelers | custards  |
| 9:40   | carters         | baguettes |

- As the clock reaches their minute, each buys one piece from the window or walks on. Any customer
  whose time is up that minute goes first.
- The piece must be their recipe, fit and *fresh*, which is less than 45 minutes out of the oven.
- It must be *spare* too, which means that without it the waiting orders, sharing the window as well
  as they can, lack no more pieces. An order that's placed that minute counts. Later orders, and
  what's baking, don't.
- They take the oldest such piece, and golden before dark in a tie.
- One who walks on says "spoken for" if there's a fit, fresh piece of their recipe, or else "not
  fresh" if there's a fit one, or else "nothing for me".
- The street shows the latest crowd, and what came of each visit, until the next crowd begins.
- A fit piece is tagged "not fresh" once it's too old for them, and until then its story gives the
  time when it will be.

### Money and stars

- Each piece sells once, at its recipe's price, and never changes after that. An order pays 1 sou
  more for each piece if it asked for golden, and 2 more if it asked for dark.
- A piece that left the oven less than 15 minutes before earns a tip of 1 sou, whoever buys it.
- A fire costs 5 sous. Only fires and trays cost anything, and nothing is refunded.
- Profit is what orders and passers-by paid, less what you spent. It can go below zero, so you're
  never stuck.
- A day's three stars take profits of 25%, 45% and 60% of its worth, which is its orders and each
  passer-by at the recipe's price. A best profit is judged by these goals, whenever it was made.

### Old Marthe

She looks only at the orders that are waiting and at their shares, and plans for none that are still
to come. So doing just as she says won't win every day. She says the first of these that applies.

1. **She has a piece drawn out** if it's in reach and she wants it out.
   - She wants out a fit piece. But she leaves a golden one in just when all of that recipe in the
     oven goes to dark orders, and one more minute wouldn't dry it. She looks no further ahead.
   - She wants out a piece that went in unripe or overblown, or is burnt or dry, as soon as the
     paddle can lift it.
   - If one more minute would dry or burn a fit piece, and the oven's button would draw it out now,
     she has the pieces in front of it drawn, front first, even one that she'd keep for a dark
     order.
2. **She has a customer served.** She names one whose share of the window is full, or if there's
   none, the first who can be served. She mentions the tip just when serving that customer now would
   earn one, on any piece.
3. **She says that a piece is stuck,** if she wants it out and it's behind another.
4. **She sees to the orders that are short,** by when they're due. An order is *short* while the
   shares leave any order of its recipe lacking. For each one she tries these in turn.
   - She has a fire raked out once there's heat enough for the order that has the fire. That's the
     first short order that's *worth a fire*: it has dough on a shelf that isn't overblown, and it's
     due in no less than its baking time plus ten minutes, which is 26 for baguettes. The minutes
     that a fire has burnt don't count against the order. If the heat comes when the order is out of
     time and its dough can't go in, the next order takes the fire over. If no order is worth a fire
     that's burning, the first that's short has it.
   - She says to load if the recipe has ripe dough and suits the oven's heat, and she names the
     patch. It's bare and in reach, its forecast is neither too hot nor too cool, and nothing behind
     it is 50% baked or more. And a piece put there now, with nothing else changed, would at some
     minute suit a waiting order that still lacks some after its shares. Of several patches she
     takes the furthest back, and then the lowest lane. With none she goes on.
   - She has an unripe tray moved from the cool shelf to the warm one, if the rest of the dough and
     bread won't cover its orders. If the warm shelf is full, an overblown tray there goes to the
     hens first, and if they're all good she leaves it.
   - She has a tray mixed if the order needs more dough. If both shelves are full, she has an
     overblown tray given to the hens, from the warm shelf if it has one.
   - She calls for a fire if the oven is empty and too cool for the first short order that's worth
     one. She calls for none for any other order.
5. **She has a ripe tray moved to the cool shelf** once it's 95% risen, if there's room.
6. **She says what there's no room to mix.**
7. **She says to wait.** Unless a fire is burning, she names the nearest crowd that begins within 90
   minutes, if there is one. She has nothing mixed or baked for a crowd.

### Saving

- The day in progress and your best profits are kept in the browser. The page says so if it can't
  save them, or can't bring the day back.
- A day that was saved under another version of the rules isn't brought back. That weekday starts
  afresh, the page says that the rules have changed, and best profits stay. These rules are version
  2, and a save with no version counts as version 1.
- A browser has one day. When a tab saves a move, a minute or a choice of day, every other tab
  pauses and shows that day. It lets go of its tray, and closes a crust's story, the day's takings
  or a question about giving up. It says why once, in a notice that stays until it's dismissed or
  you play in that tab.
- A tab that was frozen, and missed a save, catches up before it does anything. The move or the
  "Give up" that woke it isn't carried out, since it was meant for another day.
- A tab that can't save plays on with its warning, and follows no other.

### Screens

- From 320 pixels wide up, on any day and with any profit or loss, the whole top bar fits the
  screen's width. It covers none of the oven while the page is at its top.
- Every dialog opens at its top, on any screen. Enter closes a story, and goes on from the takings,
  even if that button is out of sight.

## What is proved, and what is only tested

### Proved

These hold for every sequence of moves and minutes, with the edges and prices that are given above.

- **Moves.** A move is accepted just when the rules allow it, and a refused one changes nothing. It
  takes only what it names, and changes no dough. Bread only goes forward. The shop is closed just
  when nobody is waiting, still to come or still to pass by.
- **Dough.** A piece's rise and color are sums over its own history of temperatures, in which more
  heat never counts for less. A tray's pieces are alike, and there are never more than three.
- **The oven.** It cools, a fire heats it, and each patch chills, recovers and reads as the rules
  say. No fire lights itself, and the oven is empty for the whole of one. The paddle never reaches
  through a piece, and no two pieces share a patch.
- **A batch** takes just the pieces that the rules say, and just as many as were counted for the
  button. They go to the window at that minute. No other piece changes, nothing is spent and no time
  passes.
- **Orders.** Customers take only pieces that meet their order, all of it or none, and only while
  they're waiting. Nobody whose time is up leaves without an order that the window could still fill.
  If the window has enough for all who are waiting for a recipe, serving one of them leaves enough
  for the rest.
- **A passer-by** buys exactly one fit, fresh, spare piece if there is one, and otherwise nothing.
  It's the piece that the rules say, and it's sold only at that person's own minute. The waiting
  orders are never left shorter than they were, and the window can still fill any that it could
  fill before.
- **The money** adds up, with every cost, price and tip as the rules give it. Each piece sells once,
  to anyone, and then never changes.
- **A saved day** replays to the day that was in play, with every piece's history and every batch
  that was drawn, and it reads back unchanged from its JSON. One that's marked with another version
  of the rules is never resumed.

Less is proved of Old Marthe than her rules say.

- While the shop is open, the rules accept any move that she advises.
- She counts a piece in the window only toward one order that would take it, and she counts just
  those in the oven that the shares do.
- While a fit golden piece is in the oven, she has something drawn. If that piece is behind another,
  she may instead have someone served, or say that something is stuck. She may pass it over only if
  the dark orders lack at least as many of its recipe as are baking, and the next minute won't dry
  it.
- If the next minute would dry or burn a fit piece that the oven's button could save, she has
  something drawn.
- While anyone can be served, she says only to serve or to draw out. She promises a tip just when
  serving that customer now would earn one.
- When she calls a piece stuck, one of that recipe is behind another, and it's done, or went in
  unripe or overblown.
- When she says to load, there's ripe dough, the patch takes it, and nothing behind that is half
  baked. Its forecast is neither too hot nor too cool, and a waiting order is forecast to take the
  piece.
- What she picks for the hens is overblown.
- She never calls for a fire without both the dough and the time for a waiting order.
- She never says just to wait while a waiting order needs more dough mixed, or needs a tray warmed
  and the warm shelf has room or an overblown tray.

### Where the proofs stop

- They're about site/src/rules/. No proof says what the page draws, which move a click makes, or
  when it saves. The compiler does check that one function of the page makes every single move, one
  draws every batch and one passes every minute, and tests show that those three save the day.
- They don't show that the game never crashes or hangs. Sums that could overflow and some indexes
  are **checked at run time**, and so is that the window doesn't run out partway through an order.
- A replay or a batch is proved to give the right day if it finishes, and that it finishes is only
  tested. That's why the prover lists 19 claims in journal.stet under "Assumed".

### Only tested

- The other numbers are only tested: how fast dough rises and browns, how fast the oven and its
  patches cool and warm, just what the warm shelf reads, and which heat suits which recipe. So are
  each day's orders, crowds and overnight dough, which recipe a crowd wants, the stars and the best
  profits.
- The best piece to hand an easy customer is proved to be worked out rightly. That they're then
  handed that very piece is only tested, as are which order gets which share and each ticket's
  count.
- Tests alone show why a passer-by walked on, that what the street says they paid is what went into
  the till, and that a customer whose time is up goes before them.
- Tests alone show which fault is named when a piece has several, the reason that's given for a
  refusal, and that the forecasts on the floor and the trays come true.
- The rest of Marthe's advice is only tested. That covers what comes first, that she names the right
  piece to draw at the right time, and that she does leave one in when it's wanted dark. It covers
  that she does say to load when a patch will do, which patch she names, and that the order she
  loads for still lacks some. It also covers that she does call for a fire when one would help, when
  she has it raked out or a tray cooled, which crowd she names, and her words.
- A simple automatic player, with a plan for each day, shows that every day can be played to three
  stars. On Sunday it makes the 242 sous exactly.
- A fingerprint tests that the version goes up when the rules change. It covers the orders, the
  crowds, the prices, the baking numbers and a fixed routine on each day, so a change of logic that
  the routine doesn't meet gets past it.
- Two tabs are put through drawn steps, with full storage and missed saves among them. That tests
  that no tab discards a saved move of a day under way, unless you agree to give that day up or are
  told that it can't be brought back.
- Everything that the page draws and does is only tested. That includes the first sale above, the
  oven's button and the D key, saving after each move and each minute, and resuming after a reload.
  The top bar is tried at eight widths from 320 and with a loss of up to 1,005 sous, and each dialog
  on five screens. The tests know when each bell rings, but not how it sounds.

## Limits

- Stet's pages are experimental, and this one has been tried only in Chromium.
- A done piece can burn behind one that isn't done, while the button reads "Nothing to draw". To
  save it, click out the one in front.
- Marthe can spend on an order that can't be met. She has dough mixed and a fire lit without asking
  whether the dough will be ripe in time, and has it loaded even if it'll be done too late. She may
  also call the oven "heat enough" for a recipe when it's above the help's range for it.
- On a phone, the order book's sums are off its right edge until you scroll the table sideways, and
  its orders can be cut short, as in "3 golden b…".
- A best profit that couldn't be saved is gone after a reload, even if there's room by then. The
  page does warn that it couldn't save.
- One failed save can cost a tab all its later moves. If another tab saves meanwhile, that day is
  the one that's kept, and this tab can't save again until it's reloaded.
- A browser has no lock on its storage. If two tabs save within a few milliseconds of each other,
  one of those two saves can be lost, and that tab says only that the day has moved on.

## The way round the code

    stet prove      # proves the rules
    stet test       # runs the tests, some of them in Chromium
    stet release    # writes the site to site/dist

**The game is in site/src/rules/,** which has no page in it. Start at bakery.stet, kitchen.stet and
dough.stet. shares.stet shares out the bread, serving.stet picks a customer's piece, and
passing.stet picks a passer-by's. batch.stet says what the oven's button draws, and advice.stet is
Old Marthe. The day in play is one `Workday`, from journal.stet, which keeps the bakery and its
journal of moves in step.

**The page is in site/src/.** game.stet has the clock, the moves and the tray in hand. saving.stet
saves the day and follows other tabs, notices.stet tells the baker why a day has changed, and views/
draws it all.

**A file's tests are beside it,** under the same name, and those that cross several files are named
for their subject, as tabs.tests and giving_up.tests are. The rules' tests share
rules/fixtures.tests, and the page's share playing.tests. apprentice.tests is the automatic player,
and newcomer.tests is one who obeys Marthe, for advice_in_play.tests.

**Some code says the same thing twice on purpose.** rulebook.stet words the rules again for the
claims, and promises.stet does so for Marthe's. advice_model.tests is a slow model of her, and
version.tests has a routine of its own. Keep these, and every other `spec fn` and slow model, apart
from what they check, with their numbers written out. Then changing a price or an edge takes two
edits, and a slip is caught.

If you change the rules, raise the number in rules/version.stet, and add the new fingerprint to
version.tests.

The page uses Stet's look, icons, dialogs, toasts, tooltips, shortcuts and data table. It leaves out
extra/sortable, which reorders lists, since a tray keeps a fixed place on a shelf that may be full.
