# The Falling Oven

A game about running a village bakery round one brick oven that is always cooling. It's a web page
of HTML and SVG, written in Stet. Stet's pages are experimental, and this one has been tried only in
Chromium.

    stet run --watch    # serves it at http://127.0.0.1:8080, and needs Node 22.15 or later
    stet prove          # proves the rules
    stet test           # runs the tests, some of them in Chromium
    stet release        # writes the site to site/dist

## How to play

Mix a tray, and let it rise on the warm shelf or wait on the cool one. Click the tray and then the
oven's floor to slide a piece in, and click the piece to draw it out. Serve each customer before
they're due. The oven suits baguettes, then loaves, then buns and custards, and when it has fallen
too far you empty it and refire. Old Marthe says what to do next, and `?` opens the help.

A second is a minute, and you can pause, hurry, or make moves while paused. There are seven days,
each with the same orders every time and three stars to earn by profit. Click any crust in the shop
window to see the temperatures that made it. The day in progress and your best profits are kept in
the browser.

## Old Marthe

She looks only at the orders now waiting, and plans for none that are still to come, so doing just
as she says won't win every day. Drawing out and serving come first, and then the orders by when
they're due.

- If an order needs more dough and both shelves are full, she has an overblown tray given to the
  hens, from the warm shelf if it has one. If there's none, and nothing else to do, she says what
  there's no room to mix.
- She has an unripe tray moved from the cool shelf to the warm one when the rest of the dough and
  bread won't cover its orders. If the warm shelf is full, an overblown tray there goes to the hens
  first, and if they're all good she leaves it.
- She calls for a fire only for an order that has dough on a shelf that isn't overblown, and that's
  due in no less than the help card's baking time plus ten minutes. That's 26 minutes for baguettes.
  The first such order decides, and she passes over the ones before it.
- She has the fire raked out for that same order, and the minutes that it has burnt don't count
  against the order. If the heat comes when the order is out of time and its dough can't go in, the
  next order takes the fire over. If no order is worth a fire, she goes by the first that's short.

## The rules

These are **proved**, for every sequence of moves and minutes:

- **A loaf's rise and color come from its own history of temperatures.** Each is a sum over that
  history. A minute adds the temperature of the piece's own shelf or patch, and no move changes any dough.
- **The paddle can't reach through another loaf,** going in or coming out, and no two pieces share a patch.
- **Nothing bakes during a firing.** The oven is empty for the whole of it.
- **Customers take only whole items that meet their order:** the right recipe and crust, risen,
  baked through and not burnt. They take the whole order or nothing, and pay the price and at most a tip.
- **Each item sells once.** Once it's sold, nothing about it changes.
- **The oven is always cooling** unless there's a fire, until it's as cool as the room. Each loaf
  chills its own patch, down to a limit.
- A refused move changes nothing.
- **Old Marthe never says just to wait** while a waiting order needs more dough mixed, or needs a
  tray warmed and the warm shelf has room or an overblown tray. Counting what's needed is only tested.
- **She never calls for a fire** without both the dough and the time for a waiting order. Listing
  the waiting orders is only tested.
- **When she says to move a tray or give one to the hens,** there's such a tray, and while the shop
  is open the rules accept that move. What she picks for the hens is overblown.

These are **only tested**:

- That a move which the rules allow is accepted by the page.
- The numbers: how fast dough rises and browns, what each shelf and patch reads, and which heat
  suits which recipe.
- Which items a customer is handed, when a tip is earned, what happens when an order falls due, and
  the profit and the stars.
- The forecasts on the floor and the trays, and the rest of Old Marthe's advice: what comes first,
  that she does call for a fire when one would help, when she has it raked out, and her words.
- That every day can be played to three stars, which a simple automatic player does.
- Everything that the page draws and does, including saving and reloading. How the bells sound isn't tested.

## Where the brief was silent

- "Whole" is taken both ways: nothing half baked is sold, and no order is part filled.
- The paddle won't lift a piece that's less than a quarter baked, and what comes out can't go back in.
- A fire needs an empty oven. You can rake it out early, and it's raked for you at 280°.
- A customer whose time is up takes the order from the window if it's there.
- An easy customer is handed what the others don't want, and otherwise the freshest.
- Custards have no yeast, so they're ready at once and keep all day.
- The shop closes when the last order is settled. Profit can go below zero, so you're never stuck.
- If two tabs are playing, the one that moved last is the one that's saved.

## The code

- site/src/rules/ has the game, with no page in it. Start at bakery.stet, kitchen.stet and dough.stet.
- site/src/game.stet has the page's state, and site/src/views/ draws it.

It uses Stet's look, icons, dialogs, toasts, tooltips, shortcuts and data table. It leaves out
extra/sortable, which reorders lists, since a tray keeps a fixed place on a shelf that may be full.
