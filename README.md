# The Falling Oven

A game about running a village bakery round one brick oven that is always cooling. It's a web page
of HTML and SVG, written in Stet. Stet's pages are experimental, and this one has been tried only in
Chromium.

    stet run --watch    # serves it at http://127.0.0.1:8080, and needs Node 22.15 or later
    stet prove          # proves the rules
    stet test           # runs the tests, some of them in Chromium
    stet release        # writes the site to site/dist

## How to play

Mix a tray, and let it rise on the warm shelf or wait on the cool one. Click the tray and then the
oven's floor to slide a piece in, and click the piece to draw it out. Serve each customer before
they're due. The oven suits baguettes, then loaves, then buns and custards, and when it has fallen
too far you empty it and refire. Old Marthe says what to do next, and `?` opens the help.

A second is a minute, and you can pause, hurry, or make moves while paused. There are seven days,
each with the same orders every time and three stars to earn by profit. Click any crust in the shop
window to see the temperatures that made it. The day in progress and your best profits are kept in
the browser.

## The rules

These are **proved**, for every sequence of moves and minutes:

- **A loaf's rise and color come from its own history of temperatures.** Each is a sum over that
  history. A minute adds the temperature of the piece's own shelf or patch, and no move changes any dough.
- **The paddle can't reach through another loaf,** going in or coming out, and no two pieces share a patch.
- **Nothing bakes during a firing.** The oven is empty for the whole of it.
- **Customers take only whole items that meet their order:** the right recipe and crust, risen,
  baked through and not burnt. They take the whole order or nothing, and pay the price and at most a tip.
- **Each item sells once.** Once it's sold, nothing about it changes.
- **The oven is always cooling** unless there's a fire, until it's as cool as the room. Each loaf
  chills its own patch, down to a limit.
- A refused move changes nothing.

These are **only tested**:

- That a move which the rules allow is accepted by the page.
- The numbers: how fast dough rises and browns, what each shelf and patch reads, and which heat
  suits which recipe.
- Which items a customer is handed, when a tip is earned, what happens when an order falls due, and
  the profit and the stars.
- The forecasts on the floor and the trays, and Old Marthe's advice.
- That every day can be played to three stars, which a simple automatic player does.
- Everything that the page draws and does, including saving and reloading. How the bells sound isn't tested.

## Where the brief was silent

- "Whole" is taken both ways: nothing half baked is sold, and no order is part filled.
- The paddle won't lift a piece that's less than a quarter baked, and what comes out can't go back in.
- A fire needs an empty oven. You can rake it out early, and it's raked for you at 280°.
- A customer whose time is up takes the order from the window if it's there.
- An easy customer is handed what the others don't want, and otherwise the freshest.
- Custards have no yeast, so they're ready at once and keep all day.
- The shop closes when the last order is settled. Profit can go below zero, so you're never stuck.
- If two tabs are playing, the one that moved last is the one that's saved.

## The code

- site/src/rules/ has the game, with no page in it. Start at bakery.stet, kitchen.stet and dough.stet.
- site/src/game.stet has the page's state, and site/src/views/ draws it.

It uses Stet's look, icons, dialogs, toasts, tooltips, shortcuts and data table. It leaves out
extra/sortable, which reorders lists, since a tray keeps a fixed place on a shelf that may be full.
