# Notes

## Open questions
None.

## Rules that must always hold
1. Rivals can't cheat. Each sets its limit before the price starts to fall, from its own needs and
   past public sales alone, and never moves it.
2. A cart goes to one buyer at most: whoever jumps in first, at the price on the clock.
3. Every stem that I buy is held, sold or wilted. None goes missing, and none wilts early.
4. An order pays only when its whole recipe can be filled, and it pays once.
5. My profit is what my orders paid, less what my carts cost.
6. What a rival believes about me comes from prices at which I really bought, and the week's report
   shows the belief that it bids by.
7. Closing never leaves an order unfilled for the sake of one that's due later, or of a cheaper one
   that's due the same day.
8. What the advice says a cart finishes, less what it says the cart displaces, is exactly how much
   buying it would change the evening's takings, were the auction to end then.
9. Every till is exactly $100, plus what its orders paid, less its carts and the rent that it paid.
   It's never below zero.
10. Quitting and carrying on changes nothing: the same keys at the same prices give the same season
    as if I'd never left.
11. A bid that I leave, and that wins, is exactly the purchase that Space would have made at that
    price.
12. A bid that I leave, and that doesn't win, costs nothing and changes nothing for anyone.
13. A game never saves over what another game has saved since.
14. During the auction, a number delivers only the order that it stood beside that morning, even if
    I quit and carry on.

## Other rules
These are the ones that neither SPEC.md nor README.md gives.

### The deal
- A week is five mornings of ten carts, and every flower comes up each morning. A cart has 5 to 12
  stems, which are up to two days old. Fresh daisies last 5 days, roses and lilies 4, and tulips and
  irises 3. Stems, orders and the rivals' memories carry on from Friday to Monday as over one night.
- A cart that nobody buys at the lowest price is thrown away.
- Every shop is topped up to three orders each morning. An order pays about 170% to 220% of its
  stems' usual prices, and is due one to three days later. Missing one costs nothing but its pay.
- A seed fixes the carts and the first orders. Later orders also depend on which are still open.

### The book and the advice
- No order that can be filled is held back at closing. Only afterward do orders lapse and stems
  wilt.
- An order is "ready!" only if it would go out were the auction to end now. One that would lose its
  stems to an earlier order isn't ready, but its number still delivers it, at that one's expense. A
  delivered order's row keeps its name and its pay, and leaves out its recipe.
- The advice adds up the pay of the orders that a cart would finish, with their count if there are
  several. Its sums leave out what the cart costs, and count an order as displaced even if it could
  still be filled on a later day.
- When "in place of" is red, none of the advice is green. Otherwise it's bold, with no color, and so
  is "You'll need".
- "Still to buy" and "You need" count every stem that's held, even one that wilts tonight. "You can
  pay from" goes by the till alone, without the orders that are ready.

### The rivals
- To value a cart, a rival counts its stems toward the orders that are due soonest, and within a day
  toward the one that came in first, though its closing will fill the dearer one first. It doesn't
  notice that a cart can't finish an order. It asks only whether it holds the order's other flowers,
  and may count those toward two orders. These slips are the player's chances.
- Unless it's racing the player, a rival's limit is a share of the cart's worth. It sits out if that
  share, or what its till can pay, is under 30%, even for a cart that it needs. It keeps nothing
  back for rent, and never delivers early.
- A rival gloats when its guess about the player set the winning price, and so never over a limit
  that it had to lower.

### The week and the season
- The rent is taken between Friday's evening and the report, so the evening shows the till before
  it. A week can be won by a player who then can't pay the rent, and once all three rivals are out,
  even by one who made a loss.
- A rival that's out keeps its till, while its stems wilt and its orders lapse. In later weeks the
  report lists it last, and still shows what it believes.
- Where several of Noor's marks fall in one column of the report, their count is shown there.
- Only the fourth Friday is the "Last day", even for a player who goes out sooner. Its evening
  leaves out the row of stems that will wilt next. A cart always says how long its stems would last,
  even if that's past the season's end.
- The last screen ranks those in business by till, and then the others, latest out first. Those who
  went out in the same week go by till. Florists who tie share a place, with the player listed last.

### Keys
- While the game is paused, the help is open or the window is too small, a single Q quits, unless
  the season can't be saved. On a paused report, Enter only ends the pause, and C does nothing.
- The arrows and B work only where the hall is shown, from the morning to the evening, and not while
  the window is too small.
- A bid can be left on a cart that the till can't pay for, and a Space that buys nothing leaves it
  standing. N does nothing during a pause, so only B withdraws it then. A bid doesn't wait for the
  clock's next step: it buys the moment that a key, a delivery or the end of a pause lets it.

### Saves
- The season is also saved as it begins, and at each morning, report and last screen, but not for a
  change of the player's price or bid. After a crash, it carries on from the last save.
- The next start offers any season whose last screen hasn't been shown, even one that was never
  played, and even with `--seed`. Quitting from that offer leaves the file alone. A save from before
  there were bids opens at 100%, with no bid.
- A failed save is noted on every screen until one works. Q and Ctrl-C try once more, and if that
  fails they warn, and quit only if pressed again. After a signal, or when the terminal closes, a
  failure can only be reported on standard error.
- A game that finds its file changed tries again at each save, and succeeds once the file is as that
  game left it. Starting a new season doesn't make the file its own. A save waits up to two seconds
  for another game's to finish, and then counts as failed.
