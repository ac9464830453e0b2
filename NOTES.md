# Notes

## Open questions
None.

## Rules that must always hold
1. Rivals can't cheat. Each sets its limit before the price starts to fall, from its own needs and
   past public sales alone, and never moves it.
2. A cart goes to one buyer at most: whoever jumps in first, at the price on the clock.
3. Every stem that I buy is held, sold or wilted. None goes missing, and none wilts early.
4. An order pays only when its whole recipe can be filled, and it pays once.
5. My profit is what my orders paid, less what my carts cost.
6. What a rival believes about me comes from prices at which I really bought, and the week's report
   shows the belief that it bids by.
7. Closing never leaves an order unfilled for the sake of one that's due later, or of a cheaper one
   that's due the same day.
8. What the advice says a cart finishes, less what it says the cart displaces, is exactly how much
   buying it would change the evening's takings, were the auction to end then.
9. Every till is exactly $100, plus what its orders paid, less its carts and the rent that it paid.
   It's never below zero.
10. Quitting and carrying on changes nothing: the same keys at the same prices give the same season
    as if I'd never left.
11. A bid that I leave, and that wins, is exactly the purchase that Space would have made at that
    price.
12. A bid that I leave, and that doesn't win, costs nothing and changes nothing for anyone.
13. A game never saves over what another game has saved since.
14. During the auction, a number delivers only the order that it stood beside that morning, even if
    I quit and carry on.

## Other rules
- A week is five mornings of ten carts, and every flower comes up each morning. A cart has 5 to 12
  stems, which are up to two days old. Fresh daisies last 5 days, roses and lilies 4, and tulips and
  irises 3. Stems, orders and the rivals' memories carry on from Friday to Monday as over one night.
- A cart is paid for when it's bought, and an order pays in when it's delivered. While a cart costs
  more than the till holds, Space does nothing, and the hall gives the highest price that the player
  can pay. That's by the till alone, without the orders that are ready. The advice is still shown.
- The rent is taken between Friday's evening and the report, so the evening shows the till before
  it. A florist who can't pay it all pays nothing, keeps its till and is out of business.
- A rival that's out bids no more and gets no new orders. Its stems wilt and its orders lapse as
  usual. The report lists it last in later weeks, and still shows what it believes.
- The last screen ranks those in business by till, and then the others, latest out first. Those who
  went out in the same week go by till. Florists who tie share a place, with the player listed last.
- A season is finished once its last screen is shown, so one that's left at its last report is still
  offered. N starts the next season from that screen, so that one key too many can't skip it.
- A report can be paused like any other screen. Enter then only ends the pause, and C does nothing.
- The clock falls from 180% of a flower's usual price to 30%, by one step every 50 ms. A cart that
  nobody buys at 30% is thrown away.
- A rival buys the moment that the clock reaches its limit, so the player has to be a step above
  it. Equal limits go to Vera, then Piet, then Noor. Losing limits are never shown.
- The arrows work wherever the hall is shown, from the morning to the evening. Neither they nor B do
  anything on another screen, such as the help or the report, or while the window is too small.
- A step that would take the player's price past 30% or 180% stops there. The price also stays from
  week to week.
- A bid that's left buys the moment that it can, without waiting for the clock's next step. So it
  buys at once if it's left or raised at or above the running clock, if a delivery raises the cash,
  or if the player carries on from a pause or the help.
- A bid can be left on a cart that the till can't pay for, and a Space that buys nothing leaves it
  standing. During a pause, N still does nothing, so only B withdraws it.
- Every shop is topped up to three orders each morning. An order pays about 170% to 220% of its
  stems' usual prices, and is due one to three days later. Missing one costs nothing but its pay.
- Every shop's book lists the soonest due first. Of orders that are due on the same day, the one
  that pays more goes first, and if they pay the same, the one that came in first. So a new order
  can go above an old one.
- After the auction, every order that can be filled is, in the book's order, and none can be held
  back. Only then do orders lapse and stems wilt. The stems that would wilt first are used first.
- An order is marked ready only if it would go out were the auction to end now, and a cart is said
  to finish an order only if it would make it ready. An order that would lose its stems to an
  earlier one isn't ready, but its number still delivers it, at that one's expense.
- The advice gives the total pay of the orders that a cart would make ready, with their count if
  there are several. If any ready orders would stop being ready, it adds "in place of" and their
  total pay. If that's as much as the cart finishes or more, the warning is red and none of the
  advice is green. Otherwise, the warning is bold, with no color.
- The advice's sums are about this evening's takings alone. They leave out what the cart costs, and
  count an order as displaced even if it could still be filled on a later day.
- Every open order's row shows its due day, and a ready one's also says "ready!".
- The season's last day is the fourth Friday, even for a player who goes out sooner. Its evening
  leaves out the row of stems that will wilt next. A cart always says how long its stems would last,
  even if that's past the season's end.
- A delivered order's row keeps its name and its pay, and leaves out its recipe.
- "Still to buy" and "You need" count every stem that's held, even one that wilts tonight. "You'll
  need" is bold, with no color, and counts only the orders that would still be open this evening.
- A week's profit counts a cart when it's bought, and gives no value to stems that are still held.
  It leaves out the rent. The player wins a week by making more than every rival that began the week
  in business, even if either of them then can't pay the rent. A tie isn't a win. Once all three
  rivals are out, even a week with a loss is won.
- A rival believes the middle price of the player's buys that it remembers, or the higher of two
  middle ones. Vera remembers the last 3, Piet the last 15, and Noor the last 3 of each flower.
  Letting a cart go teaches them nothing.
- A rival bids only for flowers that its orders are short of, and never more than the cart is worth
  to it. If it's worth enough, it sets its limit above where it expects the player: at least 7 steps
  for Vera, 2 for Piet and 4 for Noor. It gloats when that guess is what set the winning price.
  No limit is as high as 180%, so a rival doesn't race if its lead would take it that far.
- A rival then lowers its limit to the highest price that its till can pay, and sits out if that's
  under 30%. It keeps nothing back for rent, never delivers early, and doesn't gloat over a lowered
  limit.
- Where several of Noor's marks fall in one column of the report, their count is shown there.
- To value a cart, a rival counts its stems toward the orders that are due soonest, and within a day
  toward the one that came in first, though its closing will fill the dearer one first.
- A rival doesn't notice that a cart can't finish its order. It asks only whether it holds the
  order's other flowers, and may count those toward two orders. Unless it's racing the player, it
  bids a share of the cart's worth, and sits out if that's under 30%, even for a cart that it needs.
  These slips are the player's chances.
- The clock stops while the game is paused, the help is open or the window is too small. At those
  times, a single Q quits, unless the season can't be saved.
- The season is also saved as it begins, and at each morning, report and last screen. After a crash,
  it carries on from the last save.
- Only a file's contents count as a change. A game that finds them changed tries again at each save,
  and succeeds once the file has gone, or is as that game left it. Starting a new season in that
  window doesn't make the file its own.
- A save waits up to two seconds for another game's to finish, and then counts as failed.
- Leaving saves even a season that hasn't been played, so the next start offers it, even with
  `--seed`.
- A save holds the player's price and any bid, though changing them doesn't cause one. A save from
  before there were bids opens at 100%, with no bid.
- A failed save is noted at the top of every screen, until one works. Q and Ctrl-C try once more,
  and if that fails they warn, and quit only if pressed again. After a signal, or when the terminal
  closes, a failure can only be reported on standard error.
- Quitting from the offer of a saved season leaves its file alone. Only Y confirms a new season.
- A seed fixes the carts and the first orders. Later orders also depend on which are still open.
