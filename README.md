# Flowers on the Clock

An auction game for the terminal. Each cart of flowers starts dear and gets cheaper until someone
buys it. You need its stems for your bouquet orders, before they wilt. So do three rival florists,
who remember the prices at which you jumped in, and try to get there first. Every Friday you see
your profit, and what each of them has come to believe about you. A week takes about five minutes,
and a season has four.

    stet build
    tmp/main                  # a new season, or the one that's saved
    tmp/main --seed 11        # a new season has the same carts every time
    tmp/main --save my.save   # keep the season in this file

It needs a terminal of at least 80 by 24 that shows Unicode.

| Key | What it does |
|-|-|
| Space | Buys the whole cart at the price on the clock, if your till can pay |
| Up, Down | Moves your price by 5, between 30% and 180% |
| Right, Left | Moves your price by 1 |
| B | Leaves a bid at your price on the cart that's rolling in or falling, or withdraws it |
| N | Withdraws any bid, and lets the cart go. On the last screen, or when a saved season is offered, starts a new one |
| 1, 2, 3 | Delivers that order now. Otherwise, orders that are ready go out after the auction |
| Enter | Goes on to the next screen |
| P, H | Pauses, or shows the help |
| Q | Pauses, and saves and quits if you press it again |

After the auction, orders go out from the top of your book: the soonest due first, then the one that
pays more, and then the one that came in first. Closing doesn't search for the best mix, so one dear
order can beat two that together pay more. To choose otherwise, deliver an order early, by its
number.

The advice beside the clock says what a cart would finish, as in "to finish a $28.00 order". If that
would take the stems of an order that's ready, it adds "in place of $51.00", which is red if the
evening would pay no more for the trade.

## Leaving a bid
Each price lasts a twentieth of a second, so you can name yours ahead. "Your price" is 100% in a new
season, and stays from cart to cart and from day to day. While a cart is for sale, the hall also
shows what it would cost at that price. The arrows and B work during a pause too.

Your price alone never buys anything. Press B, and the hall says "Bid left at 78%", which follows
your price if you move it. As soon as the running clock is at or below your price, and your till can
pay, the cart is yours at the price on the clock. A rival still wins a tie. Nothing is bought during
"Get ready" or while the clock is stopped, Space still buys at once, and a bid ends with its cart.

## The season
**The till.** Every florist starts with $100.00. You pay for a cart when you buy it, and an order
pays when it's delivered, so delivering early raises cash during the auction. While a cart costs
more than you have, Space does nothing, and the hall says "You can pay from 107%" or "You can't
afford it". Rivals can't bid more than their tills hold, either.

**The rent.** After each Friday's closing, everyone pays rent: $40, $60, $80 and then $100. A
florist who can't pay it all pays nothing, and goes out of business. A rival that's out bids no
more, and you needn't beat it in later weeks. A week's profit, and its win, leave the rent out.

**The end.** The season ends after the fourth report, or the one in which you go out. You win if
you're still in business, with more in your till than every rival that is. A tie isn't a win.

**Coming back.** The season is saved in flowers.save in the current folder, or the file that
`--save` names. That happens after every cart, delivery and evening, and when you leave by Q,
Ctrl-C, SIGTERM or closing the terminal. Next time, Enter carries on, with any cart paused at the
same price, and with your price and any bid as you left them. N starts a new season, with `--seed`
if you gave one, once you've confirmed with Y. If the file can't be read or is damaged, the game
names it, leaves it alone and exits with 1, so move it or name another. If saving fails, the top of
the screen says so, play goes on, and quitting warns you first.

NOTES.md has the finer rules.

## What's proved
The numbers are those of the rules in NOTES.md.

1. **Limits.** A cart's limits are worked out before its clock starts, each from that rival's own
   shop, the cart and the earlier sales. No bid is left out, and none moves afterward. A rival bids
   only for a flower that it's short of, and no more than it thinks the cart is worth. It always
   bids for such a cart if it puts that at 54% or more, is in business and can pay 30%. It lowers
   its limit only to the most that its till can pay, and that bid isn't one to gloat over. A rival
   that's out makes no bid and gets no new order. Its new orders are dealt without regard to yours,
   and a delivery of yours changes nothing outside your shop.
   *Only tested:* how it values a cart, and that your orders have no other roundabout effect on it.
2. **Sales.** Each cart in the catalog comes up once, in order, and is sold once at most. Its price
   starts at the top and falls one step a tick. If you buy while it's falling, it's yours at that
   price if your till can pay, and otherwise nothing changes. A rival buys just when the clock
   reaches its limit, and equal limits go to Vera, then Piet, then Noor. Each florist receives, and
   is charged for, exactly the carts that it won.
3. **Stems.** In every shop, each stem bought is held, sold or wilted. It arrives with the days that
   its cart said, and those that would wilt first are used first. Every shop closes exactly once a
   day, Friday included. That wilts only the stems on their last day, and ages the rest by one.
4. **Orders.** A shop's takings are the pay of the orders whose whole recipes have left its buckets.
   Each order is still open, was paid once or has lapsed. None lapses before its last day is over,
   or stays open after. The order that you choose is delivered if you hold its stems, and otherwise
   nothing changes. Closing fills just the orders that count as ready. It leaves one unfilled only
   if it's short of stems. You're never told that an order is still short once you hold all of its
   stems.
5. **Profit.** A week's profit is what orders have paid since Monday morning, less what that week's
   carts cost. A week ends on every Friday and no other day, and then adds one win just if you made
   more than every rival that began it in business. Its counts of orders and stems are those since
   Monday morning, and the stems add up: those carried in or bought are sold, wilted or held.
6. **Beliefs.** What a rival believes is a price at which you really bought: the middle one, or the
   higher of two, of your last 3 buys for Vera, 15 for Piet, and 3 of that flower for Noor. If it
   needs the flower, it bids at least 7, 2 or 4 steps above that, provided that the cart is worth
   that much to it, its till can pay and this is below the opening price. Whenever the report works
   out a rival's belief, it uses the same function and the same sales as the bidding.
   *Only tested:* that the report then prints that price, in the right place.
7. **Closing.** Every shop's book has the soonest due first, and the dearer first within a day. A
   new order goes below any that it ties. Closing never leaves an order unfilled for the sake of one
   that's due later, or of a cheaper one that's due the same day.
   *Only tested:* that two orders which tie stay in that order overnight, and are filled in it.
8. **Advice.** The orders that a cart is found to finish are just those that it would make ready,
   and those that it displaces are just those that would stop being ready. The pay of the first,
   less that of the second, is exactly what buying the cart would change the takings by, if the shop
   then closed. A cart that your till can't pay for is judged as if it could.
   *Only tested:* that the hall prints those sums for the cart on the clock, in the right words and
   colors, and covers nothing else.
9. **Tills.** Every till is exactly $100, plus what its orders paid, less its carts and its rent,
   and is never below zero. Each florist pays $40, $60, $80 and $100, once each, as those weeks end.
   If its till is short, it pays nothing and is out for good. The highest price that a till is found
   to cover is one that it can pay, and no higher one is. The season ends after the fourth report or
   the one in which you go out, and no other. It counts as won just if you're in business, with more
   than every rival that is.
   *Only tested:* the last screen's ranking, and that the screens print these figures and verdicts.
10. **Saves.** Turning a season into a save's bytes and loading those gives back exactly the same
    game, price and bid, at any point. Nothing is saved unless the file was first opened without a
    failure.
    *Only tested:* when the game saves, that a damaged file is refused, that a power cut leaves a
    whole save, and the offer and the warnings.
11. **Bids that win.** A bid buys just when the running clock is at or below your price, and your
    till can pay. The season is then exactly as if you'd had no bid, and had pressed Space at that
    moment. A bid ends with its cart. Your price starts each season at 100%, changes only when you
    move it, and stops at 30% and 180%.
    *Only tested:* which keys do this and on which screens, what the hall says of it, and that a
    window that's too small stops the clock.
12. **Bids that don't.** Until a bid buys, the season is exactly as it would be with no bid and any
    other price. Without a bid, nothing but Space spends your money on a cart.

The proofs are about calls that finish. They don't rule out a crash, and sums of money and counts
of stems are checked for overflow as the game runs.

## What else is only tested
- The figures on the screens, the keys and the timing.
- That the hall marks the ready orders, and shows when each is due.
- That no text or color in the hall depends on a losing limit.
- The deal: the sizes of carts, and what orders pay and when they're due.
- That all four shops agree with a plain version of the rules, over whole seasons of random play,
  by Space and by bids. That version, src/model.tests, takes from the real code the deal, and what
  each rival would bid if money were no object.
- That careful buying beats both haste and greed, and wins some weeks but not all, over whole
  seasons with the real $100 and rent.

## The code
src/game.stet runs the auction, with no screen and no timers, from lot.stet (the clock), shop.stet
and bucket.stet (orders and stems), belief.stet and rival.stet (the rivals), and supply.stet (the
deal). src/trade.stet works out what a cart would finish and displace. src/standings.stet ranks the
season. src/app.stet adds the timing, and your price and bid. src/view.stet has the keys, and
src/screen/ draws.

A save (src/save.stet) holds the seed and every move (src/moves.stet), and loading plays them again.
So a change to the rules or the deal also changes the seasons that are already saved. Two tests in
src/app.tests are there to notice that. A bid that wins is recorded as the same move as Space.
