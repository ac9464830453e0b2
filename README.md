# Flowers on the Clock

An auction game for the terminal. Each cart of flowers starts dear and gets cheaper until someone
buys it. You need its stems for your bouquet orders, before they wilt. So do three rival florists,
who remember the prices at which you jumped in, and try to get there first. Every Friday you see
your profit, and what each of them has come to believe about you. A week takes about five minutes.

    stet build
    tmp/main              # a new game
    tmp/main --seed 11    # the same carts every time

It needs a terminal of at least 80 by 24 that shows Unicode.

| Key | What it does |
|-|-|
| Space | Buys the whole cart at the price on the clock |
| N | Lets the cart go |
| 1, 2, 3 | Delivers that order now. Otherwise, orders that are ready go out after the auction |
| Enter | Goes on to the next screen |
| P, H | Pauses, or shows the help |
| Q | Pauses, and quits if you press it again |

After the auction, orders go out from the top of your book: the soonest due first, then the one that
pays more, and then the one that came in first. Closing doesn't search for the best mix, so one dear
order can beat two that together pay more. To choose otherwise, deliver an order early, by its
number.

The advice beside the clock says what a cart would finish, as in "to finish a $28.00 order". If that
would take the stems of an order that's ready, it adds "in place of $51.00", which is red if the
evening would pay no more for the trade.

NOTES.md has the finer rules.

## What's proved
The numbers are those of the rules in NOTES.md.

1. **Limits.** A cart's limits are worked out before its clock starts, each from that rival's own
   shop, the cart and the earlier sales. No bid is left out, and none moves afterward. A rival bids
   only for a flower that it's short of, and no more than it thinks the cart is worth. It always
   bids for such a cart if it puts that at 54% or more. Its new orders are dealt without regard to
   yours, and a delivery of yours changes nothing outside your shop.
   *Only tested:* how it values a cart, and that your orders have no other roundabout effect on it.
2. **Sales.** Each cart in the catalog comes up once, in order, and is sold once at most. Its price
   starts at the top and falls one step a tick. If you buy while it's falling, it's yours at that
   price. A rival buys just when the clock reaches its limit, and equal limits go to Vera, then
   Piet, then Noor. Each florist receives, and is charged for, exactly the carts that it won.
3. **Stems.** In every shop, each stem bought is held, sold or wilted. It arrives with the days that
   its cart said, and those that would wilt first are used first. Every shop closes exactly once a
   day, Friday included. That wilts only the stems on their last day, and ages the rest by one.
4. **Orders.** A shop's takings are the pay of the orders whose whole recipes have left its buckets.
   Each order is still open, was paid once or has lapsed. None lapses before its last day is over,
   or stays open after. The order that you choose is delivered if you hold its stems, and otherwise
   nothing changes. Closing fills just the orders that count as ready. It leaves one unfilled only
   if it's short of stems. You're never told that an order is still short once you hold all of its
   stems.
5. **Profit.** A week's profit is what orders have paid since Monday morning, less what that week's
   carts cost. A week ends on every Friday and no other day, and then adds one win just if you made
   more than every rival. Its counts of orders and stems are those since Monday morning, and the
   stems add up: those carried in or bought are sold, wilted or held.
6. **Beliefs.** What a rival believes is a price at which you really bought: the middle one, or the
   higher of two, of your last 3 buys for Vera, 15 for Piet, and 3 of that flower for Noor. If it
   needs the flower, it bids at least 7, 2 or 4 steps above that, provided that it can afford to and
   that this is below the opening price. Whenever the report works out a rival's belief, it uses the
   same function and the same sales as the bidding.
   *Only tested:* that the report then prints that price, in the right place.
7. **Closing.** Every shop's book has the soonest due first, and the dearer first within a day. A new
   order goes below any that it ties. Closing never leaves an order unfilled for the sake of one
   that's due later, or of a cheaper one that's due the same day.
   *Only tested:* that two orders which tie stay in that order overnight, and are filled in it.
8. **Advice.** The orders that a cart is found to finish are just those that it would make ready, and
   those that it displaces are just those that would stop being ready. The pay of the first, less
   that of the second, is exactly what buying the cart would change the takings by, if the shop then
   closed.
   *Only tested:* that the hall prints those sums for the cart on the clock, in the right words and
   colors, and covers nothing else.

The proofs are about calls that finish. They don't rule out a crash, and sums of money and counts
of stems are checked for overflow as the game runs.

## What else is only tested
- The figures on the screens, the keys and the timing.
- That the hall marks the ready orders, and shows when each is due.
- That no text or color in the hall depends on a losing limit.
- The deal: the sizes of carts, and what orders pay and when they're due.
- That all four shops agree with a plain version of the rules, over 11 days of random play. That
  version, src/model.tests, takes the deal and the rivals' limits from the real code.
- That careful buying beats both haste and greed, and wins some weeks but not all.

## The code
src/game.stet runs the auction, with no screen and no timers, from lot.stet (the clock), shop.stet
and bucket.stet (orders and stems), belief.stet and rival.stet (the rivals), and supply.stet (the
deal). src/trade.stet works out what a cart would finish and displace. src/app.stet adds the timing,
src/view.stet has the keys, and src/screen/ draws.
