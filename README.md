# Flowers on the Clock

An auction game for the terminal. Each cart of flowers starts dear and gets cheaper until someone
buys it. You need its stems for your bouquet orders, before they wilt. So do three rival florists,
who remember the prices at which you jumped in, and try to get there first. Every Friday you see
your profit, and what each of them has come to believe about you. A week takes about five minutes.

    stet build
    tmp/main              # a new game
    tmp/main --seed 11    # the same carts every time

It needs a terminal of at least 80 by 24 that shows Unicode.

| Key | What it does |
|-|-|
| Space | Buys the whole cart at the price on the clock |
| N | Lets the cart go |
| 1, 2, 3 | Delivers that order now. Otherwise, orders that are ready go out after the auction |
| Enter | Goes on to the next screen |
| P, H | Pauses, or shows the help |
| Q | Pauses, and quits if you press it again |

NOTES.md has the finer rules.

## What's proved
- A cart's limits are worked out before its clock starts, each from that rival's own shop, the cart
  and the earlier sales. They never move afterward.
- A cart is sold once at most. If you buy while the price is falling, it's yours at that price, and
  a rival buys only when the clock reaches its limit. Each florist is charged for exactly the carts
  that it won.
- In every shop, each stem bought is held, sold or wilted. A night wilts only the stems that were on
  their last day.
- A shop's takings are the pay of the orders whose whole recipes have left its buckets. Filling an
  order removes it, and an order that's a stem short changes nothing.
- What a rival believes about you is a price at which you really bought.

## What's only tested
- That your own orders have no roundabout effect on the rivals.
- Which of your buys a rival goes by, and what it thinks a cart is worth.
- That stems age once a night, the oldest are used first, and the soonest order is filled first.
- The weekly figures, the screens, the keys and the timing.
- That careful buying beats both haste and greed, and wins some weeks but not all.

Sums of money and counts of stems are checked for overflow as the game runs.

## The code
src/game.stet runs the auction, with no screen and no timers, from lot.stet (the clock), shop.stet
and bucket.stet (orders and stems), belief.stet and rival.stet (the rivals), and supply.stet (the
deal). src/app.stet adds the timing, src/view.stet has the keys, and src/screen/ draws.
