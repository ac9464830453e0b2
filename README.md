# Flowers on the Clock

An auction game for the terminal. Each cart of flowers starts dear and gets cheaper until someone
buys it. You need its stems for your bouquet orders, before they wilt. So do three rival florists,
who remember the prices at which you jumped in, and try to get there first. Every Friday you see
your profit, and what each of them has come to believe about you. A week takes about five minutes,
and a season has four.

    stet build
    tmp/main                  # a new season, or the one that's saved
    tmp/main --seed 11        # a new season has the same carts every time
    tmp/main --save my.save   # keep the season in this file

It needs a terminal of at least 80 by 24 that shows Unicode.

| Key | What it does |
|-|-|
| Space | Buys the whole cart at the price on the clock, if your till can pay |
| Up, Down | Moves your price by 5, between 30% and 180% |
| Right, Left | Moves your price by 1 |
| B | Leaves a bid at your price on the cart that's rolling in or falling, or withdraws it |
| N | Withdraws any bid, and lets the cart go. On the last screen, or when a saved season is offered, starts a new one |
| 1, 2, 3 | Delivers that order now. Otherwise, orders that are ready go out after the auction |
| Enter | Goes on to the next screen, except from a report or the last screen |
| C | Goes on from a week's report, so that one Enter too many can't skip it |
| P, H | Pauses, or shows the help |
| Q | Pauses, and saves and quits if you press it again |

After the auction, orders go out from the top of your book: the soonest due first, then the one that
pays more, and then the one that came in first. Closing doesn't search for the best mix, so one dear
order can beat two that together pay more. To choose otherwise, deliver an order early, by its
number. Each order keeps its morning's number and row until the auction is over. Once it's
delivered, its row says so, and its number does nothing. The evening and the next morning number the
open orders afresh.

The advice beside the clock says what a cart would finish, as in "to finish a $28.00 order". If that
would take the stems of an order that's ready, it adds "in place of $51.00", which is red if the
evening would pay no more for the trade.

Stems that you hold may wilt tonight, unused. So a cart that lasts past tonight, and finishes no
order, can say "You'll need 6 tomorrow". That's what "Still to buy" would show this evening if the
auction ended now, up to the size of the cart. It's said only if that's more than you need today,
and never on the season's last day.

## Leaving a bid
Each price lasts a twentieth of a second, so you can name yours ahead. "Your price" is 100% in a new
season, and stays from cart to cart and from day to day. While a cart is for sale, the hall also
shows what it would cost at that price. The arrows and B work during a pause too.

Your price alone never buys anything. Press B, and the hall says "Bid left at 78%", which follows
your price if you move it. As soon as the running clock is at or below your price, and your till can
pay, the cart is yours at the price on the clock. A rival still wins a tie. Nothing is bought during
"Get ready" or while the clock is stopped, Space still buys at once, and a bid ends with its cart.

## The season
**The till.** Every florist starts with $100.00. You pay for a cart when you buy it, and an order
pays when it's delivered, so delivering early raises cash during the auction. While a cart costs
more than you have, Space does nothing, and the hall says "You can pay from 107%" or "You can't
afford it". Rivals can't bid more than their tills hold, either.

**The rent.** After each Friday's closing, everyone pays rent: $40, $60, $80 and then $100. A
florist who can't pay it all pays nothing, and goes out of business. A rival that's out bids no
more, and you needn't beat it in later weeks. A week's profit, and its win, leave the rent out.

**The end.** The season ends after the fourth report, or the one in which you go out. You win if
you're still in business, with more in your till than every rival that is. A tie isn't a win.
Leftover stems and orders are worth nothing. So an order that's due after the fourth Friday reads
"by Friday", though it keeps its place in the book, and on that Friday the hall says "Last day".

**Coming back.** The season is saved in flowers.save in the current folder, or the file that
`--save` names. That happens after every cart, delivery and evening, and when you leave by Q,
Ctrl-C, SIGTERM or closing the terminal. Next time, Enter carries on, with any cart paused at the
same price, and with your price and any bid as you left them. N starts a new season, with `--seed`
if you gave one, once you've confirmed with Y. If the file can't be read or is damaged, the game
names it, leaves it alone and exits with 1, so move it or name another. If saving fails, the top of
the screen says so, play goes on, and quitting warns you first.

**Two windows.** A game leaves the file alone if its contents have changed since that game last read
or wrote it, or if it has appeared since. That's a failed save, whose reason is that the file was
changed elsewhere, so quit and start again to carry on from the file. A file that has gone is
written again. Two games on one machine take turns, so even if they save at the same instant, one
keeps the file and the other is told. But a change can still be lost if it comes in the instant
before a save, from another program, another machine or an older version of this game.

NOTES.md has the finer rules.

## What's proved
The numbers are those of the rules in NOTES.md. A rival's *limit* is the price at which it will jump
in, and a *step* is 1% on the clock.

The proofs cover the game behind the screen. **For every rule, these parts are only tested:** that
each key does the right thing on the right screen, that the screens show the right figures and
words, and the timing, including that a pause, the help or too small a window stops the clock. Nor
do the proofs rule out a crash. Sums of money and counts of stems are checked for overflow as the
game runs.

1. **Limits.** Each rival sets its limit before the clock starts, from its own shop, the cart and
   the earlier sales, and never moves it. Every limit that's set takes part in the sale. A rival
   bids only for a flower that it's short of, and no more than it thinks the cart is worth. It
   always bids for such a cart if it values it at 54% or more, is in business and can pay 30%. If
   it's short of cash, it bids the most that its till can pay. A rival that's out makes no bid and
   gets no new order. Your orders don't affect which ones a rival is dealt, and your deliveries
   change nothing outside your shop.
   *Only tested:* how a rival values a cart, and that your orders affect it in no other way.
2. **Sales.** Each of the morning's carts comes up once, in order, and is sold once at most. Its
   price starts at the top and falls one step at a time. If you buy while it's falling, it's yours
   at that price if your till can pay, and otherwise nothing changes. A rival buys just when the
   clock reaches its limit, and equal limits go to Vera, then Piet, then Noor. Each florist
   receives, and is charged for, exactly the carts that it won.
3. **Stems.** In every shop, each stem bought is held, sold or wilted. It lasts as many days as its
   cart said, and those that would wilt first are used first. Every shop closes exactly once a day,
   Friday included. Then the stems on their last day wilt, and the rest get one day older.
4. **Orders.** An order pays only when its whole recipe is used, and it pays once. One that isn't
   filled stays open until its last day is over, and no longer. If you deliver an order early, it
   goes out if you hold its stems, and otherwise nothing changes. Closing fills just the orders that
   are ready, and leaves one unfilled only if it's short of stems. You're never told that an order
   is still short once you hold all of its stems.
5. **Profit.** A week's profit is what orders have paid since Monday morning, less what that week's
   carts cost. A week ends on every Friday and no other day. It counts as won just if you made more
   than every rival that began it in business. Its counts of orders and stems also run from Monday
   morning, and the stems add up: those carried in or bought are sold, wilted or held.
6. **Beliefs.** A rival expects you to jump in at a price at which you really bought. Vera goes by
   your last 3 buys, Piet by your last 15, and Noor by your last 3 of that flower. Each takes the
   middle price, or the higher of two middle ones. If it needs the flower and is in business, Vera
   bids at least 7 steps above that, Piet 2 and Noor 4, unless that's more than the cart is worth to
   it, more than its till can pay, or 180% or more. The report works out a belief just as the
   bidding does, from the same sales.
7. **Closing.** Every shop lists its orders with the soonest due first, and the dearer first within
   a day. A new order goes below any that it ties. Closing never leaves an order unfilled for the
   sake of one that's due later, or of a cheaper one that's due the same day.
   *Only tested:* that two orders which tie stay in that order overnight, and are filled in it.
8. **Advice.** A cart "finishes" just the orders that it would make ready, "in place of" just those
   that would stop being ready. The first sum less the second is exactly how much buying it would
   change the evening's takings, if the auction ended then. A cart that your till can't pay for is
   judged as if it could.
   *Only tested:* how many stems it says that you need, today or tomorrow.
9. **Tills.** Every till is exactly $100, plus what its orders paid, less its carts and its rent,
   and is never below zero. Each florist pays $40, $60, $80 and $100, once each, as those weeks end.
   If its till is short, it pays nothing and is out for good. The price in "You can pay from" is the
   highest that your till covers. The season ends after the fourth report or the one in which you go
   out, and no other. It counts as won just if you're in business, with more than every rival that
   is.
   *Only tested:* the last screen's ranking.
10. **Saves.** At any point, a season can be turned into a save that loads as exactly the same game,
    price and bid. If the game refuses a file as it starts, it saves nothing over it.
    *Only tested:* that the game writes that save to your file at the right times, carries on from
    it, refuses a damaged or unreadable file, and warns you when saving fails, and that a power cut
    leaves a whole save.
11. **Bids that win.** A bid buys just when the running clock is at or below your price, and your
    till can pay. The season is then exactly as if you'd had no bid, and had bought by hand at that
    moment. A bid ends with its cart. Your price starts each season at 100%, changes only when you
    move it, and stops at 30% and 180%.
12. **Bids that don't.** Until a bid buys, the season is exactly as it would be with no bid,
    whatever your price. Without a bid, you pay for a cart only when you buy it by hand.
13. **Other games' saves.** Every save goes through one function, src/save_file.stet's `write`.
    *Only tested:* the rule itself, which is that this leaves alone a file that was changed
    elsewhere, even by a game that's saving at the same instant.
14. **Numbers.** The morning's book stands all day, and has every open order. Until the auction is
    over, a number delivers the order at that place in it, if that's still open and you hold its
    stems, and otherwise the season doesn't change. A save brings back the same book.
    *Only tested:* that no two of your orders are exactly alike, so that a number can't work twice.

## What else is only tested
- That the hall marks the ready orders and shows when each is due, and that the advice has the right
  colors and hides nothing else.
- That the hall marks the season's last day, and shows no order as due after it.
- That no text or color in the hall depends on a losing limit.
- The deal: the sizes of carts, and what orders pay and when they're due.
- That all four shops agree with a plain version of the rules, over whole seasons of random play,
  by Space and by bids. That version, src/model.tests, takes from the real code the deal, and what
  each rival would bid if money were no object.
- That careful buying beats both haste and greed, and wins some weeks but not all, over whole
  seasons with the real $100 and rent.

## The code
src/game.stet runs the auction, with no screen and no timers, from lot.stet (the clock), shop.stet
and bucket.stet (orders and stems), belief.stet and rival.stet (the rivals), and supply.stet (the
deal). src/trade.stet works out what a cart would finish and displace. src/standings.stet ranks the
season. src/app.stet adds the timing, and your price and bid. src/view.stet has the keys, and
src/screen/ draws.

A save (src/save.stet) holds the seed and every move (src/moves.stet), and loading plays them again.
So a change to the rules or the deal also changes the seasons that are already saved. Three tests in
src/app.tests are there to notice that. A bid that wins is recorded as the same move as Space.
src/save_file.stet reads and writes the file, and src/windows.tests runs several games on one.
