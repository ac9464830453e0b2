# Flowers on the Clock

Flowers on the Clock is an auction game for the terminal, in which you run a flower shop. Each cart
of flowers starts dear and gets cheaper until someone buys it. You need its stems for your bouquet
orders, before they wilt. So do three rival florists, who remember the prices at which you jumped
in, and try to get there first. Every Friday you see your profit, and what each of them has come to
believe about you. A week takes about five minutes. To win, pay the rent for all four weeks of the
season, and end with more money than any rival that's left.

## Building and playing
You need the Stet toolchain, and a terminal of at least 80 by 24 that shows Unicode.

    stet build
    tmp/main

That starts a new season, or offers the one that's saved. Add `--seed` and a number to be dealt the
same carts again, and `--save` and a file's name to keep the season in that file.

### Your first order
Start the game like this. If you've tried this example before, delete tmp/first.save first.

    tmp/main --seed 179 --save tmp/first.save

1. Press **Enter** to leave the help. It's "Week 1 of 4, Monday", and your order 2, "The big
   apology", pays $51.00 for 9 roses. They're on the second cart.
2. Press **Up**. The screen says "Your price 105%", which is a little over the usual price.
3. Press **Enter** to start the auction, and then **N** to let the first cart's irises go. The
   screen says "Noor buys at 77%."
4. The roses roll in, and the advice says "to finish a $51.00 order". Press **B** within five
   seconds, and the screen says "Bid left at 105%".
5. Wait for the clock to fall to your price. The screen says "Yours! 9 roses for $28.35."
6. Press **2**. The screen says "Delivered The big apology, for $51.00", and your till holds
   $122.65.

Play on from there, or press **Q** twice to save and quit.

### The keys
| Key | What it does |
|-|-|
| Space | Buys the whole cart at the price on the clock, if your till can pay |
| Up, Down | Moves your price by 5, between 30% and 180% |
| Right, Left | Moves your price by 1 |
| B | Leaves a bid at your price on the cart that's rolling in or falling, or withdraws it |
| N | Withdraws any bid, and lets the cart go. On the last screen, or when a saved season is offered, starts a new one |
| 1, 2, 3 | Delivers that order now. Otherwise, orders that are ready go out after the auction |
| Enter | Goes on to the next screen, except from a report or the last screen |
| C | Goes on from a week's report, so that one Enter too many can't skip it |
| P, H | Pauses, or shows the help |
| Q | Pauses, and saves and quits if you press it again |

## The rules
### The clock and your till
A cart's price is a percentage of its flower's usual price. It starts at 180% and falls to 30%, by
one *step* of 1% every twentieth of a second. The clock stops while the game is paused, the help is
open or the window is too small.

Your *till* holds your money, and every florist starts with $100.00. You pay for a cart when you buy
it, and an order pays when it's delivered. While a cart costs more than you have, Space does
nothing, and the screen gives the highest price that you can pay, as in "You can pay from 107%", or
says "You can't afford it".

### Orders
Your *book* lists your orders, with what each takes, what it pays and when it's due. An order pays
only when you hold every stem that it takes, and the stems that would wilt first are used first.

After the auction comes *closing*, when orders go out from the top of your book. That has the
soonest due first, then the one that pays more, and then the one that came in first. Closing doesn't
search for the best mix, so one dear order can beat two that together pay more.

To choose otherwise, or to raise cash during the auction, deliver an order early by pressing its
number. Each order keeps its morning's number and row until the auction is over. Once it's
delivered, its row says so, and its number does nothing. The evening and the next morning number the
open orders afresh.

### The advice
The advice beside the clock says how many of a cart's stems you need, and what it would finish, as
in "to finish a $28.00 order". If that would take the stems of an order that's ready, it adds "in
place of $51.00", which is red if the evening would pay no more for the trade. A cart that your till
can't pay for is judged as if it could.

Stems that you hold may wilt tonight, unused. So a cart that lasts past tonight, and finishes no
order, can say "You'll need 6 tomorrow". That's what "Still to buy" would show this evening if the
auction ended now, up to the size of the cart. It's said only if that's more than you need today,
and never on the season's last day.

### Leaving a bid
The clock is fast, so you can name your price ahead. "Your price" is 100% in a new season, and stays
as you leave it all season. While a cart is for sale, the screen also shows what it would cost at
that price. The arrows and B work during a pause too.

Your price alone never buys anything. Press B, and the screen says "Bid left at 78%", which follows
your price if you move it. As soon as the running clock is at or below your price, and your till can
pay, the cart is yours at the price on the clock. A rival still wins a tie. Nothing is bought during
"Get ready" or while the clock is stopped, Space still buys at once, and a bid ends with its cart.

### The rivals
Vera, Piet and Noor have orders, stems and tills, as you do. Before the clock starts, each sets a
secret *limit*, and buys the moment that the clock reaches it, so you have to be a step ahead. Equal
limits go to Vera, then Piet, then Noor. A limit that loses is never shown.

A rival sets a limit only for a flower that it's short of, and always does if it values the cart at
54% or more and can pay 30%. Its limit is never more than it thinks the cart is worth.

Each rival expects you to jump in at the middle price of the buys that it remembers, or the higher
of two middle ones. It races you by setting its limit some steps above that, unless that's more than
the cart is worth to it, or 180% or more. If it's short of cash, it then lowers its limit to the
most that its till can pay.

| Rival | What it remembers | Its lead over you |
|-|-|-|
| Vera | Your last 3 buys | At least 7 steps |
| Piet | Your last 15 buys | At least 2 steps |
| Noor | Your last 3 buys of that flower | At least 4 steps |

### The week and the season
A week's profit is what your orders have paid since Monday morning, less what that week's carts
cost. It leaves out the rent, and any stems that you still hold. You win the week if you made more
than every rival that began it in business.

After each Friday's closing, everyone pays rent: $40, $60, $80 and then $100. A florist who can't
pay it all pays nothing, and goes out of business for good. A rival that's out buys no more carts
and gets no new orders.

The season ends after the fourth report, or the one in which you go out. You win if you're still in
business, with more in your till than every rival that is. A tie isn't a win. Leftover stems and
orders are worth nothing. So an order that's due after the fourth Friday reads "by Friday", though
it keeps its place in the book, and on that Friday the screen says "Last day".

### Coming back
The season is saved in flowers.save in the current folder, or the file that `--save` names. That
happens after every cart, delivery and evening, and when you leave by Q, Ctrl-C, SIGTERM or closing
the terminal. Next time, Enter carries on, with any cart paused at the same price, and with your
price and any bid as you left them. N starts a new season, with `--seed` if you gave one, once
you've confirmed with Y. If the file can't be read or is damaged, the game names it, leaves it alone
and exits with 1, so move it or name another. If saving fails, the top of the screen says so, play
goes on, and quitting warns you first.

A second window could undo your play, so a game leaves the file alone if its contents have changed
since that game last read or wrote it, or if it has appeared since. That's a failed save, whose
reason is that the file was changed elsewhere, so quit and start again to carry on from the file. A
file that has gone is written again. Two games on one machine take turns, so even if they save at
the same instant, one keeps the file and the other is told. But a change can still be lost if it
comes in the instant before a save, from another program, another machine or an older version of
this game.

NOTES.md has the finer rules.

## What's proved
`stet prove` shows that these hold in every season, however it's played:

- **Rivals can't cheat.** Each sets its limit before the clock starts, from its own shop, the cart
  and the earlier sales, and never moves it.
- **Rivals learn as described above,** from prices at which you really bought. The report works out
  a belief just as the rival does.
- **A cart is sold once at most,** at the price on the clock, to whoever jumps in first and can pay.
- **No stem goes missing.** Each one that's bought is held, sold or wilted, and none wilts early.
- **An order pays once, and only for its whole recipe.** Closing never passes over an order for one
  that's due later, or for a cheaper one that's due the same day. During the auction, a number
  delivers the order that it stood beside that morning, or nothing.
- **The money adds up.** Every till is $100, plus what its orders paid, less its carts and its rent,
  and is never below zero. Profit, rent, and who wins a week or the season follow the rules above.
- **The sums behind the advice are exact.** What a cart finishes, less what it displaces, is how
  much it would change the evening's takings, if the auction ended then.
- **A bid is the same as Space.** One that wins is exactly the purchase that you could have made by
  hand at that moment. Until then, it changes nothing for anyone.
- **A save loads as the same game,** with the same price and bid. If the game refuses a file as it
  starts, it saves nothing over it.

The proofs cover the game behind the screen, and they don't rule out a crash. Sums of money and
counts of stems are checked for overflow as the game runs.

## What's only tested
`stet test --scripts` checks these on examples and on random play:

- Each key does the right thing on the right screen, and the clock runs and stops when it should.
- The screens show the right figures, words and colors, and never give away a losing limit. That
  includes all that the advice says, such as how many stems you need, and the final ranking.
- The game writes its save at the right times, carries on from it, refuses a damaged or unreadable
  file, and warns you when saving fails. It leaves alone a file that was changed elsewhere, and a
  power cut leaves a whole save.
- Carts and orders are dealt as NOTES.md says. No two of your orders are exactly alike, so a number
  can't work twice. Two orders that tie keep their places overnight, and are filled in that order.
- A rival values a cart as NOTES.md says, and your orders have no effect on its limits.
- All four shops agree with a plain version of the rules, over whole seasons. That version takes
  from the real code the deal, and what each rival's limit would be if money were no object.
- Careful buying beats both haste and greed, and wins some weeks but not all.

## The code
All of these are in src/.

| Where | What it does |
|-|-|
| game.stet | It runs the auction, with no screen and no timers. lot.stet is one cart under the clock, and market.stet has the flowers and prices. |
| shop.stet | It keeps a florist's orders, stems and till, with order.stet, bucket.stet and accounts.stet. standings.stet ranks the season. |
| rival.stet | It sets a rival's limit, from what belief.stet has learned about you. |
| supply.stet | It deals the carts and orders from a seed. seeds.stet draws one if you gave none. |
| advice.stet | It decides what the advice says. |
| app.stet | It plays the game in real time. Its parts in app/ add the timing, your bid, deliveries by number and saving, and app/proofs.stet is only for the prover. |
| view.stet | It has the keys, and chooses the screen. |
| screen/ | These files draw the screens. hall_layout.stet has the rows and columns of the main one, the *hall*, and paint.stet has what they all share. |
| save.stet | It turns a season into bytes, which save_file.stet reads and writes. |
| main.stet | It reads the options, opens the save and takes over the terminal. |

A save holds the seed and every move (moves.stet), and loading plays them again. So a change to the
rules or the deal also changes the seasons that are already saved. Three tests in app/saving.tests
are there to notice that. A bid that wins is recorded as the same move as Space.

A subject's tests are in the .tests file of its name, and testing/ has the helpers that play the
game and read its screens. model.tests is the plain version of the rules, and windows.tests runs
several games on one save file. Outside src/, test/run.stet plays the built program on a terminal,
including the example above.
