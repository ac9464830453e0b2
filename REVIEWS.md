# Reviews

## 2027-01-07, at 57a546a
**No bug found.**

### What was tried
All of it was in the built program, on a terminal.
- The ticket's seven cases. Arrows, B and digits held down, which didn't slow the clock. Modified
  and pasted keys. A standing bid through a pause, the help, a small window, a stopped process,
  SIGTERM, SIGINT, SIGHUP, a closed terminal and a kill.
- Three seasons played to the last screen by bids (seeds 7, 179 and 4294967295), with early
  deliveries, 80 purchases, and 39 restarts in the middle of a cart. A script kept its own books
  from the screen. The player's till, profit, stems, ready orders and prices paid always agreed.
- Saves that were empty, cut short, doubled, other text, a folder, behind a link, replaced in use,
  in a folder that vanished and came back, and from before there were bids. Piping it into itself.

### For the owner to decide
README.md or NOTES.md allows each of these, but each could hurt a player. The worst is first.
1. **Closing a forgotten window undoes what was played in another.** Start the game and leave it at
   the help. In a second window, in the same folder, carry on, buy a cart (the till read $60.62) and
   quit. Close the first window. The next start offers Monday of week 1 with $100.00, and nothing
   warned of it. The first window saved though no key was ever pressed in it. Should a game leave
   alone a file that has changed since it last read or wrote it?
2. **A change to the rules silently rewrites a saved season.** With seed 179, win cart 1 by a bid at
   78%, and quit with $87.52. A scratch build in which Noor bids 66% of a cart's worth, and not 62%,
   opened that save without a word, with the irises gone and $100.00 in the till. Two tests warn the
   programmer of such a change, but nothing warns the player. Should the game say so?
3. **A crash can bring back a withdrawn bid.** With seed 179, let cart 1 go and win cart 2 by a bid
   at 180%. As cart 3 rolls in, press B, 2 and B, and kill the game. It comes back paused, showing
   "Bid left at 180%", and carrying on buys the irises for $43.20. Should withdrawing a bid save?
4. **An older build calls a new save damaged.** The build from before bids (470598b) says that it
   "isn't a whole, undamaged save". It leaves the file alone, but a player might delete it.

## 2027-01-07, a second review, at 7dec850
**No bug found.** This one looked at the advice, the rivals, the report and the terminal, which the
first left out.

### What was tried
All of it was in the built program, on a terminal, except where a scratch test is named.
- Sixteen seasons played to the last screen with Space (53 weeks, 2,650 carts), against a script
  written from NOTES.md. It checked each cart's advice and "You can pay from", the book, the
  buckets, each evening, every gloat, all four rows of each report, the beliefs, the week's win and
  the ranking. All agreed. It took the rivals' takings from the report. The player went out in eight
  seasons and a rival in two.
- None of those was a win, so a won season was loaded from a save. In a scratch test, five simple
  ways of buying won from 1 to 30 of 300 seasons each, and the one that paid most did best.
- About 100,000 random keys, with resizing and 950 restarts, some with a save that always fails.
- Ctrl-Z with a bid standing, and then `fg`, `bg`, `kill`, `exit` or a closed terminal. Nothing was
  lost, though `fg` restarts the clock with no pause. It also runs while a terminal is stalled.
- Windows from 1 by 1 to 700 by 250, where a step still took 50 ms. Other TERM values, NO_COLOR,
  control keys and redirected streams. Odd seeds and save names, and a save over a size limit.

### For the owner to decide
README.md or NOTES.md allows each of these, but each could hurt a player. The worst is first. Carts
that are named were bought as soon as their clocks started, and the others were let go.
1. **One Enter too many loses the week's report.** On a Friday evening, press Enter twice. It's
   Monday, that's saved, and no key brings back the profits or what the rivals believe. Enter twice
   is just how every other evening leads to the next auction. The last screen is guarded against
   this. Should the report be?
2. **"You need none" counts stems that will wilt before they can be used.** With seed 5, buy
   Monday's cart 6 (9 irises that wilt tonight). Cart 7 (6 irises, good for 3 days) says "You need
   none". All nine wilt unused, and on Tuesday the same two orders, now due, are short of 6 irises.
   Should the advice say when the stems that it counts wilt tonight?
3. **A number that's pressed twice delivers a second order, even one that isn't ready.** With seed
   273, buy Monday's carts 2, 3 and 7. Orders 1 ($35) and 2 ($31) are ready. Press 2 twice, and the
   second press delivers Delft blue ($30, due in 3 days) with order 1's irises. The day pays $61 in
   place of $66, and order 1 is left short, and due tomorrow. Should a quick repeat be ignored?
4. **On the season's last day, orders are still due "tomorrow" or "in 2 days".** Any seed shows it
   on Friday of week 4, and that evening still has "wilting tomorrow". Only the date in the title
   tells the player that stems bought for tomorrow are money lost from the final till. Should the
   hall say that it's the last day?
