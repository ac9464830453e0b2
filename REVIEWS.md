# Reviews

## 2027-01-07, at 57a546a
**No bug found.**

### What was tried
All of it was in the built program, on a terminal.
- The ticket's seven cases. Arrows, B and digits held down, which didn't slow the clock. Modified
  and pasted keys. A standing bid through a pause, the help, a small window, a stopped process,
  SIGTERM, SIGINT, SIGHUP, a closed terminal and a kill.
- Three seasons played to the last screen by bids (seeds 7, 179 and 4294967295), with early
  deliveries, 80 purchases, and 39 restarts in the middle of a cart. A script kept its own books
  from the screen. The player's till, profit, stems, ready orders and prices paid always agreed.
- Saves that were empty, cut short, doubled, other text, a folder, behind a link, replaced in use,
  in a folder that vanished and came back, and from before there were bids. Piping it into itself.

### For the owner to decide
README.md or NOTES.md allows each of these, but each could hurt a player. The worst is first.
1. **Closing a forgotten window undoes what was played in another.** Start the game and leave it at
   the help. In a second window, in the same folder, carry on, buy a cart (the till read $60.62) and
   quit. Close the first window. The next start offers Monday of week 1 with $100.00, and nothing
   warned of it. The first window saved though no key was ever pressed in it. Should a game leave
   alone a file that has changed since it last read or wrote it?
2. **A change to the rules silently rewrites a saved season.** With seed 179, win cart 1 by a bid at
   78%, and quit with $87.52. A scratch build in which Noor bids 66% of a cart's worth, and not 62%,
   opened that save without a word, with the irises gone and $100.00 in the till. Two tests warn the
   programmer of such a change, but nothing warns the player. Should the game say so?
3. **A crash can bring back a withdrawn bid.** With seed 179, let cart 1 go and win cart 2 by a bid
   at 180%. As cart 3 rolls in, press B, 2 and B, and kill the game. It comes back paused, showing
   "Bid left at 180%", and carrying on buys the irises for $43.20. Should withdrawing a bid save?
4. **An older build calls a new save damaged.** The build from before bids (470598b) says that it
   "isn't a whole, undamaged save". It leaves the file alone, but a player might delete it.
