# Notes

## Open questions
SPEC.md is a short brief, so these are decisions that the owner may want to change.

- **Can a florist run out of money?** No. Everyone buys on account, and a week can end in a loss.
  With a purse, one bad morning could leave the player unable to buy anything ever again.
- **Does the game end?** No. Each week has a winner, and weeks follow until the player quits.
  Nothing is saved.

## Rules that must always hold
1. Rivals can't cheat. Each sets its limit before the price starts to fall, from its own needs and
   past public sales alone, and never moves it.
2. A cart goes to one buyer at most: whoever jumps in first, at the price on the clock.
3. Every stem that I buy is held, sold or wilted. None goes missing, and none wilts early.
4. An order pays only when its whole recipe can be filled, and it pays once.
5. My profit is what my orders paid, less what my carts cost.
6. What a rival believes about me comes from prices at which I really bought, and the week's report
   shows the belief that it bids by.
