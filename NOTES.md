# Notes

## Open questions about the spec
- **Does ignoring an order's case cover Turkish?** Here it does, so that `halı 7` can't be filed again
  as `HALI 7`. The price is that two orders which differ only in the dot on an i count as one.

## Rules that must always hold
1. No negotiated settlement is worse for me than the limit that I sealed.
2. A package that I tied settles whole or not at all.
3. Whatever overlaps at a closing, and isn't held back by a package, settles at the midpoint.
4. Offers only move toward the other side, and nobody but me can move mine.
5. Each claim is settled once, and what was settled never changes. The one exception is duplicates
   that are already saved, below.
6. The other side isn't shown my offers, and the arbitrator sees only my final figures for the
   leftover claims.
7. An award is one side's final figure, and only the arbitrator that we agreed on makes it.
8. However I space or capitalize its order, and whatever invisible characters I put in it, I can't
   file a claim again unless every dispute that has it was canceled.
9. No dispute, offer or settlement that's already saved is lost or changed by an upgrade.
10. A dispute only moves forward, and nobody accepts or cancels it in my name.
11. Each side seals once in a round, and I get the round's full time to do it. Nothing is negotiated
    except at a closing.
12. Someone who has no part in my dispute can't tell that it exists.

## Other rules
- One claim's surplus never covers another's shortfall. A package settles only if every claim in it
  overlaps, so nobody gets less than their limit on any one claim.
- Tying claims later is a move away from the other side. A side ties claims in its first offer, and
  after that can only split or drop its packages.
- A side's final figure is the last amount that it sealed. If it never sealed one, it's the whole
  amount claimed for the dealer, and nothing for the workshop.
- A package doesn't bind the arbitrator, who isn't shown packages and picks a side for each claim.
  One ruling covers all leftover claims, so a package still ends whole.
- The dealer always opens the dispute, and the workshop always pays.
- The arbitrator has no deadline or substitute. If they never rule, the leftover claims wait.
- Nothing notices the same complaint under a new claim name, so the workshop should cancel that
  proposal.
- Saved data may hold several disputes over one claim. Each can be read and carried on, even to a
  statement of its own, and the claim can't be filed again until all of them are canceled.
- A proposal never expires. It waits until it's accepted or canceled.
- An account can't be renamed or deleted, and a dispute is kept for good.
- Saved data may hold accounts whose names are email addresses. They can log in and act as dealers,
  but no proposal can name them. To be a workshop or an arbitrator, join under another name.
- A round takes no offer from its deadline on. The next one runs for its full time from the closing,
  even if the server was down at the deadline.
- A side can infer some things from a closing: the other's limit on a claim that settled, and that
  the other had sealed if the round closes early.
- Canceled and settled disputes count toward a dealer's quota.
- A page of large disputes may be shorter than its `limit`. Only a null `next` ends the list.
