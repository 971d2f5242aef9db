# Notes

## Open questions about the spec
- **May anyone join?** Here they may, so a stranger can fill the store. An account can hold 125 MB
  or more for good, and five of them fill a server with 1 GB in under ten seconds. Offers in real
  disputes then mostly get 507, and their deadlines don't move. A smaller quota wouldn't help while
  accounts are free. The alternative is to join by invitation.
- **Who vouches for a name?** Here nobody does. A dealer can join again as `ardа`, with a Cyrillic
  last letter, and name that account as the arbitrator. A workshop that takes it for `arda` and
  accepts has let the dealer rule on its own claims. Invitations would cure this too.
- **Should an outage extend a round?** Here it doesn't, so rule 11's full time includes any time when
  the server is down or full. A workshop that misses its only round that way has a final figure of
  nothing. The alternative is to give the lost time back.
- **Should a proposal expire?** Here it doesn't, and nobody is notified of anything. So an arbitrator
  who accepts months late starts a round that a side may never notice.
- **Should orders that only look alike be one order?** Here they aren't. A settled claim on `PO 200`
  can be filed again in Cyrillic letters (`РО 200`), wide ones (`ＰＯ２００`) or Persian digits
  (`PO ۲۰۰`). So can one under a new claim name, or from a new account. The alternative is to have
  the workshop register its orders.
- **Are invisible characters part of an order?** Here they aren't, since pasting brings them along.
  The price is that two orders which differ only in one, such as a Persian half space, count as one.
- **Does ignoring an order's case cover Turkish?** Here it does, so that `halı 7` can't be filed again
  as `HALI 7`. The price is that two orders which differ only in the dot on an i count as one.

## Rules that must always hold
1. No negotiated settlement is worse for me than the limit that I sealed.
2. A package that I tied settles whole or not at all.
3. Whatever overlaps at a closing, and isn't held back by a package, settles at the midpoint.
4. Offers only move toward the other side, and nobody but me can move mine.
5. Each claim is settled once, and what was settled never changes. The one exception is duplicates
   that are already saved, below.
6. The other side isn't shown my offers, and the arbitrator sees only my final figures for the
   leftover claims.
7. An award is one side's final figure, and only the arbitrator that we agreed on makes it.
8. However I space or capitalize its order, and whatever invisible characters I put in it, I can't
   file a claim again unless every dispute that has it was canceled.
9. No dispute, offer or settlement that's already saved is lost or changed by an upgrade.
10. A dispute only moves forward, and nobody accepts or cancels it in my name.
11. Each side seals once in a round, and I get the round's full time to do it. Nothing is negotiated
    except at a closing.
12. Someone who has no part in my dispute can't tell that it exists.

## Other rules
- One claim's surplus never covers another's shortfall. A package settles only if every claim in it
  overlaps, so nobody gets less than their limit on any one claim.
- Tying claims later is a move away from the other side. A side ties claims in its first offer, and
  after that can only split or drop its packages.
- A side's final figure is the last amount that it sealed. If it never sealed one, it's the whole
  amount claimed for the dealer, and nothing for the workshop.
- A package doesn't bind the arbitrator, who isn't shown packages and picks a side for each claim.
  One ruling covers all leftover claims, so a package still ends whole.
- A package can bring a claim to the arbitrator with figures that have crossed. Picking the dealer's
  figure then gives the dealer less than picking the workshop's.
- The dealer always opens the dispute, and the workshop always pays.
- The arbitrator has no deadline or substitute. If they never rule, the leftover claims wait.
- Nothing notices the same complaint under a new claim name, so the workshop should cancel that
  proposal.
- Saved data may hold several disputes over one claim. Each can be read and carried on, even to a
  statement of its own, and the claim can't be filed again until all of them are canceled.
- A proposal never expires. It waits until it's accepted or canceled.
- An account can't be renamed or deleted, and a dispute is kept for good.
- Saved data may hold accounts whose names are email addresses. They can log in and act as dealers,
  but no proposal can name them. To be a workshop or an arbitrator, join under another name.
- A round takes no offer from its deadline on. The next one runs for its full time from the closing,
  even if the server was down at the deadline.
- A side can infer some things from a closing: the other's limit on a claim that settled, and that
  the other had sealed if the round closes early.
- Canceled and settled disputes count toward a dealer's quota.
- A page of large disputes may be shorter than its `limit`. Only a null `next` ends the list.
