# Notes

## Open questions about the spec
None.

## Rules that must always hold
1. No negotiated settlement is worse for me than the limit that I sealed.
2. A package that I tied settles whole or not at all.
3. Whatever overlaps at a closing, and isn't held back by a package, settles at the midpoint.
4. Offers only move toward the other side, and nobody but me can move mine.
5. Each claim is settled once, and what was settled never changes. The one exception is duplicates
   that are already saved, below.
6. The other side isn't shown my offers, and an arbitrator sees only my final figures and my
   arguments for the leftover claims.
7. An award is one side's final figure, and only an arbitrator that we agreed on makes it.
8. However I space or capitalize its order, and whatever control or invisible characters I put in
   it, I can't file a claim again unless every dispute that has it was canceled.
9. No account, dispute, offer or settlement that's already saved is lost or changed by an upgrade.
10. A dispute only moves forward, and nobody accepts or cancels it in my name.
11. Each side seals once in a round, and I get the round's full time to do it. That time runs
    regardless, even while the server is down or full. Nothing is negotiated except at a closing.
12. Someone who has no part in my dispute can't tell that it exists.
13. Nobody gets a new account unless the operator invited that very name, and an invitation makes one
    account at most. The operator's own comes from the settings.
14. Being the operator lets nobody see or change my dispute, or take over my account once I've joined.
15. A stranger can store nothing.
16. Nobody rules before I've filed or had the hearing's full time. Until it closes, nobody else can
    read my argument or tell that I've filed, and it never changes.
17. Only one of the arbitrators that we accepted has the case at a time, and the first gets their
    full time. Only the one who has it can see the docket or rule.
18. Saved disputes carry on under the terms that were accepted, with no hearing and no reserve.
19. My own role is in the `waiting_for` that I'm shown just when I have yet to act in that stage.
20. A dispute shows me the same `waiting_for` in my list as in its overview.
21. Nobody gets a new account under any spelling of my name, and a spelling that finds me never comes
    to find someone else.
22. `waiting_for` tells nobody else that I've sealed or filed. To the other side and the arbitrators,
    I'm listed until the round or the hearing closes.

## Other rules
- One claim's surplus never covers another's shortfall. A package settles only if every claim in it
  overlaps, so nobody gets less than their limit on any one claim.
- Tying claims later is a move away from the other side. A side ties claims in its first offer, and
  after that can only split or drop its packages.
- A side's final figure is the last amount that it sealed. If it never sealed one, it's the whole
  amount claimed for the dealer, and nothing for the workshop.
- A package doesn't bind the arbitrator, who isn't shown packages and picks a side for each claim.
  One ruling covers all leftover claims, so a package still ends whole.
- A package can bring a claim to the arbitrator with figures that have crossed. Picking the dealer's
  figure then gives the dealer less than picking the workshop's.
- The dealer always opens the dispute, and the workshop always pays.
- The reserve has no deadline or substitute, and nor does an arbitrator with no reserve. If they
  never rule, the leftover claims wait.
- The body of an accept or a cancel is read as JSON whatever its `Content-Type`, and judged before the
  dispute is looked up. One of only white space gets 400.
- A filing without `arguments` gets 400, so that a slip can't use it up.
- A position and a docket always have `arguments`, which is `{}` if there are none to show.
- A filing that's repeated with its `Idempotency-Key` gets 409 `already_done` if its first reply was
  over about 1 MB. It was saved, and the position shows it.
- If the server can't save at `passes_at`, as when its disk is full, nobody has the case until it
  can. In the same way, a hearing's arguments stay hidden until its closing is saved.
- `waiting_for` goes by the stage that's shown, and not by the clock. If a deadline's change of stage
  can't be saved yet, it still lists those who missed the deadline.
- A write that's repeated with its `Idempotency-Key` gets its first reply, so its `waiting_for` is as
  it was then. If a release without that field gave the first reply, the repeat has none.
- Only the two sides see a ruling's reasons, which are in the statement.
- Nothing notices the same complaint under a new claim name, so the workshop should cancel that
  proposal.
- Orders that only look alike are different orders, such as `PO 200` in Cyrillic letters (`РО 200`),
  wide ones (`ＰＯ２００`) or Persian digits (`PO ۲۰۰`).
- Invisible characters are no part of an order, so two that differ only in one, such as a Persian half
  space, count as one.
- In an order, the four Turkish i's (`i`, `I`, `ı` and `İ`) are one letter.
- Saved data may hold several disputes over one claim. Each can be read and carried on, even to a
  statement of its own, and the claim can't be filed again until all of them are canceled.
- A proposal never expires. It waits until it's accepted or canceled, and nobody is notified when
  its first round opens.
- An account can't be renamed or deleted, and a dispute is kept for good.
- Saved data may hold accounts whose names are email addresses. They can log in and act as dealers,
  but no proposal can name them. To be a workshop or an arbitrator, be invited under another name.
- A new operator replaces all earlier ones, who stay ordinary members and can't be made the operator
  again. Codes that they gave still work.
- An upgrade keeps all the operators that are saved, until a new one replaces them.
- The operator's name may be an email address, and a proposal can name them by it.
- Names that differ only in case, in how an accent is typed, in the dot on an i or in a Persian half
  space are one name. `Weiß` and `Weiss` are two. To an invitation, the few rare forms of ASCII
  characters, such as `ſ` and the Kelvin sign, are also those characters. The account is still spelled
  as it was invited.
- Saved data may hold several accounts under one name, such as `Halı` and `HALI`. Each is found by the
  spellings that have its own i's, where `I` is the capital of `i` alone. Any other, such as `HALİ`,
  finds nobody, and can't be invited or made the operator.
- Saved data may hold several codes for one name. Each works until one of them is used, and makes the
  account as it was invited. Inviting the name again ends them all.
- A join's code is judged first. So one that's refused for its code gets 403, even if its name or
  password is bad or missing.
- If start-up gives an invited name to an operator, that name's code makes no account.
- A code is shown once. An invitation that's repeated with its `Idempotency-Key` gets 409
  `already_done`, and the first code still works. If that was lost, invite the name again.
- An outage doesn't extend a round, so a side can miss one. A round takes no offer from its deadline
  on. The next one runs for its full time from the closing, even if the server was down at the
  deadline. The same goes for a hearing, and for the arbitrator's time to rule.
- A side can infer some things from a closing: the other's limit on a claim that settled, and that
  the other had sealed if the round closes early. In the same way, a side whose filing doesn't close
  the hearing learns that the other hasn't filed yet.
- Canceled and settled disputes count toward a dealer's quota.
- A `next` is for one member's list. From anyone else it gets 400 `bad_cursor`.
- A page of large disputes may be shorter than its `limit`. Only a null `next` ends the list.
