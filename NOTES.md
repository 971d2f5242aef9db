# Notes

## Open questions about the spec
None.

## Rules that must always hold

### Offers and settlements
1. No negotiated settlement is worse for me than the limit that I sealed.
2. A package that I tied settles whole or not at all.
3. Whatever overlaps at a closing, and isn't held back by a package, settles at the midpoint. Nothing
   is negotiated except at a closing.
4. Offers only move toward the other side, and nobody but me can move mine.
5. Each claim is settled once, and what was settled never changes. However I space or capitalize its
   order, and whatever control or invisible characters I put in it, I can't file a claim again unless
   every dispute that has it was canceled. The one exception is saved duplicates, below.

### Stages and turns
6. A dispute only moves forward, and nobody accepts or cancels it in my name.
7. Each side seals once in a round, and I get the round's full time to do it. That time runs
   regardless, even while the server is down or full.
8. Nobody rules before I've filed or had the hearing's full time, and my argument never changes.
9. An award is one side's final figure, and only an arbitrator that we accepted makes it. Only one of
   them has the case at a time, and the first gets their full time. Only the one who has it can see
   the docket or rule.
10. My own role is in the `waiting_for` that I'm shown just when I have yet to act in that stage, and
    my list shows me the same one as the dispute's overview.

### Secrets
11. The other side isn't shown my offers, and an arbitrator sees only my final figures and my
    arguments for the leftover claims. Until a round or the hearing closes, nobody else can tell that
    I've sealed or filed, or read my argument. So their `waiting_for` lists me until then.
12. Someone who has no part in my dispute can't tell that it exists.

### Accounts
13. Nobody gets a new account unless the operator invited that very name, and an invitation makes one
    account at most. The operator's own comes from the settings.
14. Nobody gets a new account under any spelling of my name, and a spelling that finds me never comes
    to find someone else.
15. Being the operator lets nobody see or change my dispute, or take over my account once I've joined.
16. A stranger can store nothing.

### Upgrades
17. An upgrade loses or changes no account, dispute, offer or settlement. A dispute carries on under
    the terms that were accepted, so one from before hearings and reserves has neither.

## Other rules
These are the ones that neither SPEC.md nor README.md gives.

### Disputes
- A package can bring a claim to the arbitrator with figures that have crossed. Picking the dealer's
  figure then gives the dealer less than picking the workshop's.
- The body of an accept or a cancel is read as JSON whatever its `Content-Type`, and judged before the
  dispute is looked up. One of only white space gets 400.
- A filing without `arguments` gets 400, so that a slip can't use it up.
- A position and a docket always have `arguments`, which is `{}` if there are none to show.
- If a deadline's change of stage can't be saved, as when the disk is full, the old stage is shown
  until it can. Meanwhile `waiting_for` still lists those who missed the deadline, a hearing's
  arguments stay hidden, and after `passes_at` nobody has the case.
- A page of large disputes may be shorter than its `limit`.

### Names and codes
- An account can't be renamed or deleted.
- Names that differ only in how an accent is typed, or in a Persian half space, are one name. `Weiß`
  and `Weiss` are two. To an invitation, the few rare forms of ASCII characters, such as `ſ` and the
  Kelvin sign, are also those characters.
- The operator's name may be an email address, and a proposal can name them by it.
- A join's code is judged first. So one that's refused for its code gets 403, even if its name or
  password is bad or missing.

### Writes that are repeated with their `Idempotency-Key`
- A repeated invitation gets 409 `already_done`, since a code is shown once. The first code still
  works. If that was lost, invite the name again.
- A repeated filing gets 409 `already_done` if its first reply was over about 1 MB. It was saved, and
  the position shows it.
- A repeat has no `waiting_for` if a release without that field gave the first reply.

### What earlier releases may have saved
- There may be several disputes over one claim. Each can be read and carried on, even to a statement
  of its own.
- There may be accounts whose names are email addresses. They can log in and act as dealers, but no
  proposal can name them. To be a workshop or an arbitrator, be invited under another name.
- There may be several accounts under one name, such as `Halı` and `HALI`. Each is found by the
  spellings that have its own i's, where `I` is the capital of `i` alone. Any other, such as `HALİ`,
  finds nobody, and can't be invited or made the operator.
- There may be several codes for one name. Each works until one of them is used, and makes the account
  as it was invited. Inviting the name again ends them all.
- There may be several operators. Each can invite until a new one replaces them all.
