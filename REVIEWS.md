# Reviews

## 2027-01-09, of commit 19c9281

One bug was found. No settlement, award or total was wrong, no reply showed a hidden offer or
argument, and nothing that was acknowledged was lost.

### What was tried
- On the built server: README.md's examples, odd JSON and amounts, 900 odd names, and each route under
  `/disputes/:id` as a stranger, an outsider, the operator and both arbitrators.
- 500 random disputes with packages, against a brute-force model. Both sides sealed at once, and each
  offer and ruling was sent twice.
- 1,000 disputes of the largest size. Their pages stayed the same when the other side sealed or filed.
- Repeats across a restart, a kill under load, a second server on the same data, a linked data folder,
  a journal cut short, full memory, and replacing the operator.
- On the simulated clock: outages, silent sides, a full disk at a deadline, and a clock set back.

### Bugs
**1. A settled claim can be filed and paid again, with a blank character in its order.**
- Input: dana proposes `"order": "PO 200"` to loom, with the claim `late` (50000). All accept, the
  sides seal 20000 and 30000, and the statement says 25000. She then sends the same proposal with
  `"order": "PO\u2800200"`. U+2800 is the blank Braille cell, which is drawn as a space.
- Right answer: 409 `already_filed`, as `"PO 200\u200b"` gets. SPEC.md says that each claim is settled
  once, and rule 8 in NOTES.md says "whatever invisible characters I put in it".
- What it did: 201. The workshop is shown what looks like the same order. Once accepted, that dispute
  gave a second statement for 25000, and `"PO 200\ufff9"` gave a third. An order also gets 201 with
  U+FFFA, U+FFFB, U+13430, U+13441, U+16FE4 or U+1D159 in it, which are controls, fillers or blanks.

### For the owner to decide
Each of these was seen, and most look deliberate. They could still hurt a user.
1. **An outage can cost a side the dispute.** With one round of an hour, dana sealed, and the server
   was down for two hours. Loom's offer then got 409 `round_not_open`, and the docket had 0 as its
   final figure on every claim, with nothing to say why.
2. **Any member can make others' offers fail.** With `STET_MEMORY=160M`, 645 of one dealer's proposals
   filled the store, and a workshop's offer got 507. It was taken ten seconds later, but a round's time
   runs on meanwhile.
3. **Whoever runs the server can read sealed offers.** An open round's amount and an open hearing's
   argument were both in the data folder, unencrypted. The log shows who sent an offer, and when.
4. **A silent arbitrator with no reserve holds a dispute for good,** and that's the default. After 400
   days it couldn't be canceled or filed again, and it had no statement.
5. **A forgotten password has no cure.** No route changes one, and inviting the name again gets 409
   `taken`. That member's rounds and hearings run out without them.
6. **Replacing the operator can leave them a way in.** A code that the old one had made still gave an
   account, and no route lists such codes. If the new password is too short or missing, the server
   starts with a warning in its log, and the old operator can still invite.
7. **Orders that look alike are filed twice.** That can be by accident, as with Arabic `يك` and Persian
   `یک`, which differ by keyboard, or Greek `οδός` and its usual capitals, `ΟΔΟΣ`. It can also be on
   purpose, as with `"\u202e002 OP"`, which is drawn as `PO 200`.
8. **A package can send crossed figures to the arbitrator.** The docket had 40000 for the dealer and
   45000 for the workshop, so ruling for the dealer gave it the smaller sum. The same ruling gave the
   package's other claim to the workshop.
9. **`waiting_for` still lists a side that has sealed or filed,** to everyone but that side, where the
   ticket's words would drop it. Those are the two open questions in NOTES.md.
10. **Timing shows a little.** Over 2,000 reads on the same machine, a refusal took about 1 µs longer if
    the other side had sealed 50 claims. An outsider's 404 took about 5 µs longer for a real id. A
    filing didn't show.
11. **A join that's repeated with its `Idempotency-Key` gets 403 `not_invited`,** though the account
    was made. Someone who lost the first reply isn't told to log in.
12. **A dealer's 1,000 disputes are for life.** The next gets 409 `over_quota`, and nothing frees one.

## 2027-01-09, again, of commit 909b558

This looked where the review above didn't. The code is the same, so that review's bug and its points
still stand. Two more bugs were found. No settlement, award or total was wrong, and no reply showed a
hidden offer.

### What was tried
- Upgrades from four earlier builds, each straight to this one and all in a chain, with 480 random
  disputes. Every read kept its old fields, and every dispute was carried to its end. Going back to
  an older build lost nothing, though only the last would start.
- 13,000 orders, each in other cases, accent forms and spacings. The only misses had the Greek iota
  subscript, such as `ᾳ` with a further accent typed after it. Also 15 pairs of spellings of a name.
- Pages with tied times, with writes between them, and with others' cursors and damaged ones.
- One `Idempotency-Key` from several callers, after a logout, after an upgrade and after a day.
- The data folder moved, removed and overwritten while in use, and a flipped bit in over 200 places.
  After each flip, the server either refused to start or read the same.
- Bodies of 110,000 keys, password guessing, a restart on a full store, and 400 disputes with the
  longest arguments.
- On the simulated clock: 300 deadlines due at a restart with a power cut, a session that ends during
  a round, a late acceptance, and a clock set forward.
- README.md's script for finding the disputes that need you, in a terminal.

### Bugs
**1. Control characters in an order can hide a workshop's other disputes from README.md's script.**
- Input: dana's `PO-117` is in round 1, and loom hasn't sealed. Dirk, who has no part in it, proposes
  a dispute to loom with `"order": "PO-9\nnext: None\u001b_"`. Loom runs the script under "Finding
  the disputes that need you", in tmux.
- Right answer: the screen has a line for `PO-117`, as it did before dirk's proposal. README.md says
  that the script prints the disputes that need the workshop, which relies on it for its deadlines.
- What it did: the proposal got 201, and the screen had only dirk's id with `PO-9`, and then dirk's
  forged `next: None`. All that followed was hidden. The server's JSON was complete and escaped.
- They also disguise a claim that's filed again. After `PO-117` had settled, `"PO-1177\b \b"` got 201,
  and the script showed it as `PO-117`. Once accepted and sealed, it gave a second statement for the
  same total. `"PO-117\u001b[m"` also gets 201, and looks the same.

**2. A name with a Turkish `ı` or `İ` isn't found in another case, and can be given out twice.**
- Input: olga invites `Halı`, who joins as `HALI`, which is that word in capitals by both Turkish and
  Unicode's rules. Once it has joined as `Halı`, dana proposes a dispute to the workshop `HALI`, and
  olga invites `HALI`.
- Right answer: 200, 201 and 409 `taken`, as `Gül` and `GÜL` get. README.md says that a code and a
  proposal take a name "in any case", and NOTES.md that names which differ only in case are one name.
  The only exception that it gives is `Weiß` and `Weiss`.
- What it did: 403 `not_invited`, 400 `unknown_member` and 201. Logging in as `HALI` got 401. The new
  code made a second account, and dana's proposal to `HALI` then went to that one, while `Halı` got
  404 for it. `İpek` and `ipek` do the same.

### For the owner to decide
Each of these was seen, and could hurt a user.
1. **The last to accept chooses when round 1 runs.** Loom accepted a dispute with one round of an hour
   and no hearing, and the arbitrator accepted 20 days later. Nobody is notified, so a workshop that
   isn't watching misses it. After 61 minutes, the docket had 0 as loom's figure on every claim.
2. **A guesser can keep a member from logging in, if they share an address.** While 40 connections
   sent wrong passwords for loom, its right one got 429. Its token still worked, but a token ends
   after 30 days or 20 later logins, which README.md doesn't say, and a round may last 90 days.
3. **A clock that's briefly wrong closes rounds for good.** It was four days ahead for ten seconds. The
   only round closed, and with the clock put right, loom's offer got 409 `round_not_open`.
4. **Swapping the data folder under a running server can lose an offer that got 200.** The folder was
   moved aside and a copy put in its place. The next offer got 200, and was gone after a restart.
   Three seconds after the swap, writes got 503, but `/healthz` still said `ok`. Copying older files
   over the live ones let two offers get 200, and the server then wouldn't start.
5. **A workshop that offers all that's claimed still needs an arbitrator, if the dealer never seals.**
   Nothing settled, and the docket had the same figure for both sides on every claim.
6. **A bad cursor gives the first page, with 200.** That goes for one that's cut short, and for
   `from=null` or `from=None`. A client that passes the last page's `next` on goes round forever.
7. **An `Idempotency-Key` lasts a day,** which README.md doesn't say. After 26 hours, repeating a
   proposal that had been canceled opened it again. One that still stood got 409 `already_filed`.
8. **An accept ignores its body.** The workshop sent `{"accept": false, "rounds": 5}`, got 200, and had
   accepted the terms as they were. Proposals and filings refuse a field that they don't know.
