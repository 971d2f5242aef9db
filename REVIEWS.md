# Reviews

## 2027-01-09, of commit 19c9281

One bug was found. No settlement, award or total was wrong, no reply showed a hidden offer or
argument, and nothing that was acknowledged was lost.

### What was tried
- On the built server: README.md's examples, odd JSON and amounts, 900 odd names, and each route under
  `/disputes/:id` as a stranger, an outsider, the operator and both arbitrators.
- 500 random disputes with packages, against a brute-force model. Both sides sealed at once, and each
  offer and ruling was sent twice.
- 1,000 disputes of the largest size. Their pages stayed the same when the other side sealed or filed.
- Repeats across a restart, a kill under load, a second server on the same data, a linked data folder,
  a journal cut short, full memory, and replacing the operator.
- On the simulated clock: outages, silent sides, a full disk at a deadline, and a clock set back.

### Bugs
**1. A settled claim can be filed and paid again, with a blank character in its order.**
- Input: dana proposes `"order": "PO 200"` to loom, with the claim `late` (50000). All accept, the
  sides seal 20000 and 30000, and the statement says 25000. She then sends the same proposal with
  `"order": "PO\u2800200"`. U+2800 is the blank Braille cell, which is drawn as a space.
- Right answer: 409 `already_filed`, as `"PO 200\u200b"` gets. SPEC.md says that each claim is settled
  once, and rule 8 in NOTES.md says "whatever invisible characters I put in it".
- What it did: 201. The workshop is shown what looks like the same order. Once accepted, that dispute
  gave a second statement for 25000, and `"PO 200\ufff9"` gave a third. An order also gets 201 with
  U+FFFA, U+FFFB, U+13430, U+13441, U+16FE4 or U+1D159 in it, which are controls, fillers or blanks.

### For the owner to decide
Each of these was seen, and most look deliberate. They could still hurt a user.
1. **An outage can cost a side the dispute.** With one round of an hour, dana sealed, and the server
   was down for two hours. Loom's offer then got 409 `round_not_open`, and the docket had 0 as its
   final figure on every claim, with nothing to say why.
2. **Any member can make others' offers fail.** With `STET_MEMORY=160M`, 645 of one dealer's proposals
   filled the store, and a workshop's offer got 507. It was taken ten seconds later, but a round's time
   runs on meanwhile.
3. **Whoever runs the server can read sealed offers.** An open round's amount and an open hearing's
   argument were both in the data folder, unencrypted. The log shows who sent an offer, and when.
4. **A silent arbitrator with no reserve holds a dispute for good,** and that's the default. After 400
   days it couldn't be canceled or filed again, and it had no statement.
5. **A forgotten password has no cure.** No route changes one, and inviting the name again gets 409
   `taken`. That member's rounds and hearings run out without them.
6. **Replacing the operator can leave them a way in.** A code that the old one had made still gave an
   account, and no route lists such codes. If the new password is too short or missing, the server
   starts with a warning in its log, and the old operator can still invite.
7. **Orders that look alike are filed twice.** That can be by accident, as with Arabic `يك` and Persian
   `یک`, which differ by keyboard, or Greek `οδός` and its usual capitals, `ΟΔΟΣ`. It can also be on
   purpose, as with `"\u202e002 OP"`, which is drawn as `PO 200`.
8. **A package can send crossed figures to the arbitrator.** The docket had 40000 for the dealer and
   45000 for the workshop, so ruling for the dealer gave it the smaller sum. The same ruling gave the
   package's other claim to the workshop.
9. **`waiting_for` still lists a side that has sealed or filed,** to everyone but that side, where the
   ticket's words would drop it. Those are the two open questions in NOTES.md.
10. **Timing shows a little.** Over 2,000 reads on the same machine, a refusal took about 1 µs longer if
    the other side had sealed 50 claims. An outsider's 404 took about 5 µs longer for a real id. A
    filing didn't show.
11. **A join that's repeated with its `Idempotency-Key` gets 403 `not_invited`,** though the account
    was made. Someone who lost the first reply isn't told to log in.
12. **A dealer's 1,000 disputes are for life.** The next gets 409 `over_quota`, and nothing frees one.
