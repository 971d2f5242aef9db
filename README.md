# Blind Offers on Disputed Orders

This HTTP service settles a dealer's claims against a carpet workshop. In each round, both sides seal
an amount for every open claim. Claims whose amounts overlap settle at the midpoint. After the last
round, each side may argue its case in a hearing. An arbitrator then picks one side's final figure for
each claim that's left, and both sides get a statement. If the arbitrator stays silent, the case can
pass to a reserve.

## A dispute from start to finish

Start the server. It makes an account for the operator, who invites everyone else.

    stet build && OPERATOR_NAME=olga OPERATOR_PASSWORD='only olga knows this' tmp/main

Then run this in another terminal. It needs curl and python3, and a server that has no members yet
but olga.

```sh
url=http://127.0.0.1:8080
field() { python3 -c "import json, sys; print(json.load(sys.stdin)['$1'])"; }
get() { curl -s -H "Authorization: Bearer $1" "$url$2"; echo; }
post() { curl -s -H "Authorization: Bearer $1" "$url$2" --json "$3"; echo; }

olga=$(curl -s $url/login --json '{"name": "olga", "password": "only olga knows this"}' | field token)
join() {
  code=$(post $olga /invitations "{\"name\": \"$1\"}" | field code)
  curl -s $url/join --json "{\"name\": \"$1\", \"password\": \"a long password\", \"code\": \"$code\"}" |
    field token
}
dealer=$(join dana); workshop=$(join loom); arbitrator=$(join arda)

id=$(post $dealer /disputes '{
  "order": "PO-117", "currency": "EUR", "workshop": "loom", "arbitrator": "arda", "rounds": 1,
  "claims": {
    "late":  {"kind": "late_delivery", "amount": 50000, "details": "Six weeks late"},
    "size":  {"kind": "wrong_size",    "amount": 80000},
    "color": {"kind": "faded_color",   "amount": 90000}}}' | field id)
post $workshop /disputes/$id/accept '{}'
post $arbitrator /disputes/$id/accept '{}'

# "late" settles at 25000. "size" overlaps too, but the dealer has tied it to "color".
post $dealer /disputes/$id/rounds/1/offer \
  '{"amounts": {"late": 20000, "size": 40000, "color": 70000}, "packages": [["size", "color"]]}'
post $workshop /disputes/$id/rounds/1/offer \
  '{"amounts": {"late": 30000, "size": 45000, "color": 10000}, "packages": []}'

# The hearing closes once both sides have filed.
post $workshop /disputes/$id/argument '{"arguments": {"color": "It matches the sample"}}'
post $dealer /disputes/$id/argument '{"arguments": {"size": "20 cm short", "color": "It is pink"}}'

get $arbitrator /disputes/$id/docket
post $arbitrator /disputes/$id/ruling \
  '{"awards": {"size": "dealer", "color": "workshop"}, "reasons": {"color": "The sample is pink too"}}'
get $dealer /disputes/$id/statement  # The total is 75000.
```

## Settling a dispute

A dispute is proposed and accepted, and then goes through its rounds. Any claims that are left over go
to a hearing and a ruling. Every amount is a whole number of the currency's smallest unit.

### Proposing and accepting

The dealer proposes the terms, and names the workshop, the arbitrator and perhaps a reserve. They all
have to be different members. A dealer may propose 1,000 disputes, counting those that have ended.

A dispute has up to 50 claims. Each has a name of up to 40 of `a-z0-9_-`, an `amount` of up to 10^12,
and `details` of up to 500 characters. Its `kind` is `late_delivery`, `wrong_size`, `faded_color` or
`other`. These terms may be left out:

| Term | Default | Range | What it sets |
|-|-|-|-|
| `rounds` | 3 | 1 to 20 | The number of rounds |
| `round_hours` | 72 | 1 to 2,160 | The length of each round |
| `hearing_hours` | 72 | 0 to 2,160 | The length of the hearing. With 0 there's none |
| `reserve` | Nobody | | The member who takes over from a silent arbitrator |
| `ruling_hours` | 336 | 1 to 2,160 | The arbitrator's time to rule, if there's a reserve |

Round 1 opens once everyone named has accepted, and until then any of the dispute's members may cancel
it. An accept or a cancel takes `{}`, or no body. Any other body gets 400 and changes nothing, so to
turn a proposal down, cancel it.

A proposal never expires. The last to accept starts round 1's clock, and nobody is notified, so keep
looking for [the disputes that need you](#finding-the-disputes-that-need-you).

### The rounds

In each round, a side seals one offer, which has an amount for every open claim. The dealer seals the
least it would take, and the workshop the most it would pay, up to the amount claimed. A later offer
can only stay put or move toward the other side.

A round closes when both sides have sealed, or at its deadline, when a silent side's last offer
stands. Each claim whose amounts overlap then settles at their midpoint, rounded down. Of the rest,
the sides are told only that they're still open.

A side may tie claims together as a package. That settles only if all its claims overlap, along with
any that the other side has tied to them. Tie claims in your first offer, since later offers can only
keep, split or drop a package.

An outage doesn't extend a round, so a side can miss one. The next round runs for its full time from
the closing, even if the server was down at the deadline. The same goes for the hearing, and for the
arbitrator's time to rule.

### The hearing

A hearing follows the last round if claims are left over. Each side files once, and may argue any of
those claims, or send `{"arguments": {}}` for nothing to add. The hearing closes when both sides have
filed, or at its `closes_at`. Until then, a side sees only its own arguments.

An argument has 1 to 2,000 characters, and is passed on as written. The other side and whoever rules
will read it, so take care not to give away a figure.

### The ruling and the statement

The arbitrator has the case in the stage `arbitrating`. They read the docket, and in one ruling pick a
side's final figure for each leftover claim. That's the last amount that the side sealed. If it never
sealed, it's the whole amount claimed for the dealer, and 0 for the workshop. The arbitrator isn't
shown packages, and may award a package's claims to different sides.

A ruling may give a reason for each of those claims. A reason has 1 to 2,000 characters and is passed
on as written, so it too can give away a figure. Only the two sides read it, in the statement, which
says what the workshop owes the dealer.

With a reserve, the stage has a `passes_at`, which is `ruling_hours` after it began. It then becomes
`with_reserve`, and the reserve has the case. Whichever of the two doesn't have the case gets 409
`not_arbitrating` for the docket and the ruling. The reserve has no deadline or substitute, and nor
does an arbitrator with no reserve. If they never rule, the leftover claims wait.

## Finding the disputes that need you

Every overview has your `role` and a `waiting_for`, in the list too. A dispute needs you just when
your `role` is in its `waiting_for`, and `stage` has any deadline. With the helpers above, this prints
the workshop's:

```sh
get $workshop '/disputes?limit=200' | python3 -c "
import json, sys
page = json.load(sys.stdin)
for it in page['disputes']:
    if it['role'] in it['waiting_for']: print(it['id'], repr(it['order']), it['stage'])
print('next:', page['next'])"
```

Keep the `repr`, which escapes control characters. An order that an earlier release saved may have
some, and so may a claim's `details`, an argument or a reason.

A page has up to 50 disputes, or up to a `limit` of 1 to 200. Until `next` is null, pass it as `from`
to get the rest. A `next` that you were given still works after a restart or a new proposal. An empty
or missing `from` gives the first page, and any other gets 400 `bad_cursor`.

| Stage | `waiting_for`, in the order `dealer`, `workshop`, `arbitrator`, `reserve` |
|-|-|
| `proposed` | Those who haven't accepted |
| `negotiating` | Both sides, less your own once you've sealed in this round |
| `hearing` | Both sides, less your own once you've filed, even with empty `arguments` |
| `arbitrating` | `arbitrator` |
| `with_reserve` | `reserve` |
| `settled`, `canceled` | Nobody, so it's `[]` |

Nobody else is told that a side has sealed or filed. So in a round or a hearing, a side that isn't
yours is listed until the closing, even if it has acted.

## Checking that a claim is new

A claim is known by its dealer, workshop, order and name. A proposal with any claim that another
dispute has is refused whole, with 409 `already_filed`, unless every such dispute was canceled.

An order is shown as it was typed, but compared without its case, its white space or its invisible
characters. So `PO 200` and `po200` are one order, and the Turkish `ı` and `İ` are cases of `i`. The
invisible characters are Unicode's control, format and default ignorable ones, such as zero-width
spaces and direction marks, and also U+2800, U+FFFC, U+13441, U+13442, U+16FE4 and U+1D159.

Punctuation, digits and accents count, so `PO-200` and `PO 0200` are other orders. So is any other
look-alike, such as reversed text, wide letters, or letters or digits from another script. Nothing
notices the same complaint under one of those, or under a new claim name. So check a proposal before
you accept it, and cancel one that repeats a complaint.

A new order can't have U+2028, U+2029 or any control character but a tab, or be nothing but white
space and invisible characters. That gets 400 `bad_request`, whether or not its claim is already filed.

## Joining and logging in

People join only by invitation. The operator vouches for a name by inviting it, and passes on the code
that comes back. Inviting an email address, or any name with an `@` after its first character, gets 400
`bad_name`. Inviting one that a member has gets 409 `taken`.

A code works once, for seven days, and only for its own name. Inviting the name again ends it, and so
does a member's having the name. Any other join gets 403 `not_invited`. A refused join saves nothing,
and doesn't use up a code. A repeated join gets that 403 too, even with its `Idempotency-Key`, so if
you lose the reply, log in instead.

A name is shown as the operator spelled it, and a proposal can use it once its member has joined. It
may be typed in any case, and the Turkish i's (`i`, `I`, `ı` and `İ`) are one letter. That goes for
inviting, joining, logging in, proposals and `OPERATOR_NAME`. Other accents count, so `Gül` and `Gul`
are two names.

Joining or logging in gives a bearer token, which lasts 30 days. A member keeps 20, and a further
login ends the one that was used least recently. A forgotten password has no cure. Wrong passwords
slow down the next tries, so a guesser at the same address as you can hold up your login.

## Running the server

The server listens on 127.0.0.1:8080 and keeps its data in data/. Set `HOST`, `PORT` or `DATA` to
change that. `GET /healthz` needs no token, and answers `ok` while the server is up.

The operator's account is made at start-up, from `OPERATOR_NAME` and `OPERATOR_PASSWORD`, so choose
your own password. It logs in like any other, and stays the operator after a restart, with or without
those settings. With no operator, nobody can be invited, and all else works.

To replace the operator, start with a new name. All earlier operators become ordinary members, and the
codes that they gave still work. Naming an existing member there changes nothing, not even their
password. A new operator whose password is too short (under 8 characters) doesn't replace the old one,
and only the log says so.

- Stop the server before moving or restoring its data folder.
- Keep its clock right, because a clock that's wrong closes rounds for good.
- Looking up a name can read every member, even for a stranger's login. So inviting, joining, logging
  in and proposing can get slower as members are added.

## The routes

| Request | Who | What it does |
|-|-|-|
| `POST /invitations` | The operator | Invites a `name`, and returns it with a `code` to pass on |
| `POST /join` | Whoever has a code | Makes an account from a `name`, a `password` and the `code`, and returns a bearer token |
| `POST /login`, `/logout` | Any member | Begins or ends a session. The first returns a bearer token |
| `POST /disputes` | The dealer | Proposes a dispute |
| `GET /disputes?from=&limit=` | Any member | Lists their disputes, newest first. Pass a page's `next` as `from` |
| `GET /disputes/:id` | All of its members | Shows the overview, which has the terms, the stage and `waiting_for` |
| `POST /disputes/:id/accept` | Workshop, arbitrator, reserve | Agrees to the terms. Round 1 opens once all have |
| `POST /disputes/:id/cancel` | All of its members | Calls it off, until round 1 opens |
| `POST /disputes/:id/rounds/:round/offer` | Either side | Seals that side's one offer for the round |
| `POST /disputes/:id/argument` | Either side | Files that side's `arguments`, by claim, once in the hearing |
| `GET /disputes/:id/position` | Either side | Shows what's settled, what's open, their own offer, and the arguments that they may see |
| `GET /disputes/:id/docket` | Whoever has the case | Shows the two final figures for each leftover claim, and both sides' arguments |
| `POST /disputes/:id/ruling` | Whoever has the case | Picks a side for every leftover claim, and may give `reasons`, by claim |
| `GET /disputes/:id/statement` | Either side | Shows what the workshop owes, once all is settled, with any `reason` and `ruled_by` |
| `GET /healthz` | Anyone | Says that the server is up |

A refusal looks like `{"error": "moves_away", "message": "…"}`. Someone who has no part in a dispute
gets 404 for it. Send an `Idempotency-Key` header to make a write safe to repeat. A key lasts a day,
and after that a repeat is taken for a new request.

NOTES.md has the rules that must always hold, and the finer ones that this page leaves out.

## Whom you have to trust

- **Names are only as good as the operator,** who should be someone that both sides trust. Nothing
  stops an operator from inviting a look-alike name. Whoever has a code can join with it, the operator
  included, so pass it on privately, and hear from that person that they've joined.
- **Whoever runs the server can read sealed offers and arguments,** since the data folder isn't
  encrypted. The log also shows who has sent one.
- **Nobody vouched for the accounts that are already saved** from before invitations. They work as
  they did, even one with a look-alike name.
- **Members aren't kept from filling the store.** Each can hold 125 MB or more in proposals, for good.
  Arguments and reasons can add 1.2 MB to a dispute.

## What's proved

The proofs take it as given that sign-in and the store work, and say nothing of a request that panics.

**What's saved.** These hold for every route and for the job that watches deadlines. All but the one
that's marked are also checked at each change, which isn't saved if it breaks one.
- A dispute is proposed by its dealer, with no acceptance, offer, argument or settlement. It's never
  removed, and its terms never change.
- A dispute is never proposed with a claim that another has, unless that one was canceled. Which
  spellings name the same order is only tested.
- A member accepts or cancels only for themselves, and round 1 opens only once the workshop, the
  arbitrator and any reserve have accepted.
- A stage only moves forward. No round is skipped, repeated or added, arbitration comes only after
  the last and any hearing that the terms give, and a canceled or settled dispute stays so.
- A round's deadline is its full time after it opens, and it closes early only once both sides have
  sealed. The clock runs even while the server is down or full, so a side can miss a round.
- Only a side changes its own offer, once in a round and before the deadline. Its amounts never move
  away from the other side, and it ties nothing new after its first offer.
- A negotiated settlement is made only at the closing of the round that it names. It's at the
  midpoint of the two sealed amounts, and is no worse for either side than the amount that it sealed.
- A closing settles every claim that the two offers and their packages allow (proved, not checked).
- Each package in a side's latest offer is wholly settled or wholly open. That doesn't bind the
  arbitrator, who may award its claims to different sides.
- Within a dispute, a claim's settlement never changes.
- A hearing's deadline is its full time after it opens, and it closes early only once both sides
  have filed. Only a side files its own arguments, once and before the deadline, and they never change.
- The arbitrator's deadline is their full time after arbitration begins, and without a reserve there's
  none. The case doesn't pass before it.
- An award is one side's final figure, which is the last amount that it sealed. If it never sealed,
  that's the whole amount claimed for the dealer, and 0 for the workshop.
- Only whoever has the case makes an award. That's the arbitrator before their deadline, or the
  reserve once it has passed to them, and never both at once.
- A ruling is saved under its author's name, and neither that nor its reasons ever change.

**Who joins.** The first two hold for every route, and are also checked at each change.
- Only an operator makes or replaces an invitation, and it lasts seven days.
- An invitation is used up only in time, and only by a member with that very name. Otherwise only an
  operator removes it, and then its name is left with another.
- Inviting a name ends its earlier codes, and no other name's.
- A join passes its check only if its code's hash matches a current invitation for that name, and the
  invitation is then used up. Making and hashing the code are only tested, and so is that a join which
  fails the check makes no account.

**What's answered.** These are proved of the functions that the handlers call. That a handler passes
on the real caller, id, body and time, and sends the answer as JSON, is only tested. The proofs leave
out a write that's repeated with its `Idempotency-Key`. That gets its first reply, which may be stale.
- An acceptance, a cancel, an offer, a filing or a ruling succeeds just when it's valid.
- An offer, arguments or reasons are saved as they were sent, and each award goes to the side that the
  ruling names. That an acceptance or a cancel is saved is only tested.
- A round's second offer closes it, and so does a hearing's second filing. The deadline job ends a
  round, a hearing or the arbitrator's time, if it runs once that's due.
- An overview, a position, a docket or a statement is the one for the dispute that was asked for, and
  is given just to those who may have it. A list has only the caller's own disputes.
- Your own role is in your `waiting_for` just when you have yet to act in that stage. If it isn't,
  there's no acceptance, offer, filing or ruling that you could make.
- Another member's role is there just when they have yet to act, except that a side stays listed until
  the round or the hearing closes.
- An overview in a list, or in the reply to a write, is the one that the caller would get by asking
  for that dispute then.
- The docket has the leftover claims' final figures and both sides' arguments, and nothing else.
- A statement has each claim once, with its kind, what was claimed, and the amount and basis that it
  was settled at. Its total is their sum, which the workshop pays the dealer, for that order and in
  its currency. It has the saved ruling's author, and each reason on its own claim's line.

**What's hidden.** These are proved of the same functions, with the same gaps, and cover refusals too.
They hold for the operator's account as for any other, and so does all that's proved of disputes above.
- An outsider gets the replies that they would if the dispute didn't exist, to a new proposal and to
  every request under `/disputes/:id`.
- No reply about a dispute shows a side the other's offer, or whether there is one, beyond the
  settlements, the stage, and what people have written. The order of the settlements doesn't show
  what a package held back.
- Until the hearing closes, no read or refusal shows a side the other's arguments, or whether it has
  filed.
- Whoever has the case is shown the leftover claims, their final figures and the arguments. Apart from
  that and the stage, the arbitrator and the reserve are shown nothing of any offer, argument or
  settlement.

The settlements and the stage do give something away. From a midpoint, a side can work out what the
other sealed for that claim. When you seal or file, you learn whether the other side already has,
because if so, the round or the hearing closes.

These proofs compare one request at a time, and don't cover the list's pages. They don't cover timing
either, and a side that times thousands of reads from close by can tell that the other has sealed a
large offer.

## What's only tested

Tests check each of these, and no proof does.

- A valid proposal is accepted, and saved with the terms that were sent.
- The right orders, cursors and bodies of an accept or a cancel are refused.
- The script for finding your disputes prints any order on one line, with no control character.
- An invited name can join, in any case, and can then be named in a proposal. The right names can be
  invited, and the right spellings are one name. No spelling of a member's name gets another account,
  or comes to find someone else.
- A token and an `Idempotency-Key` last as long as this page says.
- A stranger saves nothing by any route, and a code isn't saved or logged.
- Start-up makes the operator and replaces the earlier ones, and neither it nor an invitation opens a
  member's account.
- The deadline job runs when a stage is due.
- A position and the rest of an overview have the right contents, `waiting_for` is in order with no
  role twice, and a list misses no dispute.
- A list's pages give nothing away, and the secrets above are kept over a whole dispute.
- Crashes, retries and races lose or repeat nothing.
- An upgrade loses nothing. Six data folders from earlier releases have to read as they did, but for
  the new fields. One has hearings, arguments and reasons, and one has control characters in its
  orders, and members and codes that now share a name. The others have to be carried on with no
  hearing or reserve. Of those, one has duplicate claims, one has every stage, packages and awards,
  one has sessions whose tokens have to work, and one has two operators.

The tests also compare the server with a plain model of the spec, on disputes of three and six claims
whose packages are split, and chained across the two sides, with and without a hearing and a reserve.
