# Reviews

The bugs below are fixed, and the owner has answered every question. README.md and NOTES.md have the
rules.

## 2027-01-07: a third review, of full servers, upgrades, keys and feeds
**Two bugs were found: a small server that's full can't be emptied, and some errors lack their field.**
No call was routed or counted wrongly, and no data was lost. The second review's bug is still there.

### The bugs
1. **Once a small server's memory is full, large runs can't be deleted, so all planners are shut out.**
   - The input: start it with `STET_MEMORY=256M`. Ann defines 200 groups of 500 circuits with 1 reserved,
     and 1,000 destinations with 20 alternates each. She plays a load with a demand for each one, of 2
     calls an hour for 744 hours and holds of 900 s. She posts 14 replays with `{}`, which all get 201
     and fill the memory. Then she sends `DELETE /runs/:id` for each of her runs.
   - The right answer: 204, and room for others again. Deleting is a planner's only way to make room,
     and it works on a full server of 768M, 1G or 2G, or at 256M with a load of 168 hours.
   - What it did: all 15 deletions got 507 `memory`, and did again 70 s later and after a restart. Bob's
     `POST /runs` got 507 throughout. Ann's `DELETE /me` got 204, but her runs weren't removed: the log
     said that the clean-up was stuck, and Bob still got 507 after 45 s. One more restart cleared it.
     With `STET_MEMORY=512M` and 30 replays, deletions got 507 until the first restart.
2. **The 400s for a key's label, and for a new account's name or password, have no `field`.**
   - The input: `POST /keys` with a `label` of 201 characters, or `POST /join` with the `password`
     "short" or the `name` "q ".
   - The right answer: a 400 whose `field` is `label`, `password` or `name`. README.md says that an error
     has "the `field` at fault if there is one", and a missing `label` does get one.
   - What it did: `bad_label`, `bad_password` and `bad_name`, each with only a `message`.

### For the owner to decide
1. **Should `POST /keys` refuse a field that it doesn't know?** Networks, events and replays do. With
   `"purpose": "board"` or `"For": "board"`, it answers 201 with a generator's key, and the reply says
   so. That key, meant for a shared screen, then posted a release that moved a run's clock to hour 743.
   An `expires_at` is ignored in the same way.
2. **Should a small load wait for its planner's large ones?** A load that takes 0.03 s took 62 s behind
   30 replays of 50 million calls, and a planner may queue 98. Other planners' loads weren't held up.
   NOTES.md tells of such a wait only for sizings.
3. **Should one account be able to store 3.2 GB?** That's bug 1's run and 99 replays. The owner accepted
   1.3 GB, before there were figures by destination. Replays are accepted even if they won't fit, and
   then stay `playing`, with nothing in the run to say why.

### What was tried
All of it was on the built server.
- Upgrades from three earlier releases, built from their commits, one at a time and in a chain. Each was
  killed during a load, and the latest during a sizing too. The figures, calls in progress, keys and
  sizings came out as on an undisturbed server. Going back a release is refused, and loses nothing.
- A disk that refuses writes during a load and a sizing. A batch got 507 and left no trace, and both
  jobs ended with the right answers once there was room.
- All 10,000 sizings that a planner may keep, with a kill. Each had the right answer, in its order.
- 1,000 targets at or next to a destination's blocking, with up to 40 digits and in five notations,
  against exact fractions.
- The largest CSVs with names that need the most escaping (119 MB), 16 at once, and eight batches at
  once that each span 744 hours.
- 20 million events under idempotency keys. Their replies kept about 240 MB after the run was deleted.
- 105 feeds on one key, of which five got 429, 500 reconnections, and an idle feed. A session's feed
  ended 29 s after its logout, which is the library's way.
- Keys on the account routes, forms and other content types, HEAD, odd network names in a path, dialling
  codes such as +44 and 0113 in the CSVs, and README.md's commands.

A change of the machine's clock wasn't tried.

## 2027-01-07: a second review, after sizings and the last resort
**One small bug was found, in an error's field.** No call was routed or counted wrongly.

### The bug
A replay's 400 names the wrong field when a reservation is over 100,000.
- The input: `POST /runs/:id/replays` with
  `{"circuits": {"tandem": 200000}, "reserved": {"tandem": 150000}}`, on TICKET.md's run T.
- The right answer: a 400 that names `circuits`. NOTES.md says that a replay with both too many
  circuits and too large a reservation gets that one, and 99,999 with 100,000 reserved does.
- What it did: a 400 that names `reserved.tandem`.

### For the owner to decide
README.md or NOTES.md allows each of these, but each could hurt a planner.

1. **Should a network be refused if it lists its last resort ahead of another alternate?** Give `direct`
   no circuits, and `tandem` and `spare` one each, with `spare` the last resort. York has `direct`,
   `spare`, `tandem`, and Hull has only `direct`. York's call takes `spare` while `tandem` is idle, and
   then Hull's is blocked. The ticket's first "must hold" would have carried both. This is the open
   question in NOTES.md.
2. **Should a sizing say `unreachable` when the run already meets the target?** Take `direct` (26) and
   `tandem` (30, with 3 reserved), york (`direct`, then `tandem`) and leeds (`tandem`). With seed 143,
   `warm_up_hours` 1, york [400], leeds [450] and holds of 180 s, york loses no calls and leeds 8 of
   458, which meets 0.02. Sizing `direct` for 0.02 ends `unreachable`, since leeds loses 10 at the
   largest size. That happened for 4 of the 815 seeds whose runs met the target.
3. **Should a small sizing wait for large ones?** Sizing T's `spare` takes 0.02 s. It took 86 s while
   its planner had two searches going on a load of 50 million calls, and 9 s behind other planners'.
4. **Should a network's name that's too long get a 400?** `PUT /networks/` with a 65-byte name gets 404
   "name: it wasn't found", which doesn't tell of the limit. A group's name gets a 400 that does.

### What was tried
All of it was on the built server.
- 20,000 random events on 200 networks, with and without a last resort, against a model written from
  the spec, with refused batches, the edges of hours and kills. Every answer and CSV count agreed.
- 600 random sizings on 150 loads. Replays confirmed each size, the size below it and `worst`. Each
  load gave the same CSVs with its last resort written out as a final alternate.
- Targets such as -0, 1e-9223372036854775808 and one of 900,000 digits, misspelled and repeated fields,
  and names with quotes, formulas, line breaks and NUL.
- The largest network, batch, load and CSVs, and 100 sizings that each list 1,000 destinations. Loads
  and downloads during large searches, on four cores and on one.
- Strangers and each kind of key on the runs' routes, 130 sizings from 16 callers, a load racing
  events, and 1,500 batches that were each sent twice under one key.
- Fourteen kills and shutdowns during searches, deleting a run and an account during them, a second
  server on the same data, and data behind a link.
- A store that's cut short. After a clean stop it's refused. After a kill the server starts without the
  changes that were cut off, and logs only that it removed a torn line. That's the library's way.

### What the claims permit
These slips passed `stet prove`, and `stet test` caught each one:
- A network that has a last resort is saved without being checked.
- A posted call's answer loses its group on the way to the reply.
- The counted hours start with idle circuits, after a warm-up that was played in full.
- A search is given groups with no reservations, and so starts from 0.
- Every trial is recorded as having met its target.
- An unreachable sizing is shown as `found`.

## 2027-01-07: an independent review
**No bug was found.** These were tried on the built server:
- 13,600 random events on 150 networks against a model written from SPEC.md, with refused batches,
  ties, the edges of hours and kills. Every answer, busy count and CSV count agreed.
- Seven seeds for 744 hours each. Blocking matched Erlang B, and neighbouring seeds were unrelated.
- Sixteen generators at once, with every batch sent twice under one key, and a board open. Each call
  was counted once, and the board saw the last change.
- A large load that was killed eight times, which ended with the same CSV as an undisturbed replay.
- A shutdown and an account's deletion during loads, four planners' loads at once, one core, full
  memory, odd names, extreme seeds, huge malformed bodies, and README.md's first study.

`stet test --for 5m` found nothing either.

### What the claims permit
Each of these slips passed `stet prove`:

| The slip | What catches it |
|-|-|
| A load stops saving its counts after the first hour | Tests |
| The end of an hour frees circuits early | Tests |
| A posted load is saved with another seed | Tests |
| A release's answer names the wrong group | Tests |
| A call's id is lowercased or cut short | A test that this review added |
| A reply leaves out the answers after its 900th | Nothing then, but now a test and a claim |

### What the owner decided
The review left nine questions, and NOTES.md had two more. All are closed, and NOTES.md has the rules.

| The question | What the review saw | The answer |
|-|-|-|
| Should a load warm up? | Where steady blocking is 5.4%, a first hour showed 4.7% with 3-minute calls, 0.9% with 20-minute calls and 0% with 1-hour calls | It may, by `warm_up_hours` |
| Should anyone be able to sign up? | One account's replays can store 1.3 GB, in memory that all share | Yes. The server belongs on a trusted network |
| Are 100,000 idempotency keys a day enough? | One event for each request reached that in 34 s | Yes |
| Should a board's feed carry the figures, and have its own key? | It needed the planner's token, which can delete everything | It gets its own key, sent only in a header. The feed says only `changed` |
| Should a stray release be refused? | After a mistyped id, the call keeps its circuit | No. It's answered `not_in_progress` |
| Should a destination keep its calls when another's demand changes? | One more call an hour to Leeds changed York's calls | No. A seed gives the same calls only with the same demands |
| May two generators feed one run with their own times? | An event 1 ms behind the clock gets 409 | No. It's refused, whoever sends it |
| Are the limits on size right? | A SIP Call-ID can pass 64 bytes, and the largest load gets 413 if it's indented | A call's id may have 256 bytes. The limits on bodies stay |
| Should every group name with a digit get a ' in the CSV? | A spreadsheet reads `MAR12` as a date | No. The marking stays |
| Do planners share their work? | | No. Accounts share nothing |
| Which group does a blocked call count against? | | Its first choice |
