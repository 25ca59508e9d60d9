# Reviews

## 2027-01-07: an independent review
**No bug was found.** These were tried on the built server:
- 13,600 random events on 150 networks against a model written from SPEC.md, with refused batches,
  ties, the edges of hours and kills. Every answer, busy count and CSV count agreed.
- Seven seeds for 744 hours each. Blocking matched Erlang B, and neighbouring seeds were unrelated.
- Sixteen generators at once, with every batch sent twice under one key, and a board open. Each call
  was counted once, and the board saw the last change.
- A large load that was killed eight times, which ended with the same CSV as an undisturbed replay.
- A shutdown and an account's deletion during loads, four planners' loads at once, one core, full
  memory, odd names, extreme seeds, huge malformed bodies, and README.md's first study.

`stet test --for 5m` found nothing either.

### What the claims permit
Each of these slips passed `stet prove`:

| The slip | What catches it |
|-|-|
| A load stops saving its counts after the first hour | Tests |
| The end of an hour frees circuits early | Tests |
| A posted load is saved with another seed | Tests |
| A release's answer names the wrong group | Tests |
| A call's id is lowercased or cut short | A test that this review added |
| A reply leaves out the answers after its 900th | Nothing then, but now a test and a claim |

### What the owner decided
The review left nine questions, and NOTES.md had two more. All are closed, and NOTES.md has the rules.

| The question | What the review saw | The answer |
|-|-|-|
| Should a load warm up? | Where steady blocking is 5.4%, a first hour showed 4.7% with 3-minute calls, 0.9% with 20-minute calls and 0% with 1-hour calls | It may, by `warm_up_hours` |
| Should anyone be able to sign up? | One account's replays can store 1.3 GB, in memory that all share | Yes. The server belongs on a trusted network |
| Are 100,000 idempotency keys a day enough? | One event for each request reached that in 34 s | Yes |
| Should a board's feed carry the figures, and have its own key? | It needed the planner's token, which can delete everything | It gets its own key, sent only in a header. The feed says only `changed` |
| Should a stray release be refused? | After a mistyped id, the call keeps its circuit | No. It's answered `not_in_progress` |
| Should a destination keep its calls when another's demand changes? | One more call an hour to Leeds changed York's calls | No. A seed gives the same calls only with the same demands |
| May two generators feed one run with their own times? | An event 1 ms behind the clock gets 409 | No. It's refused, whoever sends it |
| Are the limits on size right? | A SIP Call-ID can pass 64 bytes, and the largest load gets 413 if it's indented | A call's id may have 256 bytes. The limits on bodies stay |
| Should every group name with a digit get a ' in the CSV? | A spreadsheet reads `MAR12` as a date | No. The marking stays |
| Do planners share their work? | | No. Accounts share nothing |
| Which group does a blocked call count against? | | Its first choice |
