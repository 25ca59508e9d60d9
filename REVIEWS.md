# Reviews

## 2027-01-07: an independent review
**No bug was found.** These were tried on the built server:
- 13,600 random events on 150 networks against a model written from SPEC.md, with refused batches,
  ties, the edges of hours and kills. Every answer, busy count and CSV count agreed.
- Seven seeds for 744 hours each. Blocking matched Erlang B, and neighbouring seeds were unrelated.
- Sixteen generators at once, with every batch sent twice under one key, and a board open. Each call
  was counted once, and the board saw the last change.
- A large load that was killed eight times, which ended with the same CSV as an undisturbed replay.
- A shutdown and an account's deletion during loads, four planners' loads at once, one core, full
  memory, odd names, extreme seeds, huge malformed bodies, and README.md's first study.

`stet test --for 5m` found nothing either.

### What the claims permit
Each of these slips passed `stet prove`:

| The slip | What catches it |
|-|-|
| A load stops saving its counts after the first hour | Tests |
| The end of an hour frees circuits early | Tests |
| A posted load is saved with another seed | Tests |
| A release's answer names the wrong group | Tests |
| A call's id is lowercased or cut short | A test that this review added |
| A reply leaves out the answers after its 900th | Nothing |

### For the owner to decide
Each was tried, could hurt a user, and was left as it is. The worst come first.

1. **Should a load warm up before it's counted?** It starts idle, so its first hours show too little
   blocking, with no warning. With 200 erlangs on 200 circuits, steady blocking is 5.4%. Over 40
   seeds, the first hour showed 4.7% with 3-minute calls, 0.9% with 20-minute calls and 0% with
   1-hour calls. A planner who plays just the busy hour could order too few circuits. Today they
   have to add earlier hours, and ignore those rows.
2. **Should anyone be able to sign up?** A stranger can use up the memory that all planners share.
   Each replay of the largest load is a 2-byte body that stores 13 MB, or 1.3 GB for an account. With
   a limit of 512 MB, the 25th replay got 507, and a large CSV then got 503. Deleting runs still
   worked. Invitations or a quota in bytes would close this.
3. **Are 100,000 idempotency keys a day enough for an account?** That's the server library's
   default. Generators that posted one event at a time, each with a key, reached it in 34 s. Every
   keyed write by that planner or any of their generators then got 429 `too_many`, and keys are kept
   for a day. Batches avoid it. A higher limit would cost memory.
4. **Should a board's stream carry the figures, and have a key of its own?** SPEC.md says that it
   streams occupancy, but an event only says `changed`, and the board then reads the run. It needs the
   planner's own token, which can delete everything, and which ended after 20 later logins. A
   browser's `EventSource` can't send that token. During a load, a board sees only the ends of hours.
5. **Should a stray release be refused?** A release with a mistyped id, or one that's sorted before
   its own arrival in the same millisecond, gets 200 and `not_in_progress`. The call then keeps its
   circuit for the rest of the run, and the figures don't say so.
6. **Should each destination keep its calls when another's demand changes?** With the same seed,
   raising Leeds from 350 to 351 calls an hour changed York's calls too. So comparing two forecasts
   has more noise than comparing reservations. Changing it would change every seed's calls.
7. **Should two generators be able to feed one run with their own times?** An event that's 1 ms
   behind the clock gets 409 `out_of_order`, and its whole batch is refused.
8. **Are the limits on size right?** A call id of over 64 bytes is refused, and a SIP Call-ID can be
   longer. The largest load gets 413 if it's indented (9.1 MB), and so does the largest network if
   its names are Cyrillic written as `\u` escapes (4.2 MB). Compact UTF-8 fits.
9. **Should every group name with a digit get a ' in the CSV?** `MAR12` gets none, and the CSV
   library says that a spreadsheet reads it as a date. Marking those would also turn `tg1` into `'tg1`.

NOTES.md's questions about sharing work, and about which group a blocked call counts against, are
still open. The program does what it says there.
