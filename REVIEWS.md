# Reviews

## 2027-01-09, of commit 1f6119d
**No bug found.**

### What was tried
All of it was on the built server, over TCP.
- 100 random runs of 1,200 steps, with 1 to 200 cows and every command, checked by a separate model
  of the verdicts, portions, holds, rinses, jar, wash and loads. They had about 70,000 milkings, of
  which 2,700 waited in the jar. The model took `expected` from the server.
- Odd text: CR LF, tabs, bad UTF-8, signs, the largest numbers, lines of 256 and 257 bytes, an HTTP
  request, an `UNHOLD` that's cut off, and requests from a client that hangs up without reading.
- 20 clients that hold, set minimums, fetch, advance and collect at once, and 200 that never read.
- Both timeouts, a suspended process, a restart, the oldest kept event, and one run cut into steps
  of three sizes.
- 1,000 cows for 9,900 days and 1,100 loads, on one connection. It ended at 70 MB, and no day took
  over 0.1 s.

### Gaps for the owner to decide
README.md or NOTES.md allows each of these, but each could hurt a user. Runs have
`--seed 1 --speed 0`, and `--cows 1` unless they say otherwise.
1. **A restart lifts every hold, and a poller may not notice.** With 50 cows, send `HOLD 7` and
   `ADVANCE 3600`, restart, and send `ADVANCE 86400`. Cow 7 has 32,489 grams in load 1. `EVENTS`
   only refuses an old id until the new run has reached it, and then goes on with the new run's
   events. Should a reply say which run it's from?
2. **Anyone who can reach the port can lift a hold.** One connection's `UNHOLD` lifted another's
   `HOLD`, and no event records either. Is that acceptable wherever this will run?
3. **A cow can eat two allowances in half an hour.** Send `BLOCK 1`, `ADVANCE 85000`, `UNBLOCK 1`,
   `PERMIT 1 0 0 43200` and `PORTION 1 4000`, and then `FETCH 1` and `ADVANCE 50` forty times. On an
   allowance of 6,000 grams she eats 12,000 between 85001 and 86691. That's one allowance on each
   side of midnight, and her minimum lets her take the second at once. Should anything limit that?
4. **A minimum portion can leave her trough empty.** After `PORTION 1 4000` and `ADVANCE 86399`, she
   has had 4,000, 2,000 and 0 grams, though the ticket says that she gets her minimum "whatever the
   hour". This is the open question in NOTES.md. Should the allowance go on winning?
5. **A large allowance isn't delivered.** After `FEED 1 20000` and `ADVANCE 86399`, she has had
   12,000 grams, since she was milked three times and a portion is at most 4,000. Should `FEED`
   accept more than her visits can give?
6. **`expected` can stay wrong for good.** Send `PERMIT 1 0 0 43200`, give all four quarters
   `mastitis`, and fetch her every three hours. After 30 days she's still expected to give what a
   healthy cow would: 495 grams, when she gives 325. Should short intervals teach the rate?
7. **Once-a-day milking often ends incomplete.** With 50 cows on `PERMIT n 86400 0 129600` for 60
   days, 714 of 13,000 cups timed out, and those teach no rate either. Is 15 minutes long enough?
8. **A short overdue spell raises no alert.** With 50 cows and no settings, cow 37 is overdue from
   1690460 until her milking ends at 1690487. Two spells in 30 days had no alert, against 266 that
   had one. Should every spell raise one?
