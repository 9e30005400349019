# Reviews

## 2027-01-09, of commit 1f6119d
**No bug found.**

### What was tried
All of it was on the built server, over TCP.
- 100 random runs of 1,200 steps, with 1 to 200 cows and every command, checked by a separate model
  of the verdicts, portions, holds, rinses, jar, wash and loads. They had about 70,000 milkings, of
  which 2,700 waited in the jar. The model took `expected` from the server.
- Odd text: CR LF, tabs, bad UTF-8, signs, the largest numbers, lines of 256 and 257 bytes, an HTTP
  request, an `UNHOLD` that's cut off, and requests from a client that hangs up without reading.
- 20 clients that hold, set minimums, fetch, advance and collect at once, and 200 that never read.
- Both timeouts, a suspended process, a restart, the oldest kept event, and one run cut into steps
  of three sizes.
- 1,000 cows for 9,900 days and 1,100 loads, on one connection. It ended at 70 MB, and no day took
  over 0.1 s.

### Gaps for the owner to decide
README.md or NOTES.md allows each of these, but each could hurt a user. Runs have
`--seed 1 --speed 0`, and `--cows 1` unless they say otherwise.
1. **A restart lifts every hold, and a poller may not notice.** With 50 cows, send `HOLD 7` and
   `ADVANCE 3600`, restart, and send `ADVANCE 86400`. Cow 7 has 32,489 grams in load 1. `EVENTS`
   only refuses an old id until the new run has reached it, and then goes on with the new run's
   events. Should a reply say which run it's from?
2. **Anyone who can reach the port can lift a hold.** One connection's `UNHOLD` lifted another's
   `HOLD`, and no event records either. Is that acceptable wherever this will run?
3. **A cow can eat two allowances in half an hour.** Send `BLOCK 1`, `ADVANCE 85000`, `UNBLOCK 1`,
   `PERMIT 1 0 0 43200` and `PORTION 1 4000`, and then `FETCH 1` and `ADVANCE 50` forty times. On an
   allowance of 6,000 grams she eats 12,000 between 85001 and 86691. That's one allowance on each
   side of midnight, and her minimum lets her take the second at once. Should anything limit that?
4. **A minimum portion can leave her trough empty.** After `PORTION 1 4000` and `ADVANCE 86399`, she
   has had 4,000, 2,000 and 0 grams, though the ticket says that she gets her minimum "whatever the
   hour". This is the open question in NOTES.md. Should the allowance go on winning?
5. **A large allowance isn't delivered.** After `FEED 1 20000` and `ADVANCE 86399`, she has had
   12,000 grams, since she was milked three times and a portion is at most 4,000. Should `FEED`
   accept more than her visits can give?
6. **`expected` can stay wrong for good.** Send `PERMIT 1 0 0 43200`, give all four quarters
   `mastitis`, and fetch her every three hours. After 30 days she's still expected to give what a
   healthy cow would: 495 grams, when she gives 325. Should short intervals teach the rate?
7. **Once-a-day milking often ends incomplete.** With 50 cows on `PERMIT n 86400 0 129600` for 60
   days, 714 of 13,000 cups timed out, and those teach no rate either. Is 15 minutes long enough?
8. **A short overdue spell raises no alert.** With 50 cows and no settings, cow 37 is overdue from
   1690460 until her milking ends at 1690487. Two spells in 30 days had no alert, against 266 that
   had one. Should every spell raise one?

## 2027-01-09, a second review, of commit 8be9bc9
**No bug found.**

### What was tried
It was all on the built server, in places that the first review left out.
- 60 random runs of 1,500 steps, with 1 to 120 cows and about 100,000 milkings. A separate model
  replayed the arm and each cup second by second, with 102,000 misses, 7,000 kicks and 6,000
  timeouts. It also checked the verdicts that go by time, the alerts, `OVERDUE`, the cups in
  `STATUS`, when a rinse ends and the gate opens, and that a sick quarter's milk is reported.
- `expected` against what was then given, for a year, with 50 cows and with 200. Of the complete
  milkings with over 2,000 grams expected, 98% were within 11%.
- Requests sent without waiting: 3,650 days of `ADVANCE` while another client asks, 2,000 `HERD`s
  of 1,000 cows, a blank or long line in the middle, and 45 seconds of packets that end mid-line.
  Every reply that was due arrived.
- A full server, by allowing it 128 files. A refused client's request wasn't run, a freed place was
  used again, and 100 silent clients didn't keep a new one out.
- The running clock at speeds 1, 7 and 3,600. With `ADVANCE` mixed in, it gave the same 6,552 events
  as a stopped clock.
- Bad options, the smallest and largest seeds, README.md's session, and a `HOLD` with odd spaces,
  odd digits, or a number that would wrap round to a real cow.

### More gaps for the owner to decide
No rule forbids these, but each could hurt a user. Runs have `--seed 1 --speed 0`, and `--cows 1`
unless they say otherwise.
1. **Milk that a held milking left behind can reach the tank.** Send `HOLD 1`,
   `HEALTH 1 lr awkward` and `ADVANCE 15100`. Her milking is drained, but one cup failed. Then send
   `UNHOLD 1`, `HEALTH 1 lr healthy`, `FETCH 1` and `ADVANCE 800`. That quarter's 3,655 grams go into
   load 1 with `hold=no`, though she made nearly all of them while she was held or before. Should a
   hold last until she has been milked out?
2. **A hold that's a moment late still gets a plain `OK`.** After `ADVANCE 15046` and `HOLD 1`, the
   12,229 grams that she gave in that second are in the tank. Only `LOAD` and the events show it.
   Should the reply say that she has milk in the load that's being filled?
3. **A full tank also stops all feed.** With 50 cows, send `CAPACITY 65227`, `ADVANCE 7000`, and
   `ADVANCE 86400` twice. No cow is fed in those two days, and the only events are overdue alerts.
   Should a long stop raise an alert of its own?
4. **A forgotten block raises nothing.** After `BLOCK 1` and 30 days, she hasn't been milked or fed,
   and there has been no alert. Should there be one?
5. **Milking a cow often makes her ill, even after `HEALTH … healthy`.** Set all four quarters
   `healthy`, send `PERMIT 1 0 0 43200`, and repeat `FETCH 1` and `ADVANCE 600` for 30 days. Her
   first milk goes to the bucket at 54088. Over seeds 1 to 5, 53% of the milk does, against 9% with
   `ADVANCE 28800`. So a test can't keep a cow well. Should `healthy` last, as a trouble does?
6. **A long interval hides what mastitis does to her yield.** With all four quarters `mastitis` and
   `PERMIT 1 129600 0 172800`, her last four milkings in 20 days give 35,694 to 36,443 grams. A
   healthy cow gives 36,443. At the usual interval she gives a third less. The milk is still
   diverted. Should a sick quarter hold less too?

Of the first review's gaps, the owner has already accepted 2 and 8, in the ticket of commit c498adb,
and that a restart saves nothing, in that of dfc8d36.

The ticket of commit a92c33a had the first review's gap 1 mended, and the second's 1 and 5. In it
the owner accepted all the other gaps of both reviews as they are.
