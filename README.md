# Robotic milking stall

A simulated milking robot and a made-up herd, for testing farm software over TCP. Cows wander in
when they please. The robot admits or releases each one, feeds her, milks her four teats
independently, and sends the milk to the tank, the drain or a bucket. A tanker collects the tank's
milk in loads, each of which can be traced to its cows.

    stet build
    tmp/main --listen 127.0.0.1:9000 --speed 0

| Option | Default | Meaning |
|-|-|-|
| `--cows N` | 50 | The size of the herd, from 1 to 1,000. One stall keeps up with about 60. |
| `--seed N` | 1 | The same seed, with the same requests in the same order at the same farm times, gives the same run. Only the reply to `RUN` differs. |
| `--speed N` | 1 | Farm seconds per real second, up to 3,600. At 0, only `ADVANCE` moves the clock. |

Nothing is saved, and there's no sign-in, so anyone who can reach the port controls the farm.

**A poller should send `RUN` whenever it connects.** If the word has changed, the server has
restarted and forgotten every setting, even holds. Send your settings again, and read `EVENTS` from
0, since an id from the earlier run may well be accepted.

## A session
Connect with any client that sends lines. Requests are marked `>` here.

    > HOLD 7
    OK
    > PERMIT 7 0 0 43200
    OK
    > FETCH 7
    OK
    > ADVANCE 120
    OK time=120
    > STATUS
    OK time=120 last_event=4 queue=0 tank=0 drain=0 bucket=0 state=milking cow=7 lf=done:528 rf=done:554 lr=on:660 rr=on:643
    > ADVANCE 222
    OK time=342
    > EVENTS 5
    OK 3
    id=6 time=162 event=cup cow=7 teat=rr result=done yield=752
    id=7 time=162 event=milked cow=7 yield=2536 lf=528 rf=554 lr=702 rr=752 duration=161 complete=yes hold=yes unusual=no to=drain
    id=8 time=342 event=rinsed

## The protocol
A request is one line. The reply is `OK`, perhaps with `key=value` fields, or `ERR word`. A listing
is `OK n` and then n lines. Times are in seconds, on a clock that starts from 0 at a midnight, and
weights are in grams. Cows are numbered from 1, and the teats are `lf`, `rf`, `lr` and `rr`.

| To poll | Reply |
|-|-|
| `STATUS` | The time, the queue's length, the milk sent to each place, and a `state`: `idle`, `releasing`, `rinsing`, `stopped` with the `cow` and the grams in the `jar`, or `milking` with each cup's state and yield. A cup is `waiting`, `attaching`, `on`, or one of the results below. |
| `COW cow` | Her `verdict` if she came now, the time `elapsed` since her last complete milking began, her `expected` yield, `incomplete`, `hold`, `allowance`, `fed_today`, her permission, and her `min_portion`. |
| `HERD` | A listing of the same for every cow. |
| `OVERDUE` | A listing of the overdue cows, with the longest wait first. |
| `EVENTS id` | A listing of up to 1,000 events after that id. Start with 0. The latest 100,000 are kept, so a gap in the ids means that you've missed some. |
| `TANK` | The number of the `load` that's being filled, counted from 1, the tank's `level` and `capacity`, and a `state`: `ready` or `washing`. In `STATUS`, `tank` is all that has ever gone in, collected or not. |
| `LOAD n` | A listing of the cows whose milk is in that load, lowest number first, each with her `milkings` and `yield`. A milking of 0 grams isn't counted. It works for the load that's being filled and the latest 1,000 collected. |
| `RUN` | `run`, a word of up to 32 letters and digits. It's the same on every connection until the server stops, and different at each start. |

| To set | Effect |
|-|-|
| `PERMIT cow min_interval min_yield overdue_after` | When she may be milked. It starts as `21600 8000 43200`, and the first can't exceed the last. |
| `BLOCK cow`, `UNBLOCK cow` | A blocked cow is always released, and is never overdue. |
| `HOLD cow`, `UNHOLD cow` | A held cow is milked as usual, but her milk goes down the drain. So does what such a milking leaves in her udder, as described below. |
| `FEED cow grams` | Her daily allowance, up to 100,000. It starts as 6,000. |
| `PORTION cow grams` | Her minimum portion from her next admission on, up to 4,000. It starts as 0, for none. It never takes her past her allowance: if less than her minimum is left of that, she gets what's left. |
| `CAPACITY grams` | The most that the tank holds: 50,000 to 100,000,000, or 0 for no limit, as it starts. A limit below its level is `bad`. |

| To steer the simulation | Effect |
|-|-|
| `ADVANCE seconds` | Runs the farm for up to 86,400 seconds at once. |
| `FETCH cow` | She joins the back of the queue at the gate, even if she's in the stall. If she's in the queue already, nothing changes. |
| `COLLECT` | The tanker takes all that's in the tank, and the reply has its `load` and `yield`. The next load begins, and the tank is washed for 1,800 seconds. |
| `HEALTH cow teat state` | Makes a quarter `healthy`, `mastitis`, `bleeding`, or `awkward` so that no cup attaches. That lasts until the next `HEALTH` for that quarter. A cup on a healthy one can still miss or be kicked off. |

| Event | Fields |
|-|-|
| `admitted` | `cow`, `verdict` (`due`, `incomplete` or `overdue`), `expected`, `feed` |
| `released` | `cow`, `verdict` (`too_soon`, `low_yield` or `blocked`) |
| `missed`, `kicked` | `cow`, `teat`, `attempt`. A cup didn't attach, or was kicked off. |
| `cup` | `cow`, `teat`, `result` (`done`, `failed` or `timed_out`), `yield` |
| `milked` | `cow`, `yield`, each teat's yield, `duration`, `complete`, `hold`, `unusual` (`no`, or a list such as `lf:blood,rr:conductivity`), `to` (`tank`, `drain`, `bucket` or `jar`) |
| `sent` | `cow`, `yield`, `to` (`tank` or `drain`). Milk has left the jar. |
| `rinsed` | None. The line is clean again. |
| `collected` | `load`, `yield` |
| `washed` | None. It's its second's first event, and the tank can take milk in that second. |
| `overdue` | `cow`, `elapsed` |

The errors are `args` (too many or too few), `bad` (malformed or out of range), `missing` (no
such cow or load, or no such event yet) and `empty` (no milk to collect). The server closes the
connection after `unknown` (not a command), `long` (over 256 bytes), `full` (too many clients), ten
idle minutes, or 30 seconds of waiting for the rest of a line.

Milk goes into the tank whole, and only if the tank is ready and it fits. Otherwise it waits in the
jar, where it's in none of the three totals, and no cow passes the gate. It's `sent` in the first
second in which the tank can take it, or down the drain in the second after its cow is put on hold,
even if that hold is lifted. Diverted milk never waits, and nor does a milking of 0 grams.

A milking is under a hold if the cow was on hold at any moment from her admission until its milk
left the jar. Each quarter whose cup failed or timed out in it keeps held milk, even after `UNHOLD`,
until a later cup on it is `done`. If that quarter gives even a gram, the whole milking is reported
with `hold=yes` and goes down the drain, though that alone leaves no held milk in the other
quarters. If it gives nothing, the milking is routed as usual. `hold` in `COW` and `HERD` shows only
what you set. **A hold that's set and lifted between two milkings drains nothing,** so keep it on
until she has been milked. And a cow whose cup goes on timing out, as can happen in a crowded herd,
has her milk drained until she's milked often enough to empty that quarter. A cup that's `done` has
milked its quarter out. The up to 15 grams that it leaves aren't held milk, so they can reach the
tank with her next milking.

A cow's `expected` yield is learned from what each of her quarters gives, between two successive
milkings that both emptied it and began 4 hours or more apart. So a quarter that is never emptied
twice running keeps its old rate, and so does one that's always milked again within 4 hours.

## What's proved
These hold for every input on which the program doesn't panic. They're about the robot's own
decisions and records, and the gaps that they share are listed after them.
- **Holds.** A cow's milk never enters the tank if she was on hold at any moment from her admission
  until it left the jar. A `HOLD` line for a cow of the herd is always run, and puts her on hold.
  Nothing lifts a hold but her own `UNHOLD`. That the server then keeps the change for the next
  request, and replies `OK`, is only tested.
- **Held milk in the udder.** A quarter gets held milk exactly when its cup failed or timed out in a
  milking under a hold, and keeps it until a cup on it is `done`. A milking is reported as held, and
  is drained at once, exactly when she was on hold during it or such a quarter gave any milk. That a
  `done` cup has really emptied the simulated quarter is only tested.
- **Destinations.** The tank, the drain and the bucket each gain exactly the yield that's reported
  for them. Milk is bound for the tank exactly when it isn't held and nothing unusual was found.
  Held milk goes to the drain, and other unusual milk to the bucket.
- **The tank.** It never holds more than its capacity. A collection takes all that's in it, and it
  takes no milk for the next 1,800 seconds. That the wash ends then is only tested.
- **The jar.** Milk waits exactly when it's bound for the tank, is more than 0 grams, and the tank
  is being washed or hasn't room for all of it. It's sent in the first second in which the tank can
  take it, or to the drain in the second after its cow is put on hold. Until then nobody passes the
  gate.
- **Loads.** Milk that enters the tank counts as one milking of its own cow, in the load that's
  being filled. A load's cows add up to its yield, and all the loads to what the tank has been sent.
  A collected load never changes, and the latest 1,000 are found by their numbers. Listing a load's
  cows in order is only tested.
- **The reports add up.** Over a whole run, the yields in the `milked` and `sent` events add up to
  what each destination has been sent, and to what each cow has in the jar and in all the loads. The
  feed in the `admitted` events adds up to what each cow ate on each day.
- **Unusual milk.** A quarter is reported as unusual exactly when, in some second in which its milk
  flowed, its own cup saw blood or a conductivity 15% or more over that quarter's normal. Unusual
  milk never changes what counts as normal.
- **Rinsing.** Diverted milk starts a rinse, and no cow passes the gate in the next 180 seconds of
  the farm's clock.
- **Feed.** No portion takes a cow's total for the calendar day past her allowance at that moment.
  Only an admission feeds a cow, and the feed that it reports is exactly what she gets. A third of
  her allowance is available at midnight, rising evenly to all of it at 16:00. Her usual portion is
  what's available and not yet eaten, up to 4,000 grams.
- **Minimum portions.** She gets her usual portion, unless that's under her minimum. Then she gets
  the minimum, or all that's left of her allowance if that's less. The extra counts as eaten, so her
  later portions that day may be smaller. Setting a minimum feeds nobody, and changes no allowance
  and no other cow's minimum or portion. Nothing else changes a minimum.
- **Admission.** A cow at the gate is admitted exactly when she isn't blocked, and she's
  incompletely milked, overdue, or at both her minimum interval and her minimum yield. A release
  gives the true reason. Only a request changes her permission or her block.
- **Elapsed time and expected yield.** Her time counts from the start of her last complete milking.
  Her expected yield is the sum of her quarters'. Each is taken to fill steadily up to a day's milk,
  on top of what a cup left behind. Only her own milkings change these records, by the yields that
  are reported.
- **Learning her yield.** Each quarter's daily rate is learned as NOTES.md says. When a quarter is
  emptied twice running, 4 hours or more apart, what it's expected to give after that same wait
  moves 25% of the way to what it gave, to within two grams. A cup that failed or timed out never
  changes the rate.
- **Cups.** What happens to a cup that's milking depends on its own sensors alone. It's `done`
  exactly when its flow has stayed low for ten seconds. Otherwise the robot only takes it off after
  15 minutes on the teat, and it never milks for longer, even after a kick. A milking goes on until
  its last cup is off, and is complete exactly when all four are `done`. Attaching the cups, and
  trying again after a miss or a kick, are only tested.
- **Overdue alerts.** Each time the robot checks the herd, it raises one alert for each cow who is
  overdue and wasn't at the check before, and none for the others.
- **The queue.** A fetched cow joins behind every cow who is waiting, and ahead of any who wanders
  up in a later second. Fetching a waiting cow changes nothing. A waiting cow keeps her place until
  she passes the gate, and nobody is ahead of her when she does. The order of cows who wander up in
  the same second is only tested.
- **Health.** Once a quarter's health has been set, it stays so until it's set again, whatever other
  commands are run and however much time passes. What a health does to the milk and the cups is only
  tested.

The rest is only tested:
- **Requests.** That a request other than `HOLD` or `UNHOLD` makes the change that it asks for.
- **Replies.** Their wording, and that they show the right records. That includes the `OVERDUE`
  listing, and storing and paging events.
- **Some events.** All of `cup`, `missed`, `kicked`, `rinsed` and `washed`, the `duration` of a
  `milked` event, and which of the three verdicts an `admitted` event gives.
- **Timing.** That a free stall opens its gate to a waiting cow, that overdue cows are checked for
  every minute, and the clock's speed.
- **Restarts.** That `RUN` gives one word for each start, and a new one at the next. It's made from
  128 random bits.
- **The simulation.** The animals, what they give the cups' sensors, the cows' starting records, and
  that a seed repeats its run.

src/farm.tests audits long random runs, with troubles in any quarter. From the replies and the
starting yields, it works out every verdict, expected yield, portion, held milking, overdue alert,
wait in the jar, and `OVERDUE`, `TANK` and `LOAD` reply for itself. src/animal.tests traces the milk
that a held milking really left in the udder. src/herd.tests compares the queue with a plain list.

Some things are only checked at run time, where a failure panics: that no sum overflows, that a cow
is only greeted at an idle stall, and that a ration's day never goes backward. A request that panics
changes nothing, but a panic while the clock runs by itself ends the server.

## The code
- **The robot** is stall.stet, with cow, admission, forecast, feed, cluster, cup, quality, routing
  and overdue. It knows the animals only by their starting records and its cups' sensors.
- **The tank** is tank.stet, with load.
- **The animals** are herd.stet and animal.stet.
- **farm.stet** runs them all a second at a time, and keeps the events in a journal.
- **The server** is main.stet, with talk, protocol, queries, commands and pace.
