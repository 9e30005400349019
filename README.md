# Robotic milking stall

This is a simulated milking robot and a made-up herd, for testing farm software without a farm. Your
software connects over TCP, sets each cow's permissions, and polls for what has happened.

Cows wander in when they please. The robot admits or releases each one, feeds her, milks her four
teats independently, and sends the milk to the tank, the drain or a bucket. A tanker collects the
tank's milk in loads, each of which can be traced to its cows.

## Milk a cow
Build the server, and start it with its clock stopped, so that time only passes when you ask:

    stet build
    tmp/main --listen 127.0.0.1:9000 --speed 0

Once it says that it's listening, connect from a second terminal. Any client that sends lines will
do, such as `nc 127.0.0.1 9000`. This one needs only bash, and Ctrl-D ends it:

    bash -c 'exec 3<>/dev/tcp/127.0.0.1/9000; cat <&3 & cat >&3; kill $!'

Type each line that's marked `>`, without the mark. These let cow 7 be milked at any time, bring her
to the gate, look at her cups after two minutes, and then read what happened.

    > PERMIT 7 0 0 43200
    OK
    > FETCH 7
    OK
    > ADVANCE 120
    OK time=120
    > STATUS
    OK time=120 last_event=4 queue=0 tank=0 drain=0 bucket=0 state=milking cow=7 lf=done:528 rf=done:554 lr=on:660 rr=on:643
    > ADVANCE 60
    OK time=180
    > EVENTS 0
    OK 7
    id=1 time=1 event=admitted cow=7 verdict=due expected=2543 feed=2000
    id=2 time=31 event=missed cow=7 teat=lr attempt=1
    id=3 time=99 event=cup cow=7 teat=lf result=done yield=528
    id=4 time=114 event=cup cow=7 teat=rf result=done yield=554
    id=5 time=145 event=cup cow=7 teat=lr result=done yield=702
    id=6 time=162 event=cup cow=7 teat=rr result=done yield=752
    id=7 time=162 event=milked cow=7 yield=2536 lf=528 rf=554 lr=702 rr=752 duration=161 complete=yes hold=no unusual=no to=tank
    > LOAD 1
    OK 1
    cow=7 milkings=1 yield=2536

The `milked` event says that she gave 2,536 grams, and `LOAD 1` shows them in the tank. Had you sent
`HOLD 7` first, they would have gone down the drain. Ctrl-C stops the server.

## Running the server
| Option | Default | Meaning |
|-|-|-|
| `--listen HOST:PORT` | None | Where clients connect. It's required. |
| `--cows N` | 50 | The size of the herd, from 1 to 1,000. One stall keeps up with about 60. |
| `--seed N` | 1 | The same seed, with the same requests in the same order at the same farm times, gives the same run. Only the reply to `RUN` differs. |
| `--speed N` | 1 | Farm seconds per real second, up to 3,600. At 0, only `ADVANCE` moves the clock. |

The exit code is 2 for a bad option, and 1 for any other failure, such as a port that's in use.

There's no sign-in, so anyone who can reach the port controls the farm. Nothing is saved, so each
start makes a new farm from the seed, with an empty tank and no loads.

**A poller should send `RUN` whenever it connects.** If the word has changed, the server has
restarted and forgotten every setting, even holds. Send your settings again, and read `EVENTS` from
0, since an id from the earlier run may well be accepted.

## The protocol
A request is one line. The reply is `OK`, perhaps with `key=value` fields, or `ERR word`. A listing
is `OK n` and then n lines. Times are in seconds, on a clock that starts from 0 at a midnight, and
weights are in grams. Cows are numbered from 1, and the teats are `lf`, `rf`, `lr` and `rr`.

### Requests
| To poll | Reply |
|-|-|
| `STATUS` | The time, the queue's length, the milk sent to each place, and a `state`: `idle`, `releasing`, `rinsing`, `stopped` with the `cow` and the grams in the `jar`, or `milking` with each cup's state and yield. A cup is `waiting`, `attaching`, `on`, or one of the results below. |
| `COW cow` | Her `verdict` if she came now, the time `elapsed` since her last complete milking began, her `expected` yield, `incomplete`, `hold`, `allowance`, `fed_today`, her permission, and her `min_portion`. |
| `HERD` | A listing of the same for every cow. |
| `OVERDUE` | A listing of the overdue cows, with the longest wait first. |
| `EVENTS id` | A listing of up to 1,000 events after that id. Start with 0. The latest 100,000 are kept, so a gap in the ids means that you've missed some. |
| `TANK` | The number of the `load` that's being filled, counted from 1, the tank's `level` and `capacity`, and a `state`: `ready` or `washing`. In `STATUS`, `tank` is all that has ever gone in, collected or not. |
| `LOAD n` | A listing of the cows whose milk is in that load, lowest number first, each with her `milkings` and `yield`. A milking of 0 grams isn't counted. It works for the load that's being filled and the latest 1,000 collected. |
| `RUN` | `run`, a word of up to 32 letters and digits. It's the same on every connection until the server stops, and different at each start. |

| To set | Effect |
|-|-|
| `PERMIT cow min_interval min_yield overdue_after` | When she may be milked (see [Admission](#admission)). It starts as `21600 8000 43200`, and the first can't exceed the last. |
| `BLOCK cow`, `UNBLOCK cow` | A blocked cow is always released, and is never overdue. |
| `HOLD cow`, `UNHOLD cow` | A cow on hold is milked as usual, but her milk goes down the drain. So does what such a milking leaves in her udder (see [Held milk](#held-milk)). |
| `FEED cow grams` | Her daily allowance, up to 100,000. It starts as 6,000. |
| `PORTION cow grams` | Her minimum portion from her next admission on, up to 4,000. It starts as 0, for none. It never takes her past her allowance: if less than her minimum is left of that, she gets what's left. |
| `CAPACITY grams` | The most that the tank holds: 50,000 to 100,000,000, or 0 for no limit, as it starts. A limit below its level is `bad`. |

| To steer the simulation | Effect |
|-|-|
| `ADVANCE seconds` | Runs the farm for up to 86,400 seconds at once. |
| `FETCH cow` | She joins the back of the queue at the gate, even if she's in the stall. If she's in the queue already, nothing changes. |
| `COLLECT` | The tanker takes all that's in the tank, and the reply has its `load` and `yield`. The next load begins, and the tank is washed for 1,800 seconds. |
| `HEALTH cow teat state` | Makes a quarter `healthy`, `mastitis`, `bleeding`, or `awkward` so that no cup attaches. That lasts until the next `HEALTH` for that quarter. A cup on a healthy one can still miss or be kicked off. |

### Events
| Event | Fields |
|-|-|
| `admitted` | `cow`, `verdict` (`due`, `incomplete` or `overdue`), `expected`, `feed` |
| `released` | `cow`, `verdict` (`too_soon`, `low_yield` or `blocked`) |
| `missed`, `kicked` | `cow`, `teat`, `attempt`. A cup didn't attach, or was kicked off. |
| `cup` | `cow`, `teat`, `result` (`done`, `failed` or `timed_out`), `yield` |
| `milked` | `cow`, `yield`, each teat's yield, `duration`, `complete`, `hold`, `unusual` (`no`, or a list such as `lf:blood,rr:conductivity`), `to` (`tank`, `drain`, `bucket` or `jar`) |
| `sent` | `cow`, `yield`, `to` (`tank` or `drain`). Milk has left the jar. |
| `rinsed` | None. The line is clean again. |
| `collected` | `load`, `yield` |
| `washed` | None. It's its second's first event, and the tank can take milk in that second. |
| `overdue` | `cow`, `elapsed` |

### Errors
| Error | Meaning | Connection |
|-|-|-|
| `args` | There are too many arguments, or too few. | Stays open |
| `bad` | An argument is malformed or out of range. A number can't have a sign, or be too large for 64 bits. | Stays open |
| `missing` | There's no such cow or load, or no such event yet. | Stays open |
| `empty` | There's no milk to collect. | Stays open |
| `unknown` | The line isn't a command. | Closes |
| `long` | The line has over 256 bytes. | Closes |
| `full` | There are too many clients. | Closes |

If a request has two faults, `args` comes before `bad`, and `bad` before `missing`. The server also
closes a connection after ten idle minutes, or 30 seconds of waiting for the rest of a line.

## How the robot decides
These are the rules that you need to read its replies. [NOTES.md](NOTES.md) has the finer ones, on
feed, cups, unusual milk, alerts and the queue.

### Admission
A cow is due once `min_interval` has passed since her last complete milking began, and she's
expected to give `min_yield`. She's overdue once `overdue_after` has passed, and stays so until a
complete milking has ended. A milking is complete if all four cups end as `done`.

Unless she's blocked, she's admitted when she's due, when she's overdue, and at once after an
incomplete milking. Otherwise she's released.

### Where milk goes
A milking collects in a jar, and then goes to one place as a whole. Held milk goes down the drain,
other milk that looks unusual goes to the bucket, and the rest goes to the tank. After the drain or
the bucket, the line is rinsed for 180 seconds before the next cow passes the gate.

### Held milk
A milking is *under a hold* if the cow was on hold at any moment from her admission until its milk
left the jar. Each quarter whose cup failed or timed out in it keeps *held leftovers*, even after
`UNHOLD`, until a later cup on it is `done`, whether or not that cup gives any milk.

A milking is *held* if it's under a hold, or if a quarter with held leftovers gives even a gram.
It's then reported with `hold=yes`, and all of it is drained. One that's only held for its leftovers
leaves none in the other quarters. If such a quarter gives nothing, the milking is routed as usual.
In `COW` and `HERD`, `hold` shows only what you set.

Holds have three limits:
- **A hold that's set and lifted between two milkings drains nothing,** so keep it on until she has
  been milked.
- A cow whose cup goes on timing out, as can happen in a crowded herd, has her milk drained until
  she's milked often enough to empty that quarter.
- A cup that's `done` has milked its quarter out. The up to 15 grams that it leaves aren't held
  milk, so they can reach the tank with her next milking.

### Waiting in the jar
Milk goes into the tank only if the tank is ready and all of it fits. Otherwise it waits in the jar,
where it's in none of the three totals, and no cow passes the gate. It's `sent` in the first second
in which the tank can take it, or down the drain in the second after its cow is put on hold, even if
that hold is lifted. Milk for the drain or the bucket never waits, and nor does a milking of 0
grams.

### Expected yield
A cow's `expected` yield is the sum of her quarters'. Each quarter's daily rate is learned from what
it gives, between two successive milkings that both emptied it and began 4 hours or more apart. So a
quarter that is never emptied twice running keeps its old rate, and so does one that's always milked
again within 4 hours.

## What's proved, and what's only tested
`stet prove` proves the claims in the source, and `stet test --scripts` runs the tests. The proofs
are about the robot's own decisions and records, under the rules above and in NOTES.md. They hold
for every input on which the program doesn't panic.

- **Holds.** A milking under a hold never enters the tank, and held leftovers are kept and drained
  by their rule. `HOLD` always puts a cow of the herd on hold, and only her `UNHOLD` lifts it. It's
  only tested that the server keeps that change and replies `OK`, and that a `done` cup has really
  emptied the simulated quarter.
- **Where milk goes.** Each milking goes to the right place, or waits just as long as it must, and
  the gate stays shut during a wait or a rinse. Milk is called unusual exactly when its own cup's
  readings were, and such milk never changes what counts as normal.
- **The tank.** It never overfills, a collection empties it, and it takes no milk during the wash.
  A load credits each milking to the right cow, never changes once it's collected, and is found by
  its number while it's kept. That the wash ends on time, and the order of a load's cows, are only
  tested.
- **The reports.** Over a whole run, the events add up to the milk in each place, to each cow's milk
  in the jar and the loads, and to what each cow ate on each day.
- **Admission.** The right cows are admitted, a release gives the true reason, and only a request
  changes a permission or a block. Which of its three verdicts an admission gives is only tested.
- **Feed.** No portion takes a cow past her allowance. Only an admission feeds her, with just the
  portion that the rules give, and only her own settings change her allowance or her minimum.
- **Expected yield.** Her elapsed time and expected yield follow their rules, and only her own
  milkings change the records that they come from.
- **Cups.** A cup that's milking goes by its own sensors alone, and the robot takes it off exactly
  when its flow has faded or its time is up. A milking lasts until its last cup is off. Attaching
  the cups, and trying again after a miss or a kick, are only tested.
- **Overdue alerts.** Each check of the herd raises one alert for each cow who has become overdue
  since the last, and no others. That there's a check every minute is only tested.
- **The queue.** Nobody jumps it or loses her place, and fetching a waiting cow changes nothing. The
  order of cows who wander up in the same second, and that a free stall opens its gate, are only
  tested.
- **Health.** One that you set lasts until you set it again. What it does to the milk and the cups
  is only tested.

Everything else is only tested:
- Requests other than `HOLD` and `UNHOLD` make the changes that they ask for.
- Replies have the right words and show the right records. That includes the `OVERDUE` listing, and
  storing and paging events.
- The `cup`, `missed`, `kicked`, `rinsed` and `washed` events are right, and so is a milking's
  `duration`.
- The clock runs at its speed, and a seed repeats its run.
- `RUN` gives one word for each start, and a new one at the next. It's made from 128 random bits.
- The simulated animals behave as they should, and give the robot the right readings and starting
  records.

Three of the tests work out the answers for themselves. The auditor in src/farm.tests follows long
random runs, and checks every verdict, expected yield, portion, destination, alert and load. The
tracer in src/animal.tests follows the milk that a hold really left in the udder. The model in
src/herd.tests compares the queue with a plain list.

Some things are only checked at run time, where a failure panics: that no sum overflows, that a cow
is only greeted at an idle stall, and that a ration's day never goes backward. A request that panics
changes nothing, but a panic while the clock runs by itself ends the server.

## The code
The modules are in src/, and [AGENTS.md](AGENTS.md) says where each topic is tested.
- **The robot** is stall.stet, with cow, admission, forecast, feed, cluster, cup, quality, routing
  and overdue. It knows the animals only by their starting records and its cups' sensors. The terms
  that its claims use are in stall_spec.stet.
- **The tank** is tank.stet, with load.
- **The animals** are herd.stet and animal.stet.
- **The farm** is farm.stet, which runs them all a second at a time, and keeps their events in a
  journal.
- **The server** is main.stet, with talk, protocol, queries, commands and pace.
