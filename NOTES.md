# Notes

## Rules that must always hold
1. **Holds.** A milking is under a hold if its cow was on hold at any moment from her admission
   until its milk left the jar. Neither its milk, nor what its failed or timed-out cups left in her
   quarters, ever reaches the main tank.
2. **Other milk.** Milk that looks unusual for its cow never reaches the main tank. All other milk
   that isn't held does, in the first second in which the tank can take it.
3. **The gate.** No cow passes it while milk waits in the jar, or after diverted milk until the line
   has been rinsed in full.
4. **The tank.** It never holds more than its capacity, and takes no milk while it's being washed. A
   collected load never changes.
5. **The reports add up.** Every gram of milk is in one milking's report, and in just one place: the
   jar, the drain, the bucket, or one load, under the cow who gave it. The feed that's reported is
   exactly what she gets.
6. **Admission.** Unless she's blocked, a cow who is due, overdue or incompletely milked is
   admitted. Any other is released.
7. **The queue.** No cow passes the gate before one who was already waiting when she joined the
   queue, even if they joined in the same farm second.
8. **Feed.** No cow gets more than her daily allowance, however often she visits. A minimum portion
   only ever raises the portion that she would have got at that visit, within that allowance, and
   never touches another cow's.
9. **Cups.** Each comes off when its own flow fades, whatever the other three are doing.
10. **Expected yield.** It follows what a cow's emptied quarters really give, up or down, when her
    milkings are 4 hours or more apart, however much more. A cup that failed or timed out never
    changes its quarter's daily rate.
11. **Health.** One that a caller has set, even to `healthy`, only changes when it's set again.
12. **Runs.** The same seed, with the same requests in the same order at the same farm times, gives
    the same replies and events. Only the reply to `RUN` differs, so two starts of the server are
    never taken for one run.

## Other rules

### The gate
- Cows who wander up in the same second join the queue lowest number first, and ahead of any cow who
  is fetched in that second.
- A released cow takes 20 seconds to walk through.
- `BLOCK` doesn't stop a milking that's under way.
- The overdue alert is checked once a farm minute, and is raised once each time she becomes overdue.
  A spell that falls between two checks raises none, and a change that's undone between two, such as
  a `BLOCK` and an `UNBLOCK`, isn't seen. `OVERDUE` is exact.

### Feed
- Only an admitted cow is fed, with one portion as she comes in. Her usual portion is what has been
  released of her allowance and not yet eaten, up to 4,000 grams.
- A third of the allowance is released at midnight, and the rest evenly until 16:00. It's for a
  calendar day of the farm's clock, so what she doesn't collect isn't carried over, and the 24 hours
  around a midnight can hold more than one allowance.
- If her usual portion is under her minimum, she gets the minimum, out of the part of the day's
  allowance that hasn't been released yet. That counts as eaten, so her later portions may be
  smaller.
- Her minimum may be above her allowance, and setting either doesn't change the other. If her
  allowance is lowered below what she has eaten, she gets no more that day, even with a minimum.

### Cups
- One arm attaches the cups in turn. An attempt takes 10 seconds, and a cup gets three in all,
  counting those after a kick.
- A cup is `done` after 10 seconds under 2 grams a second. After 15 minutes on the teat in all, it
  has `timed_out`, and comes off anyway. A kick doesn't restart those minutes.

### Milk
- A quarter's milk is unusual if any second of its flow has blood, or a conductivity 15% or more
  over that quarter's own normal. One such quarter diverts the whole milking.
- A quarter's normal conductivity follows its normal milk only: each such milking moves it an eighth
  of the way to that milking's highest reading.
- A hold doesn't recall milk that has already been sent.
- Milk only leaves the jar as the clock runs. So a `CAPACITY` that makes room sends it in the next
  second, and not at all if it's undone, or the cow is put on hold, before then.
- `COLLECT` leaves the jar's milk for the next load. During a wash the tank is empty, so `COLLECT`
  is `ERR empty` and the wash isn't restarted.

### Expected yield
- A quarter is expected to fill at a steady daily rate from the start of its last milking, on top of
  what an unfinished cup left, up to one day's milk.
- Each time that rate is learned, it moves a quarter of the way to the rate that was measured, and
  is rounded down. An interval of more than 24 hours counts as exactly 24, whatever made it long, so
  the measured rate is then just what the quarter gave.

### Health
- A quarter that no `HEALTH` has named gets troubles by chance, which pass in a few days. Once it
  has been named, nothing but a restart leaves it to chance again.
