# Notes

## Rules that must always hold
1. A milking is under a hold if its cow was on hold at any moment from her admission until its milk
   left the jar. Neither its milk, nor what its failed or timed-out cups left in her quarters, ever
   reaches the main tank.
2. Milk that looks unusual for its cow never reaches the main tank. All other milk that isn't held
   does, in the first second in which the tank can take it.
3. After any diverted milk, the line is rinsed in full before the next cow comes in.
4. No cow gets more than her daily feed allowance, however often she visits, and whatever her
   minimum portion.
5. A cow who is due is milked, and one who isn't is released. An incompletely milked cow may return
   early, and an overdue cow is never turned away.
6. Each cup comes off when its own flow fades, whatever the other three are doing.
7. The reports add up: every gram of milk is in one milking's report, and in just one place: the
   jar, the drain, the bucket, or one load, under the cow who gave it.
8. No cow passes the gate before one who was already waiting when she joined the queue, even if they
   joined in the same farm second.
9. The same seed, with the same requests in the same order at the same farm times, gives the same
   replies and events, apart from the reply to `RUN`.
10. A cow's expected yield follows what her emptied quarters really give, up or down, when her
    milkings are 4 hours or more apart, however much more.
11. A cup that failed or timed out never changes its quarter's daily rate.
12. The tank never holds more than its capacity, and takes no milk while it's being washed.
13. A collected load never changes.
14. No cow passes the gate while milk waits in the jar.
15. A minimum portion only ever raises the portion that a cow would have got at that visit, and
    never touches another cow's.
16. The feed that's reported is exactly what she gets.
17. Two starts of the server are never taken for one run: `RUN` tells them apart.
18. A quarter's health that a caller has set, even to `healthy`, only changes when it's set again.

## Other rules
- An incompletely milked cow may return at once: unless she's blocked, she's admitted on her next
  visit.
- A cow is overdue by the time since her last *complete* milking, so one with a teat that keeps
  failing is reported. She stays overdue until a complete milking has ended.
- The overdue alert is checked once a farm minute, and is raised once each time she becomes overdue.
  A spell that falls between two checks raises none, and a change that's undone between two, such as
  a `BLOCK` and an `UNBLOCK`, isn't seen. `OVERDUE` is exact.
- A milking that's under way isn't stopped by `BLOCK`, and a hold doesn't recall milk that has
  already been sent.
- A cup that ends as `done` clears its quarter's held milk, even if it gave nothing.
- Only an admitted cow is fed, with one portion of at most 4,000 grams as she comes in.
- A feed allowance is for a calendar day of the farm's clock, so the 24 hours around a midnight can
  hold more than one allowance.
- A third of the allowance is available at midnight, and the rest is released evenly until 16:00.
  What she doesn't collect isn't carried into the next day.
- A minimum portion draws on the part of the day's allowance that hasn't been released yet. Her
  later portions are worked out from what she has really eaten, so they may be smaller.
- A minimum above her allowance is accepted, and so is an allowance below her minimum. Neither
  setting changes the other.
- If her allowance is lowered below what she has eaten, she gets no more that day, even with a
  minimum portion.
- One arm attaches the cups in turn. An attempt takes 10 seconds, and a cup gets three in all,
  counting those after a kick.
- A cup comes off after 10 seconds under 2 grams a second. After 15 minutes on the teat in all, it
  comes off anyway, which makes the milking incomplete. A kick doesn't restart those minutes.
- Milk is unusual if any second of any quarter's flow has blood, or a conductivity 15% or more over
  that quarter's own normal. The whole milking then goes to the bucket, or to the drain if she's held.
- A quarter's normal conductivity follows its normal milk only: each such milking moves it an eighth
  of the way to that milking's highest reading.
- A quarter is expected to fill at a steady daily rate from the start of its last milking, on top of
  what an unfinished cup left, up to one day's milk.
- That rate is learned only between two successive milkings that both emptied the quarter and began
  4 hours or more apart. It then moves a quarter of the way to the rate that was measured, up or
  down, and is rounded down.
- An interval of more than 24 hours counts as exactly 24, whatever made it long, so the measured
  rate is then just what the quarter gave.
- A rinse takes 3 minutes, and a released cow takes 20 seconds to walk through.
- Milk only leaves the jar as the clock runs. So a `CAPACITY` that makes room sends it in the next
  second, and not at all if it's undone, or the cow is put on hold, before then.
- `COLLECT` leaves the jar's milk for the next load. During a wash the tank is empty, so `COLLECT`
  is `ERR empty` and the wash isn't restarted.
- A `LOAD` whose number has a sign, or is too large for 64 bits, is `ERR bad`, like a cow's.
- Cows who wander up in the same second join the queue lowest number first, and ahead of any cow
  who is fetched in that second.
- A quarter that no `HEALTH` has named gets troubles by chance, which pass in a few days. Once it
  has been named, nothing but a restart leaves it to chance again.
- Nothing is saved across a restart, which makes a new farm from the seed, with an empty tank that
  has no limit, no collected loads and no holds.
