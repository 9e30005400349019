# Notes

## Open questions
- **Is a feed allowance for a calendar day, or for any 24 hours?** It's taken to be for a calendar
  day of the farm's clock, so the 24 hours around a midnight can hold more than one allowance.
- **Should a farm outlive its process?** It's taken to be a test fixture, so nothing is saved. A
  restart makes a new farm from the seed, with an empty tank and no holds.
- **How early may an incompletely milked cow return?** At once: she's admitted on her next visit.

## Rules that must always hold
1. Milk from a cow on hold never reaches the main tank, even if the hold begins or ends while she's
   being milked.
2. Milk that looks unusual for its cow never reaches the main tank, and all other milk does.
3. After any diverted milk, the line is rinsed in full before the next cow comes in.
4. No cow gets more than her daily feed allowance, however often she visits.
5. A cow who is due is milked, and one who isn't is released. An incompletely milked cow may return
   early, and an overdue cow is never turned away.
6. Each cup comes off when its own flow fades, whatever the other three are doing.
7. The reports add up: every gram of milk is in one milking's report and at one destination.
