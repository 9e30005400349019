// Portions one cow's daily feed allowance over her visits.
import ./units { day, Grams, hour, Time }

pub type Allowance = Int where 0 <= it <= 100_000

// A larger meal would upset her rumen.
const max_portion = 4_000

pub type Portion = Int where 0 <= it <= max_portion

// The allowance is released evenly through the day, but this far ahead of the clock, so that her
// last visit of the day can finish it.
const head_start = 8 * hour

pub data Meal { date: Int, grams: Grams }

pub type Ration {
  pub readonly allowance: Allowance = 6_000,
  pub readonly min_portion: Portion = 0,
  date: Int = 0,  // The day of her last meal, counted from 0.
  eaten: Grams = 0,
  pub readonly meals: ProofOnly<List<Meal>> = proof_only([]),  // Every meal that she has ever had.
}
  claim every meal in @meals { meal.date <= @date }
  claim @eaten == total_on(@meals, @date)
  claim every method except [serve] { @meals == old @meals }

pub spec fn total_on(meals: [Meal], date: Int) -> Int {
  meals.sum(meal => if meal.date == date { meal.grams } else { 0 })
}

// What's left of the day's allowance, which is negative if a lowered one is overspent.
spec fn Ration.left_at(self, now: Time) -> Int { @allowance - total_on(@meals, now / 86_400) }

// Her portion if she had no minimum. A third of the allowance is there at midnight, and all of it
// by 16:00.
spec fn Ration.usual_portion(self, now: Time) -> Int {
  released = @allowance * min(now % 86_400 + 28_800, 86_400) / 86_400
  max(0, min(released - total_on(@meals, now / 86_400), 4_000))
}

pub spec fn Ration.portion_at(self, now: Time) -> Int {
  if @usual_portion(now) >= @min_portion {
    @usual_portion(now)
  } else if @left_at(now) >= @min_portion {
    @min_portion
  } else {
    max(@left_at(now), 0)
  }
}

pub fn Ration.new() -> Ration { Ration {} }

// What she has already eaten today counts against the new allowance.
pub fn Ration.set_allowance(edit self, allowance: Allowance) { @allowance = allowance }

pub fn Ration.set_min_portion(edit self, grams: Portion) { @min_portion = grams }

pub fn Ration.eaten_today(self, now: Time) -> Grams {
  claim if now / 86_400 >= @date { result == total_on(@meals, now / 86_400) }

  if now / day == @date { @eaten } else { 0 }
}

// Returns her portion for this visit.
pub fn Ration.serve(edit self, now: Time) -> Grams {
  require now >= 0 and now / day >= @date

  claim @meals == old @meals + [Meal { date: now / 86_400, grams: result }]

  // No meal is too large, or takes her day's total past her allowance.
  claim result <= 4_000 and @allowance == old @allowance
  claim result == 0 or total_on(@meals, now / 86_400) <= @allowance

  // Nor is she kept short: from 16:00 she gets all that's left, or else a full portion.
  claim if now % 86_400 >= 16 * 3_600 {
    result == 4_000 or total_on(@meals, now / 86_400) >= @allowance
  }

  // She gets her usual portion, or else as much of her minimum as her allowance has left.
  claim result == (old self).portion_at(now)

  // A minimum never costs her any feed at this visit.
  claim result >= (old self).usual_portion(now)

  eaten = @eaten_today(now)
  released = @allowance * min(now % day + head_start, day) / day
  usual = (released - eaten).clamp(0, max_portion)  // A lowered allowance may be overspent.

  // Her minimum may run ahead of what has been released, but not past the day's allowance.
  portion = max(usual, min(@min_portion, @allowance - eaten))
  @date = now / day
  @eaten = eaten + portion
  @meals = proof_only(@meals + [Meal { date: @date, grams: portion }])
  portion
}
