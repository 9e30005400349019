// Decides whether a cow at the gate is due to be milked.
import ./units { Grams, hour, Seconds }

// When a cow may be milked. Both times count from her last complete milking.
pub data Permission {
  min_interval: Seconds = 6 * hour,
  min_yield: Grams = 8_000,
  overdue_after: Seconds = 12 * hour,
} where 0 <= min_interval <= overdue_after

// What the decision depends on.
pub data Standing {
  permission: Permission,
  is_blocked: Bool,
  is_incomplete: Bool,  // Her last milking left a quarter unfinished.
  elapsed: Seconds,
  expected_yield: Grams,
}

pub table Verdict | admits: Bool {
  due             | true
  incomplete      | true
  overdue         | true
  blocked         | false
  too_soon        | false
  low_yield       | false
}

// A blocked cow isn't meant to be milked, so nobody needs to fetch her.
pub fn Standing.is_overdue(self) -> Bool {
  claim result == (not @is_blocked and @elapsed >= @permission.overdue_after)

  not @is_blocked and @elapsed >= @permission.overdue_after
}

pub fn Standing.verdict(self) -> Verdict {
  spec is_due = @elapsed >= @permission.min_interval and @expected_yield >= @permission.min_yield
  claim result.admits == (not @is_blocked and (is_due or @is_incomplete or @is_overdue()))

  // A release gives the true reason.
  claim match result {
    :blocked => @is_blocked
    :too_soon => not @is_blocked and @elapsed < @permission.min_interval
    :low_yield => not @is_blocked and @elapsed >= @permission.min_interval and not is_due
    :due | :incomplete | :overdue => true
  }

  // A cow who has been emptied gets her rest, and fetching an overdue cow is never in vain.
  claim if not @is_incomplete and @elapsed < @permission.min_interval { not result.admits }
  claim if @is_overdue() { result.admits }

  if @is_blocked { return :blocked }
  if @is_incomplete { return :incomplete }
  if @is_overdue() { return :overdue }
  if @elapsed < @permission.min_interval { return :too_soon }
  if @expected_yield < @permission.min_yield { :low_yield } else { :due }
}
