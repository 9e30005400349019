import ./farm { Farm }
import ./helpers { field, send }

fn standing(elapsed: Seconds, expected_yield: Grams) -> Standing {
  Standing {
    permission: Permission {},
    is_blocked: false,
    is_incomplete: false,
    elapsed,
    expected_yield,
  }
}

test "a cow is due once she has both waited long enough and made enough milk" {
  expect standing(6 * hour, 8_000).verdict() == :due
  expect standing(6 * hour - 1, 30_000).verdict() == :too_soon
  expect standing(6 * hour, 7_999).verdict() == :low_yield
}

test "an overdue cow is admitted however little milk she has" {
  expect standing(12 * hour - 1, 0).verdict() == :low_yield
  expect standing(12 * hour, 0).verdict() == :overdue
}

test "an incompletely milked cow may return at once" {
  expect Standing { ..standing(0, 0), is_incomplete: true }.verdict() == :incomplete
}

test "a blocked cow is always released, and is never overdue" {
  blocked = Standing {
    ..standing(each(0, 7 * hour, 9_999 * hour), 20_000),
    is_blocked: true,
    is_incomplete: each(false, true),
  }

  expect blocked.verdict() == :blocked
  expect not blocked.is_overdue()
}

// **Permissions, as a client sets them on a whole farm**

test "a permission is set for one cow, and decides her verdict" {
  var farm = Farm(2, 1)
  other = send(edit farm, "COW 2")
  for (request, verdict) in [
    ("PERMIT 1 90000 0 99000", "too_soon"),
    ("PERMIT 1 0 90000 99000", "low_yield"),
    ("PERMIT 1 0 0 0", "overdue"),
    ("PERMIT 1 1 2 99000", "due"),
    ("BLOCK 1", "blocked"),
    ("UNBLOCK 1", "due"),
  ] {
    expect send(edit farm, request) == "OK"
    expect field(send(edit farm, "COW 1"), "verdict") == verdict
  }

  expect send(edit farm, "COW 1").contains(" min_interval=1 min_yield=2 overdue_after=99000")
  expect send(edit farm, "COW 2") == other
}
