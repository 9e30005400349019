import ./cup { Sample }

fn cup_of(samples: [Sample]) -> Cup {
  var cup = Cup()
  cup.begin_attaching()
  while cup.state is :attaching { _ = cup.sense(:attached) }
  for sample in samples { _ = cup.sense(:milk(sample)) }
  cup
}

fn reading(conductivity: Conductivity) -> Sample { Sample { grams: 9, conductivity } }

test "the same milk is unusual for one cow and normal for another" {
  cup = cup_of([reading(5_750)])
  expect Baseline(5_000).judge(cup) == :conductivity
  expect Baseline(5_001).judge(cup) is none
}

test "one bad second is enough, however much good milk follows" {
  good = List.filled(99, reading(5_000))
  expect Baseline(5_000).judge(cup_of([reading(7_000)] + good)) == :conductivity
  expect Baseline(5_000).judge(cup_of([Sample { ..good[0], has_blood: true }] + good)) == :blood
}

test "a cup that got no milk is neither judged nor learned from" {
  var baseline = Baseline(5_000)
  cup = cup_of([Sample { grams: 0, conductivity: each(0, 9_000) }])
  expect baseline.judge(cup) is none
  baseline.learn(cup)
  expect baseline.conductivity == 5_000
}

test "a baseline follows normal milk, and not unusual milk" {
  var baseline = Baseline(5_000)
  baseline.learn(cup_of([reading(5_400)]))
  expect baseline.conductivity == 5_050
  baseline.learn(cup_of([reading(7_000)]))
  expect baseline.conductivity == 5_050
}
