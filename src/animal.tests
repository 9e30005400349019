import ./cluster { Cluster }

fn calm_animal(edit rng: Rng) -> Animal {
  Animal { ..Animal.new(edit rng), filled_at: 0, miss_chance: 0.0, kick_chance: 0.0 }
}

fn Animal.stored(self) -> Int { @glands.sum(gland => gland.milk) }

fn Animal.milk_out(edit self, edit rng: Rng) -> Cluster {
  var cluster = Cluster()
  while not cluster.has_ended() { _ = cluster.sense(@respond(cluster.actions(), edit rng)) }
  cluster
}

// After eight hours she has about a third of a day's milk, and gives it all from every teat that a
// cup can reach.
fn check_calm_milking(seed: Int) -> Cluster {
  var rng = random.new(seed)
  var animal = calm_animal(edit rng)
  animal.begin_milking(8 * hour, edit rng)
  stored = animal.stored()
  cluster = animal.milk_out(edit rng)

  expect cluster.grams() + animal.stored() == stored
  for i, gland in animal.glands {
    cup = cluster.cups[i]
    expect cup.state == if gland.health is :awkward { :failed } else { :done }
    expect if gland.health is :awkward { cup.grams == 0 } else { gland.milk < 25 }

    daily_yield = gland.daily_yield * (if gland.health is :mastitis { 65 } else { 100 }) / 100
    expect 30 <= 100 * (cup.grams + gland.milk) / daily_yield <= 36
  }

  cluster
}

test "a calm cow gives the milk that she has made" (seed: Int) { _ = check_calm_milking(seed) }

test "a calm cow may get an awkward teat by chance, and is then milked incompletely" {
  expect not check_calm_milking(6_553_629).is_complete()
}

test "milk that the robot misses stays in her udder, up to a day's worth" (seed: Int) {
  var rng = random.new(seed)
  var animal = Animal { ..calm_animal(edit rng), miss_chance: 1.0 }
  animal.begin_milking(8 * hour, edit rng)
  stored = animal.stored()
  expect animal.milk_out(edit rng).grams() == 0

  animal.begin_milking(9 * hour, edit rng)
  expect animal.stored() > stored
  animal.begin_milking(99 * day, edit rng)
  expect animal.glands.all(gland => gland.milk == gland.daily_yield)
}

test "troubles come and go by themselves" {
  var rng = random.new(1), seen = List<Health>()
  var animal = Animal.new(edit rng)
  for milking in 1..9_000 {
    animal.begin_milking(milking * 8 * hour, edit rng)
    seen.push(animal.glands[0].health)
  }

  expect Health.all.all(health => seen.has(health))
  expect seen.count(health => health is :healthy) > 8_700
}
