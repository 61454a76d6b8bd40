import ./calendar { closing_year }

test "a seed always gives the same web" (seed: Seed) { expect Web(seed) == Web(seed) }

test "another seed links the inventions differently" {
  (one, other) = (Web(1), Web(2))
  expect Invention.all.any(invention => one.plan(invention).needs != other.plan(invention).needs)
}

test "everything but the wire needs ideas from the era before it" (seed: Seed) {
  web = Web(seed)
  for invention in Invention.all {
    needs = web.plan(invention).needs
    expect needs.size == min(invention.era, 2)
    expect Set.of(needs).size == needs.size
    expect needs.all(need => need.era == invention.era - 1)
  }
}

test "an invention only buys an older device that's for sale" (seed: Seed) {
  web = Web(seed)
  for invention in Invention.all {
    device = web.plan(invention).buys else continue
    expect device.era < invention.era and web.plan(device).market > 0
    expect web.customers(device).has(invention)
  }
}

test "every experiment takes time and money, and only a theory has no market" (seed: Seed) {
  web = Web(seed)
  for invention in Invention.all {
    plan = web.plan(invention)
    expect plan.cost > 0 and plan.years > 0
    expect (plan.market == 0) == (invention.kind == :theory)
  }
}

test "crazes never overlap, and the last is over before the final reckoning" (seed: Seed) {
  web = Web(seed)
  years = List.filled_by(calendar.turns, turn => first_year + turn)
  expect years.count(year => web.craze_in(year) is not none) == 20
  expect web.craze_in(closing_year) is none
}
