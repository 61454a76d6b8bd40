import ./inventions { Invention }
import ./registry { Disclosure, Registry }
import ./web { Craze, Plan, Web }
import ./workshops { Workshop }

// Has a workshop find an invention at once, and disclose it in that year if a way is given.
pub fn discover(
  edit registry: Registry,
  workshop: Workshop,
  invention: Invention,
  year: Int,
  way: Disclosure? = none,
) {
  expect registry.begin(workshop, invention, year - registry.web.plan(invention).years)
  registry.finish(invention, year)
  if way is some(chosen) { expect registry.disclose(workshop, invention, chosen, year) }
}

// A web with round numbers. Everything costs £100, takes two years and has a renown of 10. A market
// is £100 for each era, counting the wire's as one. Each invention has its first possible crossing
// and supplier, so the telegraph needs silk-covered wire and the needle gauge, and buys cells.
pub fn round_web() -> Web {
  plans = Invention.all.map(invention => {
    needs = [invention.forerunner(), inventions.crossings(invention).first()].filter_map(it => it)
    buys = inventions.supplies(invention).first()
    Plan { needs, buys, cost: 100, years: 2, market: 100 * (invention.era + 1), renown: 10 }
  })

  Web { seed: 1, plans, crazes: [Craze { branch: :chemistry, from: 1860, until: 1865 }] }
}
