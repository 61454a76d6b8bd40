// The web of inventions that a seed gives: what each one needs, costs and earns.
import random
import ./calendar { first_year }
import ./inventions { Branch, Era, Invention, Kind }

pub const max_seed = 999_999

pub type Seed = Int where 1 <= it <= max_seed

pub data Plan {
  needs: List<Invention>,
  // Once this invention is on sale, its makers order that device, whoever owns it.
  buys: Invention?,
  cost: Int,
  years: Int,
  // What the town spends on it in a year, if it has just one maker.
  market: Int,
  renown: Int,
}
  // Nothing is due in the year that it's begun. No prerequisite is listed twice, or its patent
  // would be paid for twice.
  where years > 0,
    every later in 0..needs.size {
      every earlier in 0..later { needs[earlier] != needs[later] }
    }

// For a few years, the town spends half as much again on one branch's devices.
pub data Craze { branch: Branch, from: Int, until: Int }

pub data Web { seed: Seed, plans: List<Plan>, crazes: List<Craze> }
  where plans.size == Invention.all.size

pub fn Web.new(seed: Seed) -> Web {
  var rng = random.new(seed)
  var plans = List<Plan>()
  for invention in Invention.all { plans.push(draw_plan(invention, edit rng)) }

  Web { seed, plans, crazes: draw_crazes(edit rng) }
}

pub fn Web.plan(self, invention: Invention) -> read Plan { @plans[Int(invention)] }

// The inventions that need this one.
pub fn Web.heirs(self, invention: Invention) -> List<Invention> {
  Invention.all.filter(other => @plan(other).needs.has(invention))
}

// The inventions whose makers order this device.
pub fn Web.customers(self, device: Invention) -> List<Invention> {
  Invention.all.filter(other => @plan(other).buys == device)
}

pub fn Web.craze_in(self, year: Int) -> Craze? {
  @crazes.first_where(craze => craze.from <= year < craze.until)
}

data Scale { cost: Int, years: Int, market: Int, renown: Int }

table scale_of(era: Era) -> Scale {
  0    => Scale { cost: 60, years: 1, market: 40, renown: 3 }
  1    => Scale { cost: 200, years: 2, market: 30, renown: 2 }
  2    => Scale { cost: 700, years: 3, market: 70, renown: 4 }
  3    => Scale { cost: 1800, years: 4, market: 170, renown: 8 }
  4    => Scale { cost: 3600, years: 4, market: 400, renown: 14 }
  5    => Scale { cost: 6500, years: 5, market: 900, renown: 24 }
  else => Scale { cost: 10000, years: 5, market: 2200, renown: 40 }
}

table market_percent(kind: Kind) -> Int {
  :theory    => 0
  :curiosity => 50
  :device    => 100
}

table renown_multiple(kind: Kind) -> Int {
  :theory    => 3
  :curiosity => 2
  :device    => 1
}

fn draw_plan(invention: Invention, edit rng: random.Rng) -> Plan {
  scale = scale_of(invention.era)
  var needs = List<Invention>()
  if invention.forerunner() is some(forerunner) { needs.push(forerunner) }
  if pick(inventions.crossings(invention), edit rng) is some(other) { needs.push(other) }

  buys = pick(inventions.supplies(invention), edit rng)
  cost = vary(scale.cost, edit rng)
  years = scale.years + rng.below(2)
  market = vary(scale.market * market_percent(invention.kind) / 100, edit rng)

  // allow(slow-guard): there are at most two prerequisites to compare.
  Plan { needs, buys, cost, years, market, renown: scale.renown * renown_multiple(invention.kind) }
}

// This uses only `below`, whose results never change, since a saved game is replayed from its seed.
fn pick(choices: [Invention], edit rng: random.Rng) -> Invention? {
  if choices.is_empty() { none } else { choices[rng.below(choices.size)] }
}

// Moves a sum by up to 30% either way, and rounds it to five pounds.
fn vary(pounds: Int, edit rng: random.Rng) -> Int {
  (pounds * (70 + rng.below(61)) + 250) / 500 * 5
}

// There's a craze in each decade but the first, and never two for the same branch.
fn draw_crazes(edit rng: random.Rng) -> List<Craze> {
  var branches = Branch.all.filter(branch => branch != :science)
  rng.shuffle(edit branches)

  var crazes = List<Craze>()
  for decade in 1..5 {
    from = first_year + decade * 10 + rng.below(5)
    crazes.push(Craze { branch: branches[decade], from, until: from + 5 })
  }

  crazes
}
