// A slow, plain version of the rules, for audit.tests. It shares the game's types and its seeded
// web, but calls none of its rules and has its own copy of each number. Keep it so, or one slip
// would change both.
import ./books { Party, Payment, Reason }
import ./game { Game }
import ./inventions { Invention }
import ./registry { Disclosure }
import ./web { Plan, Web }
import ./workshops { Workshop }

pub data Idea {
  owner: Workshop,
  found: Int,
  // These are none while it's on the bench or a secret.
  way: Disclosure? = none,
  disclosed: Int? = none,
  holders: List<Workshop> = [],
}

pub data Model { web: Web, year: Int, benches: Int, ideas: Map<Invention, Idea>, cash: List<Int> }

pub fn Model.of(game: Game) -> Model {
  var ideas = Map<Invention, Idea>()
  for invention, work in game.registry.works {
    idea = Idea { owner: work.owner, found: work.found }
    ideas[invention] = match work.stage {
      :underway | :secret => idea
      :published(year) => Idea { ..idea, way: :publish, disclosed: year }
      :patented(it) => Idea { ..idea, way: :patent, disclosed: it.granted, holders: it.holders }
    }
  }

  cash = Workshop.all.map(workshop => game.cash(workshop))
  Model { web: game.registry.web, year: game.year, benches: Int(game.premises) + 1, ideas, cash }
}

fn Model.plan(self, invention: Invention) -> read Plan { @web.plans[Int(invention)] }

fn Model.is_found(self, invention: Invention) -> Bool {
  @ideas.get(invention) is some(idea) and idea.found <= @year
}

fn Model.patent_years_left(self, invention: Invention) -> Int {
  idea = @ideas.get(invention) else return 0
  if idea.way == :patent and idea.disclosed is some(year) { max(year + 14 - @year, 0) } else { 0 }
}

fn Model.patents_to_pay(self, workshop: Workshop, invention: Invention) -> List<Invention> {
  @plan(invention).needs.filter(it => @patent_years_left(it) > 0 and @ideas[it].owner != workshop)
}

// The running total is rounded down at each workshop, which is how odd pounds are passed on.
fn Model.share_out(
  self,
  patented: Invention,
  payer: Party,
  owed: Int,
  reason: Reason,
) -> List<Payment> {
  holders = @ideas[patented].holders
  Workshop.all.map(holder => {
    before = holders.count(other => Int(other) < Int(holder))
    after = holders.count(other => Int(other) <= Int(holder))
    pounds = owed * after / 4 - owed * before / 4
    Payment { year: @year, payer, payee: :workshop(holder), pounds, reason }
  })
}

fn Model.renown(self, workshop: Workshop) -> Int {
  var total = 0
  for invention, idea in @ideas {
    if idea.owner == workshop and idea.way == :publish and idea.disclosed is some(year) {
      total += @plan(invention).renown * (10 - min(year - idea.found, 5)) / 10
      total += 3 * @ideas.count((heir, built) => {
        @is_found(heir) and built.owner != workshop and @plan(heir).needs.has(invention)
      })
    }
  }

  total
}

// A workshop's trade in 1821.
const trades = [140, 80, 50, 70, 80, 70]

// The player's lecture fee, with one bench to four.
const lecture_fees = [5, 6, 8, 10]

// All that's paid when this year ends.
pub fn Model.income(self) -> List<Payment> {
  var paid = List<Payment>()
  for workshop in Workshop.all {
    growth = if workshop == :you { 0 } else { 10 * (@year - 1821) }
    fee = if workshop == :you { lecture_fees[@benches - 1] } else { 4 }
    paid.push(@from_town(workshop, trades[Int(workshop)] + growth, :trade))
    paid.push(@from_town(workshop, @renown(workshop) * fee, :lectures))
  }

  for invention in Invention.all {
    if @is_found(invention) { paid.extend(@income_from(invention)) }
  }

  paid.filter(payment => payment.pounds != 0)
}

fn Model.income_from(self, device: Invention) -> List<Payment> {
  is_craze = @web.crazes.any(it => it.branch == device.branch and it.from <= @year < it.until)
  market = @plan(device).market
  var demand: List<(Reason, Int)> = [
    (:sales(device), if is_craze { market * 3 / 2 } else { market }),
  ]
  for customer in Invention.all {
    if @is_found(customer) and @plan(customer).buys == device {
      demand.push((:orders(device, customer), @plan(customer).market / 2))
    }
  }

  idea = @ideas[device]
  is_protected = @patent_years_left(device) > 0
  percent = if idea.way is none { 100 } else if is_protected { 60 } else { 40 }
  var paid =
    demand.map(((reason, pounds)) => @from_town(idea.owner, pounds * percent / 100, reason))
  royalty = paid.sum(payment => payment.pounds) * 3 / 10
  for need in @patents_to_pay(idea.owner, device) {
    paid.extend(@share_out(need, :workshop(idea.owner), royalty, :royalty(need, device)))
  }

  if is_protected {
    paid.extend(@share_out(device, :town, demand.sum(it => it.1) / 4, :royalty(device, device)))
  }

  paid
}

fn Model.from_town(self, workshop: Workshop, pounds: Int, reason: Reason) -> Payment {
  Payment { year: @year, payer: :town, payee: :workshop(workshop), pounds, reason }
}
