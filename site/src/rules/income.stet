// What each workshop earns in a year, from lectures, products and patents.
import ./books { Party, Payment, Reason }
import ./inventions { Invention }
import ./registry { Registry, Stage, Work }
import ./royalties { is_due_under, to_holders }
import ./workshops { Premises, Workshop }

// An invention's makers spend this share of its market on the device that it buys.
pub const orders_percent = 50

// The town's other makers pay this share of a patented device's whole demand for the right to copy
// it.
pub const copying_percent = 25

// An inventor keeps this much of the demand while a patent is in force, and once anyone may copy
// it.
pub const patented_percent = 60
pub const open_percent = 40

const craze_percent = 150

// A publication gains this much renown for each invention that a rival builds on it.
pub const renown_per_heir = 3

// The part of a device's demand that its inventor gets. The town's other makers have the rest.
fn inventors_percent(stage: Stage, year: Int) -> Int {
  match stage {
    :underway => 0
    :secret => 100
    :patented(patent) if patent.is_in_force(year) => patented_percent
    :patented(_) | :published(_) => open_percent
  }
}

// Stale news wins less: a tenth goes for each year that it was kept secret, down to a half.
pub fn renown_from(registry: Registry, invention: Invention) -> Int {
  work = registry.discovery(invention) else return 0
  :published(year) = work.stage else return 0
  tenths = max(10 - (year - work.found), 5)
  followers = registry.web.heirs(invention).count(heir => {
    registry.discovery(heir) is some(built) and built.owner != work.owner
  })

  registry.web.plan(invention).renown * tenths / 10 + followers * renown_per_heir
}

pub fn renown(registry: Registry, workshop: Workshop) -> Int {
  registry.discoveries_of(workshop).sum(invention => renown_from(registry, invention))
}

// All that's paid for one year, with each workshop's takings before the royalties that it owes on
// them. `premises` are the player's.
pub fn payments(registry: Registry, premises: Premises, year: Int) -> List<Payment> {
  claim every payment in result { respects_patents(registry, payment) }

  var all = List<Payment>()
  for workshop in Workshop.all {
    fee = if workshop == :you { premises.lecture_fee } else { workshops.rival_lecture_fee }
    all.push(from_town(workshop, workshop.trade_in(year), :trade, year))
    all.push(from_town(workshop, renown(registry, workshop) * fee, :lectures, year))
  }

  for invention in Invention.all {
    invariant every payment in all { respects_patents(registry, payment) }

    all.extend(payments_for_device(registry, invention, year))
  }

  all.filter(payment => payment.pounds > 0)
}

// No royalty is paid in or after the year that its patent expires, or to anyone but a holder.
spec fn respects_patents(registry: Registry, payment: Payment) -> Bool {
  if payment.reason is :royalty(patented, _) {
    is_due_under(registry, patented, payment)
  } else {
    true
  }
}

fn payments_for_device(registry: Registry, device: Invention, year: Int) -> List<Payment> {
  claim every payment in result { respects_patents(registry, payment) }

  work = registry.discovery(device) else return []
  var paid = takings(registry, device, work, year)
  royalty = paid.sum(payment => payment.pounds) * royalties.royalty_percent / 100
  maker: Party = :workshop(work.owner)
  for need in royalties.licences_needed(registry, work.owner, device, year) {
    invariant every payment in paid { respects_patents(registry, payment) }

    paid.extend(to_holders(registry, need, maker, royalty, :royalty(need, device), year))
  }

  copying = demand_for(registry, device, year) * copying_percent / 100
  paid + to_holders(registry, device, :town, copying, :royalty(device, device), year)
}

// The inventor's part of the town's spending on a device, and of each customer's orders.
fn takings(registry: Registry, device: Invention, work: Work, year: Int) -> List<Payment> {
  claim every payment in result { payment.reason is :sales(_) | :orders(_, _) }

  percent = inventors_percent(work.stage, year)
  sales = market_for(registry, device, year) * percent / 100
  orders = active_customers(registry, device).map(customer => {
    pounds = orders_from(registry, customer) * percent / 100
    from_town(work.owner, pounds, :orders(device, customer), year)
  })

  [from_town(work.owner, sales, :sales(device), year)] + orders
}

// What's spent on a device in a year, with all its makers together.
pub fn demand_for(registry: Registry, device: Invention, year: Int) -> Int {
  orders = active_customers(registry, device).sum(customer => orders_from(registry, customer))
  market_for(registry, device, year) + orders
}

fn active_customers(registry: Registry, device: Invention) -> List<Invention> {
  registry.web.customers(device).filter(customer => registry.discovery(customer) is not none)
}

fn market_for(registry: Registry, device: Invention, year: Int) -> Int {
  market = registry.web.plan(device).market
  is_in_fashion = registry.web.craze_in(year)?.branch == device.branch
  if is_in_fashion { market * craze_percent / 100 } else { market }
}

pub fn orders_from(registry: Registry, customer: Invention) -> Int {
  registry.web.plan(customer).market * orders_percent / 100
}

fn from_town(workshop: Workshop, pounds: Int, reason: Reason, year: Int) -> Payment {
  Payment { year, payer: :town, payee: :workshop(workshop), pounds, reason }
}
