// What each workshop earns in a year, from lectures, products and patents.
import ./books { Payment, Reason, made_for }
import ./inventions { Invention }
import ./registry { Registry, Stage }
import ./royalties { to_holders }
import ./specs/royalty_rules {
  account_of, is_about, is_makers, is_within_term, pays_as_maker, pays_for_use, pays_royalties,
  pays_royalties_on, respects_patents, sales_and_orders,
}
import ./specs/waiver_rules { is_let_off }
import ./workshops { Premises, Workshop }

// An invention's makers spend this share of its market on the device that it buys.
pub const orders_percent = 50

// An inventor keeps this much of the demand while a patent is in force, and once anyone may make
// the device free.
pub const patented_percent = 60
pub const open_percent = 40

// A workshop that has finished a copy takes this much of the demand.
pub const copier_percent = 40

const craze_percent = 150

// A publication gains this much renown for each invention that a rival builds on it.
pub const renown_per_heir = 3

// The part of a device's demand that its inventor gets. Its other makers have the rest.
fn inventors_percent(stage: Stage, year: Int) -> Int {
  match stage {
    :underway => 0
    :secret => 100
    :patented(patent) if patent.is_in_force(year) => patented_percent
    :patented(_) | :published(_) | :out => open_percent
  }
}

// Stale news wins less: a tenth goes for each year that it was kept secret, down to a half.
pub fn renown_from(registry: Registry, invention: Invention) -> Int {
  work = registry.discovery(invention) else return 0
  :published(year) = work.stage else return 0
  tenths = max(10 - (year - work.found), 5)
  followers = registry.web.heirs(invention).count(heir => {
    registry.discovery(heir) is some(built) and built.owner != work.owner
  })

  registry.web.plan(invention).renown * tenths / 10 + followers * renown_per_heir
}

pub fn renown(registry: Registry, workshop: Workshop) -> Int {
  registry.discoveries_of(workshop).sum(invention => renown_from(registry, invention))
}

// All that's paid for one year, with each workshop's takings before the royalties that it owes on
// them. `premises` are the player's.
pub fn payments(registry: Registry, premises: Premises, year: Int) -> List<Payment> {
  claim result
    == before_waivers(registry, premises, year).filter(it => not is_let_off(registry, it))
  claim every payment in result { respects_patents(registry, payment) }
  claim every payment in result { payment.year == year and not books.is_bill(payment) }
  claim every payment in result { is_within_term(registry, payment) }

  var paid = before_waivers(registry, premises, year)
  paid.retain(payment => not royalties.is_waived(registry, payment))
  paid
}

// What would be paid if the player had let rivals off nothing.
pub fn before_waivers(registry: Registry, premises: Premises, year: Int) -> List<Payment> {
  claim every payment in result { respects_patents(registry, payment) }
  claim every payment in result { payment.year == year and not books.is_bill(payment) }
  claim pays_royalties(result, registry, year)

  var all = List<Payment>()
  for workshop in Workshop.all {
    invariant every payment in all {
      payment.year == year and payment.reason is :trade | :lectures
    }

    fee = if workshop == :you { premises.lecture_fee } else { workshops.rival_lecture_fee }
    all.push(from_town(workshop, workshop.trade_in(year), :trade, year))
    all.push(from_town(workshop, renown(registry, workshop) * fee, :lectures, year))
  }

  all.retain(payment => payment.pounds > 0)
  for at, invention in Invention.all {
    invariant every device: Invention {
      if Int(device) < at {
        pays_royalties_on(device, account_of(device, all), registry, year)
      } else {
        account_of(device, all).is_empty()
      }
    }

    account = payments_for_device(registry, invention, year)
    proof royalty_rules.adding_account(all, account, invention)
    all.extend(account)
  }

  all
}

fn payments_for_device(registry: Registry, device: Invention, year: Int) -> List<Payment> {
  claim every payment in result {
    respects_patents(registry, payment) and is_about(device, payment) and payment.year == year
  }

  claim pays_royalties_on(device, result, registry, year)

  work = registry.discovery(device) else return []
  inventors =
    payments_for_maker(registry, device, work.owner, inventors_percent(work.stage, year), year)
  copiers = match work.second_maker() {
    some(copier) => payments_for_maker(registry, device, copier, copier_percent, year)
    none => []
  }

  towns_royalty = royalties.towns_royalty(demand_for(registry, device, year))
  towns = to_holders(registry, device, :town, towns_royalty, :royalty(device, device), year)
  proof royalty_rules.joining_makers(inventors, copiers, towns, registry, device, work, year)
  inventors + copiers + towns
}

// What one maker takes from a device, and then the royalties that it owes on that.
fn payments_for_maker(
  registry: Registry,
  device: Invention,
  maker: Workshop,
  percent: Int,
  year: Int,
) -> List<Payment> {
  claim every payment in result {
    respects_patents(registry, payment)
      and is_makers(maker, device, payment)
      and payment.year == year
  }

  claim pays_as_maker(result, registry, maker, device, year)

  var paid = takings(registry, device, maker, percent, year)
  taken = paid.sum(payment => payment.pounds)
  royalty = royalties.makers_royalty(taken)
  needed = royalties.licences_needed(registry, maker, device, year)
  for at, need in needed {
    invariant sales_and_orders(paid) == taken
    invariant every it: Invention {
      if needed[..at].has(it) {
        pays_for_use(made_for(:royalty(it, device), paid), registry, maker, it, device, taken, year)
      } else {
        made_for(:royalty(it, device), paid).is_empty()
      }
    }

    shares = to_holders(registry, need, :workshop(maker), royalty, :royalty(need, device), year)
    proof books.adding(paid, shares, :royalty(need, device))
    paid.extend(shares)
  }

  paid
}

// A maker's part of the town's spending on a device, and of each customer's orders.
fn takings(
  registry: Registry,
  device: Invention,
  maker: Workshop,
  percent: Int,
  year: Int,
) -> List<Payment> {
  claim every payment in result {
    payment.reason is :sales(it) | :orders(it, _) and it == device and payment.year == year
  }

  claim every payment in result { payment.payer == :town and payment.payee == :workshop(maker) }

  sales = market_for(registry, device, year) * percent / 100
  orders = active_customers(registry, device).map(customer => {
    pounds = orders_from(registry, customer) * percent / 100
    from_town(maker, pounds, :orders(device, customer), year)
  })

  all = [from_town(maker, sales, :sales(device), year)] + orders
  all.filter(payment => payment.pounds > 0)
}

// What's spent on a device in a year, with all its makers together.
pub fn demand_for(registry: Registry, device: Invention, year: Int) -> Int {
  orders = active_customers(registry, device).sum(customer => orders_from(registry, customer))
  market_for(registry, device, year) + orders
}

fn active_customers(registry: Registry, device: Invention) -> List<Invention> {
  registry.web.customers(device).filter(customer => registry.discovery(customer) is not none)
}

fn market_for(registry: Registry, device: Invention, year: Int) -> Int {
  market = registry.web.plan(device).market
  is_in_fashion = registry.web.craze_in(year)?.branch == device.branch
  if is_in_fashion { market * craze_percent / 100 } else { market }
}

pub fn orders_from(registry: Registry, customer: Invention) -> Int {
  registry.web.plan(customer).market * orders_percent / 100
}

fn from_town(workshop: Workshop, pounds: Int, reason: Reason, year: Int) -> Payment {
  Payment { year, payer: :town, payee: :workshop(workshop), pounds, reason }
}
