// Which royalties a year's payments must have, for the claims in income.stet and game.stet. None of
// this runs, and it has its own copy of each rate, so that a slip in the code's is noticed.
import ./books { Payment, made_for }
import ./income
import ./inventions { Invention }
import ./registry { Registry, Work }
import ./royalties { is_split, must_pay_for }
import ./workshops { Workshop }

// These payments have all the royalties of a year, and no others.
pub spec fn pays_royalties(payments: [Payment], registry: Registry, year: Int) -> Bool {
  every device: Invention {
    pays_royalties_on(device, account_of(device, payments), registry, year)
  }
}

// A device's sales and orders, and the royalties that are paid on it.
pub spec fn account_of(device: Invention, payments: [Payment]) -> [Payment] {
  payments.filter(payment => is_about(device, payment))
}

pub spec fn is_about(device: Invention, payment: Payment) -> Bool {
  payment.reason is :sales(it) | :orders(it, _) | :royalty(_, it) and it == device
}

pub spec fn pays_royalties_on(
  device: Invention,
  account: [Payment],
  registry: Registry,
  year: Int,
) -> Bool {
  opaque

  towns = account.filter(is_towns_royalty)
  towns.all(it => it.reason == :royalty(device, device))
    and pays_for_copies(towns, registry, device, year)
    and every workshop: Workshop {
      own = account.filter(it => is_makers(workshop, device, it))
      if makes(registry, workshop, device) {
        pays_as_maker(own, registry, workshop, device, year)
      } else {
        own.is_empty()
      }
    }
}

spec fn is_towns_royalty(payment: Payment) -> Bool {
  payment.payer == :town and payment.reason is :royalty(_, _)
}

// A device is made by its inventor, and by a workshop that has finished a copy of it.
spec fn makes(registry: Registry, workshop: Workshop, device: Invention) -> Bool {
  registry.discovery(device) is some(work)
    and (work.owner == workshop
      or (work.replica is some(replica) and replica.is_finished and replica.copier == workshop))
}

// It's part of this workshop's takings from the device, or a royalty that it pays on the device.
pub spec fn is_makers(maker: Workshop, device: Invention, payment: Payment) -> Bool {
  match payment.reason {
    :sales(it) | :orders(it, _) => it == device and payment.payee == :workshop(maker)
    :royalty(_, it) => it == device and payment.payer == :workshop(maker)
    else => false
  }
}

// Each maker answers for its own takings, and not for the other's.
pub spec fn pays_as_maker(
  own: [Payment],
  registry: Registry,
  maker: Workshop,
  device: Invention,
  year: Int,
) -> Bool {
  opaque

  every patented: Invention {
    paid = made_for(:royalty(patented, device), own)
    pays_for_use(paid, registry, maker, patented, device, sales_and_orders(own), year)
  }
}

// While a device's patent lasts, the town's makers pay 25% of its demand.
pub spec fn pays_for_copies(
  paid: [Payment],
  registry: Registry,
  device: Invention,
  year: Int,
) -> Bool {
  if registry.patent(device) is some(patent) and year < patent.expires {
    is_split(paid, :town, patent, income.demand_for(registry, device, year) * 25 / 100, year)
  } else {
    paid.is_empty()
  }
}

// A device's maker pays 30% of what it took, under each patent that the device is built on.
pub spec fn pays_for_use(
  paid: [Payment],
  registry: Registry,
  maker: Workshop,
  patented: Invention,
  device: Invention,
  taken: Int,
  year: Int,
) -> Bool {
  if registry.web.plan(device).needs.has(patented)
      and must_pay_for(registry, maker, patented, year)
      and registry.patent(patented) is some(patent) {
    is_split(paid, :workshop(maker), patent, taken * 30 / 100, year)
  } else {
    paid.is_empty()
  }
}

pub spec fn sales_and_orders(account: [Payment]) -> Int {
  account.sum(it => if it.reason is :sales(_) | :orders(_, _) { it.pounds } else { 0 })
}

// Adding to one device's account leaves every other as it was.
pub proof fn adding_account(before: [Payment], added: [Payment], device: Invention) {
  require every payment in added { is_about(device, payment) }
  claim account_of(device, before + added) == account_of(device, before) + added
  claim every other: Invention {
    if other != device {
      account_of(other, before + added) == account_of(other, before)
    }
  }
}

// The inventor's payments, the copier's and the town's can each be picked out of their sum.
pub proof fn joining_makers(
  inventors: [Payment],
  copiers: [Payment],
  towns: [Payment],
  registry: Registry,
  device: Invention,
  work: Work,
  year: Int,
) {
  require registry.discovery(device) == work
  require inventors.all(it => is_makers(work.owner, device, it))
  require pays_as_maker(inventors, registry, work.owner, device, year)
  require match work.second_maker() {
    some(copier) => copier != work.owner
      and copiers.all(it => is_makers(copier, device, it))
      and pays_as_maker(copiers, registry, copier, device, year)
    none => copiers.is_empty()
  }

  require towns.all(it => it.payer == :town and it.reason == :royalty(device, device))
  require pays_for_copies(towns, registry, device, year)
  claim pays_royalties_on(device, inventors + copiers + towns, registry, year)

  spec account = inventors + copiers + towns
  prove inventors.filter(is_towns_royalty).is_empty()
  prove copiers.filter(is_towns_royalty).is_empty()
  prove towns.filter(is_towns_royalty) == towns
  prove every workshop: Workshop {
    account.filter(it => is_makers(workshop, device, it))
      == if workshop == work.owner {
        inventors
      } else if work.second_maker() == workshop {
        copiers
      } else {
        []
      }
  } by {
    prove towns.filter(it => is_makers(workshop, device, it)).is_empty()
    prove inventors.filter(it => is_makers(workshop, device, it))
      == if workshop == work.owner { inventors } else { [] }
    prove copiers.filter(it => is_makers(workshop, device, it))
      == if work.second_maker() == workshop { copiers } else { [] }
  }
}
