// What every royalty and licence fee must be: who pays and until when, how a sum is split, what a
// licence costs, and which royalties a year has. None of this runs, and it has its own copy of each
// rate, so that a slip in the code's is noticed.
import ../books { Party, Payment, made_for }
import ../income
import ../inventions { Invention }
import ../patent { Patent }
import ../registry { Registry, Work }
import ../workshops { Workshop }

part royalty_lemmas

// Until a patent expires, everyone pays to use it but the workshop that made the discovery. It
// makes no difference who holds its quarters.
pub spec fn must_pay_for(
  registry: Registry,
  workshop: Workshop,
  patented: Invention,
  year: Int,
) -> Bool {
  registry.works.get(patented) is some(work)
    and work.stage is :patented(patent)
    and year < patent.expires
    and work.owner != workshop
}

// If it's a royalty or a licence fee, it's for a year before its patent expires.
pub spec fn is_within_term(registry: Registry, payment: Payment) -> Bool {
  if payment.reason is :royalty(patented, _) | :licence(patented, _) {
    registry.patent(patented) is some(patent) and payment.year < patent.expires
  } else {
    true
  }
}

// The payment goes to one of the patent's holders, in a year before it expires.
pub spec fn is_due_under(registry: Registry, patented: Invention, payment: Payment) -> Bool {
  registry.patent(patented) is some(patent)
    and payment.year < patent.expires
    and payment.payee is :workshop(holder)
    and patent.holders.has(holder)
}

// No royalty is paid in or after the year that its patent expires, or to anyone but a holder.
pub spec fn respects_patents(registry: Registry, payment: Payment) -> Bool {
  if payment.reason is :royalty(patented, _) {
    is_due_under(registry, patented, payment)
  } else {
    true
  }
}

// These payments are all from the payer and add up to what it owes, and each holder gets its share,
// with the odd pounds where that year's round puts them.
pub spec fn is_split(
  payments: [Payment],
  payer: Party,
  patent: Patent,
  owed: Int,
  year: Int,
) -> Bool {
  opaque

  payments.all(payment => payment.payer == payer)
    and payments.sum(payment => payment.pounds) == owed
    and every holder: Workshop { patent.is_share(holder, owed, received_by(holder, payments)) }
    and every holder: Workshop {
      received_by(holder, payments) == patent.part_for(holder, owed, year)
    }
}

// The same, but that the player's part is left unpaid.
pub spec fn is_split_but_for_you(
  payments: [Payment],
  payer: Party,
  patent: Patent,
  owed: Int,
  year: Int,
) -> Bool {
  opaque

  payments.all(payment => payment.payer == payer and payment.payee != :workshop(:you))
    and payments.sum(payment => payment.pounds) == owed - patent.part_for(:you, owed, year)
    and every holder: Workshop {
      holder == :you or received_by(holder, payments) == patent.part_for(holder, owed, year)
    }
}

spec fn received_by(workshop: Workshop, payments: [Payment]) -> Int {
  payments.sum(payment => if payment.payee == :workshop(workshop) { payment.pounds } else { 0 })
}

// A licence costs 40% of what the patented experiment did.
pub spec fn fee_for(registry: Registry, patented: Invention) -> Int {
  registry.web.plan(patented).cost * 40 / 100
}

// What a rival pays of that fee, which is less the player's part once they have let rivals off.
pub spec fn fee_to_pay(registry: Registry, patented: Invention, year: Int) -> Int {
  fee = fee_for(registry, patented)
  if registry.patent(patented) is some(patent) and patent.waived is not none {
    fee - patent.part_for(:you, fee, year)
  } else {
    fee
  }
}

// A patent's holders share the fee for a licence, but for a part that the player has waived.
// Nothing is paid for one that isn't needed.
pub spec fn pays_for_licence(
  payments: [Payment],
  registry: Registry,
  workshop: Workshop,
  need: Invention,
  invention: Invention,
  year: Int,
) -> Bool {
  fees = made_for(:licence(need, invention), payments)
  if registry.web.plan(invention).needs.has(need)
      and must_pay_for(registry, workshop, need, year)
      and registry.patent(need) is some(patent) {
    shares_fee(fees, workshop, patent, fee_for(registry, need), year)
  } else {
    fees.is_empty()
  }
}

pub spec fn shares_fee(
  fees: [Payment],
  payer: Workshop,
  patent: Patent,
  fee: Int,
  year: Int,
) -> Bool {
  if patent.waived is none {
    is_split(fees, :workshop(payer), patent, fee, year)
  } else {
    is_split_but_for_you(fees, :workshop(payer), patent, fee, year)
  }
}

// These payments have all the royalties of a year, and no others.
pub spec fn pays_royalties(payments: [Payment], registry: Registry, year: Int) -> Bool {
  every device: Invention {
    pays_royalties_on(device, account_of(device, payments), registry, year)
  }
}

// A device's sales and orders, and the royalties that are paid on it.
pub spec fn account_of(device: Invention, payments: [Payment]) -> [Payment] {
  payments.filter(payment => is_about(device, payment))
}

pub spec fn is_about(device: Invention, payment: Payment) -> Bool {
  payment.reason is :sales(it) | :orders(it, _) | :royalty(_, it) and it == device
}

pub spec fn pays_royalties_on(
  device: Invention,
  account: [Payment],
  registry: Registry,
  year: Int,
) -> Bool {
  opaque

  towns = account.filter(is_towns_royalty)
  towns.all(it => it.reason == :royalty(device, device))
    and pays_towns_royalty(towns, registry, device, year)
    and every workshop: Workshop {
      own = account.filter(it => is_makers(workshop, device, it))
      if makes(registry, workshop, device) {
        pays_as_maker(own, registry, workshop, device, year)
      } else {
        own.is_empty()
      }
    }
}

spec fn is_towns_royalty(payment: Payment) -> Bool {
  payment.payer == :town and payment.reason is :royalty(_, _)
}

// A device is made by its inventor, and by a workshop that has finished a copy of it.
spec fn makes(registry: Registry, workshop: Workshop, device: Invention) -> Bool {
  registry.discovery(device) is some(work)
    and (work.owner == workshop
      or (work.replica is some(replica) and replica.is_finished and replica.copier == workshop))
}

// It's part of this workshop's takings from the device, or a royalty that it pays on the device.
pub spec fn is_makers(maker: Workshop, device: Invention, payment: Payment) -> Bool {
  match payment.reason {
    :sales(it) | :orders(it, _) => it == device and payment.payee == :workshop(maker)
    :royalty(_, it) => it == device and payment.payer == :workshop(maker)
    else => false
  }
}

// Each maker answers for its own takings, and not for the other's.
pub spec fn pays_as_maker(
  own: [Payment],
  registry: Registry,
  maker: Workshop,
  device: Invention,
  year: Int,
) -> Bool {
  opaque

  every patented: Invention {
    paid = made_for(:royalty(patented, device), own)
    pays_for_use(paid, registry, maker, patented, device, sales_and_orders(own), year)
  }
}

// While a device's patent lasts, the town's makers pay 25% of its demand.
pub spec fn pays_towns_royalty(
  paid: [Payment],
  registry: Registry,
  device: Invention,
  year: Int,
) -> Bool {
  if registry.patent(device) is some(patent) and year < patent.expires {
    is_split(paid, :town, patent, income.demand_for(registry, device, year) * 25 / 100, year)
  } else {
    paid.is_empty()
  }
}

// A device's maker pays 30% of what it took, under each patent that the device is built on.
pub spec fn pays_for_use(
  paid: [Payment],
  registry: Registry,
  maker: Workshop,
  patented: Invention,
  device: Invention,
  taken: Int,
  year: Int,
) -> Bool {
  if registry.web.plan(device).needs.has(patented)
      and must_pay_for(registry, maker, patented, year)
      and registry.patent(patented) is some(patent) {
    is_split(paid, :workshop(maker), patent, taken * 30 / 100, year)
  } else {
    paid.is_empty()
  }
}

pub spec fn sales_and_orders(account: [Payment]) -> Int {
  account.sum(it => if it.reason is :sales(_) | :orders(_, _) { it.pounds } else { 0 })
}
