// What's paid under patents: a fee for a licence, and a royalty on each year's sales.
import ./books { Party, Payment, Reason }
import ./inventions { Invention }
import ./patent { Patent }
import ./registry { Registry }
import ./waiver_rules { is_let_off }
import ./workshops { Workshop }

// This is a share of the patented experiment's cost.
pub const licence_percent = 40

// This is a share of the takings from a device that's built directly on the patent.
pub const royalty_percent = 30

// The prerequisites that a workshop has to pay to use. An inventor needs no licence from itself.
pub fn licences_needed(
  registry: Registry,
  workshop: Workshop,
  invention: Invention,
  year: Int,
) -> List<Invention> {
  claim result == registry.web.plan(invention).needs
    .filter(need => { must_pay_for(registry, workshop, need, year) })
  claim every later in 0..result.size {
    every earlier in 0..later { result[earlier] != result[later] }
  }

  registry.web.plan(invention).needs.filter(need => {
    registry.patent(need) is some(patent)
      and patent.is_in_force(year)
      and patent.inventor() != workshop
  })
}

// Until a patent expires, everyone pays to use it but the workshop that made the discovery. It
// makes no difference who holds its quarters.
pub spec fn must_pay_for(
  registry: Registry,
  workshop: Workshop,
  patented: Invention,
  year: Int,
) -> Bool {
  registry.works.get(patented) is some(work)
    and work.stage is :patented(patent)
    and year < patent.expires
    and work.owner != workshop
}

pub fn licence_fee(registry: Registry, patented: Invention) -> Int {
  registry.web.plan(patented).cost * licence_percent / 100
}

// Turns a sum that's owed under a patent into a payment to each of its holders.
pub fn to_holders(
  registry: Registry,
  patented: Invention,
  payer: Party,
  owed: Int,
  reason: Reason,
  year: Int,
) -> List<Payment> {
  require owed >= 0
  claim if registry.patent(patented) is some(patent) and year < patent.expires {
    result.sum(payment => payment.pounds) == owed
  }

  claim every payment in result {
    payment.payer == payer
      and payment.reason == reason
      and payment.year == year
      and is_due_under(registry, patented, payment)
  }

  claim if registry.patent(patented) is some(patent) and year < patent.expires {
    is_split(result, payer, patent, owed, year)
  }

  patent = registry.patent(patented) else return []
  patent.split(owed, year).map(payout => {
    Payment { year, payer, payee: :workshop(payout.holder), pounds: payout.pounds, reason }
  })
}

// The patent under which a rival pays this to the player, if it's such a fee or royalty.
pub fn rivals_dues_under(payment: Payment) -> Invention? {
  if payment.payee != :workshop(:you) or payment.payer == :town { return none }
  if payment.reason is :royalty(patented, _) | :licence(patented, _) { patented } else { none }
}

// The player has let the payer off this. The parts of a patent's other holders aren't the player's
// to give up.
pub fn is_waived(registry: Registry, payment: Payment) -> Bool {
  claim result == is_let_off(registry, payment)

  rivals_dues_under(payment) is some(patented) and registry.waived_in(patented) is not none
}

// The payment goes to one of the patent's holders, in a year before it expires.
pub spec fn is_due_under(registry: Registry, patented: Invention, payment: Payment) -> Bool {
  registry.patent(patented) is some(patent)
    and payment.year < patent.expires
    and payment.payee is :workshop(holder)
    and patent.holders.has(holder)
}

// These payments are all from the payer and add up to what it owes, and each holder gets its share,
// with the odd pounds where that year's round puts them.
pub spec fn is_split(
  payments: [Payment],
  payer: Party,
  patent: Patent,
  owed: Int,
  year: Int,
) -> Bool {
  opaque

  payments.all(payment => payment.payer == payer)
    and payments.sum(payment => payment.pounds) == owed
    and every holder: Workshop { patent.is_share(holder, owed, received_by(holder, payments)) }
    and every holder: Workshop {
      received_by(holder, payments) == patent.part_for(holder, owed, year)
    }
}

// The same, but that the player's part is left unpaid.
pub spec fn is_split_but_for_you(
  payments: [Payment],
  payer: Party,
  patent: Patent,
  owed: Int,
  year: Int,
) -> Bool {
  opaque

  payments.all(payment => payment.payer == payer and payment.payee != :workshop(:you))
    and payments.sum(payment => payment.pounds) == owed - patent.part_for(:you, owed, year)
    and every holder: Workshop {
      holder == :you or received_by(holder, payments) == patent.part_for(holder, owed, year)
    }
}

// Leaving out the player's part of a split leaves each other holder's as it was.
pub proof fn leaving_you_out(
  shares: [Payment],
  payer: Party,
  patent: Patent,
  owed: Int,
  year: Int,
) {
  require is_split(shares, payer, patent, owed, year)
  claim is_split_but_for_you(
    shares.filter(it => it.payee != :workshop(:you)),
    payer,
    patent,
    owed,
    year,
  )
}

spec fn received_by(workshop: Workshop, payments: [Payment]) -> Int {
  payments.sum(payment => if payment.payee == :workshop(workshop) { payment.pounds } else { 0 })
}

// If it's a royalty or a licence fee, it's for a year before its patent expires.
pub spec fn is_within_term(registry: Registry, payment: Payment) -> Bool {
  if payment.reason is :royalty(patented, _) | :licence(patented, _) {
    registry.patent(patented) is some(patent) and payment.year < patent.expires
  } else {
    true
  }
}
