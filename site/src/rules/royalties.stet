// What's paid under patents: a fee for a licence, and a royalty on each year's sales.
// This works the sums out, and specs/royalty_rules.stet says what they must be.
import ./books { Party, Payment, Reason }
import ./inventions { Invention }
import ./registry { Registry }
import ./specs/royalty_rules {
  fee_for, fee_to_pay, is_due_under, is_split, must_pay_for, shares_fee,
}
import ./specs/waiver_rules { is_let_off }
import ./workshops { Workshop }

// This is a share of the patented experiment's cost.
pub const licence_percent = 40

// This is a share of the takings from a device that's built directly on the patent.
pub const royalty_percent = 30

// The town's other makers pay this share of a patented device's whole demand.
pub const towns_royalty_percent = 25

// The prerequisites that a workshop has to pay to use. An inventor needs no licence from itself.
pub fn licences_needed(
  registry: Registry,
  workshop: Workshop,
  invention: Invention,
  year: Int,
) -> List<Invention> {
  claim result == registry.web.plan(invention).needs
    .filter(need => { must_pay_for(registry, workshop, need, year) })
  claim every later in 0..result.size {
    every earlier in 0..later { result[earlier] != result[later] }
  }

  registry.web.plan(invention).needs.filter(need => {
    registry.patent(need) is some(patent)
      and patent.is_in_force(year)
      and patent.inventor() != workshop
  })
}

pub fn licence_fee(registry: Registry, patented: Invention) -> Int {
  registry.web.plan(patented).cost * licence_percent / 100
}

// What each of a patent's holders gets for one licence.
pub fn licence_payments(
  registry: Registry,
  workshop: Workshop,
  need: Invention,
  invention: Invention,
  year: Int,
) -> List<Payment> {
  proved require must_pay_for(registry, workshop, need, year)
  claim every payment in result {
    payment.payer == :workshop(workshop)
      and payment.reason == :licence(need, invention)
      and payment.year == year
      and not is_let_off(registry, payment)
  }

  claim result.sum(payment => payment.pounds) == fee_to_pay(registry, need, year)
  claim registry.patent(need) is some(patent)
    and shares_fee(result, workshop, patent, fee_for(registry, need), year)

  fee = licence_fee(registry, need)
  shares = to_holders(registry, need, :workshop(workshop), fee, :licence(need, invention), year)
  paid = shares.filter(share => not is_waived(registry, share))
  prove paid
    == if registry.waived_in(need) is none {
      shares
    } else {
      shares.filter(it => it.payee != :workshop(:you))
    }

  proof if registry.patent(need) is some(patent) {
    royalty_rules.leaving_you_out(shares, :workshop(workshop), patent, fee, year)
  }

  paid
}

// What a maker owes on its takings, under each patent that its device is built on.
pub fn makers_royalty(taken: Int) -> Int { taken * royalty_percent / 100 }

pub fn towns_royalty(demand: Int) -> Int { demand * towns_royalty_percent / 100 }

// Turns a sum that's owed under a patent into a payment to each of its holders.
pub fn to_holders(
  registry: Registry,
  patented: Invention,
  payer: Party,
  owed: Int,
  reason: Reason,
  year: Int,
) -> List<Payment> {
  require owed >= 0
  claim if registry.patent(patented) is some(patent) and year < patent.expires {
    result.sum(payment => payment.pounds) == owed
  }

  claim every payment in result {
    payment.payer == payer
      and payment.reason == reason
      and payment.year == year
      and is_due_under(registry, patented, payment)
  }

  claim if registry.patent(patented) is some(patent) and year < patent.expires {
    is_split(result, payer, patent, owed, year)
  }

  patent = registry.patent(patented) else return []
  patent.split(owed, year).map(payout => {
    Payment { year, payer, payee: :workshop(payout.holder), pounds: payout.pounds, reason }
  })
}

// The patent under which a rival pays this to the player, if it's such a fee or royalty.
pub fn rivals_dues_under(payment: Payment) -> Invention? {
  if payment.payee != :workshop(:you) or payment.payer == :town { return none }
  if payment.reason is :royalty(patented, _) | :licence(patented, _) { patented } else { none }
}

// The player has let the payer off this. The parts of a patent's other holders aren't the player's
// to give up.
pub fn is_waived(registry: Registry, payment: Payment) -> Bool {
  claim result == is_let_off(registry, payment)

  rivals_dues_under(payment) is some(patented) and registry.waived_in(patented) is not none
}
