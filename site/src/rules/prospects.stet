// What an experiment or a copy would cost a workshop, and what it would earn in a year like this
// one.
import ./books { Payment, is_bill, made_for }
import ./calendar { closing_year }
import ./income
import ./inventions { Invention }
import ./registry { Disclosure, Registry }
import ./royalties
import ./specs/project_rules { full_price }
import ./specs/royalty_rules { fee_to_pay, is_within_term, pays_for_licence }
import ./specs/waiver_rules { is_let_off }
import ./workshops { Premises, Workshop }

// A workshop pays this much of the usual cost for an experiment in its own specialty.
pub const specialty_percent = 75

fn cost_for(registry: Registry, workshop: Workshop, invention: Invention) -> Int {
  cost = registry.web.plan(invention).cost
  if workshop.specialty == invention.branch { cost * specialty_percent / 100 } else { cost }
}

// The experiment's cost, and the fee for each licence that it needs. A copy's bill is the same.
pub fn bill(
  registry: Registry,
  workshop: Workshop,
  invention: Invention,
  year: Int,
) -> List<Payment> {
  claim every payment in result {
    is_bill(payment) and payment.payer == :workshop(workshop) and payment.year == year
  }

  claim every payment in result { is_within_term(registry, payment) }
  claim every payment in result { not is_let_off(registry, payment) }
  claim result.sum(payment => payment.pounds) == full_price(registry, workshop, invention, year)
  claim every need: Invention {
    pays_for_licence(result, registry, workshop, need, invention, year)
  }

  pounds = cost_for(registry, workshop, invention)
  cost = Payment {
    year,
    payer: :workshop(workshop),
    payee: :town,
    pounds,
    reason: :experiment(invention),
  }

  var paid: List<Payment> = [cost]
  needed = royalties.licences_needed(registry, workshop, invention, year)
  for at, need in needed {
    invariant every payment in paid {
      is_bill(payment) and payment.payer == :workshop(workshop) and payment.year == year
    }

    invariant every payment in paid { is_within_term(registry, payment) }
    invariant paid.sum(payment => payment.pounds)
      == pounds + needed[..at].sum(it => fee_to_pay(registry, it, year))
    invariant every it: Invention {
      if needed[..at].has(it) {
        pays_for_licence(paid, registry, workshop, it, invention, year)
      } else {
        made_for(:licence(it, invention), paid).is_empty()
      }
    }

    shares = royalties.licence_payments(registry, workshop, need, invention, year)
    proof books.adding(paid, shares, :licence(need, invention))
    prove not needed[..at].has(need)
    paid.extend(shares)
  }

  paid
}

pub fn price(registry: Registry, workshop: Workshop, invention: Invention, year: Int) -> Int {
  claim result == full_price(registry, workshop, invention, year)

  bill(registry, workshop, invention, year).sum(payment => payment.pounds)
}

// Once someone has taken an invention, the only work that's left on it is a copy.
pub fn would_finish_in_time(registry: Registry, invention: Invention, year: Int) -> Bool {
  years = if registry.works.has(invention) {
    registry.years_to_copy(invention)
  } else {
    registry.web.plan(invention).years
  }

  year + years <= closing_year
}

// The registry as it would be if the workshop had this invention today, on these terms. None stands
// for a secret. It's unchanged if the workshop neither has the invention nor could begin it.
pub fn supposing(
  take registry: Registry,
  workshop: Workshop,
  invention: Invention,
  terms: Disclosure?,
  year: Int,
) -> Registry {
  if registry.begin(workshop, invention, year - registry.web.plan(invention).years) {
    registry.finish(invention, year)
  }

  if terms is some(way) { _ = registry.disclose(workshop, invention, way, year) }
  registry
}

pub fn yearly_income(registry: Registry, premises: Premises, workshop: Workshop, year: Int) -> Int {
  income.payments(registry, premises, year).sum(payment => payment.gain_for(workshop))
}

// What the invention would add to the workshop's yearly income, after any royalties that it owed.
pub fn yearly_gain(
  registry: Registry,
  premises: Premises,
  workshop: Workshop,
  invention: Invention,
  terms: Disclosure?,
  year: Int,
) -> Int {
  imagined = supposing(registry, workshop, invention, terms, year)
  yearly_income(imagined, premises, workshop, year)
    - yearly_income(registry, premises, workshop, year)
}

// What a copy would add to the workshop's yearly income if it finished now. That's less any
// royalties that the inventor would no longer owe it.
pub fn copy_gain(
  registry: Registry,
  premises: Premises,
  workshop: Workshop,
  invention: Invention,
  year: Int,
) -> Int {
  var imagined = copy registry
  if imagined.begin_copy(workshop, invention, year - registry.years_to_copy(invention)) {
    imagined.finish_copy(invention, year)
  }

  yearly_income(imagined, premises, workshop, year)
    - yearly_income(registry, premises, workshop, year)
}
