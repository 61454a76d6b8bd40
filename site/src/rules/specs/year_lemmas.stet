// The steps that the prover needs for the claims about a year's end.
part of year_rules

// The bills that come before a year's income are no part of it.
pub proof fn bills_then_income(bills: [Payment], due: [Payment]) {
  require bills.all(is_bill), not due.any(is_bill)
  claim (bills + due).filter(is_bill) == bills
}

// What one rival begins changes neither another's prices nor its access.
proof fn still_within_reach(
  before: Registry,
  after: Registry,
  rival: Workshop,
  cash_before: Int,
  cash_after: Int,
  year: Int,
) {
  require only_begins(before, after), cash_before <= cash_after
  claim every it: Invention {
    if is_within_reach(before, rival, cash_before, it, year)
        and not is_taken_since(before, after, it) {
      is_within_reach(after, rival, cash_after, it, year)
    }
  }

  prove every it: Invention {
    must_pay_for(after, rival, it, year) == must_pay_for(before, rival, it, year)
  }

  prove every it: Invention {
    full_price(after, rival, it, year) == full_price(before, rival, it, year)
  }
}

// What other rivals begin takes up none of this one's bench.
pub proof fn still_idle(before: Registry, after: Registry, rival: Workshop) {
  require only_begins(before, after), not has_begun(before, after, rival)
  claim if is_idle(before, rival) { is_idle(after, rival) }
}

// A rival's turn counts for the whole year, whatever earlier rivals began.
pub proof fn turn_counts_from_the_start(
  start: Game,
  before: Game,
  after: Registry,
  rival: Workshop,
) {
  require only_begins(start.registry, before.registry), only_begins(before.registry, after)
  require before.year == start.year, before.cash(rival) >= start.cash(rival)
  require if is_idle(start.registry, rival) { is_idle(before.registry, rival) }
  require has_had_its_turn(before, after, rival)
  claim has_had_its_turn(start, after, rival)

  still_within_reach(
    start.registry,
    before.registry,
    rival,
    start.cash(rival),
    before.cash(rival),
    start.year,
  )
  prove every it: Invention {
    if takes_up(before.registry, after, rival, it) { takes_up(start.registry, after, rival, it) }
  }
}

// What a later rival begins undoes no earlier rival's turn.
pub proof fn turn_stays_had(start: Game, before: Registry, after: Registry, rival: Workshop) {
  require only_begins(before, after)
  claim if has_had_its_turn(start, before, rival) { has_had_its_turn(start, after, rival) }

  prove every it: Invention {
    if takes_up(start.registry, before, rival, it) { takes_up(start.registry, after, rival, it) }
  }

  prove every it: Invention {
    if is_taken_since(start.registry, before, it) { is_taken_since(start.registry, after, it) }
  }
}

// Nor does anything that's finished or let out when the next year begins.
pub proof fn turns_outlast_the_year(start: Game, before: Registry, after: Registry) {
  require keeps_owners(before, after), leaves_no_rival_idle(start, before)
  claim leaves_no_rival_idle(start, after)

  prove every it: Invention {
    is_taken_since(start.registry, before, it) == is_taken_since(start.registry, after, it)
  }

  prove every rival: Workshop {
    has_begun(start.registry, before, rival) == has_begun(start.registry, after, rival)
  }
}

// What rivals begin changes no patent.
pub proof fn still_within_term(before: Registry, after: Registry, payment: Payment) {
  require only_begins(before, after), is_within_term(before, payment)
  claim is_within_term(after, payment)
}
