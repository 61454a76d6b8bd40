// What must happen when a year ends or an experiment begins, for the claims in game.stet. None of
// this runs.
import ./books { Books, Payment, is_bill }
import ./game { Game }
import ./inventions { Invention }
import ./prospects
import ./registry { Registry }
import ./rivals { is_within_reach }
import ./royalties
import ./royalty_rules { account_of, pays_royalties }
import ./workshops { Workshop }

// One year passes. The rivals' bills go into the books, and after them all that was due for that
// year, with each of its royalties. Nothing else does, and no earlier entry changes.
pub spec fn books_the_year(before: Game, after: Game) -> Bool {
  opaque

  entered = entered_since(before.books, after.books)
  bills = entered.filter(is_bill)
  after.year == before.year + 1
    and after.books.payments == before.books.payments + bills + before.payments_due()
    and pays_royalties(entered, before.registry, before.year)
}

// The workshop pays an experiment's full price, and each licence fee in it goes to the holders.
pub spec fn pays_its_bill(
  before: Game,
  after: Game,
  workshop: Workshop,
  invention: Invention,
) -> Bool {
  opaque

  entered = entered_since(before.books, after.books)
  price = prospects.full_price(before.registry, workshop, invention, before.year)
  entered.all(it => it.payer == :workshop(workshop))
    and entered.sum(it => it.pounds) == price
    and every need: Invention {
      prospects.pays_for_licence(entered, before.registry, workshop, need, invention, before.year)
    }
}

pub spec fn adds_only_bills(before: Books, after: Books) -> Bool {
  entered = entered_since(before, after)
  after.payments == before.payments + entered and entered.all(is_bill)
}

pub spec fn entered_since(before: Books, after: Books) -> [Payment] {
  after.payments[min(before.payments.size, after.payments.size)..]
}

// The bills that come before a year's income are no part of it.
pub proof fn bills_then_income(bills: [Payment], due: [Payment]) {
  require bills.all(is_bill), not due.any(is_bill)
  claim (bills + due).filter(is_bill) == bills
  claim every device: Invention { account_of(device, bills + due) == account_of(device, due) }

  prove every device: Invention { account_of(device, bills).is_empty() }
}

pub spec fn leaves_no_rival_idle(before: Game, after: Registry) -> Bool {
  every rival: Workshop { rival == :you or has_had_its_turn(before, after, rival) }
}

// A rival with a free bench has begun something, unless others took all that it could afford.
pub spec fn has_had_its_turn(before: Game, after: Registry, rival: Workshop) -> Bool {
  if is_idle(before.registry, rival) and not has_begun(before.registry, after, rival) {
    every it: Invention {
      if is_within_reach(before.registry, rival, before.cash(rival), it, before.year) {
        after.works.has(it)
      }
    }
  } else {
    true
  }
}

pub spec fn is_idle(registry: Registry, workshop: Workshop) -> Bool {
  every it: Invention {
    not (registry.works.get(it) is some(work)
      and work.owner == workshop
      and work.stage is :underway)
  }
}

pub spec fn has_begun(before: Registry, after: Registry, workshop: Workshop) -> Bool {
  any it: Invention {
    not before.works.has(it) and after.works.get(it)?.owner == workshop
  }
}

// Experiments may have been begun, and nothing else has changed.
pub spec fn only_begins(before: Registry, after: Registry) -> Bool {
  identical(after.web, before.web) and every it: Invention {
    after.works.get(it) == before.works.get(it)
      or (not before.works.has(it) and after.works.get(it)?.stage == :underway)
  }
}

pub spec fn keeps_owners(before: Registry, after: Registry) -> Bool {
  every it: Invention { after.works.get(it)?.owner == before.works.get(it)?.owner }
}

// What one rival begins changes neither another's prices nor its access.
pub proof fn still_within_reach(
  before: Registry,
  after: Registry,
  rival: Workshop,
  cash_before: Int,
  cash_after: Int,
  year: Int,
) {
  require only_begins(before, after), cash_before <= cash_after
  claim every it: Invention {
    if is_within_reach(before, rival, cash_before, it, year) and not after.works.has(it) {
      is_within_reach(after, rival, cash_after, it, year)
    }
  }

  prove every it: Invention {
    royalties.must_pay_for(after, rival, it, year)
      == royalties.must_pay_for(before, rival, it, year)
  }

  prove every it: Invention {
    prospects.full_price(after, rival, it, year) == prospects.full_price(before, rival, it, year)
  }
}
