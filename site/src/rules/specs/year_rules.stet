// What must happen when a year ends or a project begins, for the claims in game.stet. None of
// this runs.
import ../books { Books, Payment, is_bill }
import ../game { Game }
import ../income
import ../inventions { Invention }
import ../prospects
import ../registry { Registry, Work }
import ../rivals { is_within_reach }
import ./royalty_rules { is_within_term, must_pay_for, pays_for_licence, pays_royalties }
import ./waiver_rules { is_let_off }
import ../workshops { Workshop }

// One year passes. The rivals' bills go into the books, and after them all that was due for that
// year, with each of its royalties but the parts that the player has waived. Nothing else does, and
// no earlier entry changes.
pub spec fn books_the_year(before: Game, after: Game) -> Bool {
  opaque

  entered = entered_since(before.books, after.books)
  bills = entered.filter(is_bill)
  in_full = income.before_waivers(before.registry, before.premises, before.year)
  after.year == before.year + 1
    and after.books.payments == before.books.payments + bills + before.payments_due()
    and before.payments_due() == in_full.filter(it => not is_let_off(before.registry, it))
    and pays_royalties(in_full, before.registry, before.year)
}

// The workshop pays an experiment's full price, even for a copy, and each licence fee in it goes to
// the holders.
pub spec fn pays_its_bill(
  before: Game,
  after: Game,
  workshop: Workshop,
  invention: Invention,
) -> Bool {
  opaque

  entered = entered_since(before.books, after.books)
  price = prospects.full_price(before.registry, workshop, invention, before.year)
  entered.all(it => it.payer == :workshop(workshop))
    and entered.sum(it => it.pounds) == price
    and every need: Invention {
      pays_for_licence(entered, before.registry, workshop, need, invention, before.year)
    }
}

pub spec fn adds_only_bills(before: Books, after: Books) -> Bool {
  entered = entered_since(before, after)
  after.payments == before.payments + entered and entered.all(is_bill)
}

pub spec fn entered_since(before: Books, after: Books) -> [Payment] {
  after.payments[min(before.payments.size, after.payments.size)..]
}

// The bills that come before a year's income are no part of it.
pub proof fn bills_then_income(bills: [Payment], due: [Payment]) {
  require bills.all(is_bill), not due.any(is_bill)
  claim (bills + due).filter(is_bill) == bills
}

pub spec fn leaves_no_rival_idle(before: Game, after: Registry) -> Bool {
  every rival: Workshop { rival == :you or has_had_its_turn(before, after, rival) }
}

// A rival with a free bench has begun something, unless others took all that it could afford.
pub spec fn has_had_its_turn(before: Game, after: Registry, rival: Workshop) -> Bool {
  if is_idle(before.registry, rival) and not has_begun(before.registry, after, rival) {
    every it: Invention {
      if is_within_reach(before.registry, rival, before.cash(rival), it, before.year) {
        is_taken_since(before.registry, after, it)
      }
    }
  } else {
    true
  }
}

pub spec fn is_idle(registry: Registry, workshop: Workshop) -> Bool {
  every it: Invention {
    not (registry.works.get(it) is some(work)
      and ((work.owner == workshop and work.stage is :underway)
        or (work.replica is some(replica)
          and replica.copier == workshop
          and not replica.is_finished)))
  }
}

pub spec fn has_begun(before: Registry, after: Registry, workshop: Workshop) -> Bool {
  any it: Invention { takes_up(before, after, workshop, it) }
}

// The workshop has begun the experiment, or the copy if the invention was taken already.
pub spec fn takes_up(
  before: Registry,
  after: Registry,
  workshop: Workshop,
  invention: Invention,
) -> Bool {
  if before.works.has(invention) {
    not before.is_copied(invention) and after.works.get(invention)?.replica?.copier == workshop
  } else {
    after.works.get(invention)?.owner == workshop
  }
}

spec fn is_taken_since(before: Registry, after: Registry, invention: Invention) -> Bool {
  if before.works.has(invention) { after.is_copied(invention) } else { after.works.has(invention) }
}

// Experiments and copies may have been begun, and nothing else has changed.
pub spec fn only_begins(before: Registry, after: Registry) -> Bool {
  identical(after.web, before.web) and every it: Invention {
    after.works.get(it) == before.works.get(it)
      or (not before.works.has(it) and after.works.get(it)?.stage == :underway)
      or (before.works.get(it) is some(was)
        and after.works.get(it) is some(now)
        and was.replica is none
        and (now.owner, now.begun, now.found, now.stage)
          == (was.owner, was.begun, was.found, was.stage))
  }
}

pub spec fn keeps_owners(before: Registry, after: Registry) -> Bool {
  every it: Invention {
    after.works.get(it)?.owner == before.works.get(it)?.owner
      and after.works.get(it)?.replica?.copier == before.works.get(it)?.replica?.copier
  }
}

// If it's a rival's patent or publication, it dates from the year that the standings give for that
// rival, and that year has come.
pub spec fn was_let_out_on_time(invention: Invention, work: Work, year: Int) -> Bool {
  years_secret = match work.owner {
    :thorne if invention.kind != :theory => 7
    :okoro if invention.kind == :device => 3
    else => 0
  }

  work.owner == :you or match work.stage {
    :patented(patent) => patent.granted == work.found + years_secret <= year
    :published(printed) => printed == work.found + years_secret <= year
    :underway | :secret | :out => true
  }
}

// What one rival begins changes neither another's prices nor its access.
proof fn still_within_reach(
  before: Registry,
  after: Registry,
  rival: Workshop,
  cash_before: Int,
  cash_after: Int,
  year: Int,
) {
  require only_begins(before, after), cash_before <= cash_after
  claim every it: Invention {
    if is_within_reach(before, rival, cash_before, it, year)
        and not is_taken_since(before, after, it) {
      is_within_reach(after, rival, cash_after, it, year)
    }
  }

  prove every it: Invention {
    must_pay_for(after, rival, it, year) == must_pay_for(before, rival, it, year)
  }

  prove every it: Invention {
    prospects.full_price(after, rival, it, year) == prospects.full_price(before, rival, it, year)
  }
}

// What other rivals begin takes up none of this one's bench.
pub proof fn still_idle(before: Registry, after: Registry, rival: Workshop) {
  require only_begins(before, after), not has_begun(before, after, rival)
  claim if is_idle(before, rival) { is_idle(after, rival) }
}

// A rival's turn counts for the whole year, whatever earlier rivals began.
pub proof fn turn_counts_from_the_start(
  start: Game,
  before: Game,
  after: Registry,
  rival: Workshop,
) {
  require only_begins(start.registry, before.registry), only_begins(before.registry, after)
  require before.year == start.year, before.cash(rival) >= start.cash(rival)
  require if is_idle(start.registry, rival) { is_idle(before.registry, rival) }
  require has_had_its_turn(before, after, rival)
  claim has_had_its_turn(start, after, rival)

  still_within_reach(
    start.registry,
    before.registry,
    rival,
    start.cash(rival),
    before.cash(rival),
    start.year,
  )
  prove every it: Invention {
    if takes_up(before.registry, after, rival, it) { takes_up(start.registry, after, rival, it) }
  }
}

// What a later rival begins undoes no earlier rival's turn.
pub proof fn turn_stays_had(start: Game, before: Registry, after: Registry, rival: Workshop) {
  require only_begins(before, after)
  claim if has_had_its_turn(start, before, rival) { has_had_its_turn(start, after, rival) }

  prove every it: Invention {
    if takes_up(start.registry, before, rival, it) { takes_up(start.registry, after, rival, it) }
  }

  prove every it: Invention {
    if is_taken_since(start.registry, before, it) { is_taken_since(start.registry, after, it) }
  }
}

// Nor does anything that's finished or let out when the next year begins.
pub proof fn turns_outlast_the_year(start: Game, before: Registry, after: Registry) {
  require keeps_owners(before, after), leaves_no_rival_idle(start, before)
  claim leaves_no_rival_idle(start, after)

  prove every it: Invention {
    is_taken_since(start.registry, before, it) == is_taken_since(start.registry, after, it)
  }

  prove every rival: Workshop {
    has_begun(start.registry, before, rival) == has_begun(start.registry, after, rival)
  }
}

// What rivals begin changes no patent.
pub proof fn still_within_term(before: Registry, after: Registry, payment: Payment) {
  require only_begins(before, after), is_within_term(before, payment)
  claim is_within_term(after, payment)
}
