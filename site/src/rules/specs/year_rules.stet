// What must happen when a year ends: its income is booked, and each rival has its turn. None of
// this runs.
import ../books { Payment, entered_since, is_bill }
import ../game { Game }
import ../income
import ../inventions { Invention }
import ../registry { Registry }
import ../workshops { Workshop }
import ./discovery_rules { keeps_owners }
import ./project_rules {
  full_price, has_begun, is_idle, is_taken_since, is_within_reach, only_begins, takes_up,
}
import ./royalty_rules { is_within_term, must_pay_for, pays_royalties }
import ./waiver_rules { is_let_off }

part year_lemmas

// One year passes. The rivals' bills go into the books, and after them all that was due for that
// year, with each of its royalties but the parts that the player has waived. Nothing else does, and
// no earlier entry changes.
pub spec fn books_the_year(before: Game, after: Game) -> Bool {
  opaque

  entered = entered_since(before.books, after.books)
  bills = entered.filter(is_bill)
  in_full = income.before_waivers(before.registry, before.premises, before.year)
  after.year == before.year + 1
    and after.books.payments == before.books.payments + bills + before.payments_due()
    and before.payments_due() == in_full.filter(it => not is_let_off(before.registry, it))
    and pays_royalties(in_full, before.registry, before.year)
}

pub spec fn leaves_no_rival_idle(before: Game, after: Registry) -> Bool {
  every rival: Workshop { rival == :you or has_had_its_turn(before, after, rival) }
}

// A rival with a free bench has begun something, unless others took all that it could afford.
pub spec fn has_had_its_turn(before: Game, after: Registry, rival: Workshop) -> Bool {
  if is_idle(before.registry, rival) and not has_begun(before.registry, after, rival) {
    every it: Invention {
      if is_within_reach(before.registry, rival, before.cash(rival), it, before.year) {
        is_taken_since(before.registry, after, it)
      }
    }
  } else {
    true
  }
}
