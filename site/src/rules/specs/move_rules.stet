// What the player's moves must do, for the claims on `Game.play`. None of this runs.
import ../books { Payment }
import ../broker
import ../game { Game, Move }
import ../inventions { Invention }
import ../patent { moves_a_quarter }

pub spec fn answers(move: Move, invention: Invention) -> Bool {
  move is :keep_secret(it) | :disclose(it, _) and it == invention
}

// No money or time passes, and no work changes unless the player was being asked about it.
pub spec fn only_answers(before: Game, after: Game) -> Bool {
  identical(after.books, before.books)
    and (after.year, after.premises) == (before.year, before.premises)
    and every invention: Invention {
      before.undecided.has(invention)
        or after.registry.works.get(invention) == before.registry.works.get(invention)
    }
}

// The seller gives up one quarter, and is paid the price for it.
pub spec fn makes_the_deal(
  before: Game,
  after: Game,
  patented: Invention,
  proposed: broker.Deal?,
) -> Bool {
  proposed is some(deal)
    and before.registry.patent(patented) is some(held)
    and after.registry.patent(patented) is some(dealt)
    and moves_a_quarter(held, dealt, deal.seller, deal.buyer)
    and after.books.payments
      == before.books.payments + [
        Payment {
          year: after.year,
          payer: :workshop(deal.buyer),
          payee: :workshop(deal.seller),
          pounds: deal.pounds,
          reason: :quarter(patented),
        },
      ]
}
