// What the player's moves must do, for the claims on `Game.play`. None of this runs.
import ../books { Payment }
import ../broker
import ../calendar { closing_year }
import ../game { Game, Move }
import ../inventions { Invention }
import ../patent { moves_a_quarter }
import ../registry { Registry }
import ./discovery_rules { awaits_choice, is_untold }
import ./project_rules { can_take_up, pays_its_bill, takes_up }
import ./waiver_rules { waives }
import ./year_rules { books_the_year, leaves_no_rival_idle }

// The moves that are sure to be accepted. A move that neither this nor `must_refuse` covers is left
// to the tests.
pub spec fn must_accept(game: Game, move: Move) -> Bool {
  match move {
    :fund(it) => not game.registry.works.has(it) and can_take_up(game, it)
    :fund_copy(it) => game.registry.works.has(it) and can_take_up(game, it)
    :keep_secret(it) | :disclose(it, :patent) => awaits_choice(game, it)
    // Before 1871 an older secret can be published too, even while it's being copied.
    :disclose(it, :publish) =>
      awaits_choice(game, it) or (game.registry.is_secret_of(:you, it) and game.year < closing_year)
    :waive(it) => game.can_waive(it)
    :end_year | :skip_ahead => game.year < closing_year
    :expand | :sell_quarter(_) | :buy_quarter(_) => false
  }
}

// In 1871 only an answer to an open question is allowed, so nothing is once the game is over. A
// project or a waiver is allowed only where it must be.
pub spec fn must_refuse(game: Game, move: Move) -> Bool {
  is_answer = any it in game.undecided { answers(move, it) }
  (game.year == closing_year and not is_answer)
    or (move is :fund(_) | :fund_copy(_) | :waive(_) and not must_accept(game, move))
}

// What a move has done, once it's been accepted.
pub spec fn carries_out(before: Game, after: Game, move: Move) -> Bool {
  match move {
    :fund(it) => begins_your_project(before, after, it)
    :fund_copy(it) => begins_your_project(before, after, it)
      and after.registry.works.get(it)?.replica?.begun == after.year
    :keep_secret(_) => true
    :disclose(it, :patent) => after.registry.patent(it)?.expires == after.year + 14
    :disclose(it, :publish) => after.registry.works.get(it)?.stage == :published(after.year)
    :expand => Int(after.premises) == Int(before.premises) + 1
      and after.cash(:you) == before.cash(:you) - after.premises.price
    :sell_quarter(it) => makes_the_deal(before, after, it, broker.bid(before, it))
    :buy_quarter(it) => makes_the_deal(before, after, it, broker.offer(before, it))
    // Nothing that rivals have paid is paid back.
    :waive(it) => waives(before.registry, after.registry, it, after.year)
      and identical(after.books, before.books)
    :end_year => after.year > before.year
      and books_the_year(before, after)
      and leaves_no_rival_idle(before, after.registry)
    :skip_ahead => after.year > before.year
  }
}

spec fn begins_your_project(before: Game, after: Game, invention: Invention) -> Bool {
  pays_its_bill(before, after, :you, invention)
    and takes_up(before.registry, after.registry, :you, invention)
}

// The seller gives up one quarter, and is paid the price for it.
pub spec fn makes_the_deal(
  before: Game,
  after: Game,
  patented: Invention,
  proposed: broker.Deal?,
) -> Bool {
  proposed is some(deal)
    and before.registry.patent(patented) is some(held)
    and after.registry.patent(patented) is some(dealt)
    and moves_a_quarter(held, dealt, deal.seller, deal.buyer)
    and after.books.payments
      == before.books.payments + [
        Payment {
          year: after.year,
          payer: :workshop(deal.buyer),
          payee: :workshop(deal.seller),
          pounds: deal.pounds,
          reason: :quarter(patented),
        },
      ]
}

// A question stays until the player answers it or ends the year.
pub spec fn leaves_questions_open(before: Game, after: Game, move: Move) -> Bool {
  every it in before.undecided {
    after.undecided.has(it) or answers(move, it) or move is :end_year | :skip_ahead
  }
}

// A secret opens only by a finished copy, or when the player lets it out.
pub spec fn leaves_secrets_untold(before: Registry, after: Registry, move: Move) -> Bool {
  every it: Invention {
    if before.is_secret_of(:you, it) and not (move is :disclose(told, _) and told == it) {
      is_untold(after, it)
    }
  }
}

// No money or time passes, and no work changes unless the player was being asked about it.
pub spec fn only_answers(before: Game, after: Game) -> Bool {
  identical(after.books, before.books)
    and (after.year, after.premises) == (before.year, before.premises)
    and every invention: Invention {
      before.undecided.has(invention)
        or after.registry.works.get(invention) == before.registry.works.get(invention)
    }
}

spec fn answers(move: Move, invention: Invention) -> Bool {
  move is :keep_secret(it) | :disclose(it, _) and it == invention
}
