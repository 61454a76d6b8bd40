// Whole games, with each year checked against the plain rules in model.tests.
import random
import ./game { Game, Move }
import ./helpers { Style, next_move }
import ./inventions { Invention }
import ./model { Model }
import ./web { Seed, Web }

// A simple player never deals in quarters or gives up an old secret, so this one has whims too.
// They may be refused.
fn whimsical_move(game: Game, style: Style, edit rng: random.Rng) -> Move {
  patented = Invention.all.filter(it => game.registry.patent(it) is not none)
  owned = game.registry.discoveries_of(:you)
  whims: List<Move> = match rng.below(10) {
    0 | 1 => patented.map(it => Move.sell_quarter(it))
    2 => patented.map(it => Move.buy_quarter(it))
    3 => owned.flat_map(it => [
      Move.keep_secret(it),
      :disclose(it, :patent),
      :disclose(it, :publish),
    ])
    4 => Invention.all.map(it => Move.fund(it)) + [Move.expand]
    else => []
  }

  if whims.is_empty() { next_move(game, style) } else { whims[rng.below(whims.size)] }
}

fn audited_game(seed: Seed, style: Style) -> Game {
  var game = Game(Web(seed)), rng = random.new(seed)
  while not game.is_over() {
    move = whimsical_move(game, style, edit rng)
    model = Model.of(game)
    entered = game.books.payments.size
    game.play(move) catch _ { continue }
    if move == :end_year {
      booked = game.books.payments[entered..]
      expect booked.filter(it => not (it.reason is :experiment(_) | :licence(_, _)))
        == model.income()
    }
  }

  game
}

test "in any town, each year's income and royalties go into the books" (seed: Seed, style: Style) {
  set_time_limit(120s)
  expect audited_game(seed, style).year == 1871
}

test "the audited games reach the cases that are easy to get wrong" {
  set_time_limit(120s)
  games = [1, 2, 1821].flat_map(seed => Style.all.map(style => audited_game(seed, style)))

  // A maker pays a royalty under a patent of which it holds a quarter.
  expect games.any(game => {
    game.books.payments.any(it => it.reason is :royalty(_, _) and it.payer == it.payee)
  })

  // A device that pays a royalty has orders in the same year.
  expect games.any(game => {
    game.books.payments.any(it => {
      it.reason is :royalty(patented, device)
        and patented != device
        and game.books.payments.any(
          other => other.year == it.year and other.reason is :orders(sold, _) and sold == device
        )
    })
  })
}
