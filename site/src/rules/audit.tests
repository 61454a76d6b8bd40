// Whole games, with each move checked against the plain rules in model.tests.
import random
import ./earnings
import ./game { Game, Move }
import ./helpers { Style, next_move, try_to_play }
import ./inventions { Invention }
import ./legacy
import ./model { Model, Stop }
import ./registry { Disclosure }
import ./web { Seed, Web }
import ./workshops { Workshop }

// A simple player never copies, deals in quarters or gives up an old secret, so this one has whims
// too. They may be refused. Only one who's generous ever lets rivals use a patent free.
fn whimsical_move(game: Game, style: Style, is_generous: Bool, edit rng: random.Rng) -> Move {
  patented = Invention.all.filter(it => game.registry.patent(it) is not none)
  owned = game.registry.discoveries_of(:you)
  whims: List<Move> = match rng.below(10) {
    0 | 1 => patented.map(it => Move.sell_quarter(it))
    2 => patented.map(it => Move.buy_quarter(it))
    3 => owned.flat_map(it => [
      Move.keep_secret(it),
      :disclose(it, :patent),
      :disclose(it, :publish),
    ])
    4 => Invention.all.map(it => Move.fund(it)) + [Move.expand]
    5 => Invention.all.map(it => Move.fund_copy(it))
    6 => game.ready_to_copy().map(it => Move.fund_copy(it))
    7 if is_generous => (patented + owned).map(it => Move.waive(it))
    else => []
  }

  if whims.is_empty() { next_move(game, style) } else { whims[rng.below(whims.size)] }
}

// Plays a whole game. `step` is given each move that the player thinks of, and has to play it.
fn whimsical_game(seed: Seed, style: Style, is_generous: Bool, step: fn(edit Game, Move)) -> Game {
  var game = Game(Web(seed)), rng = random.new(seed)
  while not game.is_over() {
    move = whimsical_move(game, style, is_generous, edit rng)
    step(edit game, move)
  }

  game
}

// Something that happened in a rival's turn. Games that had none of these would test very little.
type Turn =
  | began
  | waited
  | passed_over_a_better
  | broke_a_tie
  | preferred_a_copy
  | preferred_an_experiment

// Sees that a rival began the affordable project with the best return, and begins it in the model.
fn audit_turn(edit model: Model, rival: Workshop, after: Game, edit seen: Set<Turn>) {
  begun = Invention.all.filter(it => {
    work = after.registry.works.get(it) else return false
    (work.owner == rival and work.begun == model.year)
      or (work.replica is some(replica) and replica.copier == rival and replica.begun == model.year)
  })

  open = Invention.all.filter(it => model.has_free_bench(rival) and model.is_open_to(rival, it))
  affordable = open.filter(it => model.can_afford(rival, it))
  best_return = affordable.map(it => model.return_on(rival, it)).max() else {
    expect begun.is_empty()
    if not open.is_empty() { seen.add(:waited) }
    return
  }

  // Only an exact tie goes to the earlier invention.
  best = affordable.filter(it => model.return_on(rival, it) == best_return)
  expect begun == [best[0]]

  seen.add(:began)
  is_copy = model.ideas.has(best[0])
  if affordable.any(it => model.ideas.has(it) != is_copy) {
    seen.add(if is_copy { :preferred_a_copy } else { :preferred_an_experiment })
  }

  if best.size > 1 { seen.add(:broke_a_tie) }
  if open.any(it => model.return_on(rival, it) > best_return) { seen.add(:passed_over_a_better) }

  model.begin(rival, best[0])
}

// Tries a move on both the game and the model, and sees that they agree.
fn audit_move(edit game: Game, move: Move, edit seen: Set<Turn>) {
  var model = Model.of(game)
  if move is :waive(patented) { audit_offer(game, patented) }
  is_accepted = try_to_play(edit game, move)
  if move == :end_year {
    expect is_accepted
    for rival in model.turn_order() { audit_turn(edit model, rival, game, edit seen) }
    model.close_year()
  } else {
    expect is_accepted == model.play(move)
  }

  expect Model.of(game) == model
  expect game.registry.works.all((it, work) => (work.stage is :secret) == model.is_secret(it))
  expect Invention.all.all(it => game.would_be_copiers(it) == model.rivals_who_could_copy(it))
}

fn audited_game(seed: Seed, style: Style, edit seen: Set<Turn>, is_generous: Bool = false) -> Game {
  ended = whimsical_game(seed, style, is_generous, (edit game, move) => {
    audit_move(edit game, move, edit seen)
  })

  expect Workshop.all.all(it => ended.fortune(it) == Model.of(ended).fortune(it))
  audit_reckoning(ended)
  audit_waivers(ended)
  ended
}

// The card has its button just when the move is allowed, and says how far the income would fall.
fn audit_offer(game: Game, patented: Invention) {
  var after = Model.of(game)
  expect game.can_waive(patented) == after.play(:waive(patented))
  if game.can_waive(patented) {
    expect game.royalties_from_rivals(patented)
      == Model.of(game).net_income(:you) - after.net_income(:you)
  }
}

// From the year in which the player lets rivals off, only the town pays the player under that
// patent.
fn audit_waivers(game: Game) {
  for payment in game.books.payments {
    if payment.reason is :royalty(patented, _) | :licence(patented, _)
        and game.registry.patent(patented)?.waived is some(year)
        and payment.year >= year {
      expect payment.payer == :town or payment.payee != :workshop(:you)
    }
  }
}

// Whatever a payment was for, the reckoning and the receipts neither miss it nor count it twice.
fn audit_reckoning(game: Game) {
  for gainer in Workshop.all {
    received = game.books.payments.filter(it => it.payee == :workshop(gainer))
    var credited = 0
    for source in Workshop.all.filter(it => it != gainer) {
      // The source paid this, or would have had it as the inventor if it had kept its quarters.
      direct = received.filter(it => match it.payer {
        :workshop(payer) => payer == source
        :town => it.reason is :royalty(under, _) and game.registry.works[under].owner == source
      })

      profit = legacy.profit(game, gainer, source)
      expect profit.total() - profit.orders - profit.sales == direct.sum(it => it.pounds)
      credited += profit.total()
    }

    expect credited <= received
      .filter(it => not (it.reason is :savings | :trade | :lectures))
      .sum(it => it.pounds)
  }

  yours = game.books.payments.filter(it => it.payee == :workshop(:you) and it.reason != :savings)
  for turn, receipts in earnings.receipts_by_year(game.books.payments) {
    expect receipts.sum() == yours.filter(it => it.year == 1821 + turn).sum(it => it.pounds)
  }
}

test "in any town, every move and every rival's turn keeps the plain rules" (
  seed: Seed,
  style: Style,
  is_generous: Bool,
) {
  set_time_limit(120s)
  var seen = Set<Turn>()
  expect audited_game(seed, style, edit seen, is_generous: is_generous).year == 1871
}

test "the audited games reach the cases that are easy to get wrong" {
  set_time_limit(120s)
  var games = List<Game>(), seen = Set<Turn>()

  // In the last town, a rival picks just after selling a quarter of a patent of that same year.
  for seed in [1, 2, 1821, 827155] {
    for style in Style.all { games.push(audited_game(seed, style, edit seen)) }
  }

  expect Turn.all.all(turn => seen.has(turn))

  expect games.any(game => game.premises == :institute)

  // The player copies and is copied, rivals copy each other, and a copy outlasts a publication.
  copied = games.flat_map(game => game.registry.works.values()).filter(it => it.replica is not none)
  expect copied.any(it => it.second_maker() == :you) and copied.any(it => it.owner == :you)
  expect copied.any(it => it.owner != :you and it.second_maker() != :you)
  expect copied.any(it => it.owner == :you and it.stage is :published(_))

  // A copier pays a royalty to someone who has bought a quarter.
  expect games.any(game => {
    works = game.registry.works
    game.books.payments.any(it => {
      it.reason is :royalty(patented, device)
        and works[device].second_maker() is some(copier)
        and it.payer == :workshop(copier)
        and it.payee != :workshop(works[patented].owner)
    })
  })

  // The player buys a quarter of a rival's patent.
  expect games.any(game => {
    game.books.payments.any(it => {
      it.reason is :quarter(patented) and game.registry.works[patented].owner != :you
    })
  })

  // A maker pays a royalty under a patent of which it holds a quarter.
  expect games.any(game => {
    game.books.payments.any(it => it.reason is :royalty(_, _) and it.payer == it.payee)
  })

  // A device that pays a royalty has orders in the same year.
  expect games.any(game => {
    game.books.payments.any(it => {
      it.reason is :royalty(patented, device)
        and patented != device
        and game.books.payments.any(
          other => other.year == it.year and other.reason is :orders(sold, _) and sold == device
        )
    })
  })
}

test "the audited games reach waived patents whose quarters are held and traded" {
  set_time_limit(120s)
  var games = List<Game>(), seen = Set<Turn>()
  for seed in [1, 2, 1821] {
    for style in [Style.patenting, :shrewd] {
      games.push(audited_game(seed, style, edit seen, is_generous: true))
    }
  }

  since_waivers = games.flat_map(game => game.books.payments.filter(it => {
    it.reason is :royalty(patented, _) | :licence(patented, _) | :quarter(patented)
      and game.registry.patent(patented)?.waived is some(year)
      and it.year > year
      and it.payer != :town
  }))

  expect since_waivers.any(it => it.reason is :licence(_, _))
  expect since_waivers.any(it => it.reason is :royalty(_, _))
  expect since_waivers.any(it => it.reason is :quarter(_) and it.payee == :workshop(:you))
  expect since_waivers.any(it => it.reason is :quarter(_) and it.payer == :workshop(:you))
}

// Skips ahead. `seen` gets the cause to stop, if there was only one.
fn audit_skip(edit game: Game, edit seen: Set<Stop>) {
  var stepped = copy game
  for _ in 0..5 {
    year_before = Model.of(stepped)
    stepped.play(:end_year)
    stops = Model.of(stepped).stops(Model.of(game), year_before)
    if stops is [only] { seen.add(only) }
    if not stops.is_empty() { break }
  }

  game.play(:skip_ahead)
  expect game == stepped
}

// The player skips ahead wherever they would have ended the year.
fn audit_skips(seed: Seed, style: Style, edit seen: Set<Stop>, is_generous: Bool = false) {
  _ = whimsical_game(seed, style, is_generous, (edit game, move) => {
    if move == :end_year {
      audit_skip(edit game, edit seen)
    } else {
      _ = try_to_play(edit game, move)
    }
  })
}

test "skipping ahead is ending each year in turn, up to the first cause to stop" (
  seed: Seed,
  style: Style,
  is_generous: Bool,
) {
  set_time_limit(120s)
  var seen = Set<Stop>()
  audit_skips(seed, style, edit seen, is_generous: is_generous)
}

test "the audited skips stop for each cause by itself" {
  var seen = Set<Stop>()
  for seed in [1, 2, 3, 1821] {
    for style in Style.all { audit_skips(seed, style, edit seen) }
  }

  expect Stop.all.filter(stop => not seen.has(stop)).is_empty()
}

// Something that bore on a question's figures.
type Circumstance = owed_to_others | owed_to_yourself | had_orders | was_being_copied | was_in_1871

// Each answer's figure is as far from the secret's as the player's income would then be.
fn audit_question(game: Game, secret: Invention, edit seen: Set<Circumstance>) {
  figure_for = earnings.earnings_on_terms(game.registry, game.premises, secret, _, game.year)
  kept = figure_for(none)
  before = Model.of(game)
  for way in Disclosure.all {
    var after = copy before
    if after.play(:disclose(secret, way)) {
      expect figure_for(way).total() - kept.total()
        == after.net_income(:you) - before.net_income(:you)
      if game.is_time_up() { seen.add(:was_in_1871) }
    }
  }

  for payment in game.payments_due() {
    if payment.payer == :workshop(:you) and payment.reason is :royalty(_, it) and it == secret {
      seen.add(if payment.payee == payment.payer { :owed_to_yourself } else { :owed_to_others })
    }
  }

  if kept.orders > 0 { seen.add(:had_orders) }
  if game.registry.is_copied(secret) { seen.add(:was_being_copied) }
}

// A secret is tried whenever it's asked about, and again in each year that it's kept.
fn audit_questions(seed: Seed, style: Style, edit seen: Set<Circumstance>) {
  _ = whimsical_game(seed, style, is_generous: true, step: (edit game, move) => {
    for it in Invention.all {
      if game.undecided.has(it) or (move == :end_year and game.registry.is_secret_of(:you, it)) {
        audit_question(game, it, edit seen)
      }
    }

    _ = try_to_play(edit game, move)
  })
}

test "in any town, a question's figures differ by just what the player's income would" (
  seed: Seed,
  style: Style,
) {
  set_time_limit(120s)
  var seen = Set<Circumstance>()
  audit_questions(seed, style, edit seen)
}

test "the audited questions meet each circumstance that bears on their figures" {
  set_time_limit(120s)
  var seen = Set<Circumstance>()
  for seed in 1..=20 {
    for style in Style.all { audit_questions(seed, style, edit seen) }
  }

  expect Circumstance.all.filter(it => not seen.has(it)).is_empty()
}
