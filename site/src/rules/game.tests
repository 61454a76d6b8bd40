import ./helpers { Style, allows, next_move, pass_years, play_out, round_web, web_with_busy_rivals }
import ./web { Seed }

// No rival can afford to copy the wire, so they're all idle for as long as it's a secret.
fn web_with_idle_rivals() -> Web {
  var web = round_web()
  web.plans[Int(Invention.wire)].cost = 1_000_000
  web
}

test "an experiment is paid for at once, and its discovery arrives on time" {
  var game = Game(round_web())
  game.play(:fund(:cell))
  expect game.cash(:you) == 500

  pass_years(edit game, 1)
  expect game.registry.discovery(:cell) is none and game.undecided.is_empty()
  pass_years(edit game, 1)
  expect game.undecided == [:cell]

  // Each year brought £140 from the trade and £100 from the wire.
  expect game.cash(:you) == 980
}

test "each obstacle to an experiment has its own refusal" {
  var web = web_with_idle_rivals()
  web.plans[Int(Invention.spur_wheel)].cost = 601
  var game = Game(web)
  expect game.play(:fund(:wire)) fails Refusal.taken
  expect game.play(:fund(:telegraph)) fails Refusal.no_access
  expect game.play(:fund(:spur_wheel)) fails Refusal.too_poor
  game.play(:fund(:cell))
  expect game.play(:fund(:silk_wire)) fails Refusal.no_bench
  pass_years(edit game, 49)
  expect game.play(:fund(:silk_wire)) fails Refusal.too_late
  pass_years(edit game, 1)
  expect game.play(:end_year) fails Refusal.game_over
}

test "larger premises cost money and add a bench" {
  var game = Game(round_web())
  game.play(:expand)
  expect (game.cash(:you), game.free_benches(:you)) == (350, 2)
  expect game.play(:expand) fails Refusal.too_poor
}

test "the player can spend their last pound on larger premises, and no more" {
  for (cost, can_expand) in [(350, true), (351, false)] {
    var web = round_web()
    web.plans[Int(Invention.cell)].cost = cost
    var game = Game(web)
    game.play(:fund(:cell))
    expect allows(game, :expand) == can_expand
  }
}

test "each of the premises has one more bench, up to the institute's four" {
  var game = Game(web_with_idle_rivals())
  pass_years(edit game, 30)
  steps = [(Invention.cell, 250), (:silk_wire, 1200), (:spur_wheel, 5000)]
  for (invention, price) in steps {
    game.play(:fund(invention))
    expect game.play(:fund(:carbon_spark)) fails Refusal.no_bench
    cash = game.cash(:you)
    game.play(:expand)
    expect game.cash(:you) == cash - price
  }

  game.play(:fund(:galvanometer))
  expect game.play(:fund(:carbon_spark)) fails Refusal.no_bench
  expect game.play(:expand) fails Refusal.not_possible
}

test "rivals take up a published idea that year, but not what the player has picked" {
  var game = Game(round_web())
  game.play(:disclose(:wire, :publish))
  game.play(:fund(:cell))
  game.play(:end_year)
  expect game.registry.works[:cell].owner == :you
  expect Workshop.all.all(workshop => game.registry.experiments_of(workshop).size == 1)
}

test "each rival that builds on a patent buys a licence" {
  var game = Game(round_web())
  game.play(:disclose(:wire, :patent))
  game.play(:end_year)

  // There are five licences at £40, and then the trade, the sales and the town's royalty.
  expect game.cash(:you) == 600 + 200 + 140 + 60 + 25
}

test "Thorne hoards a device for seven years, and then patents it" {
  var game = Game(web_with_busy_rivals())
  game.play(:disclose(:wire, :publish))
  game.play(:end_year)
  device = game.registry.experiments_of(:thorne)[0]
  pass_years(edit game, 7)
  expect game.registry.is_secret_of(:thorne, device)
  pass_years(edit game, 1)
  expect game.registry.patent(device)?.granted == 1830
}

test "a fortune is cash and five years of sales and lectures, without the trade or royalties" {
  var game = Game(round_web())
  game.play(:disclose(:wire, :patent))
  expect game.fortune(:you) == 600 + 5 * 60
}

test "skipping ahead stops when an experiment becomes affordable" {
  var web = web_with_idle_rivals()
  web.plans[Int(Invention.cell)].cost = 1200
  var game = Game(web)

  // At £240 a year, £600 passes £1,200 in the third year.
  game.play(:skip_ahead)
  expect game.year == 1824
}

test "skipping ahead takes five years at most, and stops at the end" {
  var game = Game(web_with_idle_rivals())
  game.play(:skip_ahead)
  expect game.year == 1826
  pass_years(edit game, 43)
  game.play(:skip_ahead)
  expect game.year == 1871
}

// Goes through the books, to see that the whole game kept the rules.
fn audit(game: Game) {
  for invention, work in game.registry.works {
    for need in game.registry.web.plan(invention).needs {
      source = game.registry.works[need]
      opened = match source.stage {
        :patented(patent) => patent.granted
        :published(year) => year
        :out => source.replica?.due else closing_year
        :secret | :underway => closing_year
      }

      expect work.begun >= if source.owner == work.owner { source.found } else { opened }
    }
  }

  for payment in game.books.payments {
    if payment.reason is :royalty(patented, _) | :licence(patented, _) {
      expect game.registry.patent(patented) is some(patent)
        and patent.granted <= payment.year < patent.granted + 14
    }
  }

  expect Workshop.all.all(workshop => game.free_benches(workshop) >= 0)
}

test "whole games keep the rules, however they're played" {
  audit(play_out(each(1, 2, 3, 1821), each(Style.all)))
}

test "any move can be tried in the middle of a game" (seed: Seed, moves: List<Move>) {
  set_time_limit(120s)
  var game = Game(Web(seed))
  while game.year < 1835 { game.play(next_move(game, :shrewd)) }
  for move in moves {
    game.play(move) catch _ {}
  }

  audit(game)
}

test "secrecy mostly leaves the town dark but idles no rival, and a mixed policy earns the most" {
  seeds = [1, 2, 3, 4, 5, 6, 7, 8]
  secretive = seeds.map(seed => play_out(seed, :secretive).registry)
  expect secretive.count(it => it.discovery(:town_lighting) is none) == 7
  expect secretive.all(it => workshops.rivals.all(rival => not it.discoveries_of(rival).is_empty()))
  best = Style.all.max_by(style => seeds.sum(seed => play_out(seed, style).fortune(:you)))
  expect best == :shrewd
}

// The player is rich, has an older secret and a patent, and is asked about two discoveries of 1871.
fn with_last_questions() -> Game {
  var game = Game(web_with_idle_rivals())
  pass_years(edit game, 45)
  game.play(:expand)
  game.play(:fund(:spur_wheel))
  pass_years(edit game, 2)
  game.play(:disclose(:spur_wheel, :patent))
  pass_years(edit game, 1)
  game.play(:fund(:cell))
  game.play(:fund(:silk_wire))
  game.play(:skip_ahead)
  game
}

test "in 1871 the player can answer the open questions, and do nothing else" {
  game = with_last_questions()
  expect (game.year, game.is_over()) == (1871, false)
  expect game.undecided.size == 2 and game.undecided.has(:cell) and game.undecided.has(:silk_wire)

  for move in [Move.expand, Move.end_year, Move.skip_ahead] { expect not allows(game, move) }
  for it in Invention.all {
    answers: List<Move> = [:keep_secret(it), :disclose(it, :patent), :disclose(it, :publish)]
    others: List<Move> = [:fund(it), :fund_copy(it), :sell_quarter(it), :buy_quarter(it)]
    expect answers.all(move => allows(game, move) == (it is :cell | :silk_wire))
    expect not others.any(move => allows(game, move))
  }
}

test "an answer of 1871 is final, and the last one ends the game" {
  var game = with_last_questions()
  books = copy game.books
  game.play(:keep_secret(:cell))
  expect not game.is_over()
  expect game.play(:disclose(:cell, :publish)) fails Refusal.game_over
  game.play(:disclose(:silk_wire, :patent))
  expect game.is_over() and game.books == books
}

test "in a whole game, each discovery is asked about once, in the year that it arrives" {
  style = each(Style.all)
  var game = Game(Web(each(1, 2, 3, 1821))), asked = List<Invention>()
  while not game.is_over() {
    if game.undecided.first() is some(found) {
      expect game.registry.works[found].found == game.year
      asked.push(found)
    }

    game.play(next_move(game, style))
  }

  expect asked.sorted_by(it => Int(it)) == game.registry.discoveries_of(:you)
  expect game.registry.experiments_of(:you).is_empty()
}
