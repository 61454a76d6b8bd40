import ./game { Game, Move }
import ./inventions { Invention }
import ./prospects
import ./registry { Disclosure, Registry }
import ./web { Craze, Plan, Seed, Web }
import ./workshops { Workshop }

// Has a workshop find an invention at once, and disclose it in that year if a way is given.
pub fn discover(
  edit registry: Registry,
  workshop: Workshop,
  invention: Invention,
  year: Int,
  way: Disclosure? = none,
) {
  expect registry.begin(workshop, invention, year - registry.web.plan(invention).years)
  registry.finish(invention, year)
  if way is some(chosen) { expect registry.disclose(workshop, invention, chosen, year) }
}

// Has a workshop finish a copy at once.
pub fn imitate(edit registry: Registry, workshop: Workshop, invention: Invention, year: Int) {
  expect registry.begin_copy(workshop, invention, year - registry.years_to_copy(invention))
  registry.finish_copy(invention, year)
}

// A web with round numbers. Everything costs £100, takes two years and has a renown of 10. A market
// is £100 for each era, counting the wire's as one. Each invention has its first possible crossing
// and supplier, so the telegraph needs silk-covered wire and the needle gauge, and buys cells.
pub fn round_web() -> Web {
  plans = Invention.all.map(invention => {
    needs = [invention.forerunner(), inventions.crossings(invention).first()].filter_map(it => it)
    buys = inventions.supplies(invention).first()
    Plan { needs, buys, cost: 100, years: 2, market: 100 * (invention.era + 1), renown: 10 }
  })

  Web { seed: 1, plans, crazes: [Craze { branch: :chemistry, from: 1860, until: 1865 }] }
}

// Thorne picks first and takes the cell, and the other rivals are then busy for 40 years.
pub fn web_with_busy_rivals() -> Web {
  var web = round_web()
  for it in Invention.all {
    if it.era == 1 and it != :cell { web.plans[Int(it)].years = 40 }
  }

  web
}

// Of the inventions after the first era, the rivals can afford only the telegraph, which buys
// cells.
pub fn web_up_to_the_telegraph() -> Web {
  var web = round_web()
  for it in Invention.all {
    if it.era > 1 and it != :telegraph { web.plans[Int(it)].cost = 1_000_000 }
  }

  web
}

// The player has found the wire, and disclosed it in 1821 if a way is given.
pub fn with_wire(way: Disclosure?, take web: Web = round_web()) -> Registry {
  var registry = Registry(web)
  discover(edit registry, :you, :wire, 1821, way)
  registry
}

// Returns false if the move is refused.
pub fn try_to_play(edit game: Game, move: Move) -> Bool {
  game.play(move) catch _ { return false }
  true
}

pub fn allows(take game: Game, move: Move) -> Bool { try_to_play(edit game, move) }

pub fn pass_years(edit game: Game, years: Int) {
  for _ in 0..years { game.play(:end_year) }
}

// How a simple player treats its discoveries. One who's `shrewd` publishes whatever doesn't sell
// well, keeps the devices that others will have to buy, and patents the rest.
pub type Style = secretive | patenting | publishing | shrewd

fn terms_for(style: Style, game: Game, invention: Invention) -> Disclosure? {
  match style {
    :secretive => none
    :patenting => :patent
    :publishing => :publish
    :shrewd if invention.kind != :device => :publish
    :shrewd => if game.registry.web.customers(invention).size > 1 { none } else { :patent }
  }
}

// The simple player funds whatever has the best return, and expands when it runs out of benches.
pub fn next_move(game: Game, style: Style) -> Move {
  if game.undecided.first() is some(found) {
    way = terms_for(style, game, found) else return :keep_secret(found)
    return :disclose(found, way)
  }

  best = Invention.all.filter(it => game.obstacle_to(it) is none).max_by(it => {
    terms = terms_for(style, game, it)
    gain = prospects.yearly_gain(game.registry, game.premises, :you, it, terms, game.year)
    gain * 100 / game.price(:you, it)
  })

  if best is some(invention) { return :fund(invention) }

  is_cramped = Invention.all.any(it => game.obstacle_to(it) == :no_bench)
  can_expand = game.premises.next() is some(larger) and game.cash(:you) >= larger.price * 3 / 2
  if is_cramped and can_expand { :expand } else { :end_year }
}

pub fn play_out(seed: Seed, style: Style) -> Game {
  var game = Game(Web(seed))
  while not game.is_over() { game.play(next_move(game, style)) }
  game
}
