import ./helpers { pass_years, round_web }

// The player patents the wire and keeps the cell secret, and the rivals take the rest of the first
// era. Of the later inventions they can only afford the telegraph, which buys cells.
fn small_story(until: Int) -> Game {
  var web = round_web()
  for invention in Invention.all {
    if invention.era > 1 and invention != :telegraph { web.plans[Int(invention)].cost = 1_000_000 }
  }

  var game = Game(web)
  game.play(:disclose(:wire, :patent))
  game.play(:fund(:cell))
  pass_years(edit game, until - 1821)
  game
}

test "a rival's royalties are the player's profit, and its sales are its own" {
  game = small_story(until: 1825)
  expect game.registry.works[:carbon_spark].owner == :quill

  // Quill paid £40 for a licence. It published, and for two years sold £80 and paid 30% of it.
  expect profit(game, :you, :quill) == Profit { royalties: 88 }
  expect profit(game, :quill, :you) == Profit { sales: 160 }
  expect tribute(game, :wire, :carbon_spark) == 88
  expect lifetime_takings(game, :carbon_spark) == 160
}

test "orders are credited to the workshop whose invention brought them" {
  game = small_story(until: 1850)
  telegraph = game.registry.works[:telegraph]
  for rival in workshops.rivals {
    expected = if rival == telegraph.owner { 150 * (1850 - telegraph.found) } else { 0 }
    expect profit(game, :you, rival).orders == expected
  }

  expect lifetime_takings(game, :cell) == 200 * (1850 - 1823) + 150 * (1850 - telegraph.found)
}

test "a device's sales are credited to its two prerequisites by halves" {
  game = small_story(until: 1850)
  maker = game.registry.works[:telegraph].owner
  sold = game.books.payments.filter(it => it.reason == :sales(:telegraph)).sum(it => it.pounds)
  expect sold > 0
  for need in [Invention.silk_wire, Invention.galvanometer] {
    expect profit(game, maker, game.registry.works[need].owner).sales == sold / 2
  }
}

test "descent follows prerequisites through any number of eras" {
  game = Game(round_web())
  expect descends_from(game, :relay, :galvanometer) and descends_from(game, :relay, :wire)
  expect not descends_from(game, :relay, :cell) and not descends_from(game, :relay, :relay)
}

test "a miser with no renown ties for it, and so wins only the fortune" {
  expect honours(Game(round_web()))
    == Honours { is_richest: true, is_most_renowned: false, is_town_lit: false }
}
