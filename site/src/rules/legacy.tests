import ./helpers { pass_years, round_web, web_up_to_the_telegraph }

// The player patents the wire and publishes the cell, and the rivals take the rest of the first
// era.
fn small_story(until: Int) -> Game {
  var game = Game(web_up_to_the_telegraph())
  game.play(:disclose(:wire, :patent))
  game.play(:fund(:cell))
  while game.year < until {
    game.play(if game.undecided.has(:cell) { :disclose(:cell, :publish) } else { :end_year })
  }

  game
}

test "a rival's royalties are the player's profit, and its sales are its own" {
  game = small_story(until: 1825)
  expect game.registry.works[:carbon_spark].owner == :quill

  // Quill paid £40 for a licence. It published, and for two years sold £80 and paid 30% of it.
  expect profit(game, :you, :quill) == Profit { royalties: 88 }
  expect profit(game, :quill, :you) == Profit { sales: 160 }
  expect tribute(game, :wire, :carbon_spark) == 88
  expect lifetime_takings(game, :carbon_spark) == 160
}

test "orders are credited to the workshop whose invention brought them" {
  game = small_story(until: 1850)
  telegraph = game.registry.works[:telegraph]
  for rival in workshops.rivals {
    expected = if rival == telegraph.owner { 60 * (1850 - telegraph.found) } else { 0 }
    expect profit(game, :you, rival).orders == expected
  }

  expect lifetime_takings(game, :cell) == 80 * (1850 - 1823) + 60 * (1850 - telegraph.found)
}

test "a device's sales are credited to its two prerequisites by halves" {
  game = small_story(until: 1850)
  maker = game.registry.works[:telegraph].owner
  sold =
    game.books.payments.filter(it => it.reason == :sales(:telegraph)).sum(it => it.gain_for(maker))
  expect sold > 0
  for need in [Invention.silk_wire, Invention.galvanometer] {
    expect profit(game, maker, game.registry.works[need].owner).sales == sold / 2
  }
}

test "descent follows prerequisites through any number of eras" {
  game = Game(round_web())
  expect descends_from(game, :relay, :galvanometer) and descends_from(game, :relay, :wire)
  expect not descends_from(game, :relay, :cell) and not descends_from(game, :relay, :relay)
}

test "a miser with no renown ties for it, and so wins only the fortune" {
  expect honours(Game(round_web()))
    == Honours { is_richest: true, is_most_renowned: false, is_town_lit: false }
}

expect Profit { royalties: 1, orders: 20, sales: 300, quarters: 4000 }.total() == 4321

test "a patent's takings count its licences and royalties as well as its sales" {
  // In 1821 the wire sells £60, the town pays £25, and five rivals buy a licence for £40.
  expect lifetime_takings(small_story(until: 1822), :wire) == 60 + 25 + 200
}

test "the greatest fortune has to beat every rival's, and a tie isn't enough" {
  // The wire earns nothing, so a fortune is just cash. Thorne is the richest rival, with £260.
  for (cost, is_richest) in [(339, true), (340, false), (370, false)] {
    var web = round_web()
    web.plans[Int(Invention.wire)].market = 0
    web.plans[Int(Invention.cell)].cost = cost
    var game = Game(web)
    game.play(:fund(:cell))
    expect honours(game).is_richest == is_richest
  }
}

test "the greatest renown has to beat every rival's" {
  // By 1823 the wire has won 10, and 3 for each of five heirs. Only Quill's spark can beat that.
  for (renown, is_most_renowned) in [(24, true), (25, false), (26, false)] {
    var web = round_web()
    web.plans[Int(Invention.carbon_spark)].renown = renown
    var game = Game(web)
    game.play(:disclose(:wire, :publish))
    pass_years(edit game, 2)
    expect income.renown(game.registry, :you) == 25
    expect honours(game).is_most_renowned == is_most_renowned
  }
}

test "all a copier's takings are made from the inventor alone, orders included" {
  // The player copies Thorne's cell, which is built on their own wire. The telegraph buys cells.
  var game = Game(web_up_to_the_telegraph())
  game.play(:disclose(:wire, :publish))
  pass_years(edit game, 2)
  game.play(:fund_copy(:cell))
  pass_years(edit game, 1850 - 1823)

  telegraph = game.registry.works[:telegraph]
  taken = 80 * (1850 - 1827) + 60 * (1850 - max(telegraph.found, 1827))
  expect telegraph.owner != :thorne
  for rival in workshops.rivals {
    expect profit(game, :you, rival) == Profit { sales: if rival == :thorne { taken } else { 0 } }
  }
}
