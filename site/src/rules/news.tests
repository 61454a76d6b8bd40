import ./helpers { pass_years, round_web }

test "orders are reported in the year that their customer is found, and not before" {
  // The rivals can afford only the first era and the telegraph, which buys the player's cell.
  var web = round_web()
  for invention in Invention.all {
    if invention.era > 1 and invention != :telegraph { web.plans[Int(invention)].cost = 1_000_000 }
  }

  var game = Game(web)
  game.play(:disclose(:wire, :publish))
  game.play(:fund(:cell))
  while game.registry.discovery(:telegraph) is none {
    expect not stories(game).any(story => story.event is :orders(_, _))
    pass_years(edit game, 1)
  }

  expect stories(game).filter(story => story.event is :orders(_, _))
    == [Story { year: game.year, event: :orders(:cell, :telegraph) }]
}
