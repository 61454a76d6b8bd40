import ./helpers { pass_years, web_up_to_the_telegraph }

test "orders are reported in the year that their customer is found, and not before" {
  // The telegraph buys the player's cell.
  var game = Game(web_up_to_the_telegraph())
  game.play(:disclose(:wire, :publish))
  game.play(:fund(:cell))
  while game.registry.discovery(:telegraph) is none {
    expect not stories(game).any(story => story.event is :orders(_, _))
    pass_years(edit game, 1)
  }

  expect stories(game).filter(story => story.event is :orders(_, _))
    == [Story { year: game.year, event: :orders(:cell, :telegraph) }]
}
