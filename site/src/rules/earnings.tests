import ./game { Game }
import ./helpers { Style, pass_years, play_out, round_web }
import ./prospects
import ./workshops { Workshop }

test "the inventions' earnings and the trade add up to the year's income" {
  game = play_out(each(1, 2), each(Style.all))
  totals = Invention.all.sum(it => earnings(game.registry, game.premises, it, game.year).total())
  expect totals + Workshop.you.trade
    == prospects.yearly_income(game.registry, game.premises, :you, game.year)
}

test "a year's receipts add up the player's payments of each kind" {
  // Five rivals buy licences for £40 in 1821, and the town pays £25 in each year.
  var game = Game(round_web())
  game.play(:disclose(:wire, :patent))
  pass_years(edit game, 2)
  expect receipts_by_year(game.books.payments)[..3]
    == [[140, 0, 60, 225, 0], [140, 0, 60, 25, 0], [0, 0, 0, 0, 0]]
}
