import ./helpers { Style, play_out }
import ./prospects
import ./workshops { Workshop }

test "the inventions' earnings and the trade add up to the year's income" {
  game = play_out(each(1, 2), each(Style.all))
  totals = Invention.all.sum(it => earnings(game.registry, game.premises, it, game.year).total())
  expect totals + Workshop.you.trade
    == prospects.yearly_income(game.registry, game.premises, :you, game.year)
}
