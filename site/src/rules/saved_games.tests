// A saved game is replayed from its moves, so any change to the rules changes the games that
// players have saved. These figures were recorded and not worked out. Update them only together
// with `current_rules` in history.stet, and the number in the save below.
import json
import ./broker
import ./game { Game }
import ./helpers { next_move, play_out }
import ./history { History }
import ./inventions { Invention }
import ./web { Web }
import ./workshops { Workshop }

const saved = """
  \{"seed": 1821, "rules": 4, "moves": [
    \{"disclose": ["wire", "patent"]}, \{"sell_quarter": "wire"}, \{"fund": "cell"}, "end_year",
    "skip_ahead", \{"keep_secret": "cell"}, "expand", \{"buy_quarter": "wire"},
    \{"disclose": ["cell", "publish"]}, "end_year", \{"fund_copy": "electromagnet"},
    \{"waive": "wire"}
  ]}
  """

test "a save with every kind of move still replays as it did" {
  history = json.decode<History>(saved)
  var game = Game(Web(history.seed))
  for move in history.moves { game.play(move) }
  expect history.replay() == game
  expect game.year == 1824
    and Workshop.all.map(it => game.cash(it)) == [481, 313, 237, 215, 208, 278]
}

test "a whole game still ends as it did" {
  game = play_out(1821, :shrewd)
  expect Workshop.all.map(it => game.cash(it)) == [41881, 27520, 35901, 30031, 40049, 19267]
}

test "in ten towns, a player who sells every quarter still ends as they did" {
  var games = List<Game>()
  for seed in 1..=10 {
    var game = Game(Web(seed))
    while not game.is_over() {
      for_sale = Invention.all.first_where(it => broker.bid(game, it) is not none)
      game.play(if for_sale is some(it) { :sell_quarter(it) } else { next_move(game, :patenting) })
    }

    games.push(game)
  }

  expect Workshop.all.map(it => games.sum(game => game.cash(it)))
    == [195400, 167842, 189403, 282521, 243712, 204786]
}

test "the first 200 towns still have the webs that they did" {
  webs = List.filled_by(200, at => Web(at + 1))
  plans = webs.flat_map(web => web.plans)
  expect (plans.sum(it => it.cost), plans.sum(it => it.years)) == (27_415_175, 31_497)
  expect (plans.sum(it => it.market), plans.sum(it => it.renown)) == (3_929_225, 146_000)
  expect plans.flat_map(it => it.needs).sum(it => Int(it)) == 184_678
  expect plans.filter_map(it => it.buys).sum(it => Int(it)) == 55_956
  expect webs.flat_map(web => web.crazes).sum(it => it.from * Int(it.branch)) == 4_177_156
}
