import ./game { Refusal }
import ./helpers { pass_years, round_web }
import ./web { Web }

fn with_patent() -> Game {
  var game = Game(round_web())
  game.play(:disclose(:wire, :patent))
  game
}

test "the richest rival bids 70% of a quarter's remaining royalties" {
  // That's a quarter of £25 for 14 years.
  var game = with_patent()
  expect bid(game, :wire) == Deal { seller: :you, buyer: :thorne, pounds: 61 }
  game.play(:sell_quarter(:wire))
  expect (game.cash(:you), game.cash(:thorne)) == (661, 199)
  expect game.registry.patent(:wire)?.holders == [:you, :you, :you, :thorne]
}

test "buying a quarter back costs more than it fetched" {
  var game = with_patent()
  expect game.play(:buy_quarter(:wire)) fails Refusal.not_possible
  game.play(:sell_quarter(:wire))
  game.play(:buy_quarter(:wire))
  expect game.cash(:you) == 600 + 61 - 96
  expect game.registry.patent(:wire)?.quarters_of(:you) == 4
}

test "the poorest rival that holds a quarter is the one that offers it" {
  // Each sale goes to whoever is richest by then. Voss is poorer than all three, but holds nothing.
  var game = with_patent()
  for _ in 0..3 { game.play(:sell_quarter(:wire)) }
  expect [Workshop.thorne, :okoro, :quill].map(it => game.cash(it)) == [199, 159, 139]
  expect offer(game, :wire) == Deal { seller: :quill, buyer: :you, pounds: 96 }

  game.play(:buy_quarter(:wire))
  expect (game.cash(:quill), game.cash(:voss)) == (235, 140)
  expect offer(game, :wire)?.seller == :okoro
}

test "there's no bid unless the richest rival can pay it" {
  // A market of £428 brings £107 from the town and a bid of £262, and Thorne has £260.
  for (market, expected) in [(424, some(259)), (428, none)] {
    var web = round_web()
    web.plans[Int(Invention.wire)].market = market
    var game = Game(web)
    game.play(:disclose(:wire, :patent))
    expect bid(game, :wire)?.pounds == expected
  }
}

test "the inventor's last quarter isn't for sale" {
  var game = with_patent()
  for _ in 0..3 { game.play(:sell_quarter(:wire)) }
  expect game.play(:sell_quarter(:wire)) fails Refusal.not_possible
}

test "nobody deals in a secret, or in a patent that has expired" {
  expect bid(Game(round_web()), :wire) is none
  var game = with_patent()
  game.play(:sell_quarter(:wire))
  pass_years(edit game, 13)
  expect offer(game, :wire) is not none
  pass_years(edit game, 1)
  expect bid(game, :wire) is none and offer(game, :wire) is none
}

test "the player can't buy a quarter without the money" {
  var web = round_web()
  web.plans[Int(Invention.cell)].cost = 661
  var game = Game(web)
  game.play(:disclose(:wire, :patent))
  game.play(:sell_quarter(:wire))
  game.play(:fund(:cell))
  expect game.play(:buy_quarter(:wire)) fails Refusal.too_poor
}

test "a rival can spend its last pound on a quarter" {
  // Thorne and Okoro buy two quarters for £220 each, which is all that Okoro has.
  var web = round_web()
  web.plans[Int(Invention.wire)].market = 360
  var game = Game(web)
  game.play(:disclose(:wire, :patent))
  for _ in 0..2 { game.play(:sell_quarter(:wire)) }
  expect (game.cash(:thorne), game.cash(:okoro)) == (40, 0)
}

test "the sold wire's odd pounds go round until its patent expires" {
  var game = Game(Web(1821))
  game.play(:disclose(:wire, :patent))
  for _ in 0..3 { game.play(:sell_quarter(:wire)) }
  pass_years(edit game, 15)

  from_town = game.books.payments.filter(it => it.reason == :royalty(:wire, :wire))
  for (holder, expected) in [(Workshop.you, [0, 1, 1, 1, 0]), (:thorne, [3, 2, 2, 2, 3])] {
    expect [1821, 1822, 1823, 1824, 1825].map(year => {
      from_town.filter(it => it.year == year).sum(it => it.gain_for(holder))
    }) == expected
  }

  under_patent =
    game.books.payments.filter(it => it.reason is :royalty(:wire, _) | :licence(:wire, _))
  expect under_patent.map(it => it.year).max() == 1834
}
