// Copies in whole games.
import ./game { Game, Refusal }
import ./helpers { pass_years, round_web, web_with_busy_rivals }
import ./inventions { Invention }
import ./registry
import ./web { Web }
import ./workshops { Workshop }

// Thorne finds the cell in 1823, and would patent it in 1830. A copy takes four years.
fn with_thornes_cell(take web: Web) -> Game {
  var game = Game(web)
  game.play(:disclose(:wire, :publish))
  pass_years(edit game, 2)
  expect game.registry.is_secret_of(:thorne, :cell)
  game
}

test "the player can only copy a rival's secret, once, and that takes a bench" {
  var game = Game(round_web())
  for it in [Invention.wire, :cell] { expect game.play(:fund_copy(it)) fails Refusal.not_possible }

  game = with_thornes_cell(round_web())
  expect game.play(:fund(:cell)) fails Refusal.taken
  game.play(:fund_copy(:cell))
  expect game.play(:fund_copy(:cell)) fails Refusal.taken
  expect game.play(:fund(:telegraph)) fails Refusal.no_bench
}

test "the player's copy is paid for at once, and brings no question or renown" {
  var game = with_thornes_cell(round_web())
  cash = game.cash(:you)
  game.play(:fund_copy(:cell))
  expect game.cash(:you) == cash - 100

  pass_years(edit game, 3)
  expect game.registry.is_secret_of(:thorne, :cell) and game.free_benches(:you) == 0
  pass_years(edit game, 1)
  expect game.registry.works[:cell].stage == :out and game.free_benches(:you) == 1
  expect game.undecided.is_empty() and game.registry.discoveries_of(:you) == [:wire]
}

test "a rival publishes what's being copied in its usual year, unless the copy is done by then" {
  for (wait, expected) in [(3, registry.Stage.out), (4, :published(1830))] {
    var game = with_thornes_cell(web_with_busy_rivals())
    pass_years(edit game, wait)
    game.play(:fund_copy(:cell))
    pass_years(edit game, 10)
    expect game.registry.works[:cell].stage == expected
    expect game.registry.works[:cell].second_maker() == :you
  }
}

test "Quill pays for a licence to copy the cell, and then royalties until the stated year" {
  var game = Game(Web(1821))
  game.play(:disclose(:wire, :patent))
  pass_years(edit game, 15)

  bill = game.books.payments.filter(it => it.year == 1824 and it.payer == :workshop(:quill))
  expect bill
      .filter(it => it.reason is :experiment(:cell) | :licence(:wire, :cell))
      .map(it => (it.payee, it.pounds))
    == [(:town, 210), (:workshop(:you), 22)]

  for (year, thorne, quill) in [(1827, 9, 0), (1828, 3, 3), (1834, 7, 7), (1835, 0, 0)] {
    paid = game.books.payments.filter(it => it.year == year and it.reason == :royalty(:wire, :cell))
    expect [Workshop.you, :thorne, :quill].map(who => paid.sum(it => it.gain_for(who)))
      == [thorne + quill, -thorne, -quill]
  }
}

test "the player can spend their last pound on a copy, and no more" {
  // The player has £600, and £230 from each of two years.
  for (spent, obstacle) in [(0, none), (1, some(Refusal.too_poor))] {
    var web = web_with_busy_rivals()
    web.plans[Int(Invention.spur_wheel)].cost = 710 + spent
    var game = with_thornes_cell(web)
    game.play(:expand)
    game.play(:fund(:spur_wheel))
    expect game.obstacle_to_copy(:cell) == obstacle
  }
}
