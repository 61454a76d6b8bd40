// Letting rivals use the player's patent free, in whole games.
import ./books { Payment }
import ./broker
import ./game { Game, Refusal }
import ./helpers { pass_years, round_web }
import ./inventions { Invention }
import ./web { Seed, Web }
import ./workshops { Workshop }

// The player sells licences to the wire in 1821, and does nothing more until this year.
fn licensed_until(year: Int, seed: Seed = 1821) -> Game {
  var game = Game(Web(seed))
  game.play(:disclose(:wire, :patent))
  pass_years(edit game, year - 1821)
  game
}

// The player also funds this in 1821, and sells licences to it in 1824.
fn with_second_patent(invention: Invention, year: Int, seed: Seed = 1821) -> Game {
  var game = licensed_until(1821, seed)
  game.play(:fund(invention))
  pass_years(edit game, 3)
  game.play(:disclose(invention, :patent))
  pass_years(edit game, year - 1824)
  game
}

fn yearly(game: Game, workshop: Workshop = :you) -> Int {
  game.payments_due().sum(it => it.gain_for(workshop))
}

fn booked(game: Game, year: Int, is_wanted: fn(Payment) -> Bool) -> Int {
  game.books.payments.filter(it => it.year == year and is_wanted(it)).sum(it => it.pounds)
}

fn spent(game: Game, year: Int, rival: Workshop) -> Int {
  booked(game, year, it => it.payer == :workshop(rival))
}

test "once the wire is free in 1821, no rival ever pays the player anything" {
  var game = licensed_until(1821)
  game.play(:waive(:wire))
  pass_years(edit game, 1)
  expect [Workshop.bellamy, :okoro].map(it => spent(game, 1821, it)) == [160, 161]

  pass_years(edit game, 49)
  expect game.books.payments.all(it => it.payee != :workshop(:you) or it.payer == :town)
  expect game.cash(:you) == 7994
}

test "a copy needs no licence either, and nothing that was paid is paid back" {
  var game = licensed_until(1824)
  books = copy game.books
  game.play(:waive(:wire))
  expect game.books == books and yearly(game) == 152

  pass_years(edit game, 1)
  expect game.registry.copies_of(:quill) == [:cell] and spent(game, 1824, :quill) == 210
  expect game.registry.experiments_of(:okoro) == [:electromagnet]
  expect spent(game, 1824, :okoro) == 161
}

test "another's licence stays in the price, and the player's other patent still pays" {
  var game = with_second_patent(:electromagnet, 1827)
  expect game.price(:quill, :induction) == 729
  game.play(:waive(:electromagnet))
  expect game.price(:quill, :induction) == 643

  pass_years(edit game, 1)
  expect game.registry.experiments_of(:bellamy) == [:induction]
  expect booked(game, 1827, it => {
    it.reason is :experiment(:induction) | :licence(_, :induction)
  }) == 545

  expect booked(game, 1827, it => it.payer != :town and it.reason is :royalty(:wire, _)) == 18
  expect game.cash(:you) == 1746
}

test "a device that's built on two patents still pays in full under the other" {
  var game = with_second_patent(:silk_wire, 1836, seed: 5)
  owed = game.payments_due().filter(it => it.reason is :royalty(_, :engine) and it.payer != :town)
  expect [Workshop.you, :bellamy, :thorne].map(who => owed.sum(it => it.gain_for(who)))
    == [22, 22, -44]
  expect yearly(game) == 214
  game.play(:waive(:silk_wire))
  expect yearly(game) == 177

  pass_years(edit game, 1)
  paid = game.books.payments.filter(
    it => it.year == 1836 and it.reason is :royalty(_, :engine) and it.payer != :town
  )
  expect paid.map(it => (it.payer, it.payee, it.pounds))
    == [(:workshop(:thorne), :workshop(:bellamy), 22)]
  expect booked(game, 1836, it => it.payee == :workshop(:you) and it.reason is :royalty(_, _)) == 8
}

test "in town 8, a free wire lights the town" {
  unlit = licensed_until(1871, seed: 8)
  expect unlit.cash(:you) == 8672 and unlit.registry.discovery(:town_lighting) is none

  var game = licensed_until(1821, seed: 8)
  game.play(:waive(:wire))
  pass_years(edit game, 50)
  expect game.registry.discovery(:town_lighting).map(it => (it.owner, it.found)) == (:bellamy, 1869)
  expect game.cash(:you) == 8146
}

test "only the player's own patent can be waived, once, while it's in force" {
  var game = Game(Web(1821))
  for it in [Invention.wire, :cell] { expect game.play(:waive(it)) fails Refusal.not_possible }
  game.play(:disclose(:wire, :publish))
  expect game.play(:waive(:wire)) fails Refusal.not_possible

  // Holding a quarter of a rival's patent doesn't make it the player's.
  game = licensed_until(1824)
  game.play(:buy_quarter(:silk_wire))
  expect game.play(:waive(:silk_wire)) fails Refusal.not_possible

  game = licensed_until(1834)
  game.play(:waive(:wire))
  expect game.play(:waive(:wire)) fails Refusal.not_possible

  game = licensed_until(1835)
  expect game.play(:waive(:wire)) fails Refusal.not_possible
}

// Who gets the fee as Quill begins to copy the cell in 1824, and the royalty on Thorne's cell.
fn paid_for_the_cell(game: Game) -> List<(Int, Int)> {
  var after = copy game
  pass_years(edit after, 1)
  Workshop.all.map(holder => {
    received = after.books.payments.filter(it => it.year == 1824 and it.payee == :workshop(holder))
    fee = received.filter(it => it.reason == :licence(:wire, :cell)).sum(it => it.pounds)
    royalty = received.filter(it => it.reason == :royalty(:wire, :cell)).sum(it => it.pounds)
    (fee, royalty)
  })
}

test "a rival's quarter costs and pays it just as much, whenever it was bought" {
  var game = licensed_until(1824), unwaived = licensed_until(1824)
  is_sold_first = each(true, false)
  if not is_sold_first { game.play(:waive(:wire)) }
  expect broker.bid(game, :wire) == broker.bid(unwaived, :wire)
  game.play(:sell_quarter(:wire))
  unwaived.play(:sell_quarter(:wire))
  if is_sold_first { game.play(:waive(:wire)) }
  expect broker.offer(game, :wire) == broker.offer(unwaived, :wire)

  (paid, in_full) = (paid_for_the_cell(game), paid_for_the_cell(unwaived))
  expect in_full[0] == (17, 7) and paid[0] == (0, 0)
  expect paid[1..] == in_full[1..] and paid.has((5, 2))
}

test "a quarter that's bought back brings only the town's royalties" {
  var game = licensed_until(1824)
  game.play(:sell_quarter(:wire))
  game.play(:waive(:wire))
  game.play(:buy_quarter(:wire))
  expect yearly(game) == 152 and game.price(:quill, :cell) == 210
}

test "a rival still pays for the part of a licence that another rival holds" {
  // An experiment costs £100 and a licence £40, of which Thorne and Okoro each get £10.
  var game = Game(round_web())
  game.play(:disclose(:wire, :patent))
  for _ in 0..2 { game.play(:sell_quarter(:wire)) }
  expect game.price(:voss, :cell) == 140
  game.play(:waive(:wire))
  expect game.price(:voss, :cell) == 120 and game.price(:you, :cell) == 100
}
