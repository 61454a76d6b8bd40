import ./helpers { discover, imitate, round_web, with_wire }

// What a workshop gains in a year for one reason.
fn gain(registry: Registry, workshop: Workshop, reason: Reason, year: Int) -> Int {
  payments(registry, :garret, year)
    .filter(it => it.reason == reason)
    .sum(it => it.gain_for(workshop))
}

// The player has patented silk-covered wire and Thorne the needle gauge. The player's cell is a
// secret, and so is Voss's telegraph.
fn with_telegraph() -> Registry {
  var registry = with_wire(:publish)
  discover(edit registry, :you, :cell, 1823)
  discover(edit registry, :you, :silk_wire, 1825, way: :patent)
  discover(edit registry, :thorne, :galvanometer, 1827, way: :patent)
  discover(edit registry, :voss, :telegraph, 1830)
  registry
}

test "a secret keeps the whole market, and earns nothing else" {
  registry = with_wire(none)
  mine = payments(registry, :garret, 1870).filter(it => it.payee == :workshop(:you))
  expect mine.map(it => (it.reason, it.pounds))
    == [(:trade, Workshop.you.trade), (:sales(:wire), 100)]
}

test "a patent keeps most of the market and a royalty from the town, until it expires" {
  registry = with_wire(:patent)
  expect [1834, 1835].map(year => gain(registry, :you, :sales(:wire), year)) == [60, 40]
  expect [1834, 1835].map(year => gain(registry, :you, :royalty(:wire, :wire), year)) == [25, 0]
  expect gain(registry, :you, :lectures, 1834) == 0
}

test "a publication fills lectures, and more so when rivals build on it" {
  var registry = with_wire(:publish)
  expect gain(registry, :you, :sales(:wire), 1821) == 40
  expect gain(registry, :you, :lectures, 1821) == 50

  discover(edit registry, :you, :cell, 1823)
  expect renown(registry, :you) == 10
  discover(edit registry, :voss, :silk_wire, 1823)
  expect renown(registry, :you) == 13
  expect payments(registry, :shop, 1823).first_where(it => it.reason == :lectures)?.pounds == 78
}

test "stale news wins less renown, but never less than half" {
  for (year, expected) in [(1824, 7), (1860, 5)] {
    var registry = with_wire(none)
    expect registry.disclose(:you, :wire, :publish, year)
    expect renown(registry, :you) == expected
  }
}

test "a rival's invention creates demand for a device that's still a secret" {
  expect gain(with_telegraph(), :you, :orders(:cell, :telegraph), 1830) == 150
  expect demand_for(with_telegraph(), :cell, 1830) == 350
}

test "a craze raises the town's spending on its own branch, but not the orders" {
  registry = with_telegraph()
  expect [1859, 1860, 1864, 1865].map(year => demand_for(registry, :cell, year))
    == [350, 450, 450, 350]
  expect demand_for(registry, :silk_wire, 1860) == 200
}

test "a device pays 30% of its takings under each patent, and each stops in its own year" {
  registry = with_telegraph()
  years = [1838, 1839, 1840, 1841]
  expect years.map(year => gain(registry, :you, :royalty(:silk_wire, :telegraph), year))
    == [90, 0, 0, 0]
  expect years.map(year => gain(registry, :voss, :royalty(:galvanometer, :telegraph), year))
    == [-90, -90, -90, 0]
}

test "a royalty follows the quarters that have been sold" {
  var registry = with_telegraph()
  expect registry.hand_over(:silk_wire, :you, :okoro)
  expect Workshop.all.map(it => gain(registry, it, :royalty(:silk_wire, :telegraph), 1830))
    == [67, 0, 0, 0, -90, 23]
}

test "an inventor pays no royalty to build on its own patent" {
  var registry = with_wire(:patent)
  discover(edit registry, :you, :cell, 1823)
  expect not payments(registry, :garret, 1823).any(it => it.reason == :royalty(:wire, :cell))
}

test "a maker that has bought a quarter still pays the royalty, and gets its part back" {
  var registry = with_telegraph()
  expect registry.hand_over(:silk_wire, :you, :voss)
  expect Workshop.all.map(it => gain(registry, it, :royalty(:silk_wire, :telegraph), 1830))
    == [67, 0, 0, 0, -67, 0]
}

test "a royalty is charged on a device's orders as well as its sales" {
  var registry = with_wire(:patent)
  discover(edit registry, :thorne, :cell, 1823)
  expect gain(registry, :you, :royalty(:wire, :cell), 1823) == 60

  // The telegraph's makers add £150 of orders to the cell's £200 of sales.
  for it in [Invention.silk_wire, :galvanometer, :telegraph] {
    discover(edit registry, :voss, it, 1830)
  }

  expect gain(registry, :you, :royalty(:wire, :cell), 1830) == 105
}

test "a single pound is paid, and a payment of nothing is left out" {
  var web = round_web()
  web.plans[Int(Invention.wire)].market = 3
  registry = with_wire(:patent, web)
  mine = payments(registry, :garret, 1821).filter(it => it.payee == :workshop(:you))
  expect mine.map(it => (it.reason, it.pounds)) == [(:trade, 140), (:sales(:wire), 1)]
}

test "a copy earns nothing until it's finished, and then each maker has 40% of the same demand" {
  var registry = with_telegraph()
  expect registry.begin_copy(:okoro, :cell, 1826)
  expect payments(registry, :garret, 1830) == payments(with_telegraph(), :garret, 1830)

  registry.finish_copy(:cell, 1830)
  for (reason, pounds) in [(Reason.sales(:cell), 80), (:orders(:cell, :telegraph), 60)] {
    expect Workshop.all.map(it => gain(registry, it, reason, 1830)) == [pounds, 0, 0, 0, 0, pounds]
  }

  expect demand_for(registry, :cell, 1830) == 350
  expect Workshop.all.all(it => renown(registry, it) == renown(with_telegraph(), it))
}

test "a copier's sales and its orders are each rounded down" {
  var web = round_web()
  web.plans[Int(Invention.cell)].market = 12
  web.plans[Int(Invention.telegraph)].market = 14
  var registry = Registry(web)
  for it in [Invention.wire, :cell, :silk_wire, :galvanometer, :telegraph] {
    discover(edit registry, :you, it, 1830, way: if it == :cell { none } else { :publish })
  }

  // That's £4 of £12 and £2 of £7, though 40% of the whole £19 would be £7.
  imitate(edit registry, :voss, :cell, 1840)
  expect gain(registry, :voss, :sales(:cell), 1840) == 4
  expect gain(registry, :voss, :orders(:cell, :telegraph), 1840) == 2
}

test "a copier owes royalties on its own takings until they expire, but not under its own patent" {
  // Voss and Thorne each sell £120 of telegraphs. Okoro has a quarter of the player's patent.
  var registry = with_telegraph()
  imitate(edit registry, :thorne, :telegraph, 1834)
  expect registry.hand_over(:silk_wire, :you, :okoro)
  expect Workshop.all.map(it => gain(registry, it, :royalty(:silk_wire, :telegraph), 1838))
    == [54, 0, -36, 0, -36, 18]
  expect Workshop.all.map(it => gain(registry, it, :royalty(:galvanometer, :telegraph), 1838))
    == [0, 0, 36, 0, -36, 0]
  expect not payments(registry, :garret, 1839).any(it => it.reason is :royalty(:silk_wire, _))
}
