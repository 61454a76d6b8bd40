import ./helpers { discover, round_web, with_wire }

test "while the wire is a secret, a rival can only copy it, and only if nobody else is" {
  var registry = with_wire(none)
  expect [100, 99].map(cash => choose(registry, :thorne, cash, 1821)) == [:wire, none]
  expect [1867, 1868].map(year => choose(registry, :thorne, 9999, year)) == [:wire, none]
  expect registry.begin_copy(:voss, :wire, 1821)
  expect choose(registry, :thorne, 9999, 1821) is none
}

test "a return is a year's gain on the rival's own terms, over its own price" {
  registry = with_wire(:publish)

  // Thorne would keep all of the £200 market, and pays £75 for chemistry.
  expect return_on(registry, :thorne, :silk_wire, 1821).percent() == 200
  expect return_on(registry, :thorne, :cell, 1821).percent() == 266

  // Quill would publish, for £80 of sales and £40 of lectures.
  expect return_on(registry, :quill, :cell, 1821).percent() == 120
}

test "a rival that patents at once weighs a project as a patent" {
  // That's 60% of the £200 market and 25% from the town, where a secret would keep all of it.
  registry = with_wire(:publish)
  expect return_on(registry, :bellamy, :cell, 1821).percent() == 170
  expect return_on(registry, :voss, :cell, 1821).percent() == 170

  // Voss would publish a curiosity, and Okoro would hold a device back at first.
  expect return_on(registry, :voss, :spur_wheel, 1821).percent() == 120
  expect return_on(registry, :okoro, :cell, 1821).percent() == 200
}

test "a licence raises the price, and its royalty lowers the gain" {
  registry = with_wire(:patent)
  expect prospects.price(registry, :thorne, :silk_wire, 1834) == 140
  expect return_on(registry, :thorne, :silk_wire, 1834).percent() == 100
  expect prospects.price(registry, :thorne, :silk_wire, 1835) == 100
  expect prospects.price(registry, :you, :silk_wire, 1834) == 100
}

test "a rival passes over a better project that it can't afford" {
  var web = round_web()
  web.plans[Int(Invention.spur_wheel)].market = 1000
  registry = with_wire(:publish, web)
  expect [100, 99, 75, 74].map(cash => choose(registry, :thorne, cash, 1821))
    == [:spur_wheel, :cell, :cell, none]
}

test "a rival sees a craze once it has begun, and not before" {
  registry = with_wire(:publish)
  expect choose(registry, :bellamy, 500, 1859) == :silk_wire
  expect choose(registry, :bellamy, 500, 1860) == :cell
}

test "a rival begins nothing that would end after 1871" {
  registry = with_wire(:publish)
  expect choose(registry, :voss, 500, 1869) == :silk_wire
  expect choose(registry, :voss, 500, 1870) is none
}

test "only an exact tie goes to the earlier invention" {
  // Thorne would get £200 for £100 from silk-covered wire, and the cell is out of its reach.
  for (market, expected) in [(3999, Invention.silk_wire), (4000, :silk_wire), (4001, :spur_wheel)] {
    var web = round_web()
    web.plans[Int(Invention.cell)].cost = 9000
    web.plans[Int(Invention.spur_wheel)].cost = 2000
    web.plans[Int(Invention.spur_wheel)].market = market
    expect choose(with_wire(:publish, web), :thorne, 2000, 1821) == expected
  }
}

test "a copy and an experiment are weighed together, and a tie goes to the earlier invention" {
  // Okoro would get £200 for £100 from silk-covered wire or the cell, and 40% of a copy's market.
  (secret, market, expected) = each(
    (Invention.silk_wire, 499, Invention.cell),
    (:silk_wire, 500, :silk_wire),
    (:cell, 500, :silk_wire),
    (:cell, 503, :cell),
  )
  var web = round_web()
  web.plans[Int(Invention.electromagnet)].cost = 9000
  web.plans[Int(secret)].market = market
  var registry = with_wire(:publish, web)
  discover(edit registry, :thorne, secret, 1823)
  expect choose(registry, :okoro, 100, 1823) == expected
}

test "a rival copies a theory, which earns nothing, if it has nothing better" {
  var web = round_web()
  web.plans[Int(Invention.resistance)].market = 0
  var registry = with_wire(:publish, web)
  for it in Invention.all {
    if it.era == 1 { discover(edit registry, :you, it, 1823, way: :publish) }
  }

  // Only Quill's discount brings anything within £75.
  discover(edit registry, :you, :resistance, 1825)
  expect choose(registry, :quill, 75, 1825) == :resistance
  expect return_on(registry, :quill, :resistance, 1825) == Return { gain: 0, price: 75 }
}
