import ./books { Party }
import ./helpers { with_wire }

// The player has patented the wire, whose licence costs £40, and sold a quarter to each buyer.
fn with_quarters_sold(buyers: [Workshop]) -> Registry {
  var registry = with_wire(:patent)
  for buyer in buyers { expect registry.hand_over(:wire, :you, buyer) }
  registry
}

// Who is paid what when a workshop begins the spur wheel, which builds on the wire.
fn payees(registry: Registry, workshop: Workshop, year: Int) -> List<(Party, Int)> {
  bill(registry, workshop, :spur_wheel, year).map(payment => (payment.payee, payment.pounds))
}

test "a licence fee follows the quarters that have been sold" {
  expect payees(with_quarters_sold([:voss, :voss, :quill]), :okoro, 1821)
    == [(:town, 100), (:workshop(:you), 10), (:workshop(:quill), 10), (:workshop(:voss), 20)]
}

test "a workshop that has bought a quarter still buys a licence, and gets its part back" {
  registry = with_quarters_sold([:voss])
  expect payees(registry, :voss, 1834)
    == [(:town, 100), (:workshop(:you), 30), (:workshop(:voss), 10)]
  expect price(registry, :voss, :spur_wheel, 1834) == 140
  expect payees(registry, :voss, 1835) == [(:town, 100)]
}

test "an inventor needs no licence, even with only one quarter left" {
  expect payees(with_quarters_sold([:voss, :voss, :voss]), :you, 1821) == [(:town, 100)]
}
