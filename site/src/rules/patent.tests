fn shared_with(buyers: [Workshop]) -> Patent {
  var patent = Patent(:you, 1830)
  for buyer in buyers { _ = patent.hand_over(:you, buyer) }
  patent
}

fn amounts(payouts: [Payout]) -> List<(Workshop, Int)> {
  payouts.map(payout => (payout.holder, payout.pounds))
}

test "odd pounds are shared out, and none is lost" {
  patent = shared_with([:voss, :thorne])
  expect amounts(patent.split(103, 1830)) == [(:you, 51), (:thorne, 26), (:voss, 26)]
  expect amounts(patent.split(1, 1830)) == [(:voss, 1)]
  expect patent.split(0, 1830).is_empty()
}

test "the odd pound goes round from the year of the grant, and a sale doesn't restart that" {
  var patent = shared_with([:thorne, :thorne, :thorne])
  expect [1830, 1831, 1832, 1833, 1834].map(year => amounts(patent.split(22, year))[0])
    == [(:you, 5), (:you, 5), (:you, 6), (:you, 6), (:you, 5)]

  for buyer in [Workshop.okoro, :quill] { expect patent.hand_over(:thorne, buyer) }
  expect [1835, 1836, 1837, 1838].map(year => amounts(patent.split(1, year)))
    == [[(:thorne, 1)], [(:quill, 1)], [(:you, 1)], [(:okoro, 1)]]
}

test "a patent of 1830 pays for 1843, and not for 1844" {
  patent = shared_with([])
  expect patent.expires == 1844
  expect amounts(patent.split(40, 1843)) == [(:you, 40)]
  expect patent.split(40, 1844).is_empty()
}

test "the inventor can sell three quarters, but not the last" {
  var patent = shared_with([:voss, :voss, :quill])
  expect not patent.hand_over(:you, :okoro)
  expect not patent.hand_over(:thorne, :you)
  expect patent.holders == [:you, :quill, :voss, :voss]
}

test "any sum is paid out in full, whoever the holders are" (buyers: List<Workshop>, owed: u16) {
  expect shared_with(buyers).split(owed, 1835).sum(payout => payout.pounds) == owed
}
