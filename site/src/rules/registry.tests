import ./helpers { discover }

test "only its owner can build on a secret" {
  var registry = Registry(Web(1))
  discover(edit registry, :you, :wire, 1821)
  expect not registry.begin(:voss, :cell, 1821)
  expect registry.begin(:you, :cell, 1821)
}

test "anyone can build on what's patented or published" {
  var registry = Registry(Web(1))
  discover(edit registry, :you, :wire, 1821, way: each(Disclosure.patent, Disclosure.publish))
  expect registry.begin(:voss, :cell, 1821)
  expect not registry.begin(:you, :cell, 1821)
  expect registry.experiments_of(:voss) == [:cell]
}

test "one prerequisite out of two isn't enough, and nor is one that's still on the bench" {
  var registry = Registry(Web(1))
  other_need = registry.web.plan(:telegraph).needs[1]
  discover(edit registry, :you, :wire, 1821, way: :publish)
  discover(edit registry, :you, :silk_wire, 1824)
  expect not registry.can_begin(:you, :telegraph)

  expect registry.begin(:you, other_need, 1824)
  due = registry.works[other_need].found
  registry.finish(other_need, due - 1)
  expect not registry.can_begin(:you, :telegraph)
  registry.finish(other_need, due)
  expect registry.can_begin(:you, :telegraph)
}

test "a discovery is disclosed once, and only by its owner" {
  var registry = Registry(Web(1))
  discover(edit registry, :you, :wire, 1821)
  expect not registry.disclose(:voss, :wire, :publish, 1822)
  expect registry.disclose(:you, :wire, :patent, 1825)
  expect not registry.disclose(:you, :wire, :patent, 1830)
  expect not registry.disclose(:you, :wire, :publish, 1830)
  expect registry.patent(:wire)?.expires == 1839
}
