import ./helpers { discover, round_web, with_wire }

test "only its owner can build on a secret" {
  var registry = Registry(Web(1))
  discover(edit registry, :you, :wire, 1821)
  expect not registry.begin(:voss, :cell, 1821)
  expect registry.begin(:you, :cell, 1821)
}

test "anyone can build on what's patented or published" {
  var registry = Registry(Web(1))
  discover(edit registry, :you, :wire, 1821, way: each(Disclosure.patent, Disclosure.publish))
  expect registry.begin(:voss, :cell, 1821)
  expect not registry.begin(:you, :cell, 1821)
  expect registry.experiments_of(:voss) == [:cell]
}

test "one prerequisite out of two isn't enough, and nor is one that's still on the bench" {
  var registry = Registry(Web(1))
  other_need = registry.web.plan(:telegraph).needs[1]
  discover(edit registry, :you, :wire, 1821, way: :publish)
  discover(edit registry, :you, :silk_wire, 1824)
  expect not registry.can_begin(:you, :telegraph)

  expect registry.begin(:you, other_need, 1824)
  due = registry.works[other_need].found
  registry.finish(other_need, due - 1)
  expect not registry.can_begin(:you, :telegraph)
  registry.finish(other_need, due)
  expect registry.can_begin(:you, :telegraph)
}

test "a discovery is disclosed once, and only by its owner" {
  var registry = Registry(Web(1))
  discover(edit registry, :you, :wire, 1821)
  expect not registry.disclose(:voss, :wire, :publish, 1822)
  expect registry.disclose(:you, :wire, :patent, 1825)
  expect not registry.disclose(:you, :wire, :patent, 1830)
  expect not registry.disclose(:you, :wire, :publish, 1830)
  expect registry.patent(:wire)?.expires == 1839
}

// Voss has begun to copy the player's wire, which takes four years.
fn with_copy_begun() -> Registry {
  var registry = with_wire(none)
  expect registry.begin_copy(:voss, :wire, 1821)
  registry
}

test "only another's secret can be copied, and only once" {
  var registry = Registry(round_web())
  expect not registry.can_copy(:voss, :wire)
  expect registry.begin(:you, :wire, 1819) and not registry.can_copy(:voss, :wire)
  registry.finish(:wire, 1821)
  expect registry.can_copy(:voss, :wire) and not registry.can_copy(:you, :wire)
  expect registry.disclose(:you, :wire, each(Disclosure.all), 1821)
  expect not registry.can_copy(:voss, :wire)
  expect not Workshop.all.any(it => with_copy_begun().can_copy(it, :wire))
}

test "a copy needs every prerequisite, and one that's underway gives no access" {
  var registry = with_copy_begun()
  discover(edit registry, :you, :cell, 1823)
  expect not registry.begin_copy(:voss, :cell, 1824) and not registry.can_begin(:voss, :silk_wire)
  registry.finish_copy(:wire, 1825)
  expect registry.begin_copy(:voss, :cell, 1825)
}

test "a copy holds a bench for twice the experiment's years, and then the secret is out" {
  var registry = with_copy_begun()
  registry.finish_copy(:wire, 1824)
  expect registry.is_secret_of(:you, :wire) and registry.copies_of(:voss) == [:wire]
  expect (registry.benches_in_use(:voss), registry.benches_in_use(:you)) == (1, 0)

  registry.finish_copy(:wire, 1825)
  expect registry.works[:wire].stage == :out and registry.benches_in_use(:voss) == 0
  expect Workshop.all.all(it => registry.can_begin(it, :cell))
  expect not registry.disclose(:you, :wire, each(Disclosure.all), 1825)
}

test "a secret that's being copied can be published but not patented, and the copy goes on" {
  var registry = with_copy_begun()
  expect not registry.disclose(:you, :wire, :patent, 1824)
  expect registry.disclose(:you, :wire, :publish, 1824)
  expect registry.copies_of(:voss) == [:wire]
  registry.finish_copy(:wire, 1825)
  expect registry.works[:wire].stage == :published(1824)
  expect registry.works[:wire].second_maker() == :voss
}
