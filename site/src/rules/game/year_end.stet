// What happens when a year ends. specs/year_rules.stet says what must.
part of game

// The player has had first pick of the year's projects, and the rivals take turns to pick next.
fn Game.end_year(edit self) {
  claim keeps_your_secrets(old @registry, @registry)
  claim asks_about_discoveries(old self, self)
  claim @year == old @year + 1 and books_the_year(old self, self)
  claim leaves_no_rival_idle(old self, @registry)
  claim every it: Workshop { it == :you or Game.take_turn(rival: it) called }
  claim Game.take_turn.calls.size == 5

  // Work on a bench earns nothing, so the rivals' picks make no difference to this.
  due = @payments_due()

  // A question that wasn't answered leaves a secret, which a rival may now copy.
  @undecided.clear()
  @take_turns()
  spec picked = self
  spec bills = entered_since(old @books, @books)
  prove every payment in due { is_within_term(@registry, payment) } by {
    year_rules.still_within_term(old @registry, @registry, payment)
  }

  @books.pay_all(due)
  proof year_rules.bills_then_income(bills, due)
  @year += 1
  @registry.finish_copies(@year)

  // Nobody can have been copying an experiment that's still on its bench.
  prove every it: Invention {
    if is_on_your_bench(old @registry, it) { is_on_your_bench(@registry, it) }
  }

  prove keeps_owners(picked.registry, @registry)
  @finish_experiments()
  prove asks_about_discoveries(old self, self)
  @follow_habits()
  prove leaves_no_rival_idle(old self, @registry) by {
    year_rules.turns_outlast_the_year(old self, picked.registry, @registry)
  }
}

fn Game.take_turns(edit self) {
  proved require @undecided.is_empty()
  claim every it: Workshop { it == :you or Game.take_turn(rival: it) called }
  claim Game.take_turn.calls.size == 5
  claim leaves_no_rival_idle(old self, @registry) and only_begins(old @registry, @registry)
  claim keeps_your_work(old @registry, @registry)
  claim @year == old @year and adds_only_bills(old @books, @books)

  order = workshops.turn_order(@year)
  for at, rival in order {
    invariant every it in order[..at] { Game.take_turn(rival: it) called }
    invariant every other: Workshop {
      if order[..at].has(other) {
        has_had_its_turn(old self, @registry, other)
      } else {
        @cash(other) >= old @cash(other) and not has_begun(old @registry, @registry, other)
      }
    }

    prove not order[..at].has(rival) and rival != :you
    spec before = self
    proof year_rules.still_idle(old @registry, @registry, rival)
    @take_turn(rival)
    prove has_had_its_turn(old self, @registry, rival) by {
      year_rules.turn_counts_from_the_start(old self, before, @registry, rival)
    }

    prove every other: Workshop {
      if has_had_its_turn(old self, before.registry, other) {
        has_had_its_turn(old self, @registry, other)
      }
    } by {
      year_rules.turn_stays_had(old self, before.registry, @registry, other)
    }
  }
}

fn Game.take_turn(edit self, rival: Workshop) {
  proved require @undecided.is_empty()
  claim if (old self).free_benches(rival) > 0
      and rivals.choose(old @registry, rival, old @cash(rival), old @year) is some(chosen) {
    takes_up(old @registry, @registry, rival, chosen)
      and pays_its_bill(old self, self, rival, chosen)
  } else {
    identical(self, old self)
  }

  claim if rival != :you { has_had_its_turn(old self, @registry, rival) }
  claim only_begins(old @registry, @registry)
  claim every other: Workshop {
    if other != rival {
      @cash(other) >= old @cash(other) and not has_begun(old @registry, @registry, other)
    }
  }

  claim if rival != :you { keeps_your_work(old @registry, @registry) }
  claim @year == old @year and adds_only_bills(old @books, @books)

  if @free_benches(rival) <= 0 { return }
  if rivals.choose(@registry, rival, @cash(rival), @year) is some(chosen) { @begin(rival, chosen) }
}

fn Game.finish_experiments(edit self) {
  claim keeps_your_secrets(old @registry, @registry)
  claim keeps_owners(old @registry, @registry)
  claim asks_about_discoveries(old self, self)

  at_work = @registry.experiments_of(:you)
  prove every it: Invention {
    if is_on_your_bench(@registry, it) { at_work.has(it) }
  }

  for invention in Invention.all {
    invariant keeps_owners(old @registry, @registry)
    invariant every it in at_work {
      is_on_your_bench(@registry, it) or @registry.is_secret_of(:you, it)
    }

    @registry.finish(invention, @year)
  }

  @undecided = at_work.filter(it => @registry.is_secret_of(:you, it))
}

fn Game.follow_habits(edit self) {
  claim keeps_owners(old @registry, @registry)
  claim keeps_your_work(old @registry, @registry)

  for rival in workshops.rivals {
    invariant keeps_owners(old @registry, @registry)
    invariant keeps_your_work(old @registry, @registry)

    for invention in @registry.discoveries_of(rival) {
      invariant keeps_owners(old @registry, @registry)
      invariant keeps_your_work(old @registry, @registry)

      if @year == rivals.usual_year(@registry, invention) {
        _ = @registry.disclose(rival, invention, rivals.way_out(@registry, invention), @year)
      }
    }
  }
}
