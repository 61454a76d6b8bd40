// Who may begin a project, what it costs, and what beginning it changes. A project is an experiment
// or a copy. None of this runs.
import ../books { entered_since }
import ../calendar { closing_year }
import ../game { Game }
import ../inventions { Invention }
import ../registry { Registry }
import ../workshops { Workshop }
import ./royalty_rules { fee_to_pay, must_pay_for, pays_for_licence }

// The workshop has no experiment or copy on a bench.
pub spec fn is_idle(registry: Registry, workshop: Workshop) -> Bool {
  every it: Invention {
    not (registry.works.get(it) is some(work)
      and ((work.owner == workshop and work.stage is :underway)
        or (work.replica is some(replica)
          and replica.copier == workshop
          and not replica.is_finished)))
  }
}

// Nobody has begun it, or it's another's secret that nobody has copied. The workshop has access to
// all that it needs, the time and the money.
pub spec fn is_within_reach(
  registry: Registry,
  workshop: Workshop,
  cash: Int,
  invention: Invention,
  year: Int,
) -> Bool {
  plan = registry.web.plan(invention)
  is_open = match registry.works.get(invention) {
    none => year + plan.years <= 1871
    some(work) => work.owner != workshop
      and work.stage is :secret
      and work.replica is none
      and year + 2 * plan.years <= 1871
  }

  is_open and full_price(registry, workshop, invention, year) <= cash and every need in plan.needs {
    registry.works.get(need) is some(source)
      and source.stage is not :underway
      and (source.owner == workshop or source.stage is not :secret)
  }
}

// The player has a free bench, and the project is within their reach.
pub spec fn can_take_up(game: Game, invention: Invention) -> Bool {
  game.year < closing_year
    and game.free_benches(:you) > 0
    and is_within_reach(game.registry, :you, game.cash(:you), invention, game.year)
}

// An experiment costs a quarter less in a workshop's own specialty, and its licences are extra.
pub spec fn full_price(
  registry: Registry,
  workshop: Workshop,
  invention: Invention,
  year: Int,
) -> Int {
  plan = registry.web.plan(invention)
  cost = if workshop.specialty == invention.branch { plan.cost * 75 / 100 } else { plan.cost }
  needed = plan.needs.filter(need => must_pay_for(registry, workshop, need, year))
  cost + needed.sum(need => fee_to_pay(registry, need, year))
}

// The workshop pays an experiment's full price, even for a copy, and each licence fee in it goes to
// the holders.
pub spec fn pays_its_bill(
  before: Game,
  after: Game,
  workshop: Workshop,
  invention: Invention,
) -> Bool {
  opaque

  entered = entered_since(before.books, after.books)
  price = full_price(before.registry, workshop, invention, before.year)
  entered.all(it => it.payer == :workshop(workshop))
    and entered.sum(it => it.pounds) == price
    and every need: Invention {
      pays_for_licence(entered, before.registry, workshop, need, invention, before.year)
    }
}

// The workshop has begun the experiment, or the copy if the invention was taken already.
pub spec fn takes_up(
  before: Registry,
  after: Registry,
  workshop: Workshop,
  invention: Invention,
) -> Bool {
  if before.works.has(invention) {
    not before.is_copied(invention) and after.works.get(invention)?.replica?.copier == workshop
  } else {
    after.works.get(invention)?.owner == workshop
  }
}

pub spec fn has_begun(before: Registry, after: Registry, workshop: Workshop) -> Bool {
  any it: Invention { takes_up(before, after, workshop, it) }
}

// Somebody has begun the project that there was on this invention.
pub spec fn is_taken_since(before: Registry, after: Registry, invention: Invention) -> Bool {
  if before.works.has(invention) { after.is_copied(invention) } else { after.works.has(invention) }
}

// Experiments and copies may have been begun, and nothing else has changed.
pub spec fn only_begins(before: Registry, after: Registry) -> Bool {
  identical(after.web, before.web) and every it: Invention {
    after.works.get(it) == before.works.get(it)
      or (not before.works.has(it) and after.works.get(it)?.stage == :underway)
      or (before.works.get(it) is some(was)
        and after.works.get(it) is some(now)
        and was.replica is none
        and (now.owner, now.begun, now.found, now.stage)
          == (was.owner, was.begun, was.found, was.stage))
  }
}
