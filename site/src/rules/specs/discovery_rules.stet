// What becomes of a discovery: the player is asked about theirs, a secret stays one until it's let
// out or copied, and a rival lets its own out on time. None of this runs.
import ../game { Game }
import ../inventions { Invention }
import ../registry { Registry, Work }

pub spec fn is_on_your_bench(registry: Registry, invention: Invention) -> Bool {
  registry.works.get(invention) is some(work) and work.owner == :you and work.stage is :underway
}

pub spec fn awaits_choice(game: Game, invention: Invention) -> Bool {
  game.undecided.has(invention) and game.registry.is_secret_of(:you, invention)
}

// Each of the player's experiments is either still on its bench, or waiting for their choice.
pub spec fn asks_about_discoveries(before: Game, after: Game) -> Bool {
  every invention: Invention {
    if is_on_your_bench(before.registry, invention) {
      is_on_your_bench(after.registry, invention) or awaits_choice(after, invention)
    }
  }
}

// It's the player's secret, or was until a copy of it was finished.
pub spec fn is_untold(registry: Registry, invention: Invention) -> Bool {
  registry.works.get(invention) is some(work)
    and work.owner == :you
    and work.stage is :secret | :out
}

pub spec fn keeps_your_secrets(before: Registry, after: Registry) -> Bool {
  every it: Invention {
    if is_untold(before, it) { is_untold(after, it) }
  }
}

pub spec fn keeps_your_work(before: Registry, after: Registry) -> Bool {
  every invention: Invention {
    if before.works.get(invention)?.owner == :you {
      after.works.get(invention)?.owner == :you
        and after.works.get(invention)?.stage == before.works.get(invention)?.stage
    }
  }
}

pub spec fn keeps_owners(before: Registry, after: Registry) -> Bool {
  every it: Invention {
    after.works.get(it)?.owner == before.works.get(it)?.owner
      and after.works.get(it)?.replica?.copier == before.works.get(it)?.replica?.copier
  }
}

// If it's a rival's patent or publication, it dates from the year that the Rivals tab gives for
// that rival, and that year has come.
pub spec fn was_let_out_on_time(invention: Invention, work: Work, year: Int) -> Bool {
  years_secret = match work.owner {
    :thorne if invention.kind != :theory => 7
    :okoro if invention.kind == :device => 3
    else => 0
  }

  work.owner == :you or match work.stage {
    :patented(patent) => patent.granted == work.found + years_secret <= year
    :published(printed) => printed == work.found + years_secret <= year
    :underway | :secret | :out => true
  }
}
