// Where an invention stands this year, from the player's point of view.
import icons
import ../rules/game { Game }
import ../rules/inventions { Invention }
import ../rules/workshops { Workshop }
import ./words

// An invention is `open` if the player has access to all that it needs, and `ready` if the player
// could also fund it now.
pub type Standing = locked | open | ready | underway | secret | patented | expired | published | out

pub fn standing(game: Game, invention: Invention) -> Standing {
  work = game.registry.works.get(invention) else return match game.obstacle_to(invention) {
    none => :ready
    some(:no_bench) | some(:too_poor) => :open
    some(_) => :locked
  }

  match work.stage {
    :underway => :underway
    :secret => :secret
    :patented(patent) => if patent.is_in_force(game.year) { :patented } else { :expired }
    :published(_) => :published
    :out => :out
  }
}

pub table Standing.icon(self) -> icons.Drawing? {
  :underway  => icons.hourglass
  :secret    => icons.lock
  :patented  => icons.stamp
  :expired   => icons.lock_open
  :published => icons.book_open
  :out       => icons.eye
  else       => none
}

// A few words for the chart, such as "Voss · to 1844" or "£200 · 3 years".
pub fn caption(game: Game, invention: Invention) -> Text {
  plan = game.registry.web.plan(invention)
  work = game.registry.works.get(invention)
    else return "{words.pounds(game.price(:you, invention))} · {words.years(plan.years)}"

  terms: Text = match work.stage {
    :underway => "due {work.found}"
    :secret => "secret"
    :patented(patent) => if patent.is_in_force(game.year) {
      "until {patent.expires}"
    } else {
      "expired"
    }
    :published(_) => "published"
    :out => "out"
  }

  "{words.short_name(work.owner)} · {terms}"
}

// What copying means for an invention now, whatever its standing, or that the player has let rivals
// off its patent. A copy goes on even once the invention has been published.
pub type Mark = at_risk | being_copied(by: Workshop) | can_copy | waived(has_other_holders: Bool)

pub fn mark(game: Game, invention: Invention) -> Mark? {
  work = try game.registry.works.get(invention)
  if work.stage is :patented(patent)
      and patent.is_in_force(game.year)
      and patent.waived is not none {
    return :waived(patent.holders.any(holder => holder != :you))
  }

  if work.copy_underway() is some(replica) { return :being_copied(replica.copier) }
  if game.is_at_risk(invention) { return :at_risk }
  if game.obstacle_to_copy(invention) is none { :can_copy } else { none }
}

pub fn Mark.label(self) -> Text {
  match self {
    :at_risk => "At risk"
    :being_copied(copier) => words.is_copying(copier)
    :can_copy => "You can copy it"
    :waived(has_other_holders) => if has_other_holders {
      "Your part is free"
    } else {
      "Free to rivals"
    }
  }
}
