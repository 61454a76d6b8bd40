// How the rivals choose their projects, and what they do with a discovery. A project is the
// experiment on an invention that nobody has begun, or the copy of one that's a secret.
import ./inventions { Invention, Kind }
import ./prospects
import ./registry { Disclosure, Registry }
import ./specs/project_rules { is_within_reach }
import ./workshops { Workshop }

// A rival keeps a discovery secret for some years, which may be none, and then discloses it.
pub data Habit { years_secret: Int = 0, way: Disclosure }

pub table habit(rival: Workshop, kind: Kind) -> Habit {
  :thorne  | :theory => Habit { way: :patent }
  :thorne  | _       => Habit { years_secret: 7, way: :patent }
  :bellamy | _       => Habit { way: :patent }
  :voss    | :device => Habit { way: :patent }
  :okoro   | :device => Habit { years_secret: 3, way: :publish }
  _        | _       => Habit { way: :publish }
}

// The year in which a rival lets its discovery out, unless a copy has done so by then.
pub fn usual_year(registry: Registry, invention: Invention) -> Int {
  work = registry.works[invention]
  work.found + habit(work.owner, invention.kind).years_secret
}

// Once a copy has been begun, a rival publishes where it would have patented.
pub fn way_out(registry: Registry, invention: Invention) -> Disclosure {
  work = registry.works[invention]
  if work.replica is none { habit(work.owner, invention.kind).way } else { :publish }
}

pub fn is_affordable(
  registry: Registry,
  rival: Workshop,
  cash: Int,
  invention: Invention,
  year: Int,
) -> Bool {
  claim result == is_within_reach(registry, rival, cash, invention, year)

  (registry.can_begin(rival, invention) or registry.can_copy(rival, invention))
    and prospects.would_finish_in_time(registry, invention, year)
    and prospects.price(registry, rival, invention, year) <= cash
}

// So much a year, for this price.
pub data Return { gain: Int, price: Int } where price > 0

// This is only for show, since it makes a tie of two returns that are close.
pub fn Return.percent(self) -> Int {
  claim if @gain >= 0 { result * @price <= @gain * 100 < (result + 1) * @price }

  @gain * 100 / @price
}

fn Return.beats(self, other: Return) -> Bool { @gain * other.price > other.gain * @price }

// The return that a rival sees: what the invention would add to this year's income on the rival's
// usual terms, or a copy of it if that finished now, against its price. So it sees no craze or
// customer that's to come.
pub fn return_on(registry: Registry, rival: Workshop, invention: Invention, year: Int) -> Return {
  claim result.gain == usual_gain(registry, rival, invention, year)
  claim result.price == prospects.price(registry, rival, invention, year)

  usual = habit(rival, invention.kind)
  terms = if usual.years_secret > 0 { none } else { usual.way }

  // The player's premises make no difference to a rival's income.
  gain = if registry.works.has(invention) {
    prospects.copy_gain(registry, :garret, rival, invention, year)
  } else {
    prospects.yearly_gain(registry, :garret, rival, invention, terms, year)
  }

  Return { gain, price: prospects.price(registry, rival, invention, year) }
}

// What a rival does on the day of a discovery, as the Rivals tab describes it. None stands for
// keeping it secret.
spec fn first_terms(rival: Workshop, kind: Kind) -> Disclosure? {
  match rival {
    :thorne => if kind == :theory { :patent } else { none }
    :bellamy => :patent
    :voss => if kind == :device { :patent } else { :publish }
    :okoro => if kind == :device { none } else { :publish }
    :quill | :you => :publish
  }
}

// Of two with exactly the same return, this picks the earlier invention.
pub fn choose(registry: Registry, rival: Workshop, cash: Int, year: Int) -> Invention? {
  claim is_best_choice(result, registry, rival, cash, year)

  var best: Invention? = none, best_return = Return { gain: 0, price: 1 }
  for at, invention in Invention.all {
    invariant if best is some(chosen) {
      Int(chosen) < at
        and is_within_reach(registry, rival, cash, chosen, year)
        and best_return.gain == usual_gain(registry, rival, chosen, year)
        and best_return.price == prospects.price(registry, rival, chosen, year)
    }

    invariant every other: Invention {
      if Int(other) < at and is_within_reach(registry, rival, cash, other, year) {
        prospects.price(registry, rival, other, year) > 0
          and best is some(chosen)
          and is_preferred(registry, rival, chosen, other, year)
      }
    }

    if not is_affordable(registry, rival, cash, invention, year) { continue }
    seen = return_on(registry, rival, invention, year)
    if best is none or seen.beats(best_return) { (best, best_return) = (invention, seen) }
  }

  best
}

// A rival only does nothing if it can afford nothing. Otherwise it picks a project that it can
// afford, and no other that it can afford has a better return, however slightly. Any that's just as
// good is a later invention.
pub spec fn is_best_choice(
  choice: Invention?,
  registry: Registry,
  rival: Workshop,
  cash: Int,
  year: Int,
) -> Bool {
  match choice {
    none => every other: Invention { not is_within_reach(registry, rival, cash, other, year) }
    some(chosen) => is_within_reach(registry, rival, cash, chosen, year)
      and every other: Invention {
        if is_within_reach(registry, rival, cash, other, year) {
          is_preferred(registry, rival, chosen, other, year)
        }
      }
  }
}

// Each side is a project's gain for each pound, times both prices so that nothing is rounded.
spec fn is_preferred(
  registry: Registry,
  rival: Workshop,
  one: Invention,
  other: Invention,
  year: Int,
) -> Bool {
  ours = usual_gain(registry, rival, one, year) * prospects.price(registry, rival, other, year)
  theirs = usual_gain(registry, rival, other, year) * prospects.price(registry, rival, one, year)
  ours > theirs or (ours == theirs and Int(one) <= Int(other))
}

spec fn usual_gain(registry: Registry, rival: Workshop, invention: Invention, year: Int) -> Int {
  if registry.works.has(invention) {
    return prospects.copy_gain(registry, :garret, rival, invention, year)
  }

  terms = first_terms(rival, invention.kind)
  prospects.yearly_gain(registry, :garret, rival, invention, terms, year)
}
