// A whole game, what's always true of it, and where it stands. What changes it is in the parts, in
// game/.
import json { Json }
import ./books { Books, Party, Payment, Reason, adds_only_bills, entered_since }
import ./broker
import ./calendar { Year, closing_year, first_year }
import ./income
import ./inventions { Invention }
import ./prospects
import ./registry { Disclosure, Registry, Replica }
import ./rivals
import ./royalties
import ./specs/discovery_rules {
  asks_about_discoveries, is_on_your_bench, keeps_owners, keeps_your_secrets, keeps_your_work,
  was_let_out_on_time,
}
import ./specs/move_rules {
  carries_out, leaves_questions_open, leaves_secrets_untold, makes_the_deal, must_accept,
  must_refuse, only_answers,
}
import ./specs/project_rules {
  can_take_up, has_begun, is_idle, is_within_reach, only_begins, pays_its_bill, takes_up,
}
import ./specs/royalty_rules { is_within_term }
import ./specs/waiver_rules { has_same_waivers, honours_waivers, waives }
import ./specs/year_rules { books_the_year, has_had_its_turn, leaves_no_rival_idle }
import ./web { Web }
import ./workshops { Premises, Workshop }

part game/moves, game/projects, game/year_end, game/skipping

// A fortune counts this many years of sales and lectures, as a buyer of the business would.
pub const goodwill_years = 5

pub type Move =
  | fund(Invention)
  | fund_copy(Invention)
  | keep_secret(Invention)
  | disclose(Invention, Disclosure)
  | expand
  | sell_quarter(Invention)
  | buy_quarter(Invention)
  | waive(Invention)
  | end_year
  | skip_ahead

pub Move is Json

pub type Refusal =
  | game_over
  | taken
  | no_access
  | too_late
  | no_bench
  | too_poor
  | being_copied
  | not_possible

pub type Game {
  pub readonly year: Year = first_year,
  pub readonly registry: Registry,
  pub readonly books: Books = Books(),
  pub readonly premises: Premises = :garret,
  // The player's new discoveries, which are secrets until the player says otherwise.
  pub readonly undecided: List<Invention> = [],
}
  // A rival has one bench. The player has one in the garret, and one more with each expansion.
  claim every workshop: Workshop {
    @registry.benches_in_use(workshop) <= if workshop == :you { Int(@premises) + 1 } else { 1 }
  }
  // Nothing is discovered before it's due.
  claim every _, work in @registry.works { work.stage is :underway or work.found <= @year }
  // A copy is finished in its stated year, neither sooner nor later, and that's by 1871.
  claim every _, work in @registry.works {
    if work.replica is some(replica) {
      replica.is_finished == (replica.due <= @year) and replica.due <= closing_year
    }
  }
  // A rival lets its discovery out only in its usual year.
  claim every invention, work in @registry.works { was_let_out_on_time(invention, work, @year) }
  // Nobody gets to copy a discovery before the player has been asked about it.
  claim every it in @undecided {
    if @registry.works.get(it) is some(work) { work.owner == :you and work.replica is none }
  }
  // The books never have a royalty or a licence fee for a year in which its patent had expired.
  claim every payment in @books.payments { is_within_term(@registry, payment) }
  // Once the player has let rivals use a patent free, none pays them a fee or a royalty under it
  // again.
  claim every method { honours_waivers(old self, self) }
  claim every method except [play, waive] { has_same_waivers(old @registry, @registry) }

// The player begins with the twitching wire, and nobody else knows of it.
pub fn Game.new(take web: Web) -> Game {
  claim every it: Invention { result.registry.waived_in(it) is none }

  registry = prospects.supposing(Registry(web), :you, :wire, none, first_year)
  var game = Game { registry, undecided: [:wire] }
  for workshop in Workshop.all {
    game.pay(:town, :workshop(workshop), workshop.savings, :savings)
  }

  game
}

// The fifty years have passed, and all that's left is to choose for the discoveries of 1871.
pub fn Game.is_time_up(self) -> Bool { @year == closing_year }

pub fn Game.is_over(self) -> Bool {
  claim if result { @undecided.is_empty() }

  @is_time_up() and @undecided.is_empty()
}

pub fn Game.cash(self, workshop: Workshop) -> Int { @books.cash(workshop) }

pub fn Game.benches(self, workshop: Workshop) -> Int {
  if workshop == :you { @premises.benches } else { 1 }
}

pub fn Game.free_benches(self, workshop: Workshop) -> Int {
  claim result + @registry.benches_in_use(workshop)
    == if workshop == :you { Int(@premises) + 1 } else { 1 }
  claim if workshop != :you { (result > 0) == is_idle(@registry, workshop) }

  @benches(workshop) - @registry.benches_in_use(workshop)
}

// What will be paid when this year ends, if nothing changes before then.
pub fn Game.payments_due(self) -> List<Payment> {
  claim every payment in result { is_within_term(@registry, payment) }

  income.payments(@registry, @premises, @year)
}

pub fn Game.fortune(self, workshop: Workshop) -> Int {
  lasting = @payments_due().filter(it => it.reason is :lectures | :sales(_) | :orders(_, _))
  @cash(workshop) + goodwill_years * lasting.sum(payment => payment.gain_for(workshop))
}

// Whether the player can let rivals use this patent free now.
pub fn Game.can_waive(self, patented: Invention) -> Bool {
  claim result
    == (@year < 1871
      and @registry.works.get(patented) is some(work)
      and work.owner == :you
      and work.stage is :patented(patent)
      and @year < patent.expires
      and patent.waived is none)

  not @is_time_up() and @registry.can_waive(patented, @year)
}

// What rivals will pay the player under a patent for this year, which waiving it would give up.
pub fn Game.royalties_from_rivals(self, patented: Invention) -> Int {
  @payments_due().filter(it => royalties.rivals_dues_under(it) == patented).sum(it => it.pounds)
}

fn Game.pay(edit self, payer: Party, payee: Party, pounds: Int, reason: Reason) {
  proved require reason is :savings | :premises | :quarter(_)

  @books.pay(Payment { year: @year, payer, payee, pounds, reason })
}
