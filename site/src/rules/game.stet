// A whole game: the player's moves, and what happens when a year ends.
import json { Json }
import ./books { Books, Party, Payment, Reason, adds_only_bills, entered_since }
import ./broker
import ./calendar { Year, closing_year, first_year }
import ./income
import ./inventions { Invention }
import ./prospects
import ./registry { Disclosure, Registry }
import ./rivals
import ./royalties
import ./specs/discovery_rules {
  asks_about_discoveries, is_on_your_bench, keeps_owners, keeps_your_secrets, keeps_your_work,
  was_let_out_on_time,
}
import ./specs/move_rules {
  carries_out, leaves_questions_open, leaves_secrets_untold, makes_the_deal, must_accept,
  must_refuse, only_answers,
}
import ./specs/project_rules {
  can_take_up, has_begun, is_idle, is_within_reach, only_begins, pays_its_bill, takes_up,
}
import ./specs/royalty_rules { is_within_term }
import ./specs/waiver_rules { has_same_waivers, honours_waivers, waives }
import ./specs/year_rules { books_the_year, has_had_its_turn, leaves_no_rival_idle }
import ./web { Web }
import ./workshops { Premises, Workshop }

// A fortune counts this many years of sales and lectures, as a buyer of the business would.
pub const goodwill_years = 5

pub const longest_skip = 5

pub type Move =
  | fund(Invention)
  | fund_copy(Invention)
  | keep_secret(Invention)
  | disclose(Invention, Disclosure)
  | expand
  | sell_quarter(Invention)
  | buy_quarter(Invention)
  | waive(Invention)
  | end_year
  | skip_ahead

pub Move is Json

pub type Refusal =
  | game_over
  | taken
  | no_access
  | too_late
  | no_bench
  | too_poor
  | being_copied
  | not_possible

pub type Game {
  pub readonly year: Year = first_year,
  pub readonly registry: Registry,
  pub readonly books: Books = Books(),
  pub readonly premises: Premises = :garret,
  // The player's new discoveries, which are secrets until the player says otherwise.
  pub readonly undecided: List<Invention> = [],
}
  // A rival has one bench. The player has one in the garret, and one more with each expansion.
  claim every workshop: Workshop {
    @registry.benches_in_use(workshop) <= if workshop == :you { Int(@premises) + 1 } else { 1 }
  }
  // Nothing is discovered before it's due.
  claim every _, work in @registry.works { work.stage is :underway or work.found <= @year }
  // A copy is finished in its stated year, neither sooner nor later, and that's by 1871.
  claim every _, work in @registry.works {
    if work.replica is some(replica) {
      replica.is_finished == (replica.due <= @year) and replica.due <= closing_year
    }
  }
  // A rival lets its discovery out only in its usual year.
  claim every invention, work in @registry.works { was_let_out_on_time(invention, work, @year) }
  // Nobody gets to copy a discovery before the player has been asked about it.
  claim every it in @undecided {
    if @registry.works.get(it) is some(work) { work.owner == :you and work.replica is none }
  }
  // The books never have a royalty or a licence fee for a year in which its patent had expired.
  claim every payment in @books.payments { is_within_term(@registry, payment) }
  // Once the player has let rivals use a patent free, none pays them a fee or a royalty under it
  // again.
  claim every method { honours_waivers(old self, self) }
  claim every method except [play, waive] { has_same_waivers(old @registry, @registry) }

// The player begins with the twitching wire, and nobody else knows of it.
pub fn Game.new(take web: Web) -> Game {
  claim every it: Invention { result.registry.waived_in(it) is none }

  registry = prospects.supposing(Registry(web), :you, :wire, none, first_year)
  var game = Game { registry, undecided: [:wire] }
  for workshop in Workshop.all {
    game.pay(:town, :workshop(workshop), workshop.savings, :savings)
  }

  game
}

// The fifty years have passed, and all that's left is to choose for the discoveries of 1871.
pub fn Game.is_time_up(self) -> Bool { @year == closing_year }

pub fn Game.is_over(self) -> Bool {
  claim if result { @undecided.is_empty() }

  @is_time_up() and @undecided.is_empty()
}

pub fn Game.cash(self, workshop: Workshop) -> Int { @books.cash(workshop) }

pub fn Game.benches(self, workshop: Workshop) -> Int {
  if workshop == :you { @premises.benches } else { 1 }
}

pub fn Game.free_benches(self, workshop: Workshop) -> Int {
  claim result + @registry.benches_in_use(workshop)
    == if workshop == :you { Int(@premises) + 1 } else { 1 }
  claim if workshop != :you { (result > 0) == is_idle(@registry, workshop) }

  @benches(workshop) - @registry.benches_in_use(workshop)
}

pub fn Game.price(self, workshop: Workshop, invention: Invention) -> Int {
  prospects.price(@registry, workshop, invention, @year)
}

// What will be paid when this year ends, if nothing changes before then.
pub fn Game.payments_due(self) -> List<Payment> {
  claim every payment in result { is_within_term(@registry, payment) }

  income.payments(@registry, @premises, @year)
}

pub fn Game.fortune(self, workshop: Workshop) -> Int {
  lasting = @payments_due().filter(it => it.reason is :lectures | :sales(_) | :orders(_, _))
  @cash(workshop) + goodwill_years * lasting.sum(payment => payment.gain_for(workshop))
}

// Why the player can't fund this experiment, or none if they can.
pub fn Game.obstacle_to(self, invention: Invention) -> Refusal? {
  claim (result is none) == (not @registry.works.has(invention) and can_take_up(self, invention))

  if @is_time_up() { return :game_over }
  if @registry.works.has(invention) { return :taken }
  if not @registry.can_begin(:you, invention) { return :no_access }
  @shortfall_for(invention)
}

// Why the player can't begin a copy of this, or none if they can.
pub fn Game.obstacle_to_copy(self, invention: Invention) -> Refusal? {
  claim (result is none) == (@registry.works.has(invention) and can_take_up(self, invention))

  if @is_time_up() { return :game_over }
  work = @registry.works.get(invention) else return :not_possible
  if work.owner == :you or work.stage is not :secret { return :not_possible }
  if work.replica is not none { return :taken }
  if not @registry.can_copy(:you, invention) { return :no_access }
  @shortfall_for(invention)
}

// An experiment and a copy both take time, a bench and money.
fn Game.shortfall_for(self, invention: Invention) -> Refusal? {
  if not prospects.would_finish_in_time(@registry, invention, @year) { return :too_late }
  if @free_benches(:you) <= 0 { return :no_bench }
  if @cash(:you) < @price(:you, invention) { return :too_poor }
  none
}

pub fn Game.ready_to_fund(self) -> List<Invention> {
  Invention.all.filter(invention => @obstacle_to(invention) is none)
}

pub fn Game.ready_to_copy(self) -> List<Invention> {
  Invention.all.filter(invention => @obstacle_to_copy(invention) is none)
}

// The rivals that have the bench, access, time and money to begin a copy of the player's secret
// now.
pub fn Game.would_be_copiers(self, secret: Invention) -> List<Workshop> {
  claim every rival: Workshop {
    result.has(rival)
      == (@registry.is_secret_of(:you, secret)
        and is_idle(@registry, rival)
        and is_within_reach(@registry, rival, @cash(rival), secret, @year))
  }

  if not @registry.is_secret_of(:you, secret) { return [] }
  workshops.rivals.filter(rival => {
    @free_benches(rival) > 0 and rivals.is_affordable(@registry, rival, @cash(rival), secret, @year)
  })
}

pub fn Game.is_at_risk(self, secret: Invention) -> Bool { not @would_be_copiers(secret).is_empty() }

// Whether the player can let rivals use this patent free now.
pub fn Game.can_waive(self, patented: Invention) -> Bool {
  claim result
    == (@year < 1871
      and @registry.works.get(patented) is some(work)
      and work.owner == :you
      and work.stage is :patented(patent)
      and @year < patent.expires
      and patent.waived is none)

  not @is_time_up() and @registry.can_waive(patented, @year)
}

// What rivals will pay the player under a patent for this year, which waiving it would give up.
pub fn Game.royalties_from_rivals(self, patented: Invention) -> Int {
  @payments_due().filter(it => royalties.rivals_dues_under(it) == patented).sum(it => it.pounds)
}

pub fn Game.play(edit self, move: Move) {
  // The rules say which moves are allowed, and one that's refused changes nothing.
  claim if must_accept(old self, move) { succeeds }
  claim if must_refuse(old self, move) { fails }
  claim if fails { identical(self, old self) }

  // A move that's accepted does what it says, and no year passes without being ended.
  claim if succeeds { carries_out(old self, self, move) }
  claim @year == old @year + Game.end_year.calls.size

  // The player is asked about each discovery, and no move makes a choice for them.
  claim asks_about_discoveries(old self, self)
  claim leaves_questions_open(old self, self, move)
  claim leaves_secrets_untold(old @registry, @registry, move)
  claim move is :waive(_) or has_same_waivers(old @registry, @registry)

  // In 1871 nothing changes but what the player is being asked about.
  claim if old @year == closing_year { only_answers(old self, self) }

  if @is_time_up() and not @is_answer(move) { fail Refusal.game_over }
  match move {
    :fund(invention) => {
      if @obstacle_to(invention) is some(refusal) { fail refusal }
      @begin(:you, invention)
    }
    :fund_copy(invention) => {
      if @obstacle_to_copy(invention) is some(refusal) { fail refusal }
      @begin(:you, invention)
    }
    :keep_secret(invention) => {
      if not @undecided.has(invention) { fail Refusal.not_possible }
      @undecided.retain(other => other != invention)
    }
    :disclose(invention, way) => {
      if way == :patent and @registry.is_copied(invention) { fail Refusal.being_copied }
      if not @registry.disclose(:you, invention, way, @year) { fail Refusal.not_possible }
      prove every it, work in @registry.works { was_let_out_on_time(it, work, @year) }
      @undecided.retain(other => other != invention)
    }
    :expand => {
      larger = @premises.next() else fail Refusal.not_possible
      if @cash(:you) < larger.price { fail Refusal.too_poor }
      @pay(:workshop(:you), :town, larger.price, :premises)
      @premises = larger
    }
    :sell_quarter(patented) => @trade(patented, broker.bid(self, patented))
    :buy_quarter(patented) => @trade(patented, broker.offer(self, patented))
    :waive(patented) => @waive(patented)
    :end_year => @end_year()
    :skip_ahead => @skip_ahead()
  }
}

fn Game.is_answer(self, move: Move) -> Bool {
  match move {
    :keep_secret(invention) | :disclose(invention, _) => @undecided.has(invention)
    else => false
  }
}

fn Game.pay(edit self, payer: Party, payee: Party, pounds: Int, reason: Reason) {
  proved require reason is :savings | :premises | :quarter(_)

  @books.pay(Payment { year: @year, payer, payee, pounds, reason })
}

// Begins an experiment, or a copy if someone has taken the invention.
fn Game.begin(edit self, workshop: Workshop, invention: Invention) {
  proved require @free_benches(workshop) > 0
  proved require prospects.would_finish_in_time(@registry, invention, @year)
  proved require workshop == :you or @undecided.is_empty()
  claim takes_up(old @registry, @registry, workshop, invention)
  claim @registry.works.get(invention) is some(work)
    and (work.replica?.begun else work.begun) == @year
  claim keeps_your_work(old @registry, @registry)
  claim @year == old @year and adds_only_bills(old @books, @books)
  claim pays_its_bill(old self, self, workshop, invention)
  claim only_begins(old @registry, @registry) and has_begun(old @registry, @registry, workshop)
  claim every other: Workshop {
    if other != workshop {
      @cash(other) >= old @cash(other) and not has_begun(old @registry, @registry, other)
    }
  }

  bill = prospects.bill(@registry, workshop, invention, @year)
  @books.pay_all(bill)
  prove entered_since(old @books, @books) == bill
  is_begun = if @registry.works.has(invention) {
    @registry.begin_copy(workshop, invention, @year)
  } else {
    @registry.begin(workshop, invention, @year)
  }

  if not is_begun { panic("this project can't begin") }
}

fn Game.trade(edit self, patented: Invention, proposed: broker.Deal?) {
  claim if fails { identical(self, old self) }
  claim if succeeds { makes_the_deal(old self, self, patented, proposed) }

  deal = proposed else fail Refusal.not_possible
  if @cash(deal.buyer) < deal.pounds { fail Refusal.too_poor }
  if not @registry.hand_over(patented, deal.seller, deal.buyer) { fail Refusal.not_possible }
  @pay(:workshop(deal.buyer), :workshop(deal.seller), deal.pounds, :quarter(patented))
}

fn Game.waive(edit self, patented: Invention) {
  proved require not @is_time_up()
  claim succeeds == (old self).can_waive(patented)
  claim if fails { identical(self, old self) }
  claim if succeeds { waives(old @registry, @registry, patented, @year) }
  claim identical(self, Game { ..old self, registry: @registry })
  claim keeps_your_secrets(old @registry, @registry)
  claim asks_about_discoveries(old self, self)

  if not @registry.waive(patented, @year) { fail Refusal.not_possible }
}

// The player has had first pick of the year's projects, and the rivals take turns to pick next.
fn Game.end_year(edit self) {
  claim keeps_your_secrets(old @registry, @registry)
  claim asks_about_discoveries(old self, self)
  claim @year == old @year + 1 and books_the_year(old self, self)
  claim leaves_no_rival_idle(old self, @registry)
  claim every it: Workshop { it == :you or Game.take_turn(rival: it) called }
  claim Game.take_turn.calls.size == 5

  // Work on a bench earns nothing, so the rivals' picks make no difference to this.
  due = @payments_due()

  // A question that wasn't answered leaves a secret, which a rival may now copy.
  @undecided.clear()
  @take_turns()
  spec picked = self
  spec bills = entered_since(old @books, @books)
  prove every payment in due { is_within_term(@registry, payment) } by {
    year_rules.still_within_term(old @registry, @registry, payment)
  }

  @books.pay_all(due)
  proof year_rules.bills_then_income(bills, due)
  @year += 1
  @registry.finish_copies(@year)

  // Nobody can have been copying an experiment that's still on its bench.
  prove every it: Invention {
    if is_on_your_bench(old @registry, it) { is_on_your_bench(@registry, it) }
  }

  prove keeps_owners(picked.registry, @registry)
  @finish_experiments()
  prove asks_about_discoveries(old self, self)
  @follow_habits()
  prove leaves_no_rival_idle(old self, @registry) by {
    year_rules.turns_outlast_the_year(old self, picked.registry, @registry)
  }
}

// Ends years until the player has something new to decide, or there's news of a copy.
fn Game.skip_ahead(edit self) {
  claim keeps_your_secrets(old @registry, @registry)
  claim asks_about_discoveries(old self, self)
  claim @year == old @year + Game.end_year.calls.size
  claim @year > old @year

  passed_over = @concerns()
  for skipped in 0..longest_skip {
    invariant @year == old @year + skipped

    // The skip only goes on while none of the player's experiments has finished.
    invariant every it: Invention {
      if is_on_your_bench(old @registry, it) { is_on_your_bench(@registry, it) }
    }

    @end_year()
    has_new_choice = @concerns().any(concern => not passed_over.has(concern))
    if @is_time_up() or has_new_choice or not @undecided.is_empty() or @has_copy_news() { return }
  }
}

// Something that the player could act on now.
type Concern = can_fund(Invention) | can_copy(Invention) | at_risk(Invention)

fn Game.concerns(self) -> List<Concern> {
  @ready_to_fund().map(it => Concern.can_fund(it))
    + @ready_to_copy().map(it => Concern.can_copy(it))
    + Invention.all.filter(it => @is_at_risk(it)).map(it => Concern.at_risk(it))
}

// The player's copy has just finished, a rival has just begun to copy their secret, or it's their
// last year to publish such a secret.
fn Game.has_copy_news(self) -> Bool {
  @registry.works.any((invention, work) => {
    replica = work.replica else return false
    if replica.copier == :you { return replica.due == @year }
    @registry.is_secret_of(:you, invention)
      and (replica.begun == @year - 1 or replica.due == @year + 1)
  })
}

fn Game.take_turns(edit self) {
  proved require @undecided.is_empty()
  claim every it: Workshop { it == :you or Game.take_turn(rival: it) called }
  claim Game.take_turn.calls.size == 5
  claim leaves_no_rival_idle(old self, @registry) and only_begins(old @registry, @registry)
  claim keeps_your_work(old @registry, @registry)
  claim @year == old @year and adds_only_bills(old @books, @books)

  order = workshops.turn_order(@year)
  for at, rival in order {
    invariant every it in order[..at] { Game.take_turn(rival: it) called }
    invariant every other: Workshop {
      if order[..at].has(other) {
        has_had_its_turn(old self, @registry, other)
      } else {
        @cash(other) >= old @cash(other) and not has_begun(old @registry, @registry, other)
      }
    }

    prove not order[..at].has(rival) and rival != :you
    spec before = self
    proof year_rules.still_idle(old @registry, @registry, rival)
    @take_turn(rival)
    prove has_had_its_turn(old self, @registry, rival) by {
      year_rules.turn_counts_from_the_start(old self, before, @registry, rival)
    }

    prove every other: Workshop {
      if has_had_its_turn(old self, before.registry, other) {
        has_had_its_turn(old self, @registry, other)
      }
    } by {
      year_rules.turn_stays_had(old self, before.registry, @registry, other)
    }
  }
}

fn Game.take_turn(edit self, rival: Workshop) {
  proved require @undecided.is_empty()
  claim if (old self).free_benches(rival) > 0
      and rivals.choose(old @registry, rival, old @cash(rival), old @year) is some(chosen) {
    takes_up(old @registry, @registry, rival, chosen)
      and pays_its_bill(old self, self, rival, chosen)
  } else {
    identical(self, old self)
  }

  claim if rival != :you { has_had_its_turn(old self, @registry, rival) }
  claim only_begins(old @registry, @registry)
  claim every other: Workshop {
    if other != rival {
      @cash(other) >= old @cash(other) and not has_begun(old @registry, @registry, other)
    }
  }

  claim if rival != :you { keeps_your_work(old @registry, @registry) }
  claim @year == old @year and adds_only_bills(old @books, @books)

  if @free_benches(rival) <= 0 { return }
  if rivals.choose(@registry, rival, @cash(rival), @year) is some(chosen) { @begin(rival, chosen) }
}

fn Game.finish_experiments(edit self) {
  claim keeps_your_secrets(old @registry, @registry)
  claim keeps_owners(old @registry, @registry)
  claim asks_about_discoveries(old self, self)

  at_work = @registry.experiments_of(:you)
  prove every it: Invention {
    if is_on_your_bench(@registry, it) { at_work.has(it) }
  }

  for invention in Invention.all {
    invariant keeps_owners(old @registry, @registry)
    invariant every it in at_work {
      is_on_your_bench(@registry, it) or @registry.is_secret_of(:you, it)
    }

    @registry.finish(invention, @year)
  }

  @undecided = at_work.filter(it => @registry.is_secret_of(:you, it))
}

fn Game.follow_habits(edit self) {
  claim keeps_owners(old @registry, @registry)
  claim keeps_your_work(old @registry, @registry)

  for rival in workshops.rivals {
    invariant keeps_owners(old @registry, @registry)
    invariant keeps_your_work(old @registry, @registry)

    for invention in @registry.discoveries_of(rival) {
      invariant keeps_owners(old @registry, @registry)
      invariant keeps_your_work(old @registry, @registry)

      if @year == rivals.usual_year(@registry, invention) {
        _ = @registry.disclose(rival, invention, rivals.way_out(@registry, invention), @year)
      }
    }
  }
}
