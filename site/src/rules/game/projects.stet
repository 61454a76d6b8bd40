// Who can begin an experiment or a copy, and beginning one. specs/project_rules.stet says what that
// must mean.
part of game

pub fn Game.price(self, workshop: Workshop, invention: Invention) -> Int {
  prospects.price(@registry, workshop, invention, @year)
}

// Why the player can't fund this experiment, or none if they can.
pub fn Game.obstacle_to(self, invention: Invention) -> Refusal? {
  claim (result is none) == (not @registry.works.has(invention) and can_take_up(self, invention))

  if @is_time_up() { return :game_over }
  if @registry.works.has(invention) { return :taken }
  if not @registry.can_begin(:you, invention) { return :no_access }
  @shortfall_for(invention)
}

// Why the player can't begin a copy of this, or none if they can.
pub fn Game.obstacle_to_copy(self, invention: Invention) -> Refusal? {
  claim (result is none) == (@registry.works.has(invention) and can_take_up(self, invention))

  if @is_time_up() { return :game_over }
  work = @registry.works.get(invention) else return :not_possible
  if work.owner == :you or work.stage is not :secret { return :not_possible }
  if work.replica is not none { return :taken }
  if not @registry.can_copy(:you, invention) { return :no_access }
  @shortfall_for(invention)
}

// An experiment and a copy both take time, a bench and money.
fn Game.shortfall_for(self, invention: Invention) -> Refusal? {
  if not prospects.would_finish_in_time(@registry, invention, @year) { return :too_late }
  if @free_benches(:you) <= 0 { return :no_bench }
  if @cash(:you) < @price(:you, invention) { return :too_poor }
  none
}

pub fn Game.ready_to_fund(self) -> List<Invention> {
  Invention.all.filter(invention => @obstacle_to(invention) is none)
}

pub fn Game.ready_to_copy(self) -> List<Invention> {
  Invention.all.filter(invention => @obstacle_to_copy(invention) is none)
}

// The rivals that have the bench, access, time and money to begin a copy of the player's secret
// now.
pub fn Game.would_be_copiers(self, secret: Invention) -> List<Workshop> {
  claim every rival: Workshop {
    result.has(rival)
      == (@registry.is_secret_of(:you, secret)
        and is_idle(@registry, rival)
        and is_within_reach(@registry, rival, @cash(rival), secret, @year))
  }

  if not @registry.is_secret_of(:you, secret) { return [] }
  workshops.rivals.filter(rival => {
    @free_benches(rival) > 0 and rivals.is_affordable(@registry, rival, @cash(rival), secret, @year)
  })
}

pub fn Game.is_at_risk(self, secret: Invention) -> Bool { not @would_be_copiers(secret).is_empty() }

pub type Threat = at_risk(copiers: List<Workshop>) | being_copied(Replica)

// What threatens this, if it's one of the player's secrets.
pub fn Game.threat_to(self, secret: Invention) -> Threat? {
  // A copy takes two years at least, so none can be begun in the last year.
  claim if result is some(:at_risk(_)) { @year < calendar.last_year }

  if not @registry.is_secret_of(:you, secret) { return none }
  if @registry.works[secret].replica is some(replica) { return :being_copied(replica) }
  copiers = @would_be_copiers(secret)
  if copiers.is_empty() { none } else { :at_risk(copiers) }
}

// Begins an experiment, or a copy if someone has taken the invention.
fn Game.begin(edit self, workshop: Workshop, invention: Invention) {
  proved require @free_benches(workshop) > 0
  proved require prospects.would_finish_in_time(@registry, invention, @year)
  proved require workshop == :you or @undecided.is_empty()
  claim takes_up(old @registry, @registry, workshop, invention)
  claim @registry.works.get(invention) is some(work)
    and (work.replica?.begun else work.begun) == @year
  claim keeps_your_work(old @registry, @registry)
  claim @year == old @year and adds_only_bills(old @books, @books)
  claim pays_its_bill(old self, self, workshop, invention)
  claim only_begins(old @registry, @registry) and has_begun(old @registry, @registry, workshop)
  claim every other: Workshop {
    if other != workshop {
      @cash(other) >= old @cash(other) and not has_begun(old @registry, @registry, other)
    }
  }

  bill = prospects.bill(@registry, workshop, invention, @year)
  @books.pay_all(bill)
  prove entered_since(old @books, @books) == bill
  is_begun = if @registry.works.has(invention) {
    @registry.begin_copy(workshop, invention, @year)
  } else {
    @registry.begin(workshop, invention, @year)
  }

  if not is_begun { panic("this project can't begin") }
}
