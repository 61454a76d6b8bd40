// A slow, plain version of the rules, for audit.tests. It shares the game's types and its seeded
// web, but calls none of its rules and has its own copy of each number. Keep it so, or one slip
// would change both.
import ./books { Party, Payment, Reason }
import ./game { Game, Move }
import ./inventions { Branch, Invention }
import ./registry { Disclosure }
import ./web { Plan, Web }
import ./workshops { Workshop }

pub data Idea {
  owner: Workshop,
  found: Int,
  // These are none until its inventor lets it out.
  way: Disclosure? = none,
  disclosed: Int? = none,
  holders: List<Workshop> = [],
  // The year in which the player let rivals use its patent free.
  let_off: Int? = none,
  // Who has begun a copy, and the year in which it's due.
  copied: (Workshop, Int)? = none,
}

pub data Model {
  web: Web,
  year: Int,
  benches: Int,
  ideas: Map<Invention, Idea>,
  cash: List<Int>,
  books: List<Payment>,
  questions: List<Invention>,
}

pub fn Model.of(game: Game) -> Model {
  var ideas = Map<Invention, Idea>()
  for invention, work in game.registry.works {
    copied = work.replica.map(it => (it.copier, it.due))
    idea = Idea { owner: work.owner, found: work.found, copied }
    ideas[invention] = match work.stage {
      :underway | :secret | :out => idea
      :published(year) => Idea { ..idea, way: :publish, disclosed: year }
      :patented(it) => Idea {
        ..idea,
        way: :patent,
        disclosed: it.granted,
        holders: it.holders,
        let_off: it.waived,
      }
    }
  }

  Model {
    web: game.registry.web,
    year: game.year,
    benches: Int(game.premises) + 1,
    ideas,
    cash: Workshop.all.map(workshop => game.cash(workshop)),
    books: game.books.payments,
    questions: game.undecided,
  }
}

fn Model.plan(self, invention: Invention) -> read Plan { @web.plans[Int(invention)] }

fn Model.is_found(self, invention: Invention) -> Bool {
  @ideas.get(invention) is some(idea) and idea.found <= @year
}

// Whoever's copy of it has reached its due year.
fn Model.second_maker(self, invention: Invention) -> Workshop? {
  (copier, due) = try @ideas.get(invention)?.copied
  if due <= @year { copier } else { none }
}

pub fn Model.is_secret(self, invention: Invention) -> Bool {
  @is_found(invention) and @ideas[invention].way is none and @second_maker(invention) is none
}

fn Model.patent_years_left(self, invention: Invention) -> Int {
  idea = @ideas.get(invention) else return 0
  if idea.way == :patent and idea.disclosed is some(year) { max(year + 14 - @year, 0) } else { 0 }
}

fn Model.patents_to_pay(self, workshop: Workshop, invention: Invention) -> List<Invention> {
  @plan(invention).needs.filter(it => @patent_years_left(it) > 0 and @ideas[it].owner != workshop)
}

// The running total is rounded down at each workshop, which is how odd pounds are passed on. It
// starts from 0, ¼, ½ or ¾ of a pound, by turns from the year of the grant. A rival that has been
// let off pays every holder but the player.
fn Model.share_out(
  self,
  patented: Invention,
  payer: Party,
  owed: Int,
  reason: Reason,
) -> List<Payment> {
  holders = @ideas[patented].holders
  in_hand = (14 - @patent_years_left(patented)) % 4
  is_let_off = @ideas[patented].let_off is not none and payer is :workshop(_)
  Workshop.all[if is_let_off { 1 } else { 0 }..].map(holder => {
    before = holders.count(other => Int(other) < Int(holder))
    after = holders.count(other => Int(other) <= Int(holder))
    pounds = (in_hand + owed * after) / 4 - (in_hand + owed * before) / 4
    Payment { year: @year, payer, payee: :workshop(holder), pounds, reason }
  })
}

fn Model.renown(self, workshop: Workshop) -> Int {
  var total = 0
  for invention, idea in @ideas {
    if idea.owner == workshop and idea.way == :publish and idea.disclosed is some(year) {
      total += @plan(invention).renown * (10 - min(year - idea.found, 5)) / 10
      total += 3 * @ideas.count((heir, built) => {
        @is_found(heir) and built.owner != workshop and @plan(heir).needs.has(invention)
      })
    }
  }

  total
}

// A workshop's trade in 1821.
const trades = [140, 80, 50, 70, 80, 70]

// The player's lecture fee, with one bench to four.
const lecture_fees = [5, 6, 8, 10]

// All that's paid when this year ends.
fn Model.income(self) -> List<Payment> {
  var paid = List<Payment>()
  for workshop in Workshop.all {
    growth = if workshop == :you { 0 } else { 10 * (@year - 1821) }
    fee = if workshop == :you { lecture_fees[@benches - 1] } else { 4 }
    paid.push(@from_town(workshop, trades[Int(workshop)] + growth, :trade))
    paid.push(@from_town(workshop, @renown(workshop) * fee, :lectures))
  }

  for invention in Invention.all {
    if @is_found(invention) { paid.extend(@income_from(invention)) }
  }

  paid.filter(payment => payment.pounds != 0)
}

fn Model.income_from(self, device: Invention) -> List<Payment> {
  is_craze = @web.crazes.any(it => it.branch == device.branch and it.from <= @year < it.until)
  market = @plan(device).market
  var demand: List<(Reason, Int)> = [
    (:sales(device), if is_craze { market * 3 / 2 } else { market }),
  ]
  for customer in Invention.all {
    if @is_found(customer) and @plan(customer).buys == device {
      demand.push((:orders(device, customer), @plan(customer).market / 2))
    }
  }

  idea = @ideas[device]
  is_protected = @patent_years_left(device) > 0
  var makers: List<(Workshop, Int)> = [
    (idea.owner, if @is_secret(device) { 100 } else if is_protected { 60 } else { 40 }),
  ]
  if @second_maker(device) is some(copier) { makers.push((copier, 40)) }

  var paid = List<Payment>()
  for (maker, percent) in makers {
    takings = demand.map(((reason, pounds)) => @from_town(maker, pounds * percent / 100, reason))
    paid.extend(takings)
    royalty = takings.sum(payment => payment.pounds) * 3 / 10
    for need in @patents_to_pay(maker, device) {
      paid.extend(@share_out(need, :workshop(maker), royalty, :royalty(need, device)))
    }
  }

  if is_protected {
    paid.extend(@share_out(device, :town, demand.sum(it => it.1) / 4, :royalty(device, device)))
  }

  paid
}

fn Model.from_town(self, workshop: Workshop, pounds: Int, reason: Reason) -> Payment {
  Payment { year: @year, payer: :town, payee: :workshop(workshop), pounds, reason }
}

// These are in the order of `Workshop.all`.
const specialties: List<Branch?> = [none, :science, :chemistry, :signals, :light, :power]

fn Model.bill(self, workshop: Workshop, invention: Invention) -> List<Payment> {
  cost = @plan(invention).cost
  pounds = if specialties[Int(workshop)] == invention.branch { cost * 3 / 4 } else { cost }
  payer: Party = :workshop(workshop)
  fees = @patents_to_pay(workshop, invention).flat_map(need => {
    @share_out(need, payer, @plan(need).cost * 2 / 5, :licence(need, invention))
  })

  [Payment { year: @year, payer, payee: :town, pounds, reason: :experiment(invention) }] + fees
}

fn Model.price(self, workshop: Workshop, invention: Invention) -> Int {
  @bill(workshop, invention).sum(payment => payment.pounds)
}

pub fn Model.has_free_bench(self, workshop: Workshop) -> Bool {
  busy = @ideas.count((_, idea) => idea.owner == workshop and idea.found > @year) + @ideas.count(
    (_, idea) => idea.copied is some((copier, due)) and copier == workshop and due > @year
  )
  busy < if workshop == :you { @benches } else { 1 }
}

// The workshop could begin the experiment, or else a copy, if it had a bench and the money.
pub fn Model.is_open_to(self, workshop: Workshop, invention: Invention) -> Bool {
  has_access = @plan(invention).needs.all(need => {
    @is_found(need) and (@ideas[need].owner == workshop or not @is_secret(need))
  })

  years = @plan(invention).years
  idea = @ideas.get(invention) else return has_access and @year + years <= 1871
  can_be_copied = @is_secret(invention) and idea.owner != workshop and idea.copied is none
  has_access and can_be_copied and @year + 2 * years <= 1871
}

pub fn Model.can_afford(self, workshop: Workshop, invention: Invention) -> Bool {
  @is_open_to(workshop, invention) and @price(workshop, invention) <= @cash[Int(workshop)]
}

pub fn Model.could_begin(self, workshop: Workshop, invention: Invention) -> Bool {
  @has_free_bench(workshop) and @can_afford(workshop, invention)
}

pub fn Model.rivals_who_could_copy(self, invention: Invention) -> List<Workshop> {
  Workshop.all[1..].filter(rival => @is_your_secret(invention) and @could_begin(rival, invention))
}

// A cause for a skip to stop.
pub type Stop =
  | time_up
  | question
  | experiment
  | copy_to_fund
  | risk
  | copy_begun
  | last_chance
  | copy_done

// Why a skip that was pressed in `start` would stop here.
pub fn Model.stops(self, start: Model, year_before: Model) -> List<Stop> {
  var stops = List<Stop>()
  if @year == 1871 { stops.push(:time_up) }
  if not @questions.is_empty() { stops.push(:question) }
  for it in Invention.all {
    is_copy = @ideas.has(it)
    could_before = start.could_begin(:you, it) and start.ideas.has(it) == is_copy
    if @could_begin(:you, it) and not could_before {
      stops.push(if is_copy { :copy_to_fund } else { :experiment })
    }

    if start.rivals_who_could_copy(it).is_empty() and not @rivals_who_could_copy(it).is_empty() {
      stops.push(:risk)
    }

    (copier, due) = @ideas.get(it)?.copied else continue
    if @is_your_secret(it) and year_before.ideas[it].copied is none { stops.push(:copy_begun) }
    if @is_your_secret(it) and @year == due - 1 { stops.push(:last_chance) }
    if copier == :you and @year == due { stops.push(:copy_done) }
  }

  stops
}

// How long a rival keeps a discovery secret and what it does then, as the Rivals tab describes it.
fn habit(rival: Workshop, invention: Invention) -> (Int, Disclosure) {
  is_device = invention.kind == :device
  match rival {
    :thorne => (if invention.kind == :theory { 0 } else { 7 }, :patent)
    :bellamy => (0, :patent)
    :voss => (0, if is_device { :patent } else { :publish })
    :okoro => (if is_device { 3 } else { 0 }, :publish)
    :quill | :you => (0, :publish)
  }
}

fn Model.disclose(edit self, invention: Invention, way: Disclosure) {
  idea = copy @ideas[invention]
  holders = List.filled(if way == :patent { 4 } else { 0 }, idea.owner)
  @ideas[invention] = Idea { ..idea, way, disclosed: @year, holders }
}

fn Model.follow_habits(edit self) {
  for invention in Invention.all {
    idea = @ideas.get(invention) else continue
    if idea.owner == :you or not @is_secret(invention) { continue }
    (years_secret, usual) = habit(idea.owner, invention)
    way: Disclosure = if idea.copied is none { usual } else { :publish }
    if idea.found + years_secret == @year { @disclose(invention, way) }
  }
}

pub fn Model.net_income(self, workshop: Workshop) -> Int {
  paid = @income()
  paid.filter(it => it.payee == :workshop(workshop)).sum(it => it.pounds)
    - paid.filter(it => it.payer == :workshop(workshop)).sum(it => it.pounds)
}

// The rival imagines that it had found the invention today, and had done what it always does, or
// that its copy had finished today.
// Equal fractions divide to the same float, and sums this small keep unequal ones apart.
pub fn Model.return_on(self, rival: Workshop, invention: Invention) -> F64 {
  var imagined = copy self
  if @ideas.has(invention) {
    imagined.ideas[invention].copied = (rival, @year)
  } else {
    imagined.ideas[invention] = Idea { owner: rival, found: @year }
    imagined.follow_habits()
  }

  F64(imagined.net_income(rival) - @net_income(rival)) / F64(@price(rival, invention))
}

fn Model.pay(edit self, payments: [Payment]) {
  for payment in payments.filter(it => it.pounds != 0) {
    if payment.payer is :workshop(payer) { @cash[Int(payer)] -= payment.pounds }
    if payment.payee is :workshop(payee) { @cash[Int(payee)] += payment.pounds }
    @books.push(payment)
  }
}

pub fn Model.begin(edit self, workshop: Workshop, invention: Invention) {
  @pay(@bill(workshop, invention))
  years = @plan(invention).years
  if @ideas.has(invention) {
    @ideas[invention].copied = (workshop, @year + 2 * years)
  } else {
    @ideas[invention] = Idea { owner: workshop, found: @year + years }
  }
}

// Thorne picks first in 1821, Bellamy in 1822, and so on round the five.
pub fn Model.turn_order(self) -> List<Workshop> {
  ring: List<Workshop> = [:thorne, :bellamy, :voss, :okoro, :quill]
  first = (@year - 1821) % 5
  ring[first..] + ring[..first]
}

// What happens once the rivals have had their turns.
pub fn Model.close_year(edit self) {
  @pay(@income())
  @year += 1
  @questions = Invention.all.filter(it => @is_your_secret(it) and @ideas[it].found == @year)
  @follow_habits()
}

// Makes one of the player's moves within a year. Returns false if it isn't allowed.
pub fn Model.play(edit self, move: Move) -> Bool {
  is_answer = move is :keep_secret(it) | :disclose(it, _) and @questions.has(it)
  if @year == 1871 and not is_answer { return false }
  match move {
    :fund(it) if not @ideas.has(it) and @could_begin(:you, it) => @begin(:you, it)
    :fund_copy(it) if @ideas.has(it) and @could_begin(:you, it) => @begin(:you, it)
    :keep_secret(it) if is_answer => @questions.retain(other => other != it)
    :disclose(it, way)
        if @is_your_secret(it) and (way == :publish or @ideas[it].copied is none) => {
      @disclose(it, way)
      @questions.retain(other => other != it)
    }
    :expand => return @expand()
    :sell_quarter(it) => return @sell_quarter(it)
    :buy_quarter(it) => return @buy_quarter(it)
    :waive(it)
      if @patent_years_left(it) > 0 and @ideas[it].owner == :you and @ideas[it].let_off is none =>
        @ideas[it].let_off = @year
    else => return false
  }

  true
}

fn Model.is_your_secret(self, invention: Invention) -> Bool {
  @is_secret(invention) and @ideas[invention].owner == :you
}

// The second bench, the third and the fourth.
const bench_prices = [250, 1200, 5000]

fn Model.expand(edit self) -> Bool {
  pounds = bench_prices.get(@benches - 1) else return false
  if @cash[Int(Workshop.you)] < pounds { return false }
  @pay([Payment { year: @year, payer: :workshop(:you), payee: :town, pounds, reason: :premises }])
  @benches += 1
  true
}

fn Model.sell_quarter(edit self, patented: Invention) -> Bool {
  richest = Workshop.all[1..].sorted_by(rival => -@cash[Int(rival)])[0]
  @trade(patented, :you, richest, 70)
}

fn Model.buy_quarter(edit self, patented: Invention) -> Bool {
  if @patent_years_left(patented) == 0 { return false }
  sellers = Workshop.all[1..].filter(rival => @ideas[patented].holders[1..].has(rival))
  poorest = sellers.sorted_by(rival => @cash[Int(rival)]).first() else return false
  @trade(patented, poorest, :you, 110)
}

fn Model.trade(
  edit self,
  patented: Invention,
  seller: Workshop,
  buyer: Workshop,
  percent: Int,
) -> Bool {
  // A rival's quarter earns just as much where the player has let rivals off.
  var in_full = copy self
  if edit in_full.ideas.get(patented) is some(idea) { idea.let_off = none }
  royalties = in_full.income().filter(it => it.reason is :royalty(under, _) and under == patented)
  years = min(@patent_years_left(patented), 1871 - @year)
  pounds = royalties.sum(it => it.pounds) * years * percent / 400
  if pounds == 0 or pounds > @cash[Int(buyer)] { return false }

  // The first quarter is the inventor's for good.
  at = @ideas[patented].holders.find_last_where(holder => holder == seller) else return false
  if at == 0 { return false }
  @ideas[patented].holders[at] = buyer
  (payer, payee) = (Party.workshop(buyer), Party.workshop(seller))
  @pay([Payment { year: @year, payer, payee, pounds, reason: :quarter(patented) }])
  true
}

pub fn Model.fortune(self, workshop: Workshop) -> Int {
  received = @income().filter(it => it.payee == :workshop(workshop))
  lasting = received.filter(it => not (it.reason is :trade | :royalty(_, _)))
  @cash[Int(workshop)] + 5 * lasting.sum(it => it.pounds)
}
