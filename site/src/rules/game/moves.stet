// The player's moves. specs/move_rules.stet says what each must do.
part of game

pub fn Game.play(edit self, move: Move) {
  // The rules say which moves are allowed, and one that's refused changes nothing.
  claim if must_accept(old self, move) { succeeds }
  claim if must_refuse(old self, move) { fails }
  claim if fails { identical(self, old self) }

  // A move that's accepted does what it says, and no year passes without being ended.
  claim if succeeds { carries_out(old self, self, move) }
  claim @year == old @year + Game.end_year.calls.size

  // The player is asked about each discovery, and no move makes a choice for them.
  claim asks_about_discoveries(old self, self)
  claim leaves_questions_open(old self, self, move)
  claim leaves_secrets_untold(old @registry, @registry, move)
  claim move is :waive(_) or has_same_waivers(old @registry, @registry)

  // In 1871 nothing changes but what the player is being asked about.
  claim if old @year == closing_year { only_answers(old self, self) }

  if @is_time_up() and not @is_answer(move) { fail Refusal.game_over }
  match move {
    :fund(invention) => {
      if @obstacle_to(invention) is some(refusal) { fail refusal }
      @begin(:you, invention)
    }
    :fund_copy(invention) => {
      if @obstacle_to_copy(invention) is some(refusal) { fail refusal }
      @begin(:you, invention)
    }
    :keep_secret(invention) => {
      if not @undecided.has(invention) { fail Refusal.not_possible }
      @undecided.retain(other => other != invention)
    }
    :disclose(invention, way) => {
      if way == :patent and @registry.is_copied(invention) { fail Refusal.being_copied }
      if not @registry.disclose(:you, invention, way, @year) { fail Refusal.not_possible }
      prove every it, work in @registry.works { was_let_out_on_time(it, work, @year) }
      @undecided.retain(other => other != invention)
    }
    :expand => {
      larger = @premises.next() else fail Refusal.not_possible
      if @cash(:you) < larger.price { fail Refusal.too_poor }
      @pay(:workshop(:you), :town, larger.price, :premises)
      @premises = larger
    }
    :sell_quarter(patented) => @trade(patented, broker.bid(self, patented))
    :buy_quarter(patented) => @trade(patented, broker.offer(self, patented))
    :waive(patented) => @waive(patented)
    :end_year => @end_year()
    :skip_ahead => @skip_ahead()
  }
}

fn Game.is_answer(self, move: Move) -> Bool {
  match move {
    :keep_secret(invention) | :disclose(invention, _) => @undecided.has(invention)
    else => false
  }
}

fn Game.trade(edit self, patented: Invention, proposed: broker.Deal?) {
  claim if fails { identical(self, old self) }
  claim if succeeds { makes_the_deal(old self, self, patented, proposed) }

  deal = proposed else fail Refusal.not_possible
  if @cash(deal.buyer) < deal.pounds { fail Refusal.too_poor }
  if not @registry.hand_over(patented, deal.seller, deal.buyer) { fail Refusal.not_possible }
  @pay(:workshop(deal.buyer), :workshop(deal.seller), deal.pounds, :quarter(patented))
}

fn Game.waive(edit self, patented: Invention) {
  proved require not @is_time_up()
  claim succeeds == (old self).can_waive(patented)
  claim if fails { identical(self, old self) }
  claim if succeeds { waives(old @registry, @registry, patented, @year) }
  claim identical(self, Game { ..old self, registry: @registry })
  claim keeps_your_secrets(old @registry, @registry)
  claim asks_about_discoveries(old self, self)

  if not @registry.waive(patented, @year) { fail Refusal.not_possible }
}
