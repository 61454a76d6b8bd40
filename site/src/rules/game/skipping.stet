// Skip ahead, and where it stops.
part of game

pub const longest_skip = 5

// Ends years until the player has something new to decide, or there's news of a copy.
fn Game.skip_ahead(edit self) {
  claim keeps_your_secrets(old @registry, @registry)
  claim asks_about_discoveries(old self, self)
  claim @year == old @year + Game.end_year.calls.size
  claim @year > old @year

  passed_over = @concerns()
  for skipped in 0..longest_skip {
    invariant @year == old @year + skipped

    // The skip only goes on while none of the player's experiments has finished.
    invariant every it: Invention {
      if is_on_your_bench(old @registry, it) { is_on_your_bench(@registry, it) }
    }

    @end_year()
    has_new_choice = @concerns().any(concern => not passed_over.has(concern))
    if @is_time_up() or has_new_choice or not @undecided.is_empty() or @has_copy_news() { return }
  }
}

// Something that the player could act on now.
type Concern = can_fund(Invention) | can_copy(Invention) | at_risk(Invention)

fn Game.concerns(self) -> List<Concern> {
  @ready_to_fund().map(it => Concern.can_fund(it))
    + @ready_to_copy().map(it => Concern.can_copy(it))
    + Invention.all.filter(it => @is_at_risk(it)).map(it => Concern.at_risk(it))
}

// The player's copy has just finished, a rival has just begun to copy their secret, or it's their
// last year to publish such a secret.
fn Game.has_copy_news(self) -> Bool {
  @registry.works.any((invention, work) => {
    replica = work.replica else return false
    if replica.copier == :you { return replica.due == @year }
    @registry.is_secret_of(:you, invention)
      and (replica.begun == @year - 1 or replica.due == @year + 1)
  })
}
