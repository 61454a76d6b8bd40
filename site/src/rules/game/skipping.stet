// Skip ahead, and where it stops.
part of game

pub const longest_skip = 5

// Ends years until there's a concern that the player hadn't already passed over. No skip passes a
// question or the end.
fn Game.skip_ahead(edit self) {
  claim keeps_your_secrets(old @registry, @registry)
  claim asks_about_discoveries(old self, self)
  claim @year == old @year + Game.end_year.calls.size
  claim @year > old @year

  passed_over = @concerns()
  for skipped in 0..longest_skip {
    invariant @year == old @year + skipped

    // The skip only goes on while none of the player's experiments has finished.
    invariant every it: Invention {
      if is_on_your_bench(old @registry, it) { is_on_your_bench(@registry, it) }
    }

    @end_year()
    if @is_time_up() or not @undecided.is_empty() { return }
    if @concerns().any(concern => not passed_over.has(concern)) { return }
  }
}

// Something that the player would want a skip to stop for. The last three each hold for one year
// only, so they're always new when they come.
type Concern =
  | can_fund(Invention)
  | can_copy(Invention)
  | at_risk(Invention)
  | rival_began_copy(Invention)
  | last_year_to_publish(Invention)
  | your_copy_finished(Invention)

fn Game.concerns(self) -> List<Concern> {
  var found = List<Concern>()
  for it in Invention.all {
    if @obstacle_to(it) is none { found.push(:can_fund(it)) }
    if @obstacle_to_copy(it) is none { found.push(:can_copy(it)) }
    if @is_at_risk(it) { found.push(:at_risk(it)) }

    replica = @registry.works.get(it)?.replica else continue
    is_your_secret = @registry.is_secret_of(:you, it)
    if is_your_secret and replica.begun == @year - 1 { found.push(:rival_began_copy(it)) }
    if is_your_secret and replica.due == @year + 1 { found.push(:last_year_to_publish(it)) }
    if replica.copier == :you and replica.due == @year { found.push(:your_copy_finished(it)) }
  }

  found
}
