// Whether one of the player's secrets could be copied, or is being, and whether the time to let it
// out is running short. Its card and its question both say so.
import ../rules/calendar { last_year }
import ../rules/game { Game }
import ../rules/inventions { Invention }
import ../rules/workshops
import ../session
import ./words { short_name }

pub view Risk(secret: Invention) {
  live game = session.game

  <p class="risk" class.threatened={@game.is_at_risk(secret) or @game.registry.is_copied(secret)}>
    {warning(@game, secret)}
  </p>
  if @game.year == last_year {
    ways = if @game.registry.is_copied(secret) { "publish" } else { "license or publish" }
    <p class="risk threatened">"This is the last year to {ways} it."</p>
  }
}

fn warning(game: Game, secret: Invention) -> Text {
  if game.registry.works.get(secret)?.replica is some(replica) {
    copying = "{words.is_copying(replica.copier)} it until {replica.due}, when it will be out. "
      + "You can't sell licences, since nothing can be patented once a copy is begun."
    if game.year == last_year { return copying }
    return "{copying} Your last year to publish it is {replica.due - 1}."
  }

  names = game.would_be_copiers(secret).map(rival => Text(short_name(rival)))
  if names.is_empty() { return "No rival could copy it now." }
  who: Text = if names.size == workshops.rivals.size {
    "all five rivals could copy it now ({words.listed(names)})"
  } else {
    "{words.listed(names)} could copy it now"
  }

  "It's at risk: {who}, and it would be out in {game.year + game.registry.years_to_copy(secret)}."
}
