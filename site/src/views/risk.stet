// Whether one of the player's secrets could be copied, or is being, and whether the time to let it
// out is running short. Its card and its question both say so.
import ../rules/calendar { last_year }
import ../rules/inventions { Invention }
import ../rules/registry { Replica }
import ../rules/workshops { Workshop }
import ../session
import ./words { short_name }

pub view Risk(secret: Invention) {
  live game = session.game
  live is_last_year = @game.year == last_year

  match @game.threat_to(secret) {
    none if @is_last_year => {
      <NoThreat/>
      <Warning>"This is the last year to license or publish it."</Warning>
    }
    none => <NoThreat/>
    some(:at_risk(copiers)) => {
      due = @game.year + @game.registry.years_to_copy(secret)
      <Warning>"It's at risk: {who_could_copy(copiers)}, and it would be out in {due}."</Warning>
    }
    some(:being_copied(replica)) if @is_last_year => {
      <Warning>{news_of(replica)}</Warning>
      <Warning>"This is the last year to publish it."</Warning>
    }
    some(:being_copied(replica)) => <Warning>
      "{news_of(replica)} Your last year to publish it is {replica.due - 1}."
    </Warning>
  }
}

view NoThreat() {
  <p class="risk">"No rival could copy it now."</p>
}

view Warning(children: view()) {
  <p class="risk threatened">children()</p>
}

fn who_could_copy(copiers: [Workshop]) -> Text {
  names = words.listed(copiers.map(rival => Text(short_name(rival))))
  if copiers.size == workshops.rivals.size {
    "all five rivals could copy it now ({names})"
  } else {
    "{names} could copy it now"
  }
}

fn news_of(replica: Replica) -> Text {
  "{words.is_copying(replica.copier)} it until {replica.due}, when it will be out. "
    + "You can't sell licences, since nothing can be patented once a copy is begun."
}
