// The town's newspaper. Stories in which someone draws on the player's work stand out.
import ../rules/game { Game }
import ../rules/income
import ../rules/inventions { Invention }
import ../rules/news { Event }
import ../session
import ./words

pub view Gazette() {
  live game = session.game

  <section class="gazette" aria-label="The Gazette">
    <header>
      <h2>"The Gazette"</h2>
      <small>"Town number {@game.registry.web.seed}"</small>
      if @game.registry.web.craze_in(@game.year) is some(craze) {
        <p class="craze">"A craze for {craze.branch.name}, until {craze.until}"</p>
      }
    </header>
    <ol tabindex="0" aria-label="Stories, newest first">
      for at, story in news.stories(@game) key at {
        <li class.yours={is_for_you(@game, story.event)}>
          <b>{story.year}</b>
          <span>{report(@game, story.event)}</span>
        </li>
      }
    </ol>
  </section>
}

fn report(game: Game, event: Event) -> Text {
  match event {
    :began(it) => "{owner(game, it)} began work on {it.label}{debt_to_you(game, it)}."
    :found(it) => "{owner(game, it)} discovered {it.label}."
    :patented(it, expires) => "{owner(game, it)} patented {it.label}, until {expires}."
    :waived(it) => "You let rivals use your patent on {it.label} free."
    :published(it) => "{owner(game, it)} published {it.label}."
    :expired(it) => "The patent on {it.label} expired, and its royalties stopped."
    :began_copy(it, replica) =>
      "{words.short_name(replica.copier)} began a copy of {owned(game, it)}, due in {replica.due}."
    :finished_copy(it, replica) => {
      ending = if game.registry.works[it].stage is :out { ", and the secret is out" } else { "" }
      "{words.short_name(replica.copier)} finished a copy of {owned(game, it)}{ending}."
    }
    :orders(device, customer) => {
      whose = if game.registry.works[device].owner == :you { "your " } else { "" }
      orders = words.pounds(income.orders_from(game.registry, customer))
      "{customer.label} added {orders} a year to the demand for {whose}{device.label}."
    }
    :craze(craze) => "A craze for {craze.branch.name} began. The town spends half as much again on it until {craze.until}."
  }
}

fn owner(game: Game, invention: Invention) -> Text {
  words.short_name(game.registry.works[invention].owner)
}

fn owned(game: Game, invention: Invention) -> Text {
  words.owned(game.registry.works[invention].owner, invention)
}

// The player's inventions that a rival needed for this one.
fn borrowed(game: Game, invention: Invention) -> List<Invention> {
  works = game.registry.works
  game.registry.web.plan(invention).needs
    .filter(need => works[need].owner == :you and works[invention].owner != :you)
}

fn debt_to_you(game: Game, invention: Invention) -> Text {
  names = borrowed(game, invention).map(need => Text(need.label))
  if names.is_empty() { "" } else { ", building on your {words.listed(names)}" }
}

fn is_for_you(game: Game, event: Event) -> Bool {
  match event {
    :began(invention) => not borrowed(game, invention).is_empty()
    :orders(invention, _)
      | :expired(invention)
      | :began_copy(invention, _)
      | :finished_copy(invention, _) => game.registry.works[invention].owner == :you
    else => false
  }
}
