// All that the player knows about one invention, and what they can do with it.
import icons { Icon }
import ../rules/books { Payment }
import ../rules/calendar { closing_year }
import ../rules/game { Game, Refusal }
import ../rules/income
import ../rules/inventions { Invention }
import ../rules/prospects
import ../rules/registry { Disclosure, Work }
import ../rules/rivals
import ../rules/royalties
import ../rules/workshops { Workshop }
import ../session
import ./desk
import ./emblems { emblem }
import ./lore
import ./rights { Rights }
import ./risk { Risk }
import ./waiver { Waiver }
import ./words { pounds, short_name }

// Selects an invention and scrolls to its card. Below the papers, as much of the card as fits is
// brought into view. Its name is on any screen, even if the card is too tall for it.
pub fn show_card(invention: Invention) {
  session.select(invention)
  if desk.is_stacked() { Window.scroll_into_view("card") }
  Window.scroll_into_view("card-name")
}

pub view InventionCard(invention: Invention) {
  live plan = session.game.registry.web.plan(invention)

  <section id="card" class="invention" tabindex="-1" aria-label="Selected invention">
    <header>
      <Icon name={emblem(invention)}/>
      <h2 id="card-name">{invention.label}</h2>
      <small>"{invention.branch.label} {invention.kind.name}"</small>
    </header>
    <p class="blurb">{lore.blurb(invention)}</p>
    match session.game.registry.works.get(invention) {
      none => <Proposal invention={invention}/>
      some(work) if work.stage is :underway => <Story work={work}/>
      some(work) => <Discovery invention={invention} work={work}/>
    }
    <dl class="links">
      <Links title="Builds on" others={@plan.needs} shows_access/>
      <Links title="Leads to" others={session.game.registry.web.heirs(invention)}/>
      <Links title="Buys" others={[@plan.buys].filter_map(it => it)}/>
      <Links title="Bought by" others={session.game.registry.web.customers(invention)}/>
    </dl>
  </section>
}

view Links(title: Str, others: [Invention], shows_access: Bool = false) {
  if others.is_empty() { return }
  <dt>{title}</dt>
  <dd data-links={title}>
    for other in others {
      <button class="link" aria-label="Show {other.label}" on.click={show_card(other)}>
        {other.label}
        if shows_access { " ({access_to(session.game, other)})" }
      </button>
    }
  </dd>
}

fn access_to(game: Game, need: Invention) -> Text {
  work = game.registry.discovery(need) else return "not yet found"
  if work.owner == :you { return "yours" }
  match work.stage {
    :patented(patent) if patent.is_in_force(game.year) => "by licence"
    :patented(_) | :published(_) | :out => "free to use"
    :secret | :underway => "{short_name(work.owner)}'s secret"
  }
}

// An experiment that nobody has begun.
view Proposal(invention: Invention) {
  live game = session.game
  live plan = @game.registry.web.plan(invention)

  fn gain(terms: Disclosure?) -> Text {
    pounds(
      prospects.yearly_gain(@game.registry, @game.premises, :you, invention, terms, @game.year)
    )
  }

  if @game.registry.can_begin(:you, invention) {
    <p class="heading">"At today's demand, it would add each year"</p>
    <dl class="figures">
      <div><dt>"Secret"</dt><dd>{gain(none)}</dd></div>
      <div><dt>"Licensed"</dt><dd>{gain(:patent)}</dd></div>
      <div><dt>"Published"</dt><dd>{gain(:publish)}</dd></div>
    </dl>
  } else {
    <dl class="figures">
      <div>
        <dt>"Demand a year"</dt>
        <dd>{pounds(income.demand_for(@game.registry, invention, @game.year))}</dd>
      </div>
      <div><dt>"Renown if published"</dt><dd>{@plan.renown}</dd></div>
    </dl>
  }
  <Funding
    id="fund"
    invention={invention}
    verb="Fund"
    years={@plan.years}
    obstacle={@game.obstacle_to(invention).map(refusal => Text(words.refusal(refusal)))}
    on.fund={session.play(:fund(invention))}
  />
}

// The button that begins an experiment or a copy, what stands in its way, and the licences that its
// price includes.
view Funding(id: Literal, invention: Invention, verb: Str, years: Int, obstacle: Text?, on.fund) {
  live game = session.game

  <button id={id} class="primary" disabled={obstacle is not none} on.click={on.fund()}>
    "{verb} it for {pounds(@game.price(:you, invention))} · {words.years(years)}"
  </button>
  if obstacle is some(reason) { <p class="obstacle">{reason}</p> }
  for need in royalties.licences_needed(@game.registry, :you, invention, @game.year) {
    patent = @game.registry.patent(need) else continue
    <p class="licence">
      "That includes {pounds(royalties.licence_fee(@game.registry, need))} for a licence to use {need.label}. "
      "Its holders get {royalties.royalty_percent}% of your takings until {patent.expires}."
    </p>
  }
}

view Story(work: Work) {
  <p class="story" data-owner={work.owner.name}>{story(work, session.game.year)}</p>
}

fn story(work: Work, year: Int) -> Text {
  found = "{work.owner.label} found it in {work.found}"
  match work.stage {
    :underway => "{work.owner.label} began it in {work.begun}, and it's due in {work.found}."
    :secret => "{found}. It's a secret, so nobody else can build on it."
    :patented(patent) if patent.is_in_force(year) => "{found}, and patented it in {patent.granted}."
    :patented(patent) => "{found}. Its patent expired in {patent.expires}, so it's free to use."
    :published(printed) => "{found}, and published it in {printed}."
    :out => "{found}. The secret is out, so it's free to use, and can never be published."
  }
}

// An experiment that has finished.
view Discovery(invention: Invention, work: Work) {
  live game = session.game
  live sold = @game.payments_due().filter(it => it.reason.device() == invention)

  <Story work={work}/>
  <dl class="figures">
    <div>
      <dt>"Demand a year"</dt>
      <dd>{pounds(income.demand_for(@game.registry, invention, @game.year))}</dd>
    </div>
    <div><dt>"Inventor's part"</dt><dd>{part_of(work.owner, @sold)}</dd></div>
    <div><dt>"Renown"</dt><dd>{income.renown_from(@game.registry, invention)}</dd></div>
  </dl>
  match work.stage {
    :secret if work.owner == :you => <YourSecret invention={invention} work={work}/>
    :secret => {
      <Copier work={work} sold={@sold}/>
      <RivalsSecret invention={invention} work={work}/>
    }
    :patented(patent) if patent.is_in_force(@game.year) => {
      <Rights invention={invention} patent={patent}/>
      <Waiver invention={invention} patent={patent}/>
    }
    :published(_) | :out => <Copier work={work} sold={@sold}/>
    :patented(_) | :underway => {}
  }
}

fn part_of(maker: Workshop, sold: [Payment]) -> Text { pounds(sold.sum(it => it.gain_for(maker))) }

// Who is copying the invention, or has done, if anyone.
view Copier(work: Work, sold: [Payment]) {
  replica = work.replica else return

  <p id="copier" class="story" data-owner={replica.copier.name}>
    if replica.is_finished {
      "{short_name(replica.copier)} finished a copy in {replica.due}, which takes {part_of(replica.copier, sold)} a year."
    } else {
      "{words.is_copying(replica.copier)} it until {replica.due}."
    }
  </p>
}

view YourSecret(invention: Invention, work: Work) {
  <Risk secret={invention}/>
  if not session.game.is_time_up() {
    <button on.click={session.reconsider(invention)}>
      if work.replica is none { "License or publish it…" } else { "Publish it…" }
    </button>
  }
}

view RivalsSecret(invention: Invention, work: Work) {
  <p id="coming-out">{coming_out(session.game, invention, work)}</p>
  if work.replica?.copier != :you { <CopyOffer invention={invention}/> }
}

// When a rival's secret will open, as things stand.
fn coming_out(game: Game, invention: Invention, work: Work) -> Text {
  usual = rivals.usual_year(game.registry, invention)
  if work.replica is some(replica) and replica.due <= usual {
    return "It will come out in {replica.due}, when the copy is finished."
  }

  if usual > closing_year {
    return "It won't come out until {usual}, after the fifty years are over."
  }

  way = rivals.way_out(game.registry, invention)
  "It will come out in {usual}, when {short_name(work.owner)} means to {way.name} it."
}

view CopyOffer(invention: Invention) {
  live game = session.game
  live obstacle = @game.obstacle_to_copy(invention)

  if @game.registry.can_copy(:you, invention) and @obstacle is not some(:too_late | :game_over) {
    gain = prospects.copy_gain(@game.registry, @game.premises, :you, invention, @game.year)
    <p id="copy-gain">"At today's demand, a copy would add {pounds(gain)} a year."</p>
  }
  <Funding
    id="copy"
    invention={invention}
    verb="Copy"
    years={@game.registry.years_to_copy(invention)}
    obstacle={@obstacle.map(refusal => why_not_copy(@game, invention, refusal))}
    on.fund={session.play(:fund_copy(invention))}
  />
}

fn why_not_copy(game: Game, invention: Invention, refusal: Refusal) -> Text {
  registry = game.registry
  match refusal {
    :taken if registry.works[invention].replica is some(replica) =>
      "You can't copy it, since {short_name(replica.copier)} is doing so."
    :no_access => {
      barred = registry.web.plan(invention).needs.filter(it => not registry.has_access(:you, it))
      reasons = barred.map(it => "{it.label} is still {access_to(game, it)}")
      "You can't copy it, since {words.listed(reasons)}."
    }
    :too_late => "It's too late to copy it, since that would take {words.years(registry.years_to_copy(invention))}."
    else => words.refusal(refusal)
  }
}
