// The choice at the heart of the game: to keep a discovery secret, sell licences to it, or publish
// it.
import icons { Icon }
import widgets/dialog
import ../rules/calendar { last_year }
import ../rules/earnings { earnings_on_terms }
import ../rules/game { Game, goodwill_years }
import ../rules/income
import ../rules/inventions { Invention }
import ../rules/patent
import ../rules/prospects
import ../rules/registry { Disclosure, Replica }
import ../rules/royalties
import ../session
import ./emblems { emblem }
import ./lore
import ./risk { Risk }
import ./words { pounds }

pub view Decision(invention: Invention) {
  live game = session.game
  live found = @game.registry.discovery(invention)?.found else @game.year
  live replica = @game.registry.discovery(invention)?.replica

  // A stray click outside mustn't settle this, but Escape keeps the secret, which can be undone.
  <dialog.AlertDialog
    class="decision"
    aria-labelledby="discovery"
    on.close={session.decide(invention, none)}
  >
    <header tabindex="-1" autofocus>
      <span class="halo"><Icon name={emblem(invention)}/></span>
      <p class="dateline">"Your discovery of {@found}"</p>
      <h2 id="discovery">{invention.label}</h2>
      <p class="blurb">{lore.blurb(invention)}</p>
      <Risk secret={invention}/>
    </header>
    if @game.is_time_up() {
      <WhenTimeIsUp invention={invention}/>
    } else if @replica is some(replica) {
      <WhileBeingCopied invention={invention} replica={replica}/>
    } else if @game.year == last_year {
      <InTheLastYear invention={invention}/>
    } else {
      <WithYearsToCome invention={invention}/>
    }
    // A new discovery's question covers the top bar's Undo, and only another move can close it.
    if session.can_undo and @game.undecided.has(invention) {
      <button class="ghost back" on.click={session.undo()}>
        <Icon name={icons.undo_2}/>
        "Undo the last answer"
      </button>
    }
  </dialog.AlertDialog>
}

view WithYearsToCome(invention: Invention) {
  <div class="choices">
    <Choice invention={invention} terms={none}>
      "The whole market is yours, and no rival can build on it, unless one copies it. You can still publish it later, or license it if no copy has been begun. "
      "The last year for either is {last_year}."
    </Choice>
    <Choice invention={invention} terms={:patent}><PatentTerms invention={invention}/></Choice>
    <Choice invention={invention} terms={:publish}><RenownTerms invention={invention}/></Choice>
  </div>
  <Outlook invention={invention}/>
}

view InTheLastYear(invention: Invention) {
  <div class="choices">
    <Choice invention={invention} terms={none}>
      "The whole market is yours, and once this year ends it stays a secret for good."
    </Choice>
    <Choice invention={invention} terms={:patent}><PatentTerms invention={invention}/></Choice>
    <Choice invention={invention} terms={:publish}><RenownTerms invention={invention}/></Choice>
  </div>
  <Outlook invention={invention}/>
}

view WhileBeingCopied(invention: Invention, replica: Replica) {
  <div class="choices">
    <Choice invention={invention} terms={none}>
      "The whole market is yours until {replica.due}. Then you keep {income.open_percent}% of it, with no renown, and anyone builds on it for free."
    </Choice>
    <section class="choice closed">
      <p class="yield">"No patent"</p>
      <p class="terms">
        "{words.short_name(replica.copier)} has begun a copy, so it can never be patented."
      </p>
      <button disabled><Answer terms={:patent}/></button>
    </section>
    <Choice invention={invention} terms={:publish}>
      <RenownTerms invention={invention}/>
      "The copy goes on regardless."
    </Choice>
  </div>
  <Outlook invention={invention}/>
}

// Only that year's discoveries are asked about, and nobody has had time to begin a copy of one.
view WhenTimeIsUp(invention: Invention) {
  live game = session.game

  <div class="choices">
    <Choice invention={invention} terms={none} when="on paper">
      "The whole market is yours, and it stays a secret for good."
    </Choice>
    <Choice invention={invention} terms={:patent} when="on paper">
      "A patent until {@game.year + patent.term_years}, with no time left to earn from it."
    </Choice>
    <Choice invention={invention} terms={:publish} when="on paper">
      "You win {renown_if_published(@game, invention)} renown, which counts toward the honours."
    </Choice>
  </div>
  <p class="reckoning">
    "The fifty years are over, so nothing more is paid. Your fortune counts {goodwill_years} years of these sales and lectures, but no royalties."
  </p>
}

view PatentTerms(invention: Invention) {
  live game = session.game

  "A patent, whose royalties stop in {@game.year + patent.term_years}. "
  if not @game.registry.web.heirs(invention).is_empty() {
    fee = royalties.licence_fee(@game.registry, invention)
    "A rival who builds on it pays {pounds(fee)}, and then {royalties.royalty_percent}% of its takings."
  }
}

view RenownTerms(invention: Invention) {
  live game = session.game

  "You win {renown_if_published(@game, invention)} renown, which fills your lectures for life. "
  if not @game.registry.web.heirs(invention).is_empty() {
    "Rivals build on it for free, and each invention of theirs adds {income.renown_per_heir} more. "
  }
}

fn renown_if_published(game: Game, invention: Invention) -> Int {
  published = prospects.supposing(game.registry, :you, invention, :publish, game.year)
  income.renown_from(published, invention)
}

view Outlook(invention: Invention) {
  live web = session.game.registry.web

  <dl class="outlook">
    <Relatives title="Leads to" others={@web.heirs(invention)}/>
    <Relatives title="Bought by" others={@web.customers(invention)}/>
  </dl>
}

view Relatives(title: Str, others: [Invention]) {
  if others.is_empty() { return }
  <div><dt>{title}</dt><dd>{words.listed(others.map(other => Text(other.label)))}</dd></div>
}

// One answer, with what it would earn. None stands for keeping it secret.
view Choice(invention: Invention, terms: Disclosure?, when: Str = "now", children: view()) {
  live game = session.game
  live earned = earnings_on_terms(@game.registry, @game.premises, invention, terms, @game.year)
  live parts = [
    ("sales", @earned.sales + @earned.orders),
    ("royalties", @earned.royalties),
    ("lectures", @earned.lectures),
    ("royalties owed", -@earned.owed),
  ]
    .filter(part => part.1 != 0)
    .map(part => "{pounds(part.1)} {part.0}")

  <section class="choice">
    <p class="yield">
      <strong>{pounds(@earned.total())}</strong>
      " a year {when}"
    </p>
    <p class="parts">
      if @parts.is_empty() { "nothing to sell" } else { {@parts.join(" · ")} }
    </p>
    <p class="terms">children()</p>
    <button on.click={session.decide(invention, terms)}><Answer terms={terms}/></button>
  </section>
}

view Answer(terms: Disclosure?) {
  (icon, label) = match terms {
    none => (icons.lock, "Keep it secret")
    some(:patent) => (icons.stamp, "Sell licences")
    some(:publish) => (icons.book_open, "Publish it")
  }

  <Icon name={icon}/>
  {label}
}
