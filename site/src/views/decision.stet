// The choice at the heart of the game: to keep a discovery secret, sell licences to it, or publish
// it.
import icons { Icon }
import widgets/dialog
import ../rules/calendar { last_year }
import ../rules/earnings { earnings_on_terms }
import ../rules/game { goodwill_years }
import ../rules/income
import ../rules/inventions { Invention }
import ../rules/patent
import ../rules/prospects
import ../rules/registry { Disclosure }
import ../rules/royalties
import ../rules/workshops { Workshop }
import ../session
import ./emblems { emblem }
import ./lore
import ./risk { Risk }
import ./words { pounds }

pub view Decision(invention: Invention) {
  live game = session.game
  live fee = royalties.licence_fee(@game.registry, invention)
  live heirs = @game.registry.web.heirs(invention)
  live published = prospects.supposing(@game.registry, :you, invention, :publish, @game.year)
  live found = @game.registry.discovery(invention)?.found else @game.year
  live replica = @game.registry.discovery(invention)?.replica

  // A stray click outside mustn't settle this, but Escape keeps the secret, which can be undone.
  <dialog.AlertDialog
    class="decision"
    aria-labelledby="discovery"
    on.close={session.decide(invention, none)}
  >
    <header tabindex="-1" autofocus>
      <span class="halo"><Icon name={emblem(invention)}/></span>
      <p class="dateline">"Your discovery of {@found}"</p>
      <h2 id="discovery">{invention.label}</h2>
      <p class="blurb">{lore.blurb(invention)}</p>
      <Risk secret={invention}/>
    </header>
    <div class="choices">
      <Choice invention={invention} terms={none} title="Keep it secret" icon={icons.lock}>
        if @game.is_time_up() {
          "The whole market is yours, and it stays a secret for good."
        } else if @replica is some(replica) {
          "The whole market is yours until {replica.due}. Then you keep {income.open_percent}% of it, with no renown, and anyone builds on it for free."
        } else if @game.year == last_year {
          "The whole market is yours, and once this year ends it stays a secret for good."
        } else {
          "The whole market is yours, and no rival can build on it, unless one copies it. You can still publish it later, or license it if no copy has been begun. "
          "The last year for either is {last_year}."
        }
      </Choice>
      if @replica is some(replica) {
        <NoLicences copier={replica.copier}/>
      } else {
        <Choice invention={invention} terms={:patent} title="Sell licences" icon={icons.stamp}>
          expires = @game.year + patent.term_years
          if @game.is_time_up() {
            "A patent until {expires}, with no time left to earn from it."
          } else {
            "A patent, whose royalties stop in {expires}. "
            if not @heirs.is_empty() {
              "A rival who builds on it pays {pounds(@fee)}, and then {royalties.royalty_percent}% of its takings."
            }
          }
        </Choice>
      }
      <Choice invention={invention} terms={:publish} title="Publish it" icon={icons.book_open}>
        renown = income.renown_from(@published, invention)
        if @game.is_time_up() {
          "You win {renown} renown, which counts toward the honours."
        } else {
          "You win {renown} renown, which fills your lectures for life. "
          if not @heirs.is_empty() {
            "Rivals build on it for free, and each invention of theirs adds {income.renown_per_heir} more. "
          }
          if @replica is not none { "The copy goes on regardless." }
        }
      </Choice>
    </div>
    if @game.is_time_up() {
      <p class="reckoning">
        "The fifty years are over, so nothing more is paid. Your fortune counts {goodwill_years} years of these sales and lectures, but no royalties."
      </p>
    } else {
      <dl class="outlook">
        <Outlook title="Leads to" others={@heirs}/>
        <Outlook title="Bought by" others={@game.registry.web.customers(invention)}/>
      </dl>
    }
    // A new discovery's question covers the top bar's Undo, and only another move can close it.
    if session.can_undo and @game.undecided.has(invention) {
      <button class="ghost back" on.click={session.undo()}>
        <Icon name={icons.undo_2}/>
        "Undo the last answer"
      </button>
    }
  </dialog.AlertDialog>
}

view Outlook(title: Str, others: [Invention]) {
  if others.is_empty() { return }
  <div><dt>{title}</dt><dd>{words.listed(others.map(other => Text(other.label)))}</dd></div>
}

view NoLicences(copier: Workshop) {
  <section class="choice closed">
    <p class="yield">"No patent"</p>
    <p class="terms">"{words.short_name(copier)} has begun a copy, so it can never be patented."</p>
    <button disabled><Icon name={icons.stamp}/>"Sell licences"</button>
  </section>
}

view Choice(
  invention: Invention,
  terms: Disclosure?,
  title: Str,
  icon: icons.Drawing,
  children: view(),
) {
  live game = session.game
  live earned = earnings_on_terms(@game.registry, @game.premises, invention, terms, @game.year)
  live parts = [
    ("sales", @earned.sales + @earned.orders),
    ("royalties", @earned.royalties),
    ("lectures", @earned.lectures),
    ("royalties owed", -@earned.owed),
  ]
    .filter(part => part.1 != 0)
    .map(part => "{pounds(part.1)} {part.0}")

  <section class="choice">
    <p class="yield">
      <strong>{pounds(@earned.total())}</strong>
      if @game.is_time_up() { " a year on paper" } else { " a year now" }
    </p>
    <p class="parts">
      if @parts.is_empty() { "nothing to sell" } else { {@parts.join(" · ")} }
    </p>
    <p class="terms">children()</p>
    <button on.click={session.decide(invention, terms)}><Icon name={icon}/>{title}</button>
  </section>
}
