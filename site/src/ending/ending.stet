// The town after fifty years, the honours that the player won, and how it all came about.
import icons { Icon }
import ../rules/calendar { closing_year, first_year }
import ../rules/game { Game }
import ../rules/income
import ../rules/legacy
import ../rules/lighting
import ../rules/workshops { Workshop }
import ../town/town { Town }
import ../views/words { pounds }
import ./family_tree { FamilyTree }
import ./profits { Profits }

table epitaph(is_richest: Bool, is_most_renowned: Bool, is_town_lit: Bool) -> Str {
  true  | true  | true  => "The Prometheus of the High Street"
  true  | false | true  => "The Baron of the Bright Town"
  false | true  | true  => "The Teacher Who Lit the Town"
  false | false | true  => "The Spark That Others Fanned"
  true  | true  | false => "The Lion of an Unlit Town"
  true  | false | false => "The Miser in the Dark"
  false | true  | false => "The Prophet by Candlelight"
  false | false | false => "A Footnote in the Proceedings"
}

pub view Ending(game: Game) {
  var year = closing_year
  live won = legacy.honours(game)

  <div class="panorama">
    <div class="view"><Town registry={game.registry} year={@year}/></div>
    <hgroup tabindex="-1" autofocus>
      <p>"After fifty years, you are remembered as"</p>
      <h2 id="epitaph">{epitaph(@won.is_richest, @won.is_most_renowned, @won.is_town_lit)}</h2>
    </hgroup>
  </div>
  <div class="ending">
    <label class="years">
      <span id="looking-back">
        "The town in {@year}, {lighting.percent_lit(game.registry, @year)}% lit"
      </span>
      <input
        type="range"
        aria-label="Year to look back at"
        min={first_year}
        max={closing_year}
        value={edit @year}
      />
    </label>
    <Honours game={game}/>
    <section>
      <header>
        <h2>"The family tree of ideas"</h2>
        for workshop in Workshop.all {
          <span class="key" data-owner={workshop.name}>{workshop.label}</span>
        }
      </header>
      <FamilyTree game={game} year={@year}/>
    </section>
    <section>
      <header><h2>"Who profited from whom"</h2></header>
      <Profits game={game}/>
    </section>
  </div>
}

view Honours(game: Game) {
  live won = legacy.honours(game)

  richest = workshops.rivals.max_by(rival => game.fortune(rival)) else return
  best_known = workshops.rivals.max_by(rival => income.renown(game.registry, rival)) else return

  <ul class="honours">
    <Honour title="The greatest fortune" icon={icons.coins} is_won={@won.is_richest}>
      "Yours is {pounds(game.fortune(:you))}. The richest rival, {words.short_name(richest)}, has {pounds(game.fortune(richest))}."
    </Honour>
    <Honour title="The greatest renown" icon={icons.book_open} is_won={@won.is_most_renowned}>
      "Yours is {income.renown(game.registry, :you)}. The best of the rivals has {income.renown(game.registry, best_known)}."
    </Honour>
    <Honour title="An illuminated town" icon={icons.lightbulb} is_won={@won.is_town_lit}>
      if game.registry.discovery(:town_lighting) is some(work) {
        "{work.owner.label} lit the streets in {work.found}."
      } else {
        "Nobody reached Town lighting, so the streets are still dark."
      }
    </Honour>
  </ul>
}

view Honour(title: Str, icon: icons.Drawing, is_won: Bool, children: view()) {
  <li class.won={is_won}>
    <span class="medal"><Icon name={icon}/></span>
    <h3>
      "{title}: " if is_won { "won" } else { "missed" }
    </h3>
    <p>children()</p>
  </li>
}
