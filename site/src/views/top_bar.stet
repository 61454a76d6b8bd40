// The year, the player's figures, and the buttons that move time on.
import icons { Icon }
import ../rules/calendar
import ../rules/game { longest_skip }
import ../rules/income
import ../rules/lighting
import ../rules/prospects
import ../session
import ./handbook { Handbook }
import ./words { pounds }

pub view TopBar() {
  var is_reading = false
  live game = session.game
  live years_left = calendar.closing_year - @game.year
  live yearly = prospects.yearly_income(@game.registry, @game.premises, :you, @game.year)

  <header class="top-bar">
    <h1>"The Twitching Wire"</h1>
    <p class="date">
      <strong id="year">{@game.year}</strong>
      <small>
        if @game.is_time_up() { "the end" } else { "{words.years(@years_left)} left" }
      </small>
    </p>
    <dl class="purse">
      <div><dt>"Cash"</dt><dd id="cash">{pounds(@game.cash(:you))}</dd></div>
      <div><dt>"Income a year"</dt><dd id="income">{pounds(@yearly)}</dd></div>
      <div><dt>"Renown"</dt><dd id="renown">{income.renown(@game.registry, :you)}</dd></div>
      <div>
        <dt>"Town lit"</dt><dd id="lit">"{lighting.percent_lit(@game.registry, @game.year)}%"</dd>
      </div>
    </dl>
    <div class="tools">
      <button class="ghost" on.click={@is_reading = true}>"How to play"</button>
      <button
        class={if @game.is_over() { "primary" } else { "ghost" }}
        on.click={session.go_to_title()}
      >
        "New game"
      </button>
    </div>
    // These stay when the game is over, or one click too many would land on "New game".
    <div class="turn" class.idle={@game.is_time_up() and not session.can_undo}>
      <button class="ghost" disabled={not session.can_undo} on.click={session.undo()}>
        <Icon name={icons.undo_2}/>
        "Undo"
      </button>
      <button disabled={@game.is_time_up()} on.click={session.play(:end_year)}>"Next year"</button>
      <button
        class.primary={not @game.is_time_up()}
        disabled={@game.is_time_up()}
        data-tip="Until you have something new to decide, for up to {longest_skip} years"
        on.click={session.play(:skip_ahead)}
      >
        "Skip ahead"
        <Icon name={icons.fast_forward}/>
      </button>
    </div>
  </header>
  if @is_reading { <Handbook on.close={@is_reading = false}/> }
}
