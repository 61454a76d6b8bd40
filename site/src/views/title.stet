// The first screen, which says what the game is and starts a new one.
import icons { Icon }
import widgets/dialog
import ../rules/history { Loss }
import ../rules/web { Seed, max_seed }
import ../session
import ../town/town { Town }
import ./apparatus { Apparatus }

pub view Title() {
  // Someone who has played is offered a town that they haven't seen.
  var seed = if session.has_game {
    "{1 + Random.below(max_seed)}"
  } else {
    "{session.game.registry.web.seed}"
  }

  var is_seed_refused = false

  action start() {
    skip if running

    chosen = Seed.of(@seed.trim().to_int() else 0) else {
      @is_seed_refused = true
      return
    }

    if session.has_game {
      detail = "Your game in {session.game.year} will be lost."
      if not await dialog.confirm(
        "Start again?",
        detail,
        accept: "Start again",
        is_destructive: true,
      ) {
        return
      }
    }

    session.start(chosen)
  }

  <main class="title">
    <div class="pitch">
      <p class="dateline">"A garret, 1821"</p>
      <h1>"The Twitching Wire"</h1>
      <p class="lede">
        "A wire circles on a battery, and nobody yet knows what it's good for. You have fifty years, five rivals, and a choice to make about everything you discover."
      </p>
      <ul>
        <li>
          <Icon name={icons.lock}/>
          <span>
            <b>"Keep it secret,"</b> " and the market is yours alone, until a rival copies it."
          </span>
        </li>
        <li>
          <Icon name={icons.stamp}/>
          <span><b>"Sell licences,"</b> " and rivals pay to build on it."</span>
        </li>
        <li>
          <Icon name={icons.book_open}/>
          <span><b>"Publish it,"</b> " and they may invent your next customers."</span>
        </li>
      </ul>
      <p class="goal">"Can you end up the richest, the most renowned, and in a town that's lit?"</p>
      if session.loss is some(loss) { <p id="lost" role="alert">{notice(loss)}</p> }
      <form on.submit={start()}>
        <label>
          "Town number"
          <input
            inputmode="numeric"
            aria-invalid={@is_seed_refused}
            value={edit @seed}
            on.input={@is_seed_refused = false}
          />
        </label>
        <button class="primary">"Open the laboratory"</button>
        if session.has_game {
          <button type="button" on.click={session.leave_title()}>
            "Back to {session.game.year}"
          </button>
        }
      </form>
      if @is_seed_refused {
        <small class="danger" role="alert">"Choose a whole number from 1 to {max_seed}."</small>
      } else {
        <small>"Each number has its own web of inventions, so a friend can try yours."</small>
      }
    </div>
    <Apparatus/>
  </main>
  <div class="window"><Town registry={session.game.registry} year={session.game.year}/></div>
}

fn notice(loss: Loss) -> Text {
  game: Text = if loss.seed() is some(seed) { "Your game in town {seed}" } else { "Your game" }
  match loss {
    :other_rules(_) => "{game} was played under other rules and can't be continued."
    :damaged(_) => "{game} can't be continued, because the save is damaged."
  }
}
