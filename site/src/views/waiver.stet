// The button that lets rivals use the player's patent free, or since when they have.
import ../rules/broker
import ../rules/inventions { Invention }
import ../rules/patent { Patent }
import ../rules/workshops
import ../session
import ./words { pounds, short_name }

pub view Waiver(invention: Invention, patent: Patent) {
  live game = session.game
  live other_holders = workshops.rivals
    .filter(rival => patent.quarters_of(rival) > 0)
    .map(rival => Text(short_name(rival)))

  if patent.waived is some(year) {
    <p id="waived">"You've let rivals use it free since {year}."</p>
    if @game.is_time_up() { return }
    if not @other_holders.is_empty() {
      <p class="others">
        "They still pay the part that goes to {words.listed(@other_holders)}. "
        "A quarter that you buy back earns only the town's royalties."
      </p>
    } else if broker.bid(@game, invention) is not none {
      <p class="others">"If you sell a quarter, they'll pay the part that goes to its buyer."</p>
    }
  } else if @game.can_waive(invention) {
    <div class="offer">
      <button id="waive" class="small" on.click={session.play(:waive(invention))}>
        "Let rivals use it free"
      </button>
      <p id="forgone">
        "You'd give up {pounds(@game.royalties_from_rivals(invention))} of this year's income."
      </p>
    </div>
    if not @other_holders.is_empty() {
      <p class="others">
        "Rivals would still pay the part that goes to {words.listed(@other_holders)}."
      </p>
    }
  }
}
