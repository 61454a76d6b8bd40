// The papers, the selected card, the player's laboratory and the Gazette, laid out together.
import ../session
import ./gazette { Gazette }
import ./invention_card { InventionCard }
import ./laboratory { Laboratory }
import ./papers { Papers }

// Whether the card is below the papers, and not beside them. desk.css has the same width, since a
// style sheet can't share it.
pub fn is_stacked() -> Bool { Window.matches_media("(max-width: 66rem)") }

pub view Desk() {
  <div class="desk">
    <div class="papers"><Papers/></div>
    <aside>
      <InventionCard invention={session.selected}/>
      if not session.game.is_time_up() { <Laboratory/> }
    </aside>
    <Gazette/>
  </div>
}
