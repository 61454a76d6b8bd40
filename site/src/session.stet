// The game that's being played, which is kept in the browser and is the same in every tab.
import storage
import widgets/toasts
import ./rules/game { Move }
import ./rules/history { History }
import ./rules/inventions { Invention }
import ./views/words

const first_seed = 1821

live saved = storage.slot("twitching-wire", History { seed: first_seed })

pub live game = @saved.value.replay()
pub live can_undo = @saved.value.can_undo()

// The invention whose card is showing.
pub var selected = Invention.wire

pub fn select(invention: Invention) { @selected = invention }

// The page only offers moves that are allowed, but another tab may have moved first.
pub fn play(move: Move) {
  @saved.change(history => history.add(move)) catch refusal {
    toasts.show(words.refusal(refusal), kind: :warning)
  }
}

pub fn undo() { @saved.change(history => history.undo()) }
