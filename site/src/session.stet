// The game that's being played, which is kept in the browser and is the same in every tab.
import storage
import widgets/toasts
import ./rules/game { Move }
import ./rules/history { History }
import ./rules/inventions { Invention }
import ./rules/registry { Disclosure }
import ./rules/web { Seed }
import ./views/words

const first_seed = 1821

// What another tab saves may be a different game, so a question about an older secret is dropped.
live saved = storage.slot("twitching-wire", History { seed: first_seed }, on.outside_change: {
  @reconsidered = none
})

pub live game = @saved.value.replay()
pub live can_undo = @saved.value.can_undo()

pub live has_moves = not @saved.value.moves.is_empty()

// The page opens on its title, unless there's a game to go on with.
pub var is_at_title = not @has_moves

// The invention whose card is showing.
pub var selected = Invention.wire

// An older secret that the player is thinking about again.
var reconsidered: Invention? = none

// The discovery that the player is being asked about.
pub live deciding: Invention? = match @reconsidered {
  some(secret) if @game.registry.is_secret_of(:you, secret) and not @game.is_time_up() => secret
  else => @game.undecided.first()
}

pub fn reconsider(secret: Invention) { @reconsidered = secret }

// None stands for keeping it secret.
pub fn decide(invention: Invention, terms: Disclosure?) {
  (@selected, @reconsidered) = (invention, none)
  if terms is some(way) {
    play(:disclose(invention, way))
  } else if @game.undecided.has(invention) {
    play(:keep_secret(invention))
  }
}

pub fn select(invention: Invention) { @selected = invention }

// The page only offers moves that are allowed, but another tab may have moved first.
pub fn play(move: Move) {
  @saved.change(history => history.add(move)) catch refusal {
    toasts.show(words.refusal(refusal), kind: :warning)
  }
}

pub fn undo() { @saved.change(history => history.undo()) }

pub fn go_to_title() { @is_at_title = true }

pub fn leave_title() { @is_at_title = false }

pub fn start(seed: Seed) {
  @saved.set(History { seed })
  (@is_at_title, @selected, @reconsidered) = (false, :wire, none)
}
