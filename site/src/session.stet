// The game that's being played, which is kept in the browser and is the same in every tab.
import storage
import widgets/toasts
import ./rules/game { Game, Move, Refusal }
import ./rules/history { History, Loss }
import ./rules/inventions { Invention }
import ./rules/registry { Disclosure }
import ./rules/web { Seed, Web }
import ./views/words

const first_seed = 1821
const save_key = "twitching-wire"

// This names no rules, so it differs from every new game.
const no_save = History { seed: first_seed }

// What another tab saves may be a different game, so a question about an older secret is dropped.
live saved = storage.slot(save_key, no_save, on.outside_change: { @reconsidered = none })

// The same save as plain text, for when it can't be read. This is never written.
live saved_text = storage.slot<Text>(save_key, "", from_text: as_it_is)

fn as_it_is(text: Str) -> Text? { text }

type Opened = playable(Game) | lost(Loss)

// If storage is full, unreadable text stays there while a new game is played in its place.
live opened: Opened = if @saved.is_unreadable and not @saved.has_failed {
  :lost(history.loss_of_unreadable(@saved_text.value))
} else {
  Opened.playable(@saved.value.replay()) catch why { :lost(why) }
}

pub live loss: Loss? = if @opened is :lost(why) { why } else { none }

// A lost game leaves its town as it was in 1821, for the title to show.
pub live game = match @opened {
  :playable(replayed) => replayed
  :lost(why) => Game(Web(why.seed() else first_seed))
}

pub live can_undo = @saved.value.can_undo()

// There's a game to go on with, or an ending to go back to.
pub live has_game = @loss is none and not @saved.value.moves.is_empty()

// The page opens on its title unless there's such a game, and never leaves it for a lost one.
var wants_title = not @has_game
pub live is_at_title = @wants_title or @loss is not none

// The invention whose card is showing.
pub var selected = Invention.wire

// An older secret that the player is thinking about again.
var reconsidered: Invention? = none

// The discovery that the player is being asked about.
pub live deciding: Invention? = match @reconsidered {
  some(secret) if @game.registry.is_secret_of(:you, secret) and not @game.is_time_up() => secret
  else => @game.undecided.first()
}

pub fn reconsider(secret: Invention) { @reconsidered = secret }

// None stands for keeping it secret.
pub fn decide(invention: Invention, terms: Disclosure?) {
  (@selected, @reconsidered) = (invention, none)
  if terms is some(way) {
    play(:disclose(invention, way))
  } else if @game.undecided.has(invention) {
    play(:keep_secret(invention))
  }
}

pub fn select(invention: Invention) { @selected = invention }

// The page only offers moves that are allowed, but another tab may have moved first.
pub fn play(move: Move) {
  @saved.change(it => it.add(move)) catch problem {
    match problem {
      Refusal(refusal) => toasts.show(words.refusal(refusal), kind: :warning)
      Loss(_) => @saved.read_again()
    }
  }
}

pub fn undo() {
  @saved.change(it => it.undo()) catch _ { @saved.read_again() }
}

pub fn go_to_title() { @wants_title = true }

pub fn leave_title() { @wants_title = false }

pub fn start(seed: Seed) {
  // A slot only replaces unreadable text when its value changes, and it may last have held this
  // very game.
  if @saved.is_unreadable { @saved.set(no_save) }
  @saved.set(History(seed))
  (@wants_title, @selected, @reconsidered) = (false, :wire, none)
}
