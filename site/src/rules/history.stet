// A game as it's saved: its seed, its rules and the player's moves. Playing those again gives all
// the rest, so no saved game can hold anything that the rules wouldn't allow.
import json { Json }
import ./game { Game, Move }
import ./web { Seed, Web }

// Raise this with any change that could make a saved game replay differently (see README.md).
pub const current_rules = 4

// The earliest saves name no rules.
pub data History { seed: Seed, rules: Int? = none, moves: List<Move> = [] }
pub History is Json

pub fn History.new(seed: Seed, take moves: List<Move> = []) -> History {
  History { seed, rules: current_rules, moves }
}

// Why a saved game can't be continued. A damaged save may not even name its town.
pub type Loss = other_rules(Seed) | damaged(Seed?)

pub fn Loss.seed(self) -> Seed? {
  match self {
    :other_rules(seed) => seed
    :damaged(seed) => seed
  }
}

// Fails with a Loss, unless this gives just the game that was played.
pub fn History.replay(self) -> Game {
  claim if succeeds {
    Game.play.calls.size == @moves.size and Game.play never failed
  }

  claim if succeeds { @moves.is_empty() or @rules == current_rules }

  // No game is given up without cause.
  claim if fails {
    Game.play failed or (not @moves.is_empty() and @rules != current_rules)
  }

  if not @moves.is_empty() and @rules != current_rules { fail Loss.other_rules(@seed) }
  var game = Game(Web(@seed))
  for move in @moves {
    game.play(move) catch _ { fail Loss.damaged(@seed) }
  }

  game
}

// What can be told of a save that can't be read as a History. Other rules may have other moves.
pub fn loss_of_unreadable(text: Str) -> Loss {
  save = json.parse(text) catch _ { return :damaged(none) }
  number = save.at("seed").as_int() else return :damaged(none)
  seed = Seed.of(number) else return :damaged(none)
  if save.at("rules").as_int() == current_rules { :damaged(seed) } else { :other_rules(seed) }
}

pub fn History.add(edit self, move: Move) {
  claim if fails { identical(self, old self) }
  claim if succeeds {
    History.replay returned _ and @rules == current_rules and @moves == old @moves + [move]
  }

  var game = @replay()
  game.play(move)
  @moves.push(move)

  // A save that had no moves may have named any rules.
  @rules = current_rules
}

// Only this year's moves can be taken back, or the player could peek at what the rivals will do.
pub fn History.can_undo(self) -> Bool {
  @moves.last() is some(move) and not (move is :end_year | :skip_ahead)
}

// Undo is no way back into a game that can't be continued.
pub fn History.undo(edit self) {
  claim if fails { identical(self, old self) } else { History.replay returned _ }

  _ = @replay()
  if @can_undo() { @moves.pop() }
}

test "a move that's refused isn't recorded" {
  var history = History(1)
  expect history.add(:fund(:dynamo)) fails game.Refusal.no_access
  expect history.moves.is_empty()
}

test "undoing stops at the start of the year" {
  var history = History(1, [:fund(:cell), :end_year, :expand])
  for _ in 0..3 { history.undo() }
  expect history.moves == [:fund(:cell), :end_year]
}

test "a skip ahead can't be undone" {
  var history = History(1, [:skip_ahead])
  history.undo()
  expect history.moves == [:skip_ahead]
}

test "a save with a forged move can't be replayed, added to or mended by Undo" {
  var history = History(1, [:fund(:dynamo)])
  expect history.replay() fails Loss.damaged(1)
  expect history.add(:end_year) fails Loss.damaged(1)
  expect history.undo() fails Loss.damaged(1)
}

test "an old save with no moves goes on under today's rules" {
  var history = History { seed: 7 }
  history.add(:end_year)
  expect history == History(7, [:end_year])
}
