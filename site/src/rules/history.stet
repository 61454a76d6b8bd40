// A game as it's saved: its seed and the player's moves. Playing those again gives all the rest, so
// no saved game can hold anything that the rules wouldn't allow.
import json { Json }
import ./game { Game, Move }
import ./web { Seed, Web }

pub data History { seed: Seed, moves: List<Move> = [] }
pub History is Json

// A move that's refused, as in a save that was edited by hand, is passed over.
pub fn History.replay(self) -> Game {
  claim if succeeds { Game.play.calls.size == @moves.size and Game.play never failed }

  var game = Game(Web(@seed))
  for move in @moves {
    game.play(move) catch _ {}
  }

  game
}

pub fn History.add(edit self, move: Move) {
  var game = @replay()
  game.play(move)
  @moves.push(move)
}

// Only this year's moves can be taken back, or the player could peek at what the rivals will do.
pub fn History.can_undo(self) -> Bool {
  @moves.last() is some(move) and not (move is :end_year | :skip_ahead)
}

pub fn History.undo(edit self) {
  if @can_undo() { @moves.pop() }
}

test "a move that's refused isn't recorded" {
  var history = History { seed: 1 }
  expect history.add(:fund(:dynamo)) fails game.Refusal.no_access
  expect history.moves.is_empty()
}

test "undoing stops at the start of the year" {
  var history = History { seed: 1, moves: [:fund(:cell), :end_year, :expand] }
  for _ in 0..3 { history.undo() }
  expect history.moves == [:fund(:cell), :end_year]
}

test "a skip ahead can't be undone" {
  var history = History { seed: 1, moves: [:skip_ahead] }
  history.undo()
  expect history.moves == [:skip_ahead]
}

test "a forged move in a save changes nothing" {
  expect History { seed: 1, moves: [:fund(:dynamo)] }.replay() == Game(Web(1))
}
