// Helpers that play a game by hand, for tests.
import ./game { Game, Move }

// Plants the first card in the hand, and then makes these moves.
pub fn take_turn(edit state: Game, moves: [Move]) {
  state.play(:plant(0))
  for move in moves { state.play(move) }
}

pub fn hold_for(edit state: Game, turns: Int) {
  for _ in 0..turns { take_turn(edit state, [:end_turn]) }
}

// Holds on every turn that's left, and runs the tape out.
pub fn finish(edit state: Game) {
  if state.phase == :dealing { state.play(:end_turn) }
  while state.phase == :planting { hold_for(edit state, 1) }
  while state.phase == :running_out { state.run_out_one() }
}

// Tries any move, legal or not, and plants a card first if one is due. A peek counts back from the
// newest card, so that small numbers find cards that are face down.
pub fn attempt(edit state: Game, move: Move) {
  if state.phase == :planting and move is not :plant(_) { state.play(:plant(0)) }
  aimed: Move = if move is :peek(n) { :peek(max(state.turns.size - 1 - n % 12, 0)) } else { move }
  state.play(aimed) catch _ {}
}
