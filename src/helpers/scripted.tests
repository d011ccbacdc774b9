// Plays games for the tests, by hand or between computers.
import random { Rng }
import ../game { Game, Move }
import ../market { Lot, Trade }
import ../news { Company }
import ../rival
import ../seat { Seat }

pub fn buy(shares: Lot, company: Company) -> Trade { Trade { side: :buy, company, shares } }

pub fn sell(shares: Lot, company: Company) -> Trade { Trade { side: :sell, company, shares } }

// Plants the first card in the hand, and then makes these moves.
pub fn take_turn(edit state: Game, moves: [Move]) {
  state.play(:plant(0))
  for move in moves { state.play(move) }
}

pub fn hold_for(edit state: Game, turns: Int) {
  for _ in 0..turns { take_turn(edit state, [:end_turn]) }
}

// Holds on every turn that's left, and runs the tape out.
pub fn finish(edit state: Game) {
  if state.phase == :dealing { state.play(:end_turn) }
  while state.phase == :planting { hold_for(edit state, 1) }
  while state.phase == :running_out { state.run_out_one() }
}

// Tries any move, legal or not, and plants a card first if one is due. A peek counts back from the
// newest card, so that small numbers find cards that are face down.
pub fn attempt(edit state: Game, move: Move) {
  if state.phase == :planting and move is not :plant(_) { state.play(:plant(0)) }
  aimed: Move = if move is :peek(n) { :peek(max(state.turns.size - 1 - n % 12, 0)) } else { move }
  state.play(aimed) catch _ {}
}

// The rivals' dice in the game with this number.
pub fn dice_for(seed: Int) -> Rng { random.stream(seed, 1) }

// Has a computer move for whoever's turn it is, from as much of their seat as `shown` leaves.
pub fn computer_move(edit state: Game, edit dice: Rng, shown: fn(Seat) -> Seat = whole_seat) {
  broker = state.to_move() else panic("the bell hasn't rung")
  state.play(rival.choose_move(shown(Seat.of(state, broker)), rival.roll(edit dice)))
}

pub fn whole_seat(seat: Seat) -> Seat { seat }

// Every position of a game between computers, from the deal to the close.
pub fn positions_of(seed: Int, shown: fn(Seat) -> Seat = whole_seat) -> List<Game> {
  var state = Game.new(seed), dice = dice_for(seed)
  var positions: List<Game> = [state]
  while state.phase != :closed {
    if state.phase == :running_out {
      state.run_out_one()
    } else {
      computer_move(edit state, edit dice, shown)
    }

    positions.push(state)
  }

  positions
}

// A game between computers, once it has closed.
pub fn computer_game(seed: Int, shown: fn(Seat) -> Seat = whole_seat) -> Game {
  var positions = positions_of(seed, shown)
  positions.pop() else panic("it has at least the deal")
}
