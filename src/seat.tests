import ./helpers/scripted { hold_for, take_turn }

fn known_positions(state: Game, broker: Broker) -> List<Int> {
  var positions = List<Int>()
  for position, card in Evidence.of(state, broker).cards {
    if card is not none { positions.push(position) }
  }

  positions
}

test "a broker knows their own cards and their own peeks, and not a rival's" {
  var state = Game.new(3)
  hold_for(edit state, 6)
  take_turn(edit state, [:peek(4), :end_turn])
  expect known_positions(state, :otto) == [2, 4, 6]
  expect known_positions(state, :vera) == [1, 5]
  expect Seat.of(state, :vera).printed_news == state.tape.cards[..2]
  expect Evidence.of(state, :vera).rival_positions() == [6, 4, 3, 2]
}

test "inside news stops counting once it has printed" {
  var state = Game.new(3)
  card = state.hands[0][0] else panic("a hand starts full")
  hold_for(edit state, 4)
  expect Evidence.of(state, :you).inside_news(card.company) == card.change

  hold_for(edit state, 2)
  second = state.tape.cards[4]
  expect Company.all.sum(company => Evidence.of(state, :you).inside_news(company)) == second.change
}
