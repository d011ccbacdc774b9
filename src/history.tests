import ./helpers/scripted { finish, hold_for, positions_of, take_turn }
import ./seat { Seat }

test "a story has the card's planting, its peeks and its printing" {
  var state = Game.new(1)
  hold_for(edit state, 3)
  take_turn(edit state, [:peek(1), :end_turn])
  take_turn(edit state, [:peek(1), :end_turn])
  finish(edit state)

  card = state.tape.cards[1]
  peeks: List<Peek> = [Peek { broker: :finn, turn: 3 }, Peek { broker: :you, turn: 4 }]
  expect stories(state, card.company).has(Story { card, planted_on: 1, peeks, public_on: 7 })
  expect stories(state, state.tape.cards[39].company).last()?.public_on == bell
}

// Plays a game between computers, and returns it with every broker's seat at each turn's last move.
fn watched_game(seed: Int) -> (Game, List<List<Seat>>) {
  positions = positions_of(seed)
  var watched = List<List<Seat>>()
  for at, state in positions {
    if state.phase == :dealing and positions[at + 1].phase != :dealing {
      watched.push(Broker.all.map(broker => Seat.of(state, broker)))
    }
  }

  (positions[positions.size - 1], watched)
}

test "the stories say that a broker knew a card just when their seat showed it" (seed: Int) {
  (state, watched) = watched_game(seed)
  all_stories = Company.all.flat_map(company => stories(state, company))
  expect all_stories.size == 40 and watched.size == 40
  for story in all_stories {
    for turn in story.planted_on..watched.size {
      for seat in watched[turn] {
        broker = seat.evidence.broker
        was_told = broker == game.broker_for(story.planted_on)
          or story.peeks.any(peek => peek.broker == broker and peek.turn <= turn)

        expect seat.evidence.cards[story.planted_on]
          == if was_told { some(story.card) } else { none }
        expect (story.planted_on < seat.printed_news.size) == (turn >= story.public_on)
      }
    }
  }
}

test "the quotes are the prices that brokers saw, and those that the tape was hiding" (seed: Int) {
  (state, watched) = watched_game(seed)
  for company in Company.all {
    found = quotes(state, company)
    var on_time = 50
    for turn, seats in watched {
      card = state.tape.cards[turn]
      if card.company == company { on_time = max(on_time + card.change, 1) }
      expect found[turn] == Quote { ticker: seats[0].evidence.price(company), on_time }
    }

    expect found[bell..] == [Quote { ticker: on_time, on_time }]
  }
}
