import ./game { Turn }
import ./news { Change }
import ./helpers/scripted { attempt, buy, sell }

fn radio_news(change: Change) -> Card { Card { company: :radio, change } }

// What Vera knows after turns with these cards and trades, with the ticker still at $50.
fn seen_by_vera(turns: [(Card?, Trade?)], printed: Size = 0) -> Evidence {
  Evidence {
    broker: :vera,
    prices: [50, 50, 50],
    printed,
    turns: turns.map(((_, trade)) => Turn { printed_before: 0, trade }),
    cards: turns.map(((card, _)) => card),
  }
}

test "a card that she has seen counts in full, whatever was traded with it" {
  expect estimate(seen_by_vera([(radio_news(-8), buy(9, :radio))])) == [5000, 5000, 4200]
}

test "a trade hints at an unseen card, and a larger one hints at more" {
  expect estimate(seen_by_vera([(none, buy(2, :radio))])) == [5000, 5000, 5210]
  expect estimate(seen_by_vera([(none, buy(8, :radio))])) == [5000, 5000, 5420]
  expect estimate(seen_by_vera([(none, sell(8, :radio))])) == [5000, 5000, 4580]
  expect estimate(seen_by_vera([(none, none)])) == [5000, 5000, 5000]
}

test "news that has printed isn't counted again" {
  turns: List<(Card?, Trade?)> = [(none, buy(9, :radio)), (radio_news(15), none)]
  expect estimate(seen_by_vera(turns, printed: 2)) == [5000, 5000, 5000]
}

test "a peek that catches a bluff costs that rival her trust, and an honest one earns it" {
  caught = seen_by_vera([(radio_news(-8), buy(9, :radio))])
  expect trust_in(caught, :you) == 23 and trust_in(caught, :otto) == 70
  expect trust_in(seen_by_vera([(radio_news(8), buy(9, :radio))]), :you) == 85
}

test "a broker who has seen every face-down card knows the prices to come" (
  seed: Int,
  moves: List<game.Move>,
) {
  var state = Game.new(seed)
  for move in moves { attempt(edit state, move) }
  all_seen = Evidence {
    ..Evidence.of(state, :vera),
    cards: state.tape.cards.map(card => some(card)),
  }

  var caught_up = copy state.tape
  caught_up.catch_up(0)
  for company in Company.all {
    expect estimate(all_seen)[Int(company)] == caught_up.price(company) * 100
  }
}
