import random
import ./scripted { attempt, take_turn }

pub fn computer_move(edit state: Game, edit rng: Rng) {
  broker = state.to_move() else panic("the bell hasn't rung")
  state.play(choose_move(Seat.of(state, broker), roll(edit rng)))
}

pub fn computer_game(seed: Int) -> Game {
  var state = Game.new(seed), rng = random.stream(seed, 1)
  while state.to_move() is not none { computer_move(edit state, edit rng) }
  while state.phase == :running_out { state.run_out_one() }
  state
}

test "computers finish a game with legal moves, whatever the player does" (
  seed: Int,
  moves: List<Move>,
) {
  var state = Game.new(seed), rng = random.stream(seed, 1)
  for move in moves {
    attempt(edit state, move)
    while state.to_move() is some(broker) and broker != :you { computer_move(edit state, edit rng) }
  }

  while state.to_move() is not none { computer_move(edit state, edit rng) }
  expect state.phase == :running_out
}

test "computers use printed news only through the ticker's prices" (seed: Int) {
  var state = Game.new(seed), rng = random.stream(seed, 1)
  while state.to_move() is some(broker) {
    state.play(choose_move(Seat { ..Seat.of(state, broker), printed_news: [] }, roll(edit rng)))
  }

  scripted.finish(edit state)
  expect state == computer_game(seed)
}

// A game in which the player ignores what the rivals trade, or else plays as a computer would.
fn final_worth(seed: Int, reads_trades: Bool) -> Int {
  var state = Game.new(seed), rng = random.stream(seed, 1)
  while state.to_move() is some(broker) {
    var seat = Seat.of(state, broker)
    if broker == :you and not reads_trades {
      for edit turn in seat.evidence.turns { turn.trade = none }
    }

    state.play(choose_move(seat, roll(edit rng)))
  }

  scripted.finish(edit state)
  state.market.worth(:you, state.tape.prices)
}

test "reading rivals' trades is worth over $100 a game" {
  var advantage = 0
  for seed in 0..100 {
    advantage += final_worth(seed, true) - final_worth(seed, false)
  }

  expect advantage > 100 * 100
}

test "every seat wins its share of games" {
  var wins = [0; 4]
  for seed in 0..200 { wins[Int(computer_game(seed).standings()[0].broker)] += 1 }
  expect wins.all(count => count >= 30)
}

test "Finn bluffs the most, and Otto peeks the most" {
  var bluffs = [0; 4], peeks = [0; 4]
  for seed in 0..50 {
    state = computer_game(seed)
    for number, turn in state.turns {
      peeks[number % 4] += turn.peeks.size
      if turn.trade is some(trade) and estimate.tell(state.tape.cards[number], trade) == :bluff {
        bluffs[number % 4] += 1
      }
    }
  }

  expect bluffs.find_max_by(count => count) == Int(Broker.finn)
  expect peeks.find_max_by(count => count) == Int(Broker.otto)
}

// Every legal trade of any size for the broker who's dealing, with the cents that it should make.
fn all_plans(seat: Seat) -> List<Plan> {
  estimates = estimate.estimate(seat.evidence)
  var plans = List<Plan>()
  for company in Company.all {
    price = seat.evidence.price(company)
    for side in Side.all {
      for shares in 1..=9 {
        trade = Trade { side, company, shares }
        if seat.market.shortage(seat.evidence.broker, trade, seat.evidence.prices) is not none {
          continue
        }

        // Rivals don't sell short yet.
        if side == :sell and shares > seat.market.held(seat.evidence.broker, company) { continue }
        edge = estimates[Int(company)] - price * 100 - cash_premium(seat)
        plans.push(Plan { trade, gain: side.sign * edge * shares })
      }
    }
  }

  plans
}

test "short of a bluff that's meant, a rival makes their best trade, and Vera her best straight one" {
  seed = each(1..=30)
  var state = Game.new(seed), rng = random.stream(seed, 1)
  while state.to_move() is some(broker) {
    seat = Seat.of(state, broker)
    if state.phase == :dealing and not seat.has_peeked() {
      card = state.tape.cards[state.turns.size - 1]
      plans = all_plans(seat).filter(
        plan => broker != :vera
          or plan.trade.company != card.company
          or plan.trade.side.sign * card.change > 0
      )
      least_gain = if state.turns.size > 36 { 1 } else { temperament(broker).least_gain }
      move = choose_move(seat, 99)
      if plans.max_by(plan => plan.gain) is some(best) and best.gain >= least_gain {
        expect plans.any(plan => plan.gain == best.gain and move == :trade(plan.trade))
      } else {
        expect move == if worth_a_peek(seat) is some(at) { Move.peek(at) } else { Move.end_turn }
      }
    }

    computer_move(edit state, edit rng)
  }
}

test "a rival with no news of her own follows the player's trade" {
  var state = Game.new(1), rng = random.new(1)
  side = each(Side.all)
  take_turn(edit state, [:trade(Trade { side, company: :pickle, shares: 5 })])
  state.play(:plant(0))

  var seat = Seat.of(state, :vera)
  seat.evidence.cards[1] = Card { company: :radio, change: 0 }
  expect choose_move(seat, roll(edit rng)) is :trade(trade)
    and trade.side == side
    and trade.company == :pickle
}
