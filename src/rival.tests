import random
import ./market { Market, market_with }
import ./news { Card, Change }
import ./helpers/scripted {
  attempt, buy, computer_game, computer_move, dice_for, positions_of, sell, take_turn,
}

test "computers finish a game with legal moves, whatever the player does" (
  seed: Int,
  moves: List<Move>,
) {
  var state = Game.new(seed), dice = dice_for(seed)
  for move in moves {
    attempt(edit state, move)
    while state.to_move() is some(broker) and broker != :you {
      computer_move(edit state, edit dice)
    }
  }

  while state.to_move() is not none { computer_move(edit state, edit dice) }
  expect state.phase == :running_out
}

test "computers use printed news only through the ticker's prices" (seed: Int) {
  expect computer_game(seed, seat => Seat { ..seat, printed_news: [] }) == computer_game(seed)
}

// A game in which the player ignores what the rivals trade, or else plays as a computer would.
fn final_worth(seed: Int, reads_trades: Bool) -> Int {
  state = computer_game(seed, seat => {
    var shown = copy seat
    if seat.evidence.broker == :you and not reads_trades {
      for edit turn in shown.evidence.turns { turn.trade = none }
    }

    shown
  })

  state.market.worth(:you, state.tape.prices)
}

test "reading rivals' trades is worth over $100 a game" {
  var advantage = 0
  for seed in 0..100 {
    advantage += final_worth(seed, true) - final_worth(seed, false)
  }

  expect advantage > 100 * 100
}

test "every seat wins its share of games" {
  var wins = [0; 4]
  for seed in 0..200 { wins[Int(computer_game(seed).standings()[0].broker)] += 1 }
  expect wins.all(count => count >= 30)
}

test "Finn bluffs the most, and Otto peeks the most" {
  var bluffs = [0; 4], peeks = [0; 4]
  for seed in 0..50 {
    state = computer_game(seed)
    for number, turn in state.turns {
      peeks[number % 4] += turn.peeks.size
      if turn.trade is some(trade) and estimate.tell(state.tape.cards[number], trade) == :bluff {
        bluffs[number % 4] += 1
      }
    }
  }

  expect bluffs.find_max_by(count => count) == Int(Broker.finn)
  expect peeks.find_max_by(count => count) == Int(Broker.otto)
}

// Every legal trade of any size for the broker who's dealing, with the cents that it should make.
fn all_plans(seat: Seat) -> List<Plan> {
  estimates = estimate.estimate(seat.evidence)
  var plans = List<Plan>()
  for company in Company.all {
    price = seat.evidence.price(company)
    for side in Side.all {
      for shares in 1..=9 {
        trade = Trade { side, company, shares }
        if seat.market.shortage(seat.evidence.broker, trade, seat.evidence.prices) is not none {
          continue
        }

        var after = copy seat.market
        after.settle(seat.evidence.broker, trade, seat.evidence.prices)
        raised = after.spare_cash(seat.evidence.broker, seat.evidence.prices) - seat.spare_cash()
        profit = side.sign * (estimates[Int(company)] - price * 100) * shares
        plans.push(Plan { trade, gain: profit + cash_premium(seat) * raised / price })
      }
    }
  }

  plans
}

test "unless they mean to bluff, a rival makes their best trade, and Vera her best straight one" {
  for state in positions_of(each(1..=30)) {
    broker = state.to_move() else break
    seat = Seat.of(state, broker)
    if state.phase == :dealing and not seat.has_peeked() {
      card = state.tape.cards[state.turns.size - 1]
      plans = all_plans(seat).filter(
        plan => broker != :vera
          or plan.trade.company != card.company
          or plan.trade.side.sign * card.change > 0
      )
      least_gain = if state.turns.size > 36 { 1 } else { temperament(broker).least_gain }
      move = choose_move(seat, 99)
      if plans.max_by(plan => plan.gain) is some(best) and best.gain >= least_gain {
        expect plans.any(plan => plan.gain == best.gain and move == :trade(plan.trade))
      } else {
        expect move == if worth_a_peek(seat) is some(at) { Move.peek(at) } else { Move.end_turn }
      }
    }
  }
}

test "a rival with no news of her own follows the player's trade" {
  var state = Game.new(1), rng = random.new(1)
  side = each(Side.all)
  take_turn(edit state, [:trade(Trade { side, company: :pickle, shares: 5 })])
  state.play(:plant(0))

  var seat = Seat.of(state, :vera)
  seat.evidence.cards[1] = Card { company: :radio, change: 0 }
  expect choose_move(seat, roll(edit rng)) is :trade(trade)
    and trade.side == side
    and trade.company == :pickle
}

// Vera is to plant, with this account. Every price is $50, and nobody has traded or has any news.
fn veras_turn(cash: market.Cash, shares: market.Holdings) -> Game {
  var state = game.staged_game(market_with(cash, shares, broker: :vera))
  scripted.hold_for(edit state, 1)
  state
}

fn move_after_planting(take state: Game, change: Change) -> Move {
  state.play(:plant(0))
  choose_move(Seat.of(game.with_newest_card(state, Card { company: :zeppelin, change }), :vera), 0)
}

fn move_with_no_news(take state: Game) -> Move {
  state.play(:plant(0))
  choose_move(Seat.of(state, :vera), 0)
}

test "Vera shorts 9 on her own bad news, and buys back 9 on her good news" {
  expect move_after_planting(veras_turn(500, [0, 0, 0]), -12) == :trade(sell(9, :zeppelin))
  expect move_after_planting(veras_turn(950, [-9, 0, 0]), 12) == :trade(buy(9, :zeppelin))
}

test "a rival who's low on spare cash buys back or sells down to zero, and doesn't short for cash" {
  expect move_with_no_news(veras_turn(700, [-6, 0, 0])) == :trade(buy(6, :zeppelin))
  expect move_with_no_news(veras_turn(200, [6, 0, 0])) == :trade(sell(6, :zeppelin))
  expect move_with_no_news(veras_turn(249, [0, 0, 0])) is not :trade(_)
  expect move_with_no_news(veras_turn(850, [-6, 0, 0])) is not :trade(_)
}

test "a squeezed rival who can't buy back holds, and doesn't try to peek" {
  expect move_after_planting(veras_turn(18, [-9, 0, 0]), each(-12, 12)) == :end_turn
}

test "what a rival owes counts toward planting bad news about that company" {
  owed = each(0, 1, 2)
  var shares: market.Holdings = [0; 3], for_sale: market.Shares = [20; 3]
  (shares[owed], for_sale[owed]) = (-5, 15)  // So the others hold 20 of each company.

  var state = game.staged_game(market_with(2000, shares, for_sale, :vera))
  scripted.hold_for(edit state, 1)
  var seat = Seat.of(state, :vera)
  for slot, company in Company.all { seat.hand[slot] = Card { company, change: -8 } }
  expect choose_move(seat, 0) == :plant(owed)
}
