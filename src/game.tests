import ./news { Company }
import ./helpers/scripted { attempt, buy, finish, hold_for, take_turn }

// A card about another company, of another size and the opposite sign.
fn other_card(card: Card) -> Card {
  size = 2 + card.change.abs() % 14
  Card {
    company: Company.all[(Int(card.company) + 1) % 3],
    change: if card.change > 0 { -size } else { size },
  }
}

// The same game, except for every card that this broker has no right to know. It doesn't ask
// `has_seen`, so that it can't share a mistake with it.
pub fn with_other_secrets(state: Game, broker: Broker) -> Game {
  var seen = Set<Int>()
  for number in Int(broker)..state.turns.size by 4 {
    seen.add(number)
    for position in state.turns[number].peeks { seen.add(position) }
  }

  var ticker = Tape.new()
  for position, card in state.tape.cards {
    is_printed = position < state.tape.printed
    ticker.add(if is_printed or seen.has(position) { card } else { other_card(card) })
    if is_printed { ticker.print_next() }
  }

  var hands = state.hands
  for other in Broker.all {
    if other != broker {
      for edit card in hands[Int(other)] { card = card.map(other_card) }
    }
  }

  Game { ..state, tape: ticker, hands, deck: state.deck.map(other_card) }
}

pub fn with_other_deck(state: Game) -> Game { Game { ..state, deck: state.deck.map(other_card) } }

// The same game, but with another card face down at the end of the tape.
pub fn with_newest_card(state: Game, newest: Card) -> Game {
  var ticker = Tape.new()
  for card in state.tape.cards[..state.tape.cards.size - 1] { ticker.add(card) }
  ticker.add(newest)
  ticker.catch_up(state.tape.face_down())
  Game { ..state, tape: ticker }
}

// The start of round 4 with this market, once this news has printed. Every other card is blank, so
// the prices are final.
pub fn staged_game(market: Market, printed: [Card] = []) -> Game {
  var state = Game.new(1)
  hold_for(edit state, 12)
  expect printed.size <= state.tape.printed

  blank = Card { company: :pickle, change: 0 }
  var ticker = Tape.after(printed)
  while ticker.cards.size < state.turns.size { ticker.add(blank) }
  ticker.catch_up(state.tape.face_down())
  Game {
    ..state,
    tape: ticker,
    market,
    hands: [[some(blank); 3]; 4],
    deck: state.deck.map(_ => blank),
  }
}

test "a turn is a card and then a trade, and only then is the card replaced" {
  var game = Game.new(1)
  (hand, next) = (game.hands[0], game.deck[game.deck.size - 1])
  expect game.play(:trade(buy(1, :radio))) fails :wrong_phase
  expect game.play(:end_turn) fails :wrong_phase

  game.play(:plant(1))
  expect game.tape.cards.size == 1 and game.tape.cards[0] == hand[1]
  expect game.hands[0] == [hand[0], none, hand[2]]
  expect game.play(:plant(0)) fails :wrong_phase

  game.play(:trade(buy(2, :radio)))
  expect game.market.cash(:you) == 400 and game.to_move() == :vera
  expect game.hands[0] == [hand[0], next, hand[2]]
}

test "a trade that the market refuses leaves the turn open" {
  var game = Game.new(1)
  for _ in 0..2 { take_turn(edit game, [:trade(buy(9, :radio))]) }
  expect take_turn(edit game, [:trade(buy(3, :radio))]) fails :lacking(:shares_for_sale)
  expect game.to_move() == :otto and game.phase == :dealing
}

test "in a quiet market the tape runs five turns late" {
  var game = Game.new(1)
  hold_for(edit game, 5)
  expect game.tape.printed == 0
  hold_for(edit game, 1)
  expect game.tape.printed == 1
}

test "heavy trading stalls the tape, which catches up when it's over" {
  var game = Game.new(1)
  hold_for(edit game, 8)
  for company in Company.all { take_turn(edit game, [:trade(buy(6, company))]) }
  expect delay_after(game.turns) == 8 and game.tape.printed == 3

  hold_for(edit game, 4)
  expect delay_after(game.turns) == 5 and game.tape.printed == 10
}

test "each peek costs the fee, and rules out a trade" {
  var game = Game.new(1)
  hold_for(edit game, 3)
  take_turn(edit game, [:peek(0), :peek(2)])
  expect game.market.cash(:finn) == 494
  expect game.has_seen(:finn, 0) and not game.has_seen(:finn, 1) and not game.has_seen(:otto, 0)
  expect game.play(:trade(buy(1, :radio))) fails :trade_after_peek
}

test "nobody pays to see a card that's printed, their own, seen already or not there" {
  var game = Game.new(1)
  hold_for(edit game, 7)
  take_turn(edit game, [:peek(5)])
  expect game.play(:peek(each(1, 3, 7, 5, 8))) fails :nothing_to_learn
  expect game.market.cash(:finn) == 497
}

test "a card that's taken back leaves the tape, the hands and the deck as they were" {
  var game = Game.new(1)
  hold_for(edit game, each(0, 8, 36))
  var direct = copy game
  game.play(:plant(each(0..3)))
  game.take_back()
  expect game == direct

  final_choice: Move = :plant(each(0..3))
  game.play(final_choice)
  direct.play(final_choice)
  expect game == direct
}

test "with the card taken back, the only move is to plant" {
  var game = Game.new(1)
  hold_for(edit game, 4)
  game.play(:plant(0))
  game.take_back()
  expect game.play(each(Move.trade(buy(1, :radio)), Move.peek(3), Move.end_turn)) fails :wrong_phase
}

test "brokers who tie share a place" {
  var game = Game.new(1)
  hold_for(edit game, 1)
  take_turn(edit game, [:peek(0)])
  finish(edit game)
  expect game.standings().map(standing => (standing.broker, standing.place))
    == [(:you, 1), (:otto, 1), (:finn, 1), (:vera, 4)]
}

test "whatever is tried, the game closes with 40 different cards printed" (
  seed: Int,
  moves: List<Move>,
) {
  var game = Game.new(seed)
  for move in moves { attempt(edit game, move) }
  finish(edit game)
  expect game.phase == :closed and game.tape.printed == 40
  expect Set.of(game.tape.cards).size == 40
  expect game.play(each(Move.plant(0), Move.end_turn)) fails :wrong_phase
}

test "each closing account is the opening one, plus that broker's own trades and peeks" (
  seed: Int,
  moves: List<Move>,
) {
  var game = Game.new(seed)
  for move in moves { attempt(edit game, move) }
  finish(edit game)

  var cash = [500; 4], shares = [[5; 3]; 4]
  for number, turn in game.turns {
    cash[number % 4] -= 3 * turn.peeks.size
    trade = turn.trade else continue
    var price = 50
    for card in game.tape.cards[..turn.printed_before] {
      if card.company == trade.company { price = max(price + card.change, 1) }
    }

    bought: Int = if trade.side == :buy { trade.shares } else { -trade.shares }
    cash[number % 4] -= bought * price
    shares[number % 4][Int(trade.company)] += bought
  }

  for index, account in game.market.accounts {
    expect account.cash == cash[index]
    for company, holding in account.shares { expect holding == shares[index][company] }
  }
}
