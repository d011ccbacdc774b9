// The game as one broker sees it. Computer brokers and the trading screen are given a Seat and
// never the Game, so they have no way to read a hidden card.
import ./game { Game, Hand, Move, Phase, Turn, ends_with_peek, played_or_peeked }
import ./market { Broker, Lot, Market, Trade }
import ./news { Card, Company }
import ./tape { Prices, Tape }

// All that a price may be estimated from.
pub data Evidence {
  broker: Broker,
  prices: Prices,
  printed: Size,
  turns: List<Turn>,
  // One for each card on the tape. It's none unless this broker planted that card or peeked at it.
  cards: List<Card?>,
}

pub data Seat {
  evidence: Evidence,
  hand: Hand,
  market: Market,
  phase: Phase,
  finished_turns: Size,
  printed_news: List<Card>,
}

// What a computer's arithmetic relies on. Forty cards can't take a price above $650.
pub spec fn Evidence.is_in_range(self) -> Bool {
  @printed <= @cards.size
    and @cards.size == @turns.size
    and @turns.size <= 40
    and every price in @prices { price <= 650 }
}

pub spec fn Seat.is_in_range(self) -> Bool {
  @evidence.is_in_range()
    and (@phase != :dealing or @evidence.turns.size > 0)
    and (@phase != :planting or every card in @hand { card is not none })
}

pub fn Evidence.of(state: Game, broker: Broker) -> Evidence {
  claim result.broker == broker and result.turns == state.turns
  claim result.prices == state.tape.prices and result.printed == state.tape.printed
  claim result.cards.size == state.tape.cards.size

  // **Only what they've seen.** A broker has the cards that they played or peeked at, and no
  // others.
  claim every position, card in state.tape.cards {
    result.cards[position]
      == if played_or_peeked(state.turns, broker, position) { some(card) } else { none }
  }

  var cards = List<Card?>()
  for position, card in state.tape.cards {
    cards.push(if state.has_seen(broker, position) { some(card) } else { none })
  }

  Evidence {
    broker,
    prices: state.tape.prices,
    printed: state.tape.printed,
    turns: state.turns,
    cards,
  }
}

// Whether this broker may make a move, supposing that it's their turn.
pub spec fn Seat.allows(self, move: Move) -> Bool {
  if @phase == :planting { return move is :plant(_) }
  match move {
    :plant(_) => false
    :trade(trade) => not ends_with_peek(@evidence.turns)
      and @market.allows(@evidence.broker, trade, @evidence.prices)
    :peek(position) => @evidence.printed <= position < @evidence.cards.size
      and @evidence.cards[position] is none
      and @market.accounts[Int(@evidence.broker)].spare(@evidence.prices) >= 3
    :end_turn => true
  }
}

pub fn Seat.of(state: Game, broker: Broker) -> Seat {
  claim result.evidence == Evidence.of(state, broker) and result.hand == state.hands[Int(broker)]
  claim result.market == state.market and result.phase == state.phase
  claim result.finished_turns == state.finished_turns()
  claim result.printed_news == state.tape.cards[..state.tape.printed]
  claim result.is_in_range()

  // The broker to move can tell from their seat alone whether a move will be refused.
  claim if state.to_move() == broker {
    every move: Move { result.allows(move) == state.allows(move) }
  }

  Seat {
    evidence: Evidence.of(state, broker),
    hand: state.hands[Int(broker)],
    market: state.market,
    phase: state.phase,
    finished_turns: state.count_finished_turns(),
    printed_news: copy state.tape.cards[..state.tape.printed],
  }
}

// Two games have the same public record, and agree on the cards that this broker played or peeked
// at.
pub spec fn same_evidence(a: Game, b: Game, broker: Broker) -> Bool {
  a.turns == b.turns
    and a.tape.prices == b.tape.prices
    and a.tape.printed == b.tape.printed
    and every position in 0..a.turns.size {
      if played_or_peeked(a.turns, broker, position) {
        a.tape.cards.get(position) == b.tape.cards.get(position)
      }
    }
}

// Two games differ at most in the deck, the rivals' hands and the face-down cards that this broker
// hasn't seen.
pub spec fn differ_only_in_secrets(a: Game, b: Game, broker: Broker) -> Bool {
  same_evidence(a, b, broker)
    and a.market == b.market
    and a.phase == b.phase
    and a.hands[Int(broker)] == b.hands[Int(broker)]
    and a.tape.cards[..a.tape.printed] == b.tape.cards[..b.tape.printed]
}

pub proof fn hidden_cards_leave_no_trace(a: Game, b: Game, broker: Broker) {
  require differ_only_in_secrets(a, b, broker)

  claim Seat.of(a, broker) == Seat.of(b, broker)
}

// **What's new** starts with the first card that was still face down during the broker's last
// finished turn.
pub proof fn new_cards_follow_the_last_turn(state: Game, broker: Broker) {
  claim every number, turn in state.turns {
    if state.is_last_finished_turn(broker, number) {
      Seat.of(state, broker).printed_by_last_turn() == turn.printed_before
    }
  }
}

pub fn Evidence.price(self, company: Company) -> tape.Price { @prices[Int(company)] }

// The positions of rivals' face-down cards, newest first.
pub fn Evidence.rival_positions(self) -> List<Size> {
  claim every position in result { @printed <= position < @cards.size }

  var positions = List<Size>()
  for position in reverse @printed..@cards.size {
    if game.broker_for(position) != @broker { positions.push(position) }
  }

  positions
}

// The total of the face-down news about a company that this broker has seen.
pub fn Evidence.inside_news(self, company: Company) -> Int {
  @cards[@printed..].sum(known => if known is some(card) and card.company == company {
    Int(card.change)
  } else {
    0
  })
}

pub fn Seat.most(self, side: market.Side, company: Company) -> Size {
  @market.most(@evidence.broker, side, company, @evidence.prices)
}

// The most that this broker can trade without going from holding a company to owing it, or back.
pub fn Seat.most_stopping_at_zero(self, side: market.Side, company: Company) -> Size {
  spec holding = @market.holding(@evidence.broker, company)

  claim result <= 9
  claim every shares: Lot {
    passes_zero = if side == :sell { 0 < holding < shares } else { 0 < -holding < shares }
    is_allowed = @market.allows(@evidence.broker, Trade { side, company, shares }, @evidence.prices)
    (shares <= result) == (is_allowed and not passes_zero)
  }

  most = @most(side, company)
  to_zero = @market.to_zero(@evidence.broker, side, company)
  if to_zero > 0 { min(most, to_zero) } else { most }
}

pub fn Seat.spare_cash(self) -> Int { @market.spare_cash(@evidence.broker, @evidence.prices) }

// How many cards had printed during this broker's last finished turn. Any that follow are new to
// them. Nothing prints until everyone has finished a turn.
pub fn Seat.printed_by_last_turn(self) -> Size {
  for number, turn in reverse @evidence.turns {
    is_finished = number < @finished_turns
    if is_finished and game.broker_for(number) == @evidence.broker { return turn.printed_before }
  }

  0
}

// How far a price has moved since this broker's last finished turn.
pub fn Seat.price_change(self, company: Company) -> Int {
  then = Tape.after(@printed_news[..@printed_by_last_turn()])
  @evidence.price(company) - then.price(company)
}

// Whether there has been a peek on the newest turn.
pub fn Seat.has_peeked(self) -> Bool { @evidence.turns.last() is some(turn) and turn.has_peek() }
