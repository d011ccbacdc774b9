// Who knew what when, worked out from the record of a game that has closed. Times are turn numbers,
// and the turn after the last one stands for the bell.
import ./game { Game }
import ./market { Broker }
import ./news { Card, Company }
import ./tape { Price, Tape }

pub const bell = game.total_turns

pub data Peek { broker: Broker, turn: Size }

// The life of one card.
pub data Story {
  card: Card,
  planted_on: Size,
  peeks: List<Peek>,  // earliest first
  public_on: Size,    // the first turn that began with the card printed
}

// The stories of a company's cards, in the order that they joined the tape.
pub fn stories(state: Game, company: Company) -> List<Story> {
  require state.phase == :closed

  var found = List<Story>()
  for position, card in state.tape.cards {
    if card.company != company { continue }
    peeks = Broker.all.filter_map(broker => state.peeked_on(broker, position)
      .map(turn => Peek { broker, turn }))
    public_on = state.turns.find_where(turn => turn.printed_before > position) else bell
    found.push(Story {
      card,
      planted_on: position,
      peeks: peeks.sorted_by(peek => peek.turn),
      public_on,
    })
  }

  found
}

// The price that brokers traded at, and what it would have been if the tape had been on time.
pub data Quote { ticker: Price, on_time: Price }

// One quote for each turn, and a last one for the close.
pub fn quotes(state: Game, company: Company) -> List<Quote> {
  require state.phase == :closed

  // This is the price after each number of cards, from none to all.
  var replay = Tape.new()
  var prices: List<Price> = [replay.price(company)]
  for card in state.tape.cards {
    replay.add(card)
    replay.print_next()
    prices.push(replay.price(company))
  }

  var found = List<Quote>()
  for number, turn in state.turns {
    found.push(Quote { ticker: prices[turn.printed_before], on_time: prices[number + 1] })
  }

  closing = state.tape.price(company)
  found + [Quote { ticker: closing, on_time: closing }]
}
