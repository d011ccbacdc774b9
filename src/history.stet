// Who knew what when, worked out from the record of a game that has closed. Times are turn numbers,
// and the turn after the last one stands for the bell.
import ./game { Game }
import ./market { Broker }
import ./news { Card, Company }
import ./tape { Price, Tape, price_after }

pub const bell = game.total_turns

pub data Peek { broker: Broker, turn: Size }

// The life of one card.
pub data Story {
  card: Card,
  planted_on: Size,
  peeks: List<Peek>,  // earliest first
  public_on: Size,    // the first turn that began with the card printed
}

// Whether a story agrees with the tape, and with the record of every turn.
pub spec fn Story.is_true_of(self, state: Game) -> Bool {
  state.tape.cards.get(@planted_on) == @card
    and @planted_on < @public_on <= 40
    and (every number, turn in state.turns {
      (number >= @public_on) == (@planted_on < turn.printed_before)
    })
    and (every peek in @peeks {
      peek.turn < state.turns.size
        and peek.turn % 4 == Int(peek.broker)
        and state.turns[peek.turn].peeks.has(@planted_on)
    })
    and every number, turn in state.turns {
      if turn.peeks.has(@planted_on) { @peeks.any(peek => peek.turn == number) }
    }
}

fn story_of(state: Game, position: Size) -> Story {
  proved require state.phase == :closed and position < state.tape.cards.size

  claim result.planted_on == position and result.is_true_of(state)

  // Nobody is shown peeking at a card before it was planted, or once it was public.
  claim every peek in result.peeks { position < peek.turn < result.public_on }

  peeks = Broker.all.filter_map(broker => state.peeked_on(broker, position)
    .map(turn => Peek { broker, turn }))
  Story {
    card: state.tape.cards[position],
    planted_on: position,
    peeks: peeks.sorted_by(peek => peek.turn),
    public_on: state.turns.find_where(turn => turn.printed_before > position) else bell,
  }
}

// The stories of a company's cards, in the order that they joined the tape.
pub fn stories(state: Game, company: Company) -> List<Story> {
  require state.phase == :closed

  // **The whole truth.** Each of the company's cards has one story, and it's true.
  claim every story in result { story.card.company == company and story.is_true_of(state) }
  claim result.map(story => Int(story.planted_on)) == range_list(0, state.tape.cards.size)
    .filter(position => state.tape.cards[position].company == company)

  var found = List<Story>()
  for position, card in state.tape.cards {
    if card.company == company { found.push(story_of(state, position)) }
  }

  found
}

// The price that brokers traded at, and what it would have been if the tape had been on time.
pub data Quote { ticker: Price, on_time: Price }

// One quote for each turn, and a last one for the close.
pub fn quotes(state: Game, company: Company) -> List<Quote> {
  require state.phase == :closed

  claim result.size == 41
  claim every number, turn in state.turns {
    result[number].ticker == price_after(state.tape.cards[..turn.printed_before], company)
      and result[number].on_time == price_after(state.tape.cards[..number + 1], company)
  }

  claim result[40].ticker == price_after(state.tape.cards, company)
    and result[40].on_time == result[40].ticker

  // This is the price after each number of cards, from none to all.
  var replay = Tape.new()
  var prices: List<Price> = [replay.price(company)]
  for done, card in state.tape.cards {
    invariant replay.cards == state.tape.cards[..done] and replay.printed == done
    invariant prices.size == done + 1
    invariant every count, price in prices {
      price == price_after(state.tape.cards[..count], company)
    }

    replay.add(card)
    replay.print_next()
    prices.push(replay.price(company))
  }

  var found = List<Quote>()
  for number, turn in state.turns {
    found.push(Quote { ticker: prices[turn.printed_before], on_time: prices[number + 1] })
  }

  closing = state.tape.price(company)
  found + [Quote { ticker: closing, on_time: closing }]
}
