// The ticker tape: every card that has been planted, and the prices that the printed ones have
// made.
import ./news { Card, Company }

pub const opening_price = 50
pub const lowest_price = 1

pub type Price = Int where it >= lowest_price

// One price for each company, in the order of `Company.all`.
pub type Prices = [Price; 3]

// A card's position never changes. The first `printed` cards have taken effect, and the rest are
// face down.
pub type Tape {
  pub readonly cards: List<Card> = [],
  pub readonly printed: Size = 0,
  pub readonly prices: Prices = [opening_price; 3],
}
  claim @printed <= @cards.size
  // **Once, in order.** Each price is what the printed cards make it, taken one by one as they
  // joined the tape.
  claim every company: Company {
    @prices[Int(company)] == price_after(@cards[..@printed], company)
  }
  // This bound shows that sums of money can't overflow.
  claim every price in @prices { price <= 50 + 15 * @printed }

pub spec fn price_after(cards: [Card], company: Company) -> Int {
  last = cards.last() else return 50
  before = price_after(cards[..cards.size - 1], company)
  if last.company == company { max(before + last.change, 1) } else { before }
}

pub fn Tape.new() -> Tape { Tape {} }

// The tape once just these cards have printed.
pub fn Tape.after(cards: [Card]) -> Tape {
  claim result.cards == cards and result.printed == cards.size

  var tape = Tape { cards: copy cards }
  tape.catch_up(0)
  tape
}

pub fn Tape.price(self, company: Company) -> Price { @prices[Int(company)] }

pub fn Tape.face_down(self) -> Size { @cards.size - @printed }

pub fn Tape.add(edit self, card: Card) {
  claim @cards == old @cards + [card]
  claim @printed == old @printed

  @cards.push(card)
}

// Removes the newest card, which has to be face down still.
pub fn Tape.remove_newest(edit self) -> Card {
  require @printed < @cards.size

  claim old @cards == @cards + [result]
  claim @printed == old @printed

  @cards.remove(@cards.size - 1)
}

// Lets the oldest face-down card take effect.
pub fn Tape.print_next(edit self) {
  require @printed < @cards.size

  claim @cards == old @cards
  claim @printed == old @printed + 1

  card = @cards[@printed]
  @prices[Int(card.company)] = max(@price(card.company) + card.change, lowest_price)
  @printed += 1
}

// Prints cards until no more than `delay` are face down.
pub fn Tape.catch_up(edit self, delay: Size) {
  claim @cards == old @cards
  claim @printed == max(old @printed, @cards.size - delay)

  while @face_down() > delay { @print_next() }
}

pub const shortest_delay = 5
pub const shares_per_extra_turn = 6

// How many turns late the tape runs after `volume` shares were traded in the last round.
pub fn delay_for(volume: Size) -> Size {
  claim result >= 5

  shortest_delay + volume / shares_per_extra_turn
}

pub proof fn heavy_trading_lengthens_the_delay(light: Size, heavy: Size) {
  require light <= heavy

  claim delay_for(light) <= delay_for(heavy)
  claim if heavy >= light + 6 { delay_for(light) < delay_for(heavy) }
}
