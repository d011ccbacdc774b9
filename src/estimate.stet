// How a computer broker guesses where the prices will be once the tape has caught up.
import ./game { Game }
import ./market { Broker, Trade }
import ./news { Card, Company }
import ./seat { Evidence }
import ./tape

// Cents a share, in the order of `Company.all`.
pub type Estimates = [Int; 3]

// How a trade compares with the card that was planted on the same turn.
pub type Tell = honest | bluff | unrelated

pub fn tell(card: Card, trade: Trade) -> Tell {
  // A bluff is buying on your own bad news, or selling on your own good news.
  claim if card.change != 0 {
    (result == :bluff) == (trade.company == card.company and trade.side.sign * card.change < 0)
  }

  if trade.company != card.company { return :unrelated }
  if (trade.side == :buy) == (card.change > 0) { :honest } else { :bluff }
}

const first_trust = 70

// How far to believe a rival's trades, as a percentage. Each peek at a card of theirs shows whether
// the trade that came with it meant anything.
pub fn trust_in(evidence: Evidence, rival: Broker) -> Int {
  proved require evidence.is_in_range()

  claim 0 <= result <= 100

  var trust = first_trust
  for position, turn in evidence.turns {
    if game.broker_for(position) != rival { continue }
    card = evidence.cards[position] else continue
    trade = turn.trade else continue
    trust = match tell(card, trade) {
      :honest => (trust + 100) / 2
      :unrelated => trust * 4 / 5
      :bluff => trust / 3
    }
  }

  trust
}

// The news, in cents, that an honest broker would have planted before making this trade.
fn implied_news(trade: Trade) -> Int { trade.side.sign * (200 + 50 * trade.shares) }

// These bounds are in cents, and are only for proving that nothing overflows. No card is worth more
// than $15, and no trade hints at as much. An estimate starts from the ticker's price, and adds at
// most one piece of news for each turn.
pub const largest_news = 15 * 100
const highest_price = tape.opening_price * 100 + game.total_turns * largest_news
pub const highest_estimate = highest_price + game.total_turns * largest_news

pub spec fn are_at_most(estimates: Estimates, limit: Int) -> Bool {
  every cents in estimates { 0 <= cents <= limit }
}

pub fn estimate(evidence: Evidence) -> Estimates {
  proved require evidence.is_in_range()

  claim never panics
  claim are_at_most(result, highest_estimate)

  var cents: Estimates = [0; 3]
  for index, price in evidence.prices { cents[index] = price * 100 }
  for position in evidence.printed..evidence.turns.size {
    invariant are_at_most(cents, highest_price + largest_news * position)

    if evidence.cards[position] is some(card) {
      add_news(edit cents, card.company, card.change * 100)
    } else if evidence.turns[position].trade is some(trade) {
      trust = trust_in(evidence, game.broker_for(position))
      add_news(edit cents, trade.company, implied_news(trade) * trust / 100)
    }
  }

  cents
}

pub fn add_news(edit cents: Estimates, company: Company, change: Int) {
  proved require are_at_most(cents, highest_estimate) and -largest_news <= change <= largest_news

  cents[Int(company)] = max(cents[Int(company)] + change, tape.lowest_price * 100)
}

// **No cheating.** Apart from the ticker and the open record of turns, an estimate depends only on
// the cards that the broker played or peeked at.
pub proof fn estimates_ignore_unseen_cards(a: Game, b: Game, broker: Broker) {
  require seat.same_evidence(a, b, broker)

  claim estimate(Evidence.of(a, broker)) == estimate(Evidence.of(b, broker))
}
