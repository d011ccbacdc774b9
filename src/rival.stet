// How a computer broker chooses a move, from nothing but their own seat.
import random { Rng }
import ./estimate { Estimates, highest_estimate }
import ./game { Game, HandSlot, Move }
import ./market { Broker, Lot, Side, Trade }
import ./news { Company }
import ./seat { Seat }

// A broker whose `bluff_percent` is 0 plays it straight, and won't go against their own card even
// when that's their best trade.
data Temperament {
  bluff_percent: Int,  // how often they bluff when they have a bad card to do it with
  least_gain: Int,     // cents that a trade has to promise, or they'd rather peek
  most_peeks: Int,     // in one turn
}

// Tests put a computer in the player's seat too.
table temperament(broker: Broker) -> Temperament {
  :vera => Temperament { bluff_percent: 0, least_gain: 600, most_peeks: 1 }
  :otto => Temperament { bluff_percent: 15, least_gain: 2500, most_peeks: 3 }
  :finn => Temperament { bluff_percent: 60, least_gain: 1000, most_peeks: 2 }
  :you  => Temperament { bluff_percent: 25, least_gain: 1200, most_peeks: 2 }
}

// A broker is low on money with less spare cash than this many dollars. They then give up this many
// cents a share to have some ready for the next tip.
const low_spare_cash = 250
const premium_when_low = 150

// These bounds are in cents, and are only for proving that nothing overflows. Choosing a card adds
// its news to an estimate. A trade then gains or loses at most that and the premium on each share.
const highest_with_card = highest_estimate + estimate.largest_news
const largest_gain = market.largest_lot * (highest_with_card + premium_when_low)

// All the luck that goes into one move.
pub type Roll = Int where 0 <= it < 100

pub fn roll(edit dice: Rng) -> Roll { dice.below(100) }

// Returns a legal move for the broker whose turn it is.
pub fn choose_move(seat: Seat, luck: Roll) -> Move uses nothing {
  require seat.phase is :planting | :dealing
  proved require seat.is_in_range()

  claim never panics
  claim seat.allows(result)
  claim if seat.evidence.broker == :vera and result is :trade(trade) {
    not is_against_own_card(seat, trade)
  }

  // A generator would give away the seed, and so the deal, or carry a secret to the next rival.
  claim never uses random.new
  claim never uses random.stream
  claim never uses Rng.next

  // Nothing is added to the evidence, not even the printed news that the seat has too.
  claim before estimate.estimate(evidence) { evidence == seat.evidence }

  estimates = estimate.estimate(seat.evidence)
  if seat.phase == :planting { return :plant(best_slot(seat, estimates)) }

  character = temperament(seat.evidence.broker)
  if not seat.has_peeked() {
    if bluff(seat) is some(trade) and luck < character.bluff_percent { return :trade(trade) }

    least_gain = if is_last_round(seat) { 1 } else { character.least_gain }
    is_straight = character.bluff_percent == 0
    if best_plan(seat, estimates, is_straight) is some(plan) and plan.gain >= least_gain {
      return :trade(plan.trade)
    }
  }

  peeks_so_far = seat.evidence.turns[seat.evidence.turns.size - 1].peeks.size
  if peeks_so_far < character.most_peeks and worth_a_peek(seat) is some(position) {
    return :peek(position)
  }

  :end_turn
}

// A trade, and the cents that it's expected to make.
data Plan { trade: Trade, gain: Int }

spec fn can_settle(seat: Seat, trade: Trade) -> Bool {
  seat.market.allows(seat.evidence.broker, trade, seat.evidence.prices)
}

// Whether a trade would be a bluff on the card that the broker has just planted.
fn is_against_own_card(seat: Seat, trade: Trade) -> Bool {
  seat.evidence.cards.last() is some(some(card)) and estimate.tell(card, trade) == :bluff
}

// With `is_straight`, it's the best of the trades that aren't against the card just planted.
fn best_plan(seat: Seat, estimates: Estimates, is_straight: Bool = false) -> Plan? {
  proved require seat.is_in_range() and estimate.are_at_most(estimates, highest_with_card)

  claim never panics
  claim if result is some(plan) { -largest_gain <= plan.gain <= largest_gain }
  claim if result is some(plan) { can_settle(seat, plan.trade) }
  claim if is_straight and result is some(plan) { not is_against_own_card(seat, plan.trade) }

  var plans = List<Plan>()
  for trade in trades_to_weigh(seat) {
    invariant every plan in plans {
      -largest_gain <= plan.gain <= largest_gain and can_settle(seat, plan.trade)
    }

    if is_straight and is_against_own_card(seat, trade) { continue }
    rise = estimates[Int(trade.company)] - seat.evidence.price(trade.company) * 100
    premium = cash_premium(seat) * seat.market.growth(seat.evidence.broker, trade)
    plans.push(Plan { trade, gain: trade.side.sign * rise * trade.shares - premium })
  }

  plans.max_by(plan => plan.gain)
}

// The largest trades, and those that stop at zero. One of those may be better, since a trade raises
// spare cash as far as zero and then uses it up.
fn trades_to_weigh(seat: Seat) -> List<Trade> {
  proved require seat.is_in_range()

  claim never panics
  claim every trade in result { can_settle(seat, trade) }

  var trades = List<Trade>()
  for company in Company.all {
    for side in Side.all {
      if Lot.of(seat.most_stopping_at_zero(side, company)) is some(shares) {
        trades.push(Trade { side, company, shares })
      }

      if Lot.of(seat.most(side, company)) is some(shares) {
        trades.push(Trade { side, company, shares })
      }
    }
  }

  trades
}

// Cents a share that this broker would give up now for spare cash.
fn cash_premium(seat: Seat) -> Int {
  proved require seat.is_in_range()

  claim never panics
  claim 0 <= result <= premium_when_low

  is_low = seat.spare_cash() < low_spare_cash
  if is_low and not is_last_round(seat) { premium_when_low } else { 0 }
}

// Whether the broker has no later turn.
fn is_last_round(seat: Seat) -> Bool {
  seat.finished_turns >= game.total_turns - game.turns_per_round
}

fn best_slot(seat: Seat, estimates: Estimates) -> HandSlot {
  proved require seat.is_in_range() and estimate.are_at_most(estimates, highest_estimate)

  var best: HandSlot = 0
  for slot in 1..3 {
    if card_value(seat, estimates, slot) > card_value(seat, estimates, best) { best = slot }
  }

  best
}

// The cents that planting a card gains on the average rival, counting the trade that can follow it.
fn card_value(seat: Seat, estimates: Estimates, slot: HandSlot) -> Int {
  proved require seat.is_in_range() and estimate.are_at_most(estimates, highest_estimate)

  card = seat.hand[slot] else panic("a hand is full until a card is planted")
  own = seat.market.holding(seat.evidence.broker, card.company)
  rivals = Broker.all.sum(broker => seat.market.holding(broker, card.company)) - own
  var with_card = estimates
  estimate.add_news(edit with_card, card.company, card.change * 100)
  trade_gain = best_plan(seat, with_card)?.gain else 0
  card.change * 100 * (3 * own - rivals) / 3 + max(trade_gain, 0)
}

// Buys a few shares on top of their own bad news, to draw rivals in. The card is still face down
// on their next turn, so they can sell them all again at the old price.
fn bluff(seat: Seat) -> Trade? {
  proved require seat.is_in_range()

  card = try try seat.evidence.cards.last()
  if card.change > -5 or is_last_round(seat) { return none }
  room_to_sell = market.largest_lot - seat.market.holding(seat.evidence.broker, card.company)
  shares = try Lot.of(min(seat.most(:buy, card.company), room_to_sell))
  Trade { side: :buy, company: card.company, shares }
}

// The newest unseen card, if it's likely to be face down still on this broker's next turn.
fn worth_a_peek(seat: Seat) -> Size? {
  proved require seat.is_in_range()

  evidence = seat.evidence
  if is_last_round(seat) or seat.spare_cash() < game.peek_fee { return none }

  // Each of the others plants one more card before that turn. If the delay stays as it is, just
  // that many of the newest will be face down.
  cards_by_next_turn = evidence.turns.size + game.turns_per_round - 1
  oldest_useful = cards_by_next_turn - game.delay_after(evidence.turns)
  position = try evidence.rival_positions().first_where(at => evidence.cards[at] is none)
  if position >= oldest_useful { position } else { none }
}

// **No cheating.** Of all the cards that aren't in their hand, a move depends only on those that
// the broker played or peeked at. Printed ones count only through the ticker's prices.
pub proof fn moves_ignore_unseen_cards(a: Game, b: Game, broker: Broker, luck: Roll) {
  require seat.same_evidence(a, b, broker) and a.hands[Int(broker)] == b.hands[Int(broker)]
  require a.market == b.market and a.phase == b.phase and a.to_move() == broker

  claim choose_move(Seat.of(a, broker), luck) == choose_move(Seat.of(b, broker), luck)
}
