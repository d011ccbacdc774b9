// The rules of play: whose turn it is, what they may do, and when the tape prints.
import random
import ./market { Broker, Market, Shortage, Trade }
import ./news { Card, Company }
import ./tape { Tape }

pub const rounds = 10
pub const turns_per_round = 4
pub const total_turns = rounds * turns_per_round
pub const peek_fee = 3

pub type HandSlot = Int where 0 <= it < 3

// A planted card leaves a gap in its hand, which is filled from the deck as the turn ends.
pub type Hand = [Card?; 3]

// What everyone saw of a turn. Turns count from 0, and turn n plants the card at position n of the
// tape.
pub data Turn {
  printed_before: Size,  // how many cards had printed when the turn began
  trade: Trade? = none,
  is_short: Bool = false,  // whether the trade was a sale that left shares owed
  peeks: List<Size> = [],  // positions on the tape
}

pub fn Turn.has_peek(self) -> Bool { not @peeks.is_empty() }

// Whether the newest of these turns has a paid peek. Claims ask this, and running code asks
// `Turn.has_peek`.
pub spec fn ends_with_peek(turns: [Turn]) -> Bool {
  turns.last() is some(turn) and not turn.peeks.is_empty()
}

// Each turn is `planting` and then `dealing`. After the last turn the bell rings, and the tape is
// `running_out` until the game is `closed`.
pub type Phase = planting | dealing | running_out | closed

// A trade ends the turn by itself. `end_turn` is for holding, or for when a broker has peeked
// enough.
pub type Move = plant(HandSlot) | trade(Trade) | peek(position: Size) | end_turn

pub type Refusal = wrong_phase | trade_after_peek | nothing_to_learn | lacking(Shortage)

pub fn Refusal.message(self) -> Str {
  match self {
    :wrong_phase => "It isn't the time for that."
    :trade_after_peek => "You can't trade on a turn when you peek."
    :nothing_to_learn => "There's no card there that you don't already know."
    :lacking(shortage) => shortage.message
  }
}

pub type Game {
  pub readonly tape: Tape,
  pub readonly market: Market,
  pub readonly turns: List<Turn>,
  pub readonly phase: Phase,
  pub readonly hands: [Hand; 4],
  deck: List<Card>,
}
  claim @turns.size == @tape.cards.size
  // The broker who's dealing has one gap in their hand, and every other hand is full.
  claim every broker in 0..4 {
    gaps_in(@hands[broker])
      == if @phase == :dealing and broker == @finished_turns() % 4 { 1 } else { 0 }
  }
  // There's a card to draw on every turn that's left.
  claim @deck.size + @finished_turns() >= total_turns
  claim match @phase {
    :planting => @turns.size < total_turns
    :dealing => 0 < @turns.size <= total_turns
    :running_out => @turns.size == total_turns and @tape.printed < total_turns
    // **No news is lost.** The game closes only when every card has printed.
    :closed => @turns.size == total_turns and @tape.printed == total_turns
  }
  // **Time to act.** Until the bell, the five newest cards are face down, so a card outlasts its
  // planter's next turn.
  claim if @phase is :planting | :dealing { @tape.printed <= max(@tape.cards.size - 5, 0) }
  // **A true record.** It has the tape printing in order, and nothing prints during a turn.
  claim every later, turn in @turns {
    turn.printed_before <= min(@tape.printed, max(later - 5, 0))
      and every earlier in 0..later { @turns[earlier].printed_before <= turn.printed_before }
  }
  claim if @phase == :dealing { @turns[@turns.size - 1].printed_before == @tape.printed }
  // A turn that's still open has no trade.
  claim if @phase == :dealing {
    @turns.last() is some(turn) and turn.trade is none and not turn.is_short
  }
  // Each peek was at a rival's face-down card, which that broker hadn't peeked at on an earlier
  // turn.
  claim every number, turn in @turns {
    every position in turn.peeks {
      turn.printed_before <= position < number
        and position % 4 != number % 4
        and every earlier in 0..number {
          earlier % 4 != number % 4 or not @turns[earlier].peeks.has(position)
        }
    }
  }
  // **No second printing.** Nothing turns a card face down again, and nothing but `take_back` takes
  // one off the tape or moves it.
  claim every method { @tape.printed >= old @tape.printed }
  claim every method except [take_back] { (old @tape.cards).is_prefix_of(@tape.cards) }
  // **A finished turn is final.** It's never reopened, and its card stays on the tape.
  claim every method {
    @finished_turns() >= (old self).finished_turns()
      and (old @tape.cards)[..(old self).finished_turns()].is_prefix_of(@tape.cards)
  }
  // **Planting comes before peeking.** Once a turn has a paid peek, its card stays on the tape too.
  claim every method {
    if ends_with_peek(old @turns) { (old @tape.cards).is_prefix_of(@tape.cards) }
  }
  // Cash can't overflow, since a turn sells at most 9 shares, at no more than $650 each.
  claim every account in @market.accounts { account.cash <= 500 + 9 * 650 * @finished_turns() }

pub fn Game.new(seed: Int) -> Game {
  claim result.phase == :planting and result.turns.is_empty()
  claim every account in result.market.accounts {
    account.cash == 500 and account.shares == [5, 5, 5]
  }

  var rng = random.new(seed)
  var deck = news.shuffled_deck(edit rng)
  hands = [deal(edit deck), deal(edit deck), deal(edit deck), deal(edit deck)]
  Game { tape: Tape.new(), market: Market.new(), turns: [], phase: :planting, hands, deck }
}

fn deal(edit deck: List<Card>) -> Hand {
  proved require deck.size >= 3

  [draw(edit deck), draw(edit deck), draw(edit deck)]
}

fn draw(edit deck: List<Card>) -> Card {
  proved require deck.size > 0

  deck.remove(deck.size - 1)
}

spec fn gaps_in(hand: Hand) -> Int { hand.count(card => card is none) }

fn fill_gap(edit hand: Hand, card: Card) {
  gap = hand.find_where(place => place is none) else panic("a planted card leaves a gap")
  hand[gap] = card
}

pub fn broker_for(turn: Size) -> Broker { Broker.all[turn % turns_per_round] }

// Rounds count from 1, as they do on the screen.
pub fn round_of(turn: Size) -> Int { turn / turns_per_round + 1 }

// A turn is in `turns` from when its card is planted, which is before it has finished.
pub fn Game.count_finished_turns(self) -> Size {
  claim result == @finished_turns()

  if @phase == :dealing { @turns.size - 1 } else { @turns.size }
}

// The number of the turn that's being played, or none after the bell.
pub fn Game.current_turn(self) -> Size? {
  if @phase is :planting | :dealing { @count_finished_turns() } else { none }
}

pub fn Game.to_move(self) -> Broker? {
  // The brokers plant in order, and whoever planted the newest card deals.
  claim match @phase {
    :planting => result is some(broker) and Int(broker) == @turns.size % 4
    :dealing => result is some(broker) and Int(broker) == (@turns.size - 1) % 4
    :running_out | :closed => result is none
  }

  broker_for(try @current_turn())
}

pub spec fn played_or_peeked(turns: [Turn], broker: Broker, position: Int) -> Bool {
  position % 4 == Int(broker) or any number in 0..turns.size {
    number % 4 == Int(broker) and turns[number].peeks.has(position)
  }
}

// Whether a broker planted the card at this position, or has paid to peek at it.
pub fn Game.has_seen(self, broker: Broker, position: Size) -> Bool {
  claim result == played_or_peeked(@turns, broker, position)

  broker_for(position) == broker or @peeked_on(broker, position) is not none
}

// The turn on which a broker peeked at the card at this position.
pub fn Game.peeked_on(self, broker: Broker, position: Size) -> Size? {
  claim match result {
    some(n) => n < @turns.size and n % 4 == Int(broker) and @turns[n].peeks.has(position)
    none => every n in 0..@turns.size { n % 4 != Int(broker) or not @turns[n].peeks.has(position) }
  }

  for number, turn in @turns {
    if broker_for(number) == broker and turn.peeks.has(position) { return number }
  }

  none
}

// The delay after these turns, which depends on the shares that were traded in the last four.
pub fn delay_after(turns: [Turn]) -> Size {
  claim result == 5 + turns[max(turns.size - 4, 0)..].sum(turn => volume_of(turn)) / 6

  var volume: Size = 0
  for turn in turns.last_items(turns_per_round) {
    if turn.trade is some(trade) { volume += trade.shares }
  }

  tape.delay_for(volume)
}

spec fn volume_of(turn: Turn) -> Int {
  if turn.trade is some(trade) { trade.shares } else { 0 }
}

spec fn is_recorded(move: Move, before: [Turn], after: [Turn], printed: Size) -> Bool {
  if move is :plant(_) { return after == before + [Turn { printed_before: printed }] }
  was = before.last() else return false
  now = after.last() else return false
  after[..after.size - 1] == before[..before.size - 1]
    and now.printed_before == was.printed_before
    and now.trade == if move is :trade(trade) { some(trade) } else { was.trade }
    and if move is :peek(position) {
      now.peeks == was.peeks + [position]
    } else {
      now.peeks == was.peeks
    }
}

// It's negative for a sale.
spec fn shares_bought(move: Move, company: Company) -> Int {
  :trade(trade) = move else return 0
  if trade.company != company { return 0 }
  if trade.side == :buy { trade.shares } else { -trade.shares }
}

spec fn cost_of(move: Move, ticker: Tape) -> Int {
  match move {
    :trade(trade) => shares_bought(move, trade.company) * ticker.prices[Int(trade.company)]
    :peek(_) => 3
    :plant(_) | :end_turn => 0
  }
}

// Until the bell, each turn has two halves: planting and dealing.
pub spec fn Game.half_turns_left(self) -> Int {
  2 * (40 - @tape.cards.size) + if @phase == :dealing { 1 } else { 0 }
}

// Claims ask this, and running code asks `count_finished_turns`.
pub spec fn Game.finished_turns(self) -> Int {
  @tape.cards.size - if @phase == :dealing { 1 } else { 0 }
}

pub spec fn Game.is_last_finished_turn(self, broker: Broker, number: Int) -> Bool {
  number % 4 == Int(broker) and @finished_turns() - 4 <= number < @finished_turns()
}

pub spec fn Game.is_hidden_from(self, broker: Broker, position: Size) -> Bool {
  @tape.printed <= position < @tape.cards.size and not played_or_peeked(@turns, broker, position)
}

// Whether the broker to move may make this move.
pub spec fn Game.allows(self, move: Move) -> Bool {
  broker = @to_move() else return false
  if @phase == :planting { return move is :plant(_) }
  match move {
    :plant(_) => false
    :trade(trade) => not ends_with_peek(@turns) and @market.allows(broker, trade, @tape.prices)
    :peek(position) =>
      @is_hidden_from(broker, position) and @market.accounts[Int(broker)].spare(@tape.prices) >= 3
    :end_turn => true
  }
}

// The reason that's given for a move that isn't allowed. It reads no card, so it gives none away.
spec fn Game.reason_against(self, move: Move) -> Refusal {
  broker = @to_move() else return :wrong_phase
  if @phase == :planting { return :wrong_phase }
  match move {
    :plant(_) | :end_turn => :wrong_phase
    :trade(_) if ends_with_peek(@turns) => :trade_after_peek
    :trade(trade) if @market.for_sale_after(broker, trade) < 0 =>
      :lacking(if trade.side == :buy { :shares_for_sale } else { :shares_to_set_aside })
    :peek(position) if not @is_hidden_from(broker, position) => :nothing_to_learn
    :trade(_) | :peek(_) if cost_of(move, @tape) > @market.cash(broker) => :lacking(:cash)
    :trade(_) | :peek(_) => :lacking(:spare_cash)
  }
}

// Makes a move for the broker whose turn it is.
pub fn Game.play(edit self, move: Move) {
  claim never panics
  claim succeeds == (old self).allows(move)
  claim if fails refusal { refusal == (old self).reason_against(move) }
  claim if fails { self == old self }

  // Only planting changes the cards on the tape, and it adds the chosen one at the end.
  spec mover = (old self).finished_turns() % 4
  claim if succeeds and move is :plant(slot) {
    (old @hands)[mover][slot] is some(card) and @tape.cards == old @tape.cards + [card]
  } else {
    @tape.cards == old @tape.cards
  }

  // A planted card leaves its hand. A card is drawn only as a turn ends, and leaves the deck to
  // fill that gap. So neither is played twice.
  spec ends_turn = succeeds and move is :trade(_) | :end_turn
  claim if ends_turn {
    old @deck.last() is some(drawn) and old @deck == @deck + [drawn]
  } else {
    @deck == old @deck
  }

  claim every broker in 0..4 {
    every slot: HandSlot {
      was = (old @hands)[broker][slot]
      is_planted = succeeds and broker == mover and move == :plant(slot)
      @hands[broker][slot]
        == if is_planted {
          none
        } else if ends_turn and was is none {
          old @deck.last()
        } else {
          was
        }
    }
  }

  // The tape prints only as a turn ends, and then leaves as many cards face down as the delay.
  claim @tape.printed
    == if succeeds and @phase == :planting {
      max(old @tape.printed, @turns.size - delay_after(@turns))
    } else {
      old @tape.printed
    }

  // **Never stuck.** Planting and holding are always allowed, and each moves the game on.
  claim if old @phase == :planting and move is :plant(_) { succeeds and @phase == :dealing }

  claim if old @phase == :dealing and move == :end_turn {
    succeeds and @phase is :planting | :running_out
  }

  // Every move but a peek brings the bell nearer. Peeks cost money, so they can't go on for ever.
  claim if succeeds {
    @half_turns_left() == (old self).half_turns_left() - if move is :peek(_) { 0 } else { 1 }
  }

  // The open record gains just this move, so nobody has a peek that they didn't pay for.
  claim if succeeds { is_recorded(move, old @turns, @turns, @tape.printed) }

  // A trade is recorded as short just when it sells more than the broker held.
  claim if succeeds and (old self).to_move() is some(broker) {
    @turns[@turns.size - 1].is_short == match move {
      :trade(trade) =>
        trade.side == :sell and trade.shares > (old @market).holding(broker, trade.company)
      :plant(_) => false
      :peek(_) | :end_turn => (old @turns)[@turns.size - 1].is_short
    }
  }

  // Only the broker to move pays or is paid: the ticker's price for a trade, or the fee for a peek.
  claim every broker: Broker {
    @market.cash(broker)
      == (old @market).cash(broker)
        - if succeeds and (old self).to_move() == broker { cost_of(move, old @tape) } else { 0 }
  }

  // Only a trade moves shares, and just those that it names, to or from the broker to move. The
  // exchange has the rest, by the claim on Market.
  claim every broker: Broker {
    every company: Company {
      @market.holding(broker, company)
        == (old @market).holding(broker, company)
          + if succeeds and (old self).to_move() == broker {
            shares_bought(move, company)
          } else {
            0
          }
    }
  }

  // **Only news squeezes.** At the prices that it was made at, no move takes anyone's spare cash
  // below zero, or further below it.
  claim every broker in 0..4 {
    @market.accounts[broker].spare(old @tape.prices)
      >= min((old @market.accounts)[broker].spare(old @tape.prices), 0)
  }

  match (@phase, move) {
    (:planting, :plant(slot)) => @plant(slot)
    (:dealing, :trade(trade)) => @end_turn(trade)
    (:dealing, :peek(position)) => @peek(position)
    (:dealing, :end_turn) => @end_turn(trade: none)
    else => fail Refusal.wrong_phase
  }
}

fn Game.plant(edit self, slot: HandSlot) {
  require @phase == :planting

  edit hand = @hands[Int(broker_for(@turns.size))]
  @tape.add(hand[slot].take() else panic("a hand is full until a card is planted"))
  @turns.push(Turn { printed_before: @tape.printed })
  @phase = :dealing
}

// Takes the player's card back off the tape, and begins their turn again. Rivals never do.
pub fn Game.take_back(edit self) {
  proved require @phase == :dealing and @to_move() == :you and not ends_with_peek(@turns)

  // **It's free, and isn't a turn.** No account changes, nothing prints, and the record, which sets
  // the delay, keeps every finished turn.
  claim @market == old @market and @turns == (old @turns)[..(old self).finished_turns()]
  claim @tape.printed == old @tape.printed and @current_turn() == (old self).current_turn()

  // The card goes from the end of the tape to the gap that it left, and no other card moves.
  claim @tape.cards == (old @tape.cards)[..(old self).finished_turns()] and @deck == old @deck
  claim every broker in 0..4 {
    every slot: HandSlot {
      was = (old @hands)[broker][slot]
      @hands[broker][slot] == if was is none { (old @tape.cards).last() } else { was }
    }
  }

  fill_gap(edit @hands[Int(Broker.you)], @tape.remove_newest())
  @turns.truncate(@turns.size - 1)
  @phase = :planting
}

fn Game.peek(edit self, position: Size) {
  require @phase == :dealing

  number = @turns.size - 1
  broker = broker_for(number)
  is_face_down = @tape.printed <= position < @tape.cards.size
  if not is_face_down or @has_seen(broker, position) { fail Refusal.nothing_to_learn }
  @market.charge(broker, peek_fee, @tape.prices) catch shortage { fail Refusal.lacking(shortage) }
  @turns[number].peeks.push(position)
}

// Makes the turn's trade if it has one, replaces the planted card, and prints the cards that are
// due.
fn Game.end_turn(edit self, trade: Trade?) {
  require @phase == :dealing

  broker = broker_for(@turns.size - 1)
  if trade is some(chosen) {
    edit turn = @turns[@turns.size - 1]
    if turn.has_peek() { fail Refusal.trade_after_peek }
    @market.settle(broker, chosen, @tape.prices) catch shortage { fail Refusal.lacking(shortage) }
    turn.trade = chosen
    turn.is_short = chosen.side == :sell and @market.owed(broker, chosen.company) > 0
  }

  fill_gap(edit @hands[Int(broker)], draw(edit @deck))
  if @turns.size == total_turns {
    @phase = :running_out
  } else {
    @tape.catch_up(delay_after(@turns))
    @phase = :planting
  }
}

// Prints one of the cards that were still face down at the bell.
pub fn Game.run_out_one(edit self) {
  require @phase == :running_out

  claim @tape.cards == old @tape.cards
  claim @tape.printed == old @tape.printed + 1

  // After the bell no cash or shares change hands, and the record of turns stays as it is.
  claim @market == old @market and @turns == old @turns

  @tape.print_next()
  if @tape.face_down() == 0 { @phase = :closed }
}

pub data Standing { broker: Broker, worth: Int, place: Int }

spec fn Game.score(self, broker: Broker) -> Int {
  account = @market.accounts[Int(broker)]
  account.cash
    + account.shares[0] * @tape.prices[0]
    + account.shares[1] * @tape.prices[1]
    + account.shares[2] * @tape.prices[2]
}

// The brokers from richest to poorest. Those who tie share a place.
pub fn Game.standings(self) -> List<Standing> {
  proved require @phase == :closed

  claim result.size == 4
    and every broker: Broker { result.any(standing => standing.broker == broker) }
  claim every standing in result {
    standing.worth == @score(standing.broker)
      and standing.place == 1 + Broker.all.count(other => @score(other) > standing.worth)
  }

  claim every at in 1..result.size { result[at - 1].worth >= result[at].worth }

  worths = Broker.all.map(broker => @market.worth(broker, @tape.prices))
  standings = Broker.all.map(broker => {
    worth = worths[Int(broker)]
    Standing { broker, worth, place: 1 + worths.count(other => other > worth) }
  })

  standings.sorted_by(standing => standing.place)
}
