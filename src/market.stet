// Who owns and owes what. Brokers trade with the exchange, which has a limited stock of shares to
// sell and always has the money to buy.
import ./news { Company }
import ./tape { Price, Prices }

// In the order that they take turns.
pub table Broker | title: Str | initial: Str {
  you            | "You"      | "Y"
  vera           | "Vera"     | "V"
  otto           | "Otto"     | "O"
  finn           | "Finn"     | "F"
}

pub table Side | sign: Int | past_tense: Str {
  buy          | 1         | "bought"
  sell         | -1        | "sold"
}

// The size of a trade is one key, from 1 to 9.
pub const largest_lot = 9
pub type Lot = Int where 1 <= it <= largest_lot

pub data Trade { side: Side, company: Company, shares: Lot }

pub table Shortage    | message: Str {
  cash                | "You don't have the cash for that."
  spare_cash          | "You don't have the spare cash for that."
  shares_for_sale     | "The exchange doesn't have that many for sale."
  shares_to_set_aside | "The exchange doesn't have enough shares to set aside for that short sale."
}

const shares_issued = 40
const opening_shares = 5
const opening_cash = 500

pub type Cash = Int where it >= 0

// A number of shares in each company, in the order of `Company.all`.
pub type Shares = [Size; 3]

// The shares that a broker holds of one company. A negative number is shares that they owe.
pub type Holding = Int where -shares_issued <= it <= shares_issued
pub type Holdings = [Holding; 3]

pub data Account { cash: Cash, shares: Holdings }

pub type Market {
  pub readonly accounts: [Account; 4],
  pub readonly for_sale: Shares,
  pub readonly set_aside: Shares = [0; 3],
}
  // **No new shares.** Those held, for sale and set aside always make 40 of each company.
  claim every c in 0..3 {
    @for_sale[c]
        + @set_aside[c]
        + max(@accounts[0].shares[c], 0)
        + max(@accounts[1].shares[c], 0)
        + max(@accounts[2].shares[c], 0)
        + max(@accounts[3].shares[c], 0)
      == 40
  }
  // Exactly as many are set aside as are owed.
  claim every c in 0..3 {
    @set_aside[c]
      == max(-@accounts[0].shares[c], 0)
        + max(-@accounts[1].shares[c], 0)
        + max(-@accounts[2].shares[c], 0)
        + max(-@accounts[3].shares[c], 0)
  }

pub fn Market.new() -> Market {
  account = Account { cash: opening_cash, shares: [opening_shares; 3] }
  Market { accounts: [account; 4], for_sale: [shares_issued - 4 * opening_shares; 3] }
}

pub fn Market.cash(self, broker: Broker) -> Cash { @accounts[Int(broker)].cash }

// It's negative for shares that are owed.
pub fn Market.holding(self, broker: Broker, company: Company) -> Holding {
  @accounts[Int(broker)].shares[Int(company)]
}

pub fn Market.owed(self, broker: Broker, company: Company) -> Size {
  max(-@holding(broker, company), 0)
}

pub fn Market.shares_for_sale(self, company: Company) -> Size { @for_sale[Int(company)] }

// A broker's cash, plus what they hold and less what they owe at these prices.
pub fn Market.worth(self, broker: Broker, prices: Prices) -> Int {
  @cash(broker) + Company.all.sum(company => @holding(broker, company) * prices[Int(company)])
}

// A broker's cash, less twice the value of what they owe. They're squeezed if it's below zero.
pub fn Market.spare_cash(self, broker: Broker, prices: Prices) -> Int {
  claim result == @accounts[Int(broker)].spare(prices)

  @cash(broker) - 2 * Company.all.sum(company => @owed(broker, company) * prices[Int(company)])
}

pub spec fn Account.spare(self, prices: Prices) -> Int {
  @cash - cover(@shares[0], prices[0]) - cover(@shares[1], prices[1]) - cover(@shares[2], prices[2])
}

// The cash that a holding keeps from being spare.
spec fn cover(holding: Int, price: Int) -> Int {
  if holding < 0 { 2 * -holding * price } else { 0 }
}

// How many shares a broker has to buy back or sell before a trade on this side passes zero.
pub fn Market.to_zero(self, broker: Broker, side: Side, company: Company) -> Size {
  match side {
    :buy => @owed(broker, company)
    :sell => max(@holding(broker, company), 0)
  }
}

// How much further from zero a trade takes a holding, which is negative if it ends up nearer. Each
// share further, whether held or owed, takes one share off sale and its price out of spare cash.
pub fn Market.growth(self, broker: Broker, trade: Trade) -> Int {
  claim -9 <= result <= 9

  trade.shares - 2 * min(trade.shares, @to_zero(broker, trade.side, trade.company))
}

proof fn growth_uses_spare_cash(market: Market, broker: Broker, trade: Trade, price: Price) {
  spec holding = market.holding(broker, trade.company)

  claim trade.bought() * price + cover(holding + trade.bought(), price) - cover(holding, price)
    == market.growth(broker, trade) * price
}

pub fn Market.shortage(self, broker: Broker, trade: Trade, prices: Prices) -> Shortage? {
  price = prices[Int(trade.company)]
  growth = @growth(broker, trade)
  if growth > @shares_for_sale(trade.company) {
    return if trade.side == :buy { :shares_for_sale } else { :shares_to_set_aside }
  }

  if trade.side == :buy and trade.shares * price > @cash(broker) { return :cash }
  passes_zero = trade.shares > @to_zero(broker, trade.side, trade.company)
  if passes_zero and growth * price > @spare_cash(broker, prices) { :spare_cash } else { none }
}

// The most shares that a broker could buy or sell in one trade, which may be 0.
pub fn Market.most(self, broker: Broker, side: Side, company: Company, prices: Prices) -> Size {
  claim result <= 9
  claim every shares: Lot {
    @allows(broker, Trade { side, company, shares }, prices) == (shares <= result)
  } by {
    growth_uses_spare_cash(self, broker, Trade { side, company, shares }, prices[Int(company)])
  }

  price = prices[Int(company)]
  to_zero = @to_zero(broker, side, company)
  most_growth = min(@shares_for_sale(company), @spare_cash(broker, prices).floor_div(price))
  past_zero = max(to_zero + most_growth, 0)
  limit = min(to_zero + past_zero, largest_lot)
  if side == :buy { min(limit, @cash(broker) / price) } else { limit }
}

// It's negative for a sale.
spec fn Trade.bought(self) -> Int {
  if @side == :buy { @shares } else { -@shares }
}

// The exchange has every share that isn't held, and sets one aside for each that's owed.
pub spec fn Market.for_sale_after(self, broker: Broker, trade: Trade) -> Int {
  before = @holding(broker, trade.company)
  @shares_for_sale(trade.company) + before.abs() - (before + trade.bought()).abs()
}

// A trade goes through exactly when it leaves no less than nothing for sale or in cash. A short
// sale, or a purchase that leaves shares held, also has to leave no less than nothing in spare
// cash.
pub spec fn Market.allows(self, broker: Broker, trade: Trade, prices: Prices) -> Bool {
  price = prices[Int(trade.company)]
  cost = trade.bought() * price
  before = @holding(broker, trade.company)
  after = before + trade.bought()
  needs_spare = if trade.side == :buy { after > 0 } else { after < 0 }
  spare = @accounts[Int(broker)].spare(prices) - cost + cover(before, price) - cover(after, price)
  @for_sale_after(broker, trade) >= 0 and @cash(broker) >= cost and (spare >= 0 or not needs_spare)
}

pub fn Market.settle(edit self, broker: Broker, trade: Trade, prices: Prices) {
  spec bought = trade.bought()

  claim succeeds == (old self).allows(broker, trade, prices)
  claim if fails { self == old self }
  claim if succeeds {
    @cash(broker) == (old self).cash(broker) - bought * prices[Int(trade.company)]
  }

  claim if succeeds {
    every company: Company {
      @holding(broker, company)
        == (old self).holding(broker, company) + if company == trade.company { bought } else { 0 }
    }
  }

  claim every other: Broker {
    other == broker or @accounts[Int(other)] == (old @accounts)[Int(other)]
  }

  claim @accounts[Int(broker)].spare(prices) >= min((old @accounts)[Int(broker)].spare(prices), 0)

  // **A way out.** However squeezed they are, and whatever is for sale, a broker can sell what they
  // hold and buy back what they can pay for.
  spec holding = (old self).holding(broker, trade.company)
  claim if trade.side == :sell and trade.shares <= holding { succeeds }
  claim if trade.side == :buy and trade.shares <= -holding {
    succeeds == ((old self).cash(broker) >= trade.shares * prices[Int(trade.company)])
  }

  if @shortage(broker, trade, prices) is some(shortage) { fail shortage }
  at = Int(trade.company)
  change = trade.side.sign * trade.shares
  growth = @growth(broker, trade)
  owed_before = @owed(broker, trade.company)
  edit account = @accounts[Int(broker)]
  account.cash -= change * prices[at]
  account.shares[at] += change
  @set_aside[at] += max(-account.shares[at], 0) - owed_before
  @for_sale[at] -= growth
}

pub fn Market.charge(edit self, broker: Broker, fee: Cash, prices: Prices) {
  claim succeeds == ((old @accounts)[Int(broker)].spare(prices) >= fee)
  claim if fails { self == old self }
  claim if succeeds { @cash(broker) == (old self).cash(broker) - fee }

  if fee > @cash(broker) { fail Shortage.cash }
  if fee > @spare_cash(broker, prices) { fail Shortage.spare_cash }
  @accounts[Int(broker)].cash -= fee
}
