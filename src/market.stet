// Who owns what. Brokers trade with the exchange, which has a limited stock of shares to sell and
// always has the money to buy.
import ./news { Company }
import ./tape { Price }

// In the order that they take turns.
pub table Broker | title: Str | initial: Str {
  you            | "You"      | "Y"
  vera           | "Vera"     | "V"
  otto           | "Otto"     | "O"
  finn           | "Finn"     | "F"
}

pub table Side | sign: Int | past_tense: Str {
  buy          | 1         | "bought"
  sell         | -1        | "sold"
}

// The size of a trade is one key, from 1 to 9.
pub const largest_lot = 9
pub type Lot = Int where 1 <= it <= largest_lot

pub data Trade { side: Side, company: Company, shares: Lot }

pub table Shortage | message: Str {
  cash             | "You don't have the cash for that."
  shares_held      | "You don't hold that many."
  shares_for_sale  | "The exchange doesn't have that many for sale."
}

const shares_issued = 40
const opening_shares = 5
const opening_cash = 500

pub type Cash = Int where it >= 0

// A number of shares in each company, in the order of `Company.all`.
pub type Shares = [Size; 3]

pub data Account { cash: Cash, shares: Shares }

pub type Market { pub readonly accounts: [Account; 4], pub readonly for_sale: Shares }
  // **No new shares.** The brokers and the exchange always hold 40 of each company between them.
  claim every c in 0..3 {
    @for_sale[c]
        + @accounts[0].shares[c]
        + @accounts[1].shares[c]
        + @accounts[2].shares[c]
        + @accounts[3].shares[c]
      == 40
  }

pub fn Market.new() -> Market {
  account = Account { cash: opening_cash, shares: [opening_shares; 3] }
  Market { accounts: [account; 4], for_sale: [shares_issued - 4 * opening_shares; 3] }
}

pub fn Market.cash(self, broker: Broker) -> Cash { @accounts[Int(broker)].cash }

pub fn Market.held(self, broker: Broker, company: Company) -> Size {
  @accounts[Int(broker)].shares[Int(company)]
}

pub fn Market.available(self, company: Company) -> Size { @for_sale[Int(company)] }

// A broker's cash, plus their shares at these prices.
pub fn Market.worth(self, broker: Broker, prices: tape.Prices) -> Int {
  @cash(broker) + Company.all.sum(company => @held(broker, company) * prices[Int(company)])
}

pub fn Market.shortage(self, broker: Broker, trade: Trade, price: Price) -> Shortage? {
  match trade.side {
    :buy if trade.shares > @available(trade.company) => :shares_for_sale
    :buy if trade.shares * price > @cash(broker) => :cash
    :sell if trade.shares > @held(broker, trade.company) => :shares_held
    :buy | :sell => none
  }
}

// The most shares that a broker could buy or sell in one trade, which may be 0.
pub fn Market.most(self, broker: Broker, side: Side, company: Company, price: Price) -> Size {
  claim result <= 9
  claim every shares: Lot {
    @allows(broker, Trade { side, company, shares }, price) == (shares <= result)
  }

  limit = match side {
    :buy => min(@available(company), @cash(broker) / price)
    :sell => @held(broker, company)
  }

  min(limit, largest_lot)
}

// A trade goes through exactly when it leaves nobody with less than nothing.
pub spec fn Market.allows(self, broker: Broker, trade: Trade, price: Price) -> Bool {
  bought = if trade.side == :buy { Int(trade.shares) } else { -trade.shares }
  @cash(broker) >= bought * price
    and @held(broker, trade.company) + bought >= 0
    and @available(trade.company) >= bought
}

pub fn Market.settle(edit self, broker: Broker, trade: Trade, price: Price) {
  spec bought = if trade.side == :buy { Int(trade.shares) } else { -trade.shares }

  claim succeeds == (old self).allows(broker, trade, price)
  claim if fails { self == old self }
  claim if succeeds { @cash(broker) == (old self).cash(broker) - bought * price }
  claim if succeeds {
    every company: Company {
      @held(broker, company)
        == (old self).held(broker, company) + if company == trade.company { bought } else { 0 }
    }
  }

  claim every other: Broker {
    other == broker or @accounts[Int(other)] == (old @accounts)[Int(other)]
  }

  if @shortage(broker, trade, price) is some(shortage) { fail shortage }
  change = trade.side.sign * trade.shares
  edit account = @accounts[Int(broker)]
  account.cash -= change * price
  account.shares[Int(trade.company)] += change
  @for_sale[Int(trade.company)] -= change
}

pub fn Market.charge(edit self, broker: Broker, fee: Cash) {
  claim succeeds == ((old self).cash(broker) >= fee)
  claim if fails { self == old self }
  claim if succeeds { @cash(broker) == (old self).cash(broker) - fee }

  if fee > @cash(broker) { fail Shortage.cash }
  @accounts[Int(broker)].cash -= fee
}
