import random
import ./helpers/scripted { buy, sell }

const at_50: Prices = [50, 50, 50]

// A market in which a broker has this account, and the next one holds the shares that are left
// over.
pub fn market_with(
  cash: Cash,
  shares: Holdings = [0; 3],
  for_sale: Shares = [20; 3],
  broker: Broker = :you,
) -> Market {
  var accounts = [Account { cash: 500, shares: [0; 3] }; 4], set_aside: Shares = [0; 3]
  accounts[Int(broker)] = Account { cash, shares }
  for at, holding in shares {
    set_aside[at] = max(-holding, 0)
    accounts[(Int(broker) + 1) % 4].shares[at] = 40 - for_sale[at] - holding.abs()
  }

  Market { accounts, for_sale, set_aside }
}

test "buying and selling move shares between a broker and the exchange" {
  var market = Market.new()
  market.settle(:vera, buy(9, :radio), at_50)
  expect market.cash(:vera) == 50 and market.holding(:vera, :radio) == 14
  expect market.for_sale == [20, 20, 11]

  market.settle(:vera, sell(4, :radio), [50, 50, 60])
  expect market.cash(:vera) == 290 and market.for_sale == [20, 20, 15]
  expect market.worth(:vera, [1, 2, 60]) == 290 + 5 + 10 + 600
}

test "a refused trade says what was lacking" {
  var market = Market.new()
  expect market.settle(:you, buy(9, :radio), [50, 50, 56]) fails :cash

  market.settle(:vera, buy(9, :radio), at_50)
  market.settle(:otto, buy(9, :radio), at_50)
  expect market.settle(:you, buy(3, :radio), at_50) fails :shares_for_sale
}

test "a fee can take the last dollar, and no more" {
  var market = Market.new()
  market.charge(:finn, 500, at_50)
  expect market.charge(:finn, 1, at_50) fails :cash
}

test "`most` is the largest trade that goes through" (trades: List<(Broker, Trade, u8)>) {
  var market = Market.new(), prices = at_50
  for (broker, trade, extra) in trades {
    prices[Int(trade.company)] = Int(extra) + 1
    most = market.most(broker, trade.side, trade.company, prices)
    expect (market.shortage(broker, trade, prices) is none) == (trade.shares <= most)
    if trade.shares <= most { market.settle(broker, trade, prices) }
  }
}

test "$100 covers shorting 2 shares, and then no peek, but not shorting 3" {
  var market = market_with(100)
  expect market.settle(:you, sell(3, :zeppelin), at_50) fails :spare_cash
  expect market == market_with(100)

  market.settle(:you, sell(2, :zeppelin), at_50)
  expect market.cash(:you) == 200 and market.spare_cash(:you, at_50) == 0
  expect market.charge(:you, 3, at_50) fails :spare_cash
}

test "the exchange sets aside a share for each that's owed, even one that it has just bought" {
  var market = market_with(500, for_sale: [3, 20, 20])
  expect market.settle(:you, sell(4, :zeppelin), at_50) fails :shares_to_set_aside
  market.settle(:you, sell(3, :zeppelin), at_50)
  expect market.for_sale == [0, 20, 20] and market.set_aside == [3, 0, 0]

  market = market_with(500, [2, 0, 0], for_sale: [0, 20, 20])
  expect market.settle(:you, sell(5, :zeppelin), at_50) fails :shares_to_set_aside
  market.settle(:you, sell(4, :zeppelin), at_50)
  expect market.owed(:you, :zeppelin) == 2 and market.shares_for_sale(:zeppelin) == 0
}

test "buying back frees shares, which the same purchase can go on to buy" {
  var market = market_with(950, [0, 0, -4], for_sale: [20, 20, 0])
  expect market.settle(:you, buy(9, :radio), [50, 50, 40]) fails :shares_for_sale
  market.settle(:you, buy(8, :radio), [50, 50, 40])
  expect market.accounts[0] == Account { cash: 630, shares: [0, 0, 4] }
  expect market.shares_for_sale(:radio) == 0 and market.set_aside == [0, 0, 0]
}

test "a squeezed broker may only sell what they hold and buy back what they owe" {
  squeezed = market_with(950, [-9, 5, 0])
  prices: Prices = [60, 50, 50]
  expect squeezed.spare_cash(:you, prices) == -130 and squeezed.worth(:you, prices) == 660

  var market = copy squeezed
  expect market.charge(:you, 3, prices) fails :spare_cash
  expect market.settle(:you, each(buy(1, :pickle), sell(1, :zeppelin)), prices) fails :spare_cash
  market.settle(:you, sell(1, :pickle), prices)
  expect market.spare_cash(:you, prices) == -80

  market = copy squeezed
  market.settle(:you, buy(1, :zeppelin), prices)
  expect market.spare_cash(:you, prices) == -70
}

test "a refusal names shares at the exchange first, then cash, then spare cash" {
  var market = market_with(60, [-9, 0, 0], for_sale: [20, 20, 2])
  expect market.shortage(:you, buy(3, :radio), at_50) == :shares_for_sale
  expect market.shortage(:you, sell(3, :radio), at_50) == :shares_to_set_aside
  expect market.shortage(:you, buy(2, :radio), at_50) == :cash
  expect market.shortage(:you, buy(1, :radio), at_50) == :spare_cash
  expect market.charge(:you, 61, at_50) fails :cash
}

// A slow model of the market, which moves one share at a time and only then asks what's lacking.
data Books {
  cash: [Int; 4] = [500; 4],
  held: [[Int; 3]; 4] = [[5; 3]; 4],
  owed: [[Int; 3]; 4] = [[0; 3]; 4],
  for_sale: [Int; 3] = [20; 3],
  set_aside: [Int; 3] = [0; 3],
}

fn Books.trade(edit self, broker: Broker, trade: Trade, prices: Prices) -> Shortage? {
  (who, at) = (Int(broker), Int(trade.company))
  for _ in 0..trade.shares {
    @cash[who] += if trade.side == :sell { prices[at] } else { -prices[at] }
    (more_held, more_owed) = match trade.side {
      :sell => if @held[who][at] > 0 { (-1, 0) } else { (0, 1) }
      :buy => if @owed[who][at] > 0 { (0, -1) } else { (1, 0) }
    }

    @held[who][at] += more_held
    @owed[who][at] += more_owed
    @set_aside[at] += more_owed
    @for_sale[at] -= more_held + more_owed
  }

  if @for_sale[at] < 0 {
    return if trade.side == :buy { :shares_for_sale } else { :shares_to_set_aside }
  }

  if @cash[who] < 0 { return :cash }
  spare = @cash[who] - 2 * [0, 1, 2].sum(company => @owed[who][company] * prices[company])
  left_with = if trade.side == :buy { @held[who][at] } else { @owed[who][at] }
  if left_with > 0 and spare < 0 { :spare_cash } else { none }
}

test "trades and refusals match a model that moves one share at a time" (seed: Int) {
  var market = Market.new(), books = Books {}, prices = at_50, rng = random.new(seed)
  for _ in 0..200 {
    prices[rng.below(3)] = 1 + rng.below(122)
    broker = Broker.all[rng.below(4)]
    trade = Trade {
      side: Side.all[rng.below(2)],
      company: Company.all[rng.below(3)],
      shares: 1 + rng.below(9),
    }

    var tried = books
    lacking = tried.trade(broker, trade, prices)
    expect market.shortage(broker, trade, prices) == lacking
    if lacking is not none { continue }

    books = tried
    market.settle(broker, trade, prices)
    (who, at) = (Int(broker), Int(trade.company))
    expect market.cash(broker) == books.cash[who]
    expect market.holding(broker, trade.company) == books.held[who][at] - books.owed[who][at]
    expect market.for_sale[at] == books.for_sale[at] and market.set_aside[at] == books.set_aside[at]
  }
}
