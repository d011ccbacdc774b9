fn radio(side: Side, shares: Lot) -> Trade { Trade { side, company: :radio, shares } }

test "buying and selling move shares between a broker and the exchange" {
  var market = Market.new()
  market.settle(:vera, radio(:buy, 9), 50)
  expect market.cash(:vera) == 50 and market.held(:vera, :radio) == 14
  expect market.for_sale == [20, 20, 11]

  market.settle(:vera, radio(:sell, 4), 60)
  expect market.cash(:vera) == 290 and market.for_sale == [20, 20, 15]
  expect market.worth(:vera, [1, 2, 60]) == 290 + 5 + 10 + 600
}

test "a refused trade says what was short" {
  var market = Market.new()
  expect market.settle(:you, radio(:buy, 9), 56) fails :cash
  expect market.settle(:you, radio(:sell, 6), 50) fails :shares_held

  market.settle(:vera, radio(:buy, 9), 50)
  market.settle(:otto, radio(:buy, 9), 50)
  expect market.settle(:you, radio(:buy, 3), 50) fails :shares_for_sale
}

test "a fee can take the last dollar, and no more" {
  var market = Market.new()
  market.charge(:finn, 500)
  expect market.charge(:finn, 1) fails :cash
}

test "`most` is the largest trade that goes through" (trades: List<(Broker, Trade, u8)>) {
  var market = Market.new()
  for (broker, trade, extra) in trades {
    price = Int(extra) + 1
    most = market.most(broker, trade.side, trade.company, price)
    expect (market.shortage(broker, trade, price) is none) == (trade.shares <= most)
    if trade.shares <= most { market.settle(broker, trade, price) }
  }
}
