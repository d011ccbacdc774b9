import random
import ./market { Trade }
import ./news

test "no card's line is cut off, even with the longest deed in the last round" {
  var rng = random.new(1)
  card = each(news.shuffled_deck(edit rng))
  trade = Trade {
    side: if card.change < 0 { :buy } else { :sell },
    company: card.company,
    shares: 9,
  }

  is_short = trade.side == :sell and each(false, true)
  verb = if is_short { "shorted" } else { trade.side.past_tense }
  turn = Turn { printed_before: 0, trade, is_short }
  text = draw(List.filled(40, card), List.filled(40, turn), 0, 0).text()
  line = text.lines()[first_row]
  expect line.starts_with("NEW 10 {card.company.symbol} ")
  expect line.contains("{card.change} {card.headline()} ")
  expect line.ends_with(" Finn {verb} 9 {card.company.symbol} BLUFF")
}
