// Draws the page that explains the game.
import extra/tui { Frame, Run }
import ./game
import ./look { bold, dollars, plain }
import ./market
import ./tape

const text_column = 12

fn sections() -> List<(Text, Text)> {
  [
    (
      "Aim",
      "Be the richest of four brokers after {game.rounds} rounds. Only news moves prices, never below {dollars(tape.lowest_price)}, and the news is late.",
    ),
    (
      "Plant",
      "On your turn, put a news card face down on the tape. Cards print in order, several turns later. Until then, only you know what yours says, and everyone trades at the old price.",
    ),
    (
      "Deal",
      "Then buy or sell up to {market.largest_lot} shares of one company, or peek at rivals' cards for {dollars(game.peek_fee)} each, or hold. A card's bottom edge shows who has peeked at it.",
    ),
    (
      "Delay",
      "The tape runs {tape.shortest_delay} turns late, and one more for every {tape.shares_per_extra_turn} shares traded in the last four turns. At the closing bell it runs out.",
    ),
    (
      "Rivals",
      "They read your trades for signs of what you planted, so read theirs. Vera plays it straight, Otto likes to peek, and Finn bluffs. Bluff them back: buy on your own bad news, and sell next turn, before it prints.",
    ),
  ]
}

pub fn draw(edit frame: Frame) {
  var row = 2
  for (heading, text) in sections() {
    frame.put(3, row, heading, bold)
    for line in tui.wrap([Run { text, style: plain }], look.page_columns - text_column - 3) {
      frame.put_row(text_column, row, line)
      row += 1
    }

    row += 1
  }
}
