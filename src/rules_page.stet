// Draws the pages that explain the game.
import extra/tui { Frame, Run }
import ./app { RulesPage }
import ./game
import ./look { append_key, bold, dollars, plain }
import ./market
import ./tape

const text_column = 12

fn basics() -> List<(Text, Text)> {
  [
    (
      "Aim",
      "Be the richest of four brokers after {game.rounds} rounds. Only news moves prices, never below {dollars(tape.lowest_price)}, and the news is late.",
    ),
    (
      "Plant",
      "On your turn, put a news card face down on the tape. Cards print in order, several turns later. Until then, only you know what yours says, and everyone trades at the old price. Press u to take it back, until you pay for a peek or your turn ends.",
    ),
    (
      "Deal",
      "Then buy or sell up to {market.largest_lot} shares of one company, or peek at rivals' cards for {dollars(game.peek_fee)} each, or hold. A card's bottom edge shows who has peeked at it.",
    ),
    (
      "Delay",
      "The tape runs {tape.shortest_delay} turns late, and one more for every {tape.shares_per_extra_turn} shares traded in the last four turns. At the closing bell it runs out.",
    ),
    (
      "Rivals",
      "They read your trades for signs of what you planted, so read theirs. Vera plays it straight, Otto likes to peek, and Finn bluffs. Bluff them back: buy on your own bad news, and sell next turn, before it prints.",
    ),
  ]
}

fn short_selling() -> List<(Text, Text)> {
  [
    (
      "Short",
      "Sell more than you hold, and you owe the rest, which shows as a negative holding. A purchase first buys back what you owe. Until then, the exchange sets aside as many of its shares for sale.",
    ),
    (
      "Spare",
      "Spare cash is your cash, less twice the ticker value of all that you owe. You can't sell short, peek, or buy shares to hold if spare cash would then be below zero.",
    ),
    (
      "Squeeze",
      "News can push spare cash below zero. That broker is squeezed, and marked with !. Nothing is traded for them. They can still plant, hold, sell what they hold, and buy back what they can pay for.",
    ),
    (
      "Bell",
      "Nothing is bought back at the bell. What you owe counts against you at the closing prices, so a score can be below zero.",
    ),
    (
      "News",
      "Press t on the floor to read every card that has printed, who planted it and what they did. The game waits while you read.",
    ),
  ]
}

pub fn draw(shown: RulesPage) -> Frame {
  var page = look.new_page("How to play, page {Int(shown) + 1} of {RulesPage.all.size}")
  draw_sections(edit page, shown)
  look.begin_keys(edit page)
  append_key(edit page, "Enter", "play")
  append_key(edit page, "← →", shown.other().topic)
  append_key(edit page, "q", "quit")
  page
}

fn draw_sections(edit frame: Frame, shown: RulesPage) {
  sections = match shown {
    :basics => basics()
    :short_selling => short_selling()
  }

  var row = 2
  for (heading, text) in sections {
    frame.put(3, row, heading, bold)
    for line in tui.wrap([Run { text, style: plain }], look.page_columns - text_column - 3) {
      frame.put_row(text_column, row, line)
      row += 1
    }

    row += 1
  }
}
