// What the screens should say, worked out apart from the code that draws them.
import ../game { Game }

pub const names: List<Text> = ["You", "Vera", "Otto", "Finn"]

// Works this out from the trades alone, so that it can't share a mistake with the record's mark.
pub fn is_short_sale(state: Game, number: Size) -> Bool {
  sale = state.turns[number].trade else return false
  var holding = 5
  for earlier in number % 4..=number by 4 {
    trade = state.turns[earlier].trade else continue
    if trade.company == sale.company { holding += trade.side.sign * trade.shares }
  }

  sale.side == :sell and holding < 0
}

pub fn deed_on(state: Game, number: Size) -> Text {
  (turn, card) = (state.turns[number], state.tape.cards[number])
  trade = turn.trade else return if turn.peeks.is_empty() { "held" } else { "peeked" }
  is_buying = trade.side == :buy
  is_against = if is_buying { card.change < 0 } else { card.change > 0 }
  mark = if trade.company == card.company and is_against { " BLUFF" } else { "" }
  verb = if is_buying {
    "bought"
  } else if is_short_sale(state, number) {
    "shorted"
  } else {
    "sold"
  }

  "{verb} {trade.shares} {trade.company.symbol}{mark}"
}

pub fn with_sign(n: Int) -> Text { "{if n > 0 { "+" } else { "" }}{n}" }

// The standings once the player has held all through game 7.
pub const game_7_scores: List<Text> = ["Vera $2,067", "Otto $2,039", "You $1,055", "Finn $980"]
