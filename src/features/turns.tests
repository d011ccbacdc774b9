// Planting and trading, and the pace of the rivals.
import ../helpers/keystrokes { backspace, enter, escape, hold_rounds }
import ../helpers/player { Player }
import ../market { Side }
import ../news { Company }

test "the first turn of game 7 goes as README.md shows it" {
  expected = """
     THE TAPE RUNS LATE              Round 2 of 10   t past news   ? rules   q quit
                          Ticker  You know  For sale    You    Vera    Otto    Finn
     ZEP Zenith Zeppelin     $50       +12        11     14       5       5       5
     PKL Peerless Pickle     $50         ·        21      5       5       5      -4
     RAD Rialto Radio        $50         ·         2      5      14      14       5
                                               Cash     $50     $50     $50    $950
                                Worth at the ticker  $1,250  $1,250  $1,250  $1,250
    ─ The tape runs 11 turns late · oldest first, above each turn's trade ──────────
       ╭You─╮╭Vera╮╭Otto╮╭Finn╮
     ◀ │ZEP ││░░░░││░░░░││░░░░│
       │+12 ││░░░░││░░░░││░░░░│
       ╰────╯╰────╯╰────╯╰────╯
        buy   buy   buy   short
        9 ZEP 9 RAD 9 RAD 9 PKL
    ─ Just printed · newest first ──────────────────────────────────────────────────
         Nothing yet.


    ─ Your hand ────────────────────────────────────────────────────────────────────
      1  RAD  +3  Portable set weighs just forty pounds
      2  RAD  -4  Orchestra walks out in mid-waltz
      3  RAD  +6  Soap maker sponsors the whole afternoon
     Your turn. Which card goes on the tape?
      1-3  plant a card
    """
  var player = Player.new(seed: 7)
  _ = player.press("2b19")
  expect player.wait(6).lines().join("\n") == expected
}

test "each step of a turn says what its keys are" {
  var player = Player.new()
  expect player.screen().contains("Which card goes on the tape?")
  expect player.press("1")
    .contains(" b  buy   s  sell   p  peek at $3 a card   h  hold   u  take the card back")
  expect player.press("s").contains(" 3  RAD (up to 9)")
  expect player.press("3").contains("Enter  sell 5 for $250")
  expect player.press(escape).contains("Which company do you want to sell?")
  expect player.press("{backspace}b19{enter}1b22").contains("You don't have the cash for that.")
}

test "a trade costs what its prompts said, and Enter buys the most offered or sells what's held" {
  var player = Player.new(seed: each(1..=3))
  (side, company) = (each(Side.all), each(Company.all))
  _ = player.press(hold_rounds(4) + "1")
  (before, prices) = (player.state.game.market, player.state.game.tape.prices)
  offer = player.press(side.name.first_bytes(1))
  asked = player.press("{Int(company) + 1}")
  _ = player.press(enter)

  after = player.state.game.market
  shares = side.sign * (after.holding(:you, company) - before.holding(:you, company))
  cost = side.sign * (before.cash(:you) - after.cash(:you))
  most = before.most(:you, side, company, prices)
  expect offer.contains("{company.symbol} (up to {most})")
  expect shares == if side == :buy { most } else { 5 }
  if shares == 0 {
    expect before.shares_for_sale(company) == 0
      and asked.contains("doesn't have that many for sale")
    return
  }

  expect asked.contains("How many {company.symbol} do you want to {side} at ${cost / shares}?")
  expect asked.contains("Enter  {side} {shares} for ${cost}")
}

test "in game 7, 0 is no number of shares, and Space sells 5 RAD and then skips the rivals" {
  var player = Player.new(seed: 7)
  asked = player.press("1s3")
  expect player.press("0") == asked

  _ = player.press(" ")
  after = player.state.game.market
  expect after.cash(:you) == 750 and after.holding(:you, :radio) == 0

  screen = player.press(" ")
  expect screen.contains("Round 2 of 10") and screen.contains("Which card goes on the tape?")
}

test "rivals move one beat at a time, and then the game waits for the player" {
  var player = Player.new()
  expect player.press("1h").contains("Vera is choosing a card")
  expect player.wait(1).contains("Vera plants a card")
  expect player.wait(30).contains("Round 2 of 10") and player.state.game.turns.size == 4
}
