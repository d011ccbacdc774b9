import ./helpers/keystrokes {
  backspace, ctrl_c, ctrl_h, down, enter, escape, hold_rounds, left, right, shift_tab, tab,
  to_the_bell, to_the_chart, to_the_final_prices, up, ways_to_every_screen, ways_to_the_floor,
  whole_turn, whole_turns,
}
import ./helpers/player { Player, holding_until, outcome, staged_player, turns_from }
import ./market { Market, market_with }
import ./news { Card }

test "each step of a turn says what its keys are" {
  var player = Player.new()
  expect player.screen().contains("Which card goes on the tape?")
  expect player.press("1")
    .contains(" b  buy   s  sell   p  peek at $3 a card   h  hold   u  take the card back")
  expect player.press("s").contains(" 3  RAD (up to 9)")
  expect player.press("3").contains("Enter  sell 5 for $250")
  expect player.press(escape).contains("Which company do you want to sell?")
  expect player.press("{backspace}b19{enter}1b22").contains("You don't have the cash for that.")
}

test "Backspace steps back on a terminal that sends it as Ctrl-H" {
  var player = Player.new()
  expect player.press("1b{ctrl_h}").contains("Now buy, sell or peek")
}

test "a trade costs what its prompts said, and Enter buys the most offered or sells what's held" {
  var player = Player.new(seed: each(1..=3))
  (side, company) = (each(market.Side.all), each(Company.all))
  _ = player.press(hold_rounds(4) + "1")
  (before, prices) = (player.state.game.market, player.state.game.tape.prices)
  offer = player.press(side.name.first_bytes(1))
  asked = player.press("{Int(company) + 1}")
  _ = player.press(enter)

  after = player.state.game.market
  shares = side.sign * (after.held(:you, company) - before.held(:you, company))
  cost = side.sign * (before.cash(:you) - after.cash(:you))
  most = before.most(:you, side, company, prices)
  expect offer.contains("{company.symbol} (up to {most})")
  expect shares == if side == :buy { most } else { 5 }
  if shares == 0 {
    expect before.available(company) == 0 and asked.contains("doesn't have that many for sale")
    return
  }

  expect asked.contains("How many {company.symbol} do you want to {side} at ${cost / shares}?")
  expect asked.contains("Enter  {side} {shares} for ${cost}")
}

test "rivals move one beat at a time, and then the game waits for the player" {
  var player = Player.new()
  expect player.press("1h").contains("Vera is choosing a card")
  expect player.wait(1).contains("Vera plants a card")
  expect player.wait(30).contains("Round 2 of 10") and player.state.game.turns.size == 4
}

test "a terminal that's too small pauses the game" {
  var player = Player.new()
  _ = player.press("1h")
  expect player.resize(each((79, 24), (80, 23))).contains("The game is paused")
  expect player.wait(5).contains("The game is paused")
  _ = player.press(enter)
  expect player.state.game.turns.size == 1

  player.session.resize((120, 40))
  expect player.wait(2).contains("THE TAPE RUNS LATE") and player.state.game.turns.size > 1
}

test "the rules fit on their page, and the game waits while they're read" {
  var player = Player.new()
  lines = player.press("1h?").lines().map(line => "{line}")
  expect lines[..22].any(line => line.ends_with("prints.")) and lines[22] == ""
  expect lines.any(line => line.contains("Press u"))
  expect lines.any(line => line.contains("until you pay for a peek or your turn ends"))
  _ = player.wait(5)
  expect player.state.game.turns.size == 1
  expect player.press(enter).contains("Vera is choosing a card")
}

test "Left and Right turn to the rules on shorting, spare cash and t, which fit their page too" {
  var player = Player.new()
  first = player.press("1h?")
  expect first.contains("page 1 of 2") and first.contains("← →  selling short and past news")

  arrow = each(right, left)
  second = player.press(arrow)
  expect ["page 2 of 2", "you owe the rest", "Spare cash is", "Press t"].all(
    text => second.contains(text)
  )
  expect second.lines()[..22].any(line => line.ends_with("you read.")) and second.lines()[22] == ""
  expect player.wait(5) == second and player.press(arrow) == first

  expect player.press("{arrow}{enter}").contains("Vera is choosing a card")
  expect player.press("?") == first
}

test "a capital does what its small letter does, on every screen" {
  (way_in, size) = (each(ways_to_every_screen), each((80, 24), (79, 24)))
  letter = "{Char(u8(each(97..=122)))}"
  expect outcome(way_in, size, letter.upper_ascii()) == outcome(way_in, size, letter)
}

test "a key does the same on every screen, however a terminal sends it" {
  way_in = each(ways_to_every_screen)
  (usual, other) =
    each((backspace, ctrl_h), (up, "\x1bOA"), (down, "\x1bOB"), (right, "\x1bOC"), (left, "\x1bOD"))

  expect outcome(way_in, (80, 24), other) == outcome(way_in, (80, 24), usual)
}

// Whole turns are among the choices, so that a run can reach the bell.
const some_keys: List<Text> = [
  "1",
  "2",
  "3",
  "9",
  "0",
  "b",
  "s",
  "p",
  "h",
  "n",
  "?",
  "t",
  "u",
  "q.",
  enter,
  up,
  down,
  right,
  backspace,
  "1b1{enter}{enter}",
  "2s2{enter}{enter}",
  "3p123456789{enter}{enter}",
  hold_rounds(4),
]

test "any keys leave a screen that says what to press next" (choices: List<u8>) {
  set_time_limit(120s)
  var player = Player.new()
  for choice in choices {
    _ = player.press(some_keys[choice % some_keys.size])
    expect not player.wait(choice % 2).lines()[23].is_blank()
  }
}

test "the first turn of game 7 goes as README.md shows it" {
  expected = """
     THE TAPE RUNS LATE              Round 2 of 10   t past news   ? rules   q quit
                          Ticker  You know  For sale    You    Vera    Otto    Finn
     ZEP Zenith Zeppelin     $50       +12        11     14       5       5       5
     PKL Peerless Pickle     $50         ·        21      5       5       5      -4
     RAD Rialto Radio        $50         ·         2      5      14      14       5
                                               Cash     $50     $50     $50    $950
                                Worth at the ticker  $1,250  $1,250  $1,250  $1,250
    ─ The tape runs 11 turns late · oldest first, above each turn's trade ──────────
       ╭You─╮╭Vera╮╭Otto╮╭Finn╮
     ◀ │ZEP ││░░░░││░░░░││░░░░│
       │+12 ││░░░░││░░░░││░░░░│
       ╰────╯╰────╯╰────╯╰────╯
        buy   buy   buy   short
        9 ZEP 9 RAD 9 RAD 9 PKL
    ─ Just printed · newest first ──────────────────────────────────────────────────
         Nothing yet.


    ─ Your hand ────────────────────────────────────────────────────────────────────
      1  RAD  +3  Portable set weighs just forty pounds
      2  RAD  -4  Orchestra walks out in mid-waltz
      3  RAD  +6  Soap maker sponsors the whole afternoon
     Your turn. Which card goes on the tape?
      1-3  plant a card
    """
  var player = Player.new(seed: 7)
  _ = player.press("2b19")
  expect player.wait(6).lines().join("\n") == expected
}
