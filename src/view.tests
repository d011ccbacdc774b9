import ./helpers/keystrokes {
  backspace, ctrl_c, ctrl_h, down, enter, escape, hold_rounds, left, right, shift_tab, tab,
  to_the_bell, to_the_chart, to_the_final_prices, up, ways_to_every_screen, ways_to_the_floor,
  whole_turn, whole_turns,
}
import ./helpers/player { Player, holding_until, outcome, staged_player, turns_from }
import ./helpers/reading { cards_on, hand_on, known_on, prices_on, words_on }
import ./market { Market, market_with }
import ./news { Card }
import ./tape

test "each step of a turn says what its keys are" {
  var player = Player.new()
  expect player.screen().contains("Which card goes on the tape?")
  expect player.press("1")
    .contains(" b  buy   s  sell   p  peek at $3 a card   h  hold   u  take the card back")
  expect player.press("s").contains(" 3  RAD (up to 9)")
  expect player.press("3").contains("Enter  sell 5 for $250")
  expect player.press(escape).contains("Which company do you want to sell?")
  expect player.press("{backspace}b19{enter}1b22").contains("You don't have the cash for that.")
}

test "Backspace steps back on a terminal that sends it as Ctrl-H" {
  var player = Player.new()
  expect player.press("1b{ctrl_h}").contains("Now buy, sell or peek")
}

test "a trade costs what its prompts said, and Enter buys the most offered or sells what's held" {
  var player = Player.new(seed: each(1..=3))
  (side, company) = (each(market.Side.all), each(Company.all))
  _ = player.press(hold_rounds(4) + "1")
  (before, prices) = (player.state.game.market, player.state.game.tape.prices)
  offer = player.press(side.name.first_bytes(1))
  asked = player.press("{Int(company) + 1}")
  _ = player.press(enter)

  after = player.state.game.market
  shares = side.sign * (after.held(:you, company) - before.held(:you, company))
  cost = side.sign * (before.cash(:you) - after.cash(:you))
  most = before.most(:you, side, company, prices)
  expect offer.contains("{company.symbol} (up to {most})")
  expect shares == if side == :buy { most } else { 5 }
  if shares == 0 {
    expect before.available(company) == 0 and asked.contains("doesn't have that many for sale")
    return
  }

  expect asked.contains("How many {company.symbol} do you want to {side} at ${cost / shares}?")
  expect asked.contains("Enter  {side} {shares} for ${cost}")
}

test "rivals move one beat at a time, and then the game waits for the player" {
  var player = Player.new()
  expect player.press("1h").contains("Vera is choosing a card")
  expect player.wait(1).contains("Vera plants a card")
  expect player.wait(30).contains("Round 2 of 10") and player.state.game.turns.size == 4
}

test "a terminal that's too small pauses the game" {
  var player = Player.new()
  _ = player.press("1h")
  expect player.resize(each((79, 24), (80, 23))).contains("The game is paused")
  expect player.wait(5).contains("The game is paused")
  _ = player.press(enter)
  expect player.state.game.turns.size == 1

  player.session.resize((120, 40))
  expect player.wait(2).contains("THE TAPE RUNS LATE") and player.state.game.turns.size > 1
}

test "the chart follows the bell by itself, and the arrows move about it" {
  var player = Player.new()
  expect player.press(to_the_bell).contains("The closing bell!")
  expect player.wait(13).contains("Who knew what when about Zenith Zeppelin")
  expect player.press("{up}{down}").contains("card 2 of")
  expect player.press(left).contains("about Rialto Radio")
  expect player.press("2").contains("about Peerless Pickle")

  count = player.state.game.tape.cards.count(card => card.company == :pickle)
  expect player.press(down.repeat(25)).contains("card {count} of {count}")
}

test "the rules fit on their page, and the game waits while they're read" {
  var player = Player.new()
  lines = player.press("1h?").lines().map(line => "{line}")
  expect lines[..22].any(line => line.ends_with("prints.")) and lines[22] == ""
  expect lines.any(line => line.contains("Press u"))
  expect lines.any(line => line.contains("until you pay for a peek or your turn ends"))
  _ = player.wait(5)
  expect player.state.game.turns.size == 1
  expect player.press(enter).contains("Vera is choosing a card")
}

test "Left and Right turn to the rules on shorting, spare cash and t, which fit their page too" {
  var player = Player.new()
  first = player.press("1h?")
  expect first.contains("page 1 of 2") and first.contains("← →  selling short and past news")

  arrow = each(right, left)
  second = player.press(arrow)
  expect ["page 2 of 2", "you owe the rest", "Spare cash is", "Press t"].all(
    text => second.contains(text)
  )
  expect second.lines()[..22].any(line => line.ends_with("you read.")) and second.lines()[22] == ""
  expect player.wait(5) == second and player.press(arrow) == first

  expect player.press("{arrow}{enter}").contains("Vera is choosing a card")
  expect player.press("?") == first
}

test "n deals a new game, but only from the chart" {
  var player = Player.new()
  expect player.press("1h{enter}n").contains("Round 2 of 10")
  expect player.press(hold_rounds(9) + "{enter}{enter}n").contains("Round 1 of 10")
  expect player.state.game.hands != App.new(1).game.hands
}

test "the chart's title has the verdict, and a number that deals the same game again" {
  var player = Player.new()
  for _ in 0..3 {
    dealt = player.state.game
    title = "{player.press(to_the_chart).lines()[0]}"
    expect title.contains(chart.verdict(player.state.game.standings()))
    expect title.words().last() is some(word)
      and word.to_int() is some(seed)
      and App.new(seed).game == dealt
    _ = player.press("n")
  }
}

test "a capital does what its small letter does, on every screen" {
  (way_in, size) = (each(ways_to_every_screen), each((80, 24), (79, 24)))
  letter = "{Char(u8(each(97..=122)))}"
  expect outcome(way_in, size, letter.upper_ascii()) == outcome(way_in, size, letter)
}

test "a key does the same on every screen, however a terminal sends it" {
  way_in = each(ways_to_every_screen)
  (usual, other) =
    each((backspace, ctrl_h), (up, "\x1bOA"), (down, "\x1bOB"), (right, "\x1bOC"), (left, "\x1bOD"))

  expect outcome(way_in, (80, 24), other) == outcome(way_in, (80, 24), usual)
}

// Whole turns are among the choices, so that a run can reach the bell.
const some_keys: List<Text> = [
  "1",
  "2",
  "3",
  "9",
  "0",
  "b",
  "s",
  "p",
  "h",
  "n",
  "?",
  "t",
  "u",
  "q.",
  enter,
  up,
  down,
  right,
  backspace,
  "1b1{enter}{enter}",
  "2s2{enter}{enter}",
  "3p123456789{enter}{enter}",
  hold_rounds(4),
]

test "any keys leave a screen that says what to press next" (choices: List<u8>) {
  set_time_limit(120s)
  var player = Player.new()
  for choice in choices {
    _ = player.press(some_keys[choice % some_keys.size])
    expect not player.wait(choice % 2).lines()[23].is_blank()
  }
}

test "no screen before the close depends on a card that the player hasn't seen" {
  seed = each(1..=whole_turns.size)
  size = each((80, 24), (132, 43))
  var player = Player.new(size, seed)
  player.walk(turns_from(seed), (edit now, stop) => {
    if now.state.game.phase == :closed { return }
    var twin = Player.of(app.with_other_secrets(now.state, :you), size)
    expect twin.frame().runs() == now.frame().runs()

    // A key tells the games apart only if it has a hidden card drawn, peeked at or printed.
    key = stop.next_key else return
    var next = Player.of(now.state, size)
    is_same = twin.press("{key}") == next.press("{key}")
    expect is_same == (twin.state.seat() == next.state.seat())
  })
}

// Each is one key, so that no screen of a turn is passed over.
const turn_keys = "123123bspphuut?{enter}{backspace}"

test "until the player's turn has ended, no screen depends on the deck" (
  seed: Int,
  rounds_played: u8,
  choices: [u8; 16],
) {
  var player = holding_until(1 + rounds_played % 10, seed)
  var twin = Player.of(app.app_playing(game.with_other_deck(player.state.game)))
  for choice in choices {
    key = "{Char(turn_keys[choice % turn_keys.size])}"
    _ = (player.press(key), twin.press(key))
    if player.state.game.to_move() != :you { return }
    expect twin.frame().runs() == player.frame().runs()
  }
}

test "the player's own hand stays on the screen while a rival moves" {
  var player = Player.new()
  _ = player.press("1h")
  screen = player.wait(each(0, 1))
  expect player.state.prompt == :rival(:vera)
  for broker in Broker.all {
    for card in player.state.game.hands[Int(broker)] {
      expect screen.contains(card.headline()) == (broker == :you)
    }
  }
}

test "in game 6 Vera plants ZEP +3 in round 5, doesn't sell ZEP, and has no BLUFF on the chart" {
  var player = Player.new(seed: 6)
  _ = player.press(to_the_chart)
  state = player.state.game
  expect state.tape.cards[17].company == :zeppelin and state.tape.cards[17].change == 3
  expect state.turns[17].trade is not some(market.Trade { side: :sell, company: :zeppelin, .. })

  expect player.press(each("1", "2", "3")).contains("Who knew what when")
  for _ in 0..20 {
    expect not player.screen().lines().any(line => line.contains("Vera") and line.contains("BLUFF"))
    _ = player.press(down)
  }
}

test "in game 7 the arrows show how prices have moved since the player's last turn" {
  expect prices_on(holding_until(3, seed: 7).screen()) == "$50 $50 $50"
  expect prices_on(holding_until(4, seed: 7).screen()) == "$47▼ $40▼ $61▲"
  expect prices_on(holding_until(8, seed: 7).screen()) == "$14▼ $53▲ $37▼"
  expect prices_on(holding_until(9, seed: 7).screen()) == "$27▲ $53 $39▲"

  // RAD has risen overall, though its newest card is a fall.
  expect prices_on(holding_until(10, seed: 7).screen()) == "$31▲ $50▼ $40▲"

  screen = Player.new(seed: 7).press(to_the_final_prices)
  expect screen.contains("The prices are final.") and prices_on(screen) == "$26▼ $70▲ $15▼"
}

test "at every key and move, an arrow says how the price has moved since the player's last turn" (
  seed: Int,
  choices: [u8; 10],
) {
  set_time_limit(120s)
  var player = Player.new(seed: seed)
  player.walk(choices.map(choice => Int(choice)), (edit now, stop) => {
    if now.state.pause is none | some(:quitting) {
      expect_arrows(edit now, stop.tape_last_turn.prices)
    }
  })
}

fn expect_arrows(edit player: Player, before: [tape.Price]) {
  expected = [0, 1, 2].map(at => {
    now = player.state.game.tape.prices[at]
    "${now}{["▼", "", "▲"][(now - before[at]).sign() + 1]}"
  })

  expect prices_on(player.screen()) == expected.join(" ")
}

test "in game 7, RAD -4 isn't shown until the turn that draws it has ended" {
  var player = Player.new(seed: 7)
  before = player.screen()
  for keys in ["1", "b1"] {
    screen = player.press(keys)
    expect hand_on(screen) == "no card, ZEP +12, RAD +6"
    expect not screen.contains("-4") and not screen.contains("Orchestra")
  }

  expect player.press("u") == before
  screen = player.press("2b19")
  expect screen.contains("Vera is choosing a card") and hand_on(screen) == "RAD +3, RAD -4, RAD +6"
}

fn game_number(closing: Str) -> Int {
  word = closing.lines()[0].words().last() else panic("it has no title")
  word.to_int() else panic("it has no number")
}

test "after twenty replays of game 7, n deals at least 19 games, and each can be replayed" {
  var numbers = Set<Int>()
  for _ in 0..20 {
    var player = Player.new(seed: 7)
    closing = player.press("{to_the_chart}n{to_the_chart}")
    numbers.add(game_number(closing))

    var replay = Player.new(seed: game_number(closing))
    expect replay.press(to_the_chart) == closing
  }

  expect numbers.size >= 19
}

type GameNumber = Int where 0 <= it < 1_000_000

test "n deals whichever of the million is drawn, whatever game was played and however" (
  seed: Int,
  choices: [u8; 10],
  drawn: GameNumber,
) {
  set_time_limit(120s)
  var player = Player.new(seed: seed)
  for choice in choices { _ = player.press(whole_turn(choice) + enter) }

  expect player.press("{enter}{enter}").contains("CLOSING BELL")

  Random.below.answer_next(drawn)
  _ = player.press("n")
  expect player.state.seed == drawn and player.state.game == App.new(drawn).game
  expect Random.below.calls.map(call => call.args.n) == [1_000_000]
}

test "the first turn of game 7 goes as README.md shows it" {
  expected = """
     THE TAPE RUNS LATE              Round 2 of 10   t past news   ? rules   q quit
                          Ticker  You know  For sale    You    Vera    Otto    Finn
     ZEP Zenith Zeppelin     $50       +12        11     14       5       5       5
     PKL Peerless Pickle     $50         ·        21      5       5       5      -4
     RAD Rialto Radio        $50         ·         2      5      14      14       5
                                               Cash     $50     $50     $50    $950
                                Worth at the ticker  $1,250  $1,250  $1,250  $1,250
    ─ The tape runs 11 turns late · oldest first, above each turn's trade ──────────
       ╭You─╮╭Vera╮╭Otto╮╭Finn╮
     ◀ │ZEP ││░░░░││░░░░││░░░░│
       │+12 ││░░░░││░░░░││░░░░│
       ╰────╯╰────╯╰────╯╰────╯
        buy   buy   buy   short
        9 ZEP 9 RAD 9 RAD 9 PKL
    ─ Just printed · newest first ──────────────────────────────────────────────────
         Nothing yet.


    ─ Your hand ────────────────────────────────────────────────────────────────────
      1  RAD  +3  Portable set weighs just forty pounds
      2  RAD  -4  Orchestra walks out in mid-waltz
      3  RAD  +6  Soap maker sponsors the whole afternoon
     Your turn. Which card goes on the tape?
      1-3  plant a card
    """
  var player = Player.new(seed: 7)
  _ = player.press("2b19")
  expect player.wait(6).lines().join("\n") == expected
}
