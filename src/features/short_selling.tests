// Selling short, buying back and squeezes.
import ../helpers/keystrokes { backspace, enter, hold_rounds }
import ../helpers/player { Player, staged_player }
import ../helpers/reading { words_on }
import ../market { Broker, market_with }
import ../news { Card, Company }

fn news_of(company: Company, changes: [news.Change]) -> List<Card> {
  changes.map(change => Card { company, change })
}

test "in game 7 the prompt says that more than 5 RAD sells short, and Enter sells just 5" {
  var player = Player.new(seed: 7)
  expect words_on(player.press("1s3"), 23)
    == "1-9 shares (more than 5 sells short) Enter sell 5 for $250 Esc back"
  expect words_on(player.press(enter), 12) == "sell"

  after = player.state.game.market
  expect after.cash(:you) == 750
    and after.holding(:you, :radio) == 0
    and after.shares_for_sale(:radio) == 25
}

test "the prompts offer what's allowed, and say which numbers sell short" {
  (cash, holding, most, keys) = each(
    (100, 0, 2, "1-2 shares (any number sells short) Enter short 2 for $100"),
    (150, -1, 1, "1 shares (any number sells short) Enter short 1 for $50"),
    (0, 2, 4, "1-4 shares (more than 2 sells short) Enter sell 2 for $100"),
    (0, 9, 9, "1-9 shares Enter sell 9 for $450"),
  )

  var player = staged_player(market_with(cash, [holding, 0, 0]))
  expect player.press("1s").contains("ZEP (up to {most})")
  expect words_on(player.press("1"), 23) == "{keys} Esc back"
  _ = player.press(enter)
  expect player.state.game.market.holding(:you, :zeppelin)
    == if holding > 0 { 0 } else { holding - most }
}

test "the longest lines of keys fit, at the highest price that the deck can make" {
  boom = news_of(:zeppelin, [15, 15, 15, 15, 12])
  var player = staged_player(market_with(2000, [each(0, 8), 0, 0]), boom)
  screen = player.press("1s1")
  expect screen.contains("at $122?") and screen.contains("sells short")
  expect words_on(screen, 23).ends_with("Esc back")
}

test "a refused short sale says what's lacking, and the warning stays" {
  var player = staged_player(market_with(100, for_sale: [3, 20, 20]))
  keys = words_on(player.press("1s1"), 23)
  before = player.state.game
  (key, notice) = each(
    ("3", "You don't have the spare cash for that."),
    ("4", "The exchange doesn't have enough shares to set aside for that short sale."),
  )

  screen = player.press(key)
  expect words_on(screen, 22) == notice and words_on(screen, 23) == keys
  expect player.state.game == before
}

test "Enter buys back what's owed and no more, or as much of it as the cash pays for" {
  (cash, bought) = each((950, 4), (100, 2))
  owing = market_with(cash, [0, 0, -4], for_sale: [20, 20, 0])
  var player = staged_player(owing, news_of(:radio, [-10]))
  expect player.press("1b3").contains("Enter  buy back {bought} for ${40 * bought}")
  _ = player.press(enter)

  after = player.state.game.market
  expect after.cash(:you) == cash - 40 * bought and after.shares_for_sale(:radio) == bought
  expect after.holding(:you, :radio) == bought - 4
}

test "in game 7, after selling 9 RAD the floor shows 4 owed and $550 spare" {
  expected = """
                          Ticker  You know  For sale    You    Vera    Otto    Finn
     ZEP Zenith Zeppelin     $50         ·        20      5       5       5       5
     PKL Peerless Pickle     $50         ·        20      5       5       5       5
     RAD Rialto Radio        $50        +3        21     -4       5       5       5
     Your spare cash $550                      Cash    $950    $500    $500    $500
                                Worth at the ticker  $1,250  $1,250  $1,250  $1,250
    """
  var player = Player.new(seed: 7)
  expect player.press("1s39").lines()[1..7].join("\n") == expected
}

test "in game 7, selling 9 RAD on RAD +3 is short on the tape, and a BLUFF once it has printed" {
  var player = Player.new(seed: 7)
  screen = player.press("1s39")
  expect screen.contains("The tape runs 6 turns late")
  expect screen.lines()[12].trim() == "short" and screen.lines()[13].trim() == "9 RAD"

  while player.state.game.tape.printed == 0 {
    if player.state.prompt == :card { _ = player.press("1h") } else { player.state.advance() }
  }

  deed = "You shorted 9 RAD BLUFF"
  expect player.screen().contains(deed)
  expect player.read_past_news().has("NEW 1 RAD +3 Portable set weighs just forty pounds {deed}")

  while player.state.prompt is not :chart(_, _) { _ = player.press("1h{enter}") }
  expect player.press("3").contains(deed)
}

test "with $0 spare the player isn't squeezed, but can't peek on their next turn" {
  var player = staged_player(market_with(100))
  screen = player.press("1s12")
  expect screen.contains("Your spare cash $0 ") and not screen.contains("!")
  expect player.press("{enter}1p1").contains("You don't have the spare cash for that.")
  expect player.state.game.market.cash(:you) == 200
}

test "the floor marks just the squeezed broker, and shows only the player's spare cash" {
  broker = each(Broker.all)
  var player = staged_player(market_with(950, [-9, 5, 0], broker: broker), news_of(:zeppelin, [10]))
  screen = player.screen()
  expect words_on(screen, 1).contains("{broker.title}!") and words_on(screen, 1).count("!") == 1
  expect screen.contains("! means squeezed")
  expect words_on(screen, 5)
    .starts_with(if broker == :you { "Your spare cash -$130 " } else { "Cash" })
}

test "a squeezed player can hold to the bell, where what they owe counts against their score" {
  (account, rise, purchase, lacking, score) = each(
    (market_with(950, [-9, 5, 0]), news_of(:zeppelin, [10]), "b2", "spare cash", "$660"),
    (
      market_with(18, [-9, 0, 0]),
      news_of(:zeppelin, [-15, -15, -15, -4, 15, 12]),
      "b1",
      "cash",
      "-$234",
    ),
  )

  var player = staged_player(account, rise)
  expect player.screen().contains("You!")
  expect words_on(player.screen(), 6).contains("Worth at the ticker {score} ")
  expect player.press("1{purchase}").contains("You don't have the {lacking} for that.")

  closing = player.press("{backspace}h{enter}" + hold_rounds(6) + "{enter}{enter}")
  expect closing.contains("CLOSING BELL") and closing.contains(". You {score}")
  expect player.state.game.market.accounts[0] == account.accounts[0]
}

test "a broker who's thousands in debt still has room on the floor" {
  ruined = market_with(0, [-40, 0, 0], for_sale: [0, 20, 20])
  var player = staged_player(ruined, news_of(:zeppelin, [15, 15, 15, 15, 12]))
  screen = player.screen()
  expect words_on(screen, 5).starts_with("Your spare cash -$9,760 Cash $0 ")
  expect words_on(screen, 6).starts_with("! means squeezed Worth at the ticker -$4,880 ")
}
