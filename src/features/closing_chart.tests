// The closing chart, and dealing a fresh game from it.
import ../app { App }
import ../chart
import ../helpers/keystrokes {
  down, enter, hold_rounds, left, tab, to_the_bell, to_the_chart, up, whole_turn,
}
import ../helpers/player { Player }
import ../helpers/reading { words_on }
import ../market

fn game_number(closing: Str) -> Int {
  word = closing.lines()[0].words().last() else panic("it has no title")
  word.to_int() else panic("it has no number")
}

type GameNumber = Int where 0 <= it < 1_000_000

test "the chart follows the bell by itself, and the arrows move about it" {
  var player = Player.new()
  expect player.press(to_the_bell).contains("The closing bell!")
  expect player.wait(13).contains("Who knew what when about Zenith Zeppelin")
  expect player.press("{up}{down}").contains("card 2 of")
  expect player.press(left).contains("about Rialto Radio")
  expect player.press("2").contains("about Peerless Pickle")

  count = player.state.game.tape.cards.count(card => card.company == :pickle)
  expect player.press(down.repeat(25)).contains("card {count} of {count}")
}

test "in game 7, the rules return to the chart's selected card, and Tab goes round the companies" {
  var player = Player.new(seed: 7)
  selected = player.press(to_the_chart + down + down)
  expect selected.contains("Chicago flight arrives in Manitoba · card 3 of 14")
  expect player.press("?").contains("How to play") and player.press("x") == selected
  for (title, count) in [("Peerless Pickle", 11), ("Rialto Radio", 15), ("Zenith Zeppelin", 14)] {
    screen = player.press(tab)
    expect screen.contains("about {title}") and screen.contains("card 1 of {count} ")
  }
}

test "in game 4, Otto and Finn tie for first" {
  var player = Player.new(seed: 4)
  screen = player.press(to_the_chart)
  expect words_on(screen, 0) == "CLOSING BELL Otto and Finn tie. Game 4"
  expect words_on(screen, 1) == "1. Otto $1,788 1. Finn $1,788 3. You $1,580 4. Vera $1,219"
}

test "in game 77, ZEP closes at $1, which is where its axis ends" {
  var player = Player.new(seed: 77)
  screen = player.press(to_the_chart)
  expect ["ZEP $1 ", "PKL $83 ", "RAD $28 "].all(price => words_on(screen, 2).contains(price))
  expect words_on(screen, 3).starts_with("$58 │")
  expect words_on(screen, 9).starts_with("$1 │") and words_on(screen, 10).starts_with("round └")
  expect words_on(screen, 0).contains("Otto wins.")
  expect words_on(screen, 1).starts_with("1. Otto $2,405 ")
  expect words_on(screen, 1).ends_with(" 4. You $1,060")
}

test "in game 10, Finn bluffs with his last $50, and the chart marks it" {
  var player = Player.new(seed: 10)
  _ = player.press(hold_rounds(1))
  expect player.state.game.market.cash(:finn) == 50

  _ = player.press(hold_rounds(1))
  after = player.state.game.market
  expect after.cash(:finn) == 0 and after.holding(:finn, :radio) == 6

  screen = player.press(hold_rounds(8) + "{enter}{enter}3")
  expect screen.lines()
    .any(line => line.contains("RAD -10") and line.ends_with("Finn bought 1 RAD BLUFF"))
}

test "in game 6 Vera plants ZEP +3 in round 5, doesn't sell ZEP, and has no BLUFF on the chart" {
  var player = Player.new(seed: 6)
  _ = player.press(to_the_chart)
  state = player.state.game
  expect state.tape.cards[17].company == :zeppelin and state.tape.cards[17].change == 3
  expect state.turns[17].trade is not some(market.Trade { side: :sell, company: :zeppelin, .. })

  expect player.press(each("1", "2", "3")).contains("Who knew what when")
  for _ in 0..20 {
    expect not player.screen().lines().any(line => line.contains("Vera") and line.contains("BLUFF"))
    _ = player.press(down)
  }
}

test "the chart's title has the verdict, and a number that deals the same game again" {
  var player = Player.new()
  for _ in 0..3 {
    dealt = player.state.game
    title = "{player.press(to_the_chart).lines()[0]}"
    expect title.contains(chart.verdict(player.state.game.standings()))
    expect title.words().last() is some(word)
      and word.to_int() is some(seed)
      and App.new(seed).game == dealt
    _ = player.press("n")
  }
}

test "n deals a new game, but only from the chart" {
  var player = Player.new()
  expect player.press("1h{enter}n").contains("Round 2 of 10")
  expect player.press(hold_rounds(9) + "{enter}{enter}n").contains("Round 1 of 10")
  expect player.state.game.hands != App.new(1).game.hands
}

test "after twenty replays of game 7, n deals at least 19 games, and each can be replayed" {
  var numbers = Set<Int>()
  for _ in 0..20 {
    var player = Player.new(seed: 7)
    closing = player.press("{to_the_chart}n{to_the_chart}")
    numbers.add(game_number(closing))

    var replay = Player.new(seed: game_number(closing))
    expect replay.press(to_the_chart) == closing
  }

  expect numbers.size >= 19
}

test "n deals whichever of the million is drawn, whatever game was played and however" (
  seed: Int,
  choices: [u8; 10],
  drawn: GameNumber,
) {
  set_time_limit(120s)
  var player = Player.new(seed: seed)
  for choice in choices { _ = player.press(whole_turn(choice) + enter) }

  expect player.press("{enter}{enter}").contains("CLOSING BELL")

  Random.below.answer_next(drawn)
  _ = player.press("n")
  expect player.state.seed == drawn and player.state.game == App.new(drawn).game
  expect Random.below.calls.map(call => call.args.n) == [1_000_000]
}
