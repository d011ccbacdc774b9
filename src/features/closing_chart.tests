// The closing chart, and dealing a fresh game from it.
import ../app { App }
import ../chart
import ../helpers/keystrokes {
  down, enter, hold_rounds, left, to_the_bell, to_the_chart, up, whole_turn,
}
import ../helpers/player { Player }
import ../market

fn game_number(closing: Str) -> Int {
  word = closing.lines()[0].words().last() else panic("it has no title")
  word.to_int() else panic("it has no number")
}

type GameNumber = Int where 0 <= it < 1_000_000

test "the chart follows the bell by itself, and the arrows move about it" {
  var player = Player.new()
  expect player.press(to_the_bell).contains("The closing bell!")
  expect player.wait(13).contains("Who knew what when about Zenith Zeppelin")
  expect player.press("{up}{down}").contains("card 2 of")
  expect player.press(left).contains("about Rialto Radio")
  expect player.press("2").contains("about Peerless Pickle")

  count = player.state.game.tape.cards.count(card => card.company == :pickle)
  expect player.press(down.repeat(25)).contains("card {count} of {count}")
}

test "in game 6 Vera plants ZEP +3 in round 5, doesn't sell ZEP, and has no BLUFF on the chart" {
  var player = Player.new(seed: 6)
  _ = player.press(to_the_chart)
  state = player.state.game
  expect state.tape.cards[17].company == :zeppelin and state.tape.cards[17].change == 3
  expect state.turns[17].trade is not some(market.Trade { side: :sell, company: :zeppelin, .. })

  expect player.press(each("1", "2", "3")).contains("Who knew what when")
  for _ in 0..20 {
    expect not player.screen().lines().any(line => line.contains("Vera") and line.contains("BLUFF"))
    _ = player.press(down)
  }
}

test "the chart's title has the verdict, and a number that deals the same game again" {
  var player = Player.new()
  for _ in 0..3 {
    dealt = player.state.game
    title = "{player.press(to_the_chart).lines()[0]}"
    expect title.contains(chart.verdict(player.state.game.standings()))
    expect title.words().last() is some(word)
      and word.to_int() is some(seed)
      and App.new(seed).game == dealt
    _ = player.press("n")
  }
}

test "n deals a new game, but only from the chart" {
  var player = Player.new()
  expect player.press("1h{enter}n").contains("Round 2 of 10")
  expect player.press(hold_rounds(9) + "{enter}{enter}n").contains("Round 1 of 10")
  expect player.state.game.hands != App.new(1).game.hands
}

test "after twenty replays of game 7, n deals at least 19 games, and each can be replayed" {
  var numbers = Set<Int>()
  for _ in 0..20 {
    var player = Player.new(seed: 7)
    closing = player.press("{to_the_chart}n{to_the_chart}")
    numbers.add(game_number(closing))

    var replay = Player.new(seed: game_number(closing))
    expect replay.press(to_the_chart) == closing
  }

  expect numbers.size >= 19
}

test "n deals whichever of the million is drawn, whatever game was played and however" (
  seed: Int,
  choices: [u8; 10],
  drawn: GameNumber,
) {
  set_time_limit(120s)
  var player = Player.new(seed: seed)
  for choice in choices { _ = player.press(whole_turn(choice) + enter) }

  expect player.press("{enter}{enter}").contains("CLOSING BELL")

  Random.below.answer_next(drawn)
  _ = player.press("n")
  expect player.state.seed == drawn and player.state.game == App.new(drawn).game
  expect Random.below.calls.map(call => call.args.n) == [1_000_000]
}
