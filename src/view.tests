// A Session runs the view with no terminal.
type Player { state: App, session: ui.Session }

fn Player.new(size: (Int, Int) = (80, 24)) -> Player {
  var player = Player { state: App.new(1), session: ui.Session.new(size) }
  _ = player.screen()
  player
}

fn Player.frame(edit self) -> Frame {
  @session.render((edit provider) => with ui.View = edit provider { show(edit @state) })
}

fn Player.screen(edit self) -> Text { @frame().text() }

fn Player.press(edit self, keys: Str) -> Text {
  @session.send_keys(keys, uses_alt: false)
  @screen()
}

fn Player.wait(edit self, beats: Int) -> Text {
  for _ in 0..beats {
    @session.advance(beat)
    _ = @screen()
  }

  @screen()
}

test "each step of a turn says what its keys are" {
  var player = Player.new()
  expect player.screen().contains("Which card goes on the tape?")
  expect player.press("1").contains(" b  buy   s  sell   p  peek at $3 a card   h  hold")
  expect player.press("s").contains(" 3  RAD (up to 5)")
  expect player.press("3").contains("Enter  sell 5 for $250")
  expect player.press("6").contains("You don't hold that many.")
  expect player.press("\x1b").contains("Which company do you want to sell?")
}

test "rivals move one beat at a time, and then the game waits for the player" {
  var player = Player.new()
  expect player.press("1h").contains("Vera is choosing a card")
  expect player.wait(1).contains("Vera plants a card")
  expect player.wait(30).contains("Round 2 of 10") and player.state.game.turns.size == 4
}

test "a terminal that's too small pauses the game" {
  var player = Player.new()
  _ = player.press("1h")
  player.session.resize(each((79, 24), (80, 23)))
  expect player.screen().contains("The game is paused")  // The real loop draws at each resize too.
  expect player.wait(5).contains("The game is paused")
  _ = player.press("\r")
  expect player.state.game.turns.size == 1

  player.session.resize((120, 40))
  expect player.wait(2).contains("THE TAPE RUNS LATE") and player.state.game.turns.size > 1
}

test "the chart follows the bell by itself, and the arrows move about it" {
  var player = Player.new()
  expect player.press("1h\r".repeat(10)).contains("The closing bell!")
  expect player.wait(13).contains("Who knew what when about Zenith Zeppelin")
  expect player.press("\x1b[A\x1b[B").contains("card 2 of")
  expect player.press("\x1b[D").contains("about Rialto Radio")
  expect player.press("2").contains("about Peerless Pickle")

  count = player.state.game.tape.cards.count(card => card.company == :pickle)
  expect player.press("\x1b[B".repeat(25)).contains("card {count} of {count}")
}

test "the rules fit on their page, and the game waits while they're read" {
  var player = Player.new()
  lines = player.press("1h?").lines().map(line => "{line}")
  expect lines[..22].any(line => line.ends_with("prints.")) and lines[22] == ""
  _ = player.wait(5)
  expect player.state.game.turns.size == 1
  expect player.press("\r").contains("Vera is choosing a card")
}

test "quitting a game that's under way takes a second q" {
  var player = Player.new()
  expect player.press("1q").contains("Leave this game unfinished?")
  expect player.press("h").contains("Now buy, sell or peek") and not player.session.has_quit()
  _ = player.press("qq")
  expect player.session.has_quit()
}

test "n deals a new game, but only from the chart" {
  var player = Player.new()
  expect player.press("1h\rn").contains("Round 2 of 10")
  expect player.press("1h\r".repeat(9) + "\r\rn").contains("Round 1 of 10")
  expect player.state.game.hands != App.new(1).game.hands
}

// Whole turns are among the choices, so that a run can reach the bell.
const some_keys: List<Text> = [
  "1", "2", "3", "9", "0", "b", "s", "p", "h", "n", "?", "q.", "\r", "\x1b[A", "\x1b[B", "\x1b[C",
  "\x7f", "1b1\r\r", "2s2\r\r", "3p123456789\r\r", "1h\r1h\r1h\r1h\r",
]

test "any keys leave a screen that says what to press next" (choices: List<u8>) {
  set_time_limit(120s)
  var player = Player.new()
  for choice in choices {
    _ = player.press(some_keys[choice % some_keys.size])
    expect not player.wait(choice % 2).lines()[23].is_blank()
  }
}

// A second player at the same game, but with other hidden cards.
fn Player.twin(self) -> Player {
  Player { state: app.with_other_secrets(@state, :you), session: ui.Session.new((80, 24)) }
}

// Between them, they reach every prompt, both pauses and some refusals. Each ends the turn.
const whole_turns: List<Text> = ["1?.q.h", "2b19\x7f\x7fh", "3s294\x7f\x7fh", "2p1139\x7fh"]

test "no screen before the close depends on a card that the player hasn't seen" {
  seed = each(1..=4)
  var player = Player { state: App.new(seed), session: ui.Session.new((80, 24)) }
  for round in 0..10 {
    for key in whole_turns[(seed + round) % 4].chars {
      var twin = player.twin()
      expect twin.frame().runs() == player.frame().runs()

      // A key tells the games apart only if it has a hidden card drawn, peeked at or printed.
      is_same = twin.press("{key}") == player.press("{key}")
      expect is_same == (twin.state.seat() == player.state.seat())
    }

    while player.state.prompt is :rival(_) | :bell {
      var twin = player.twin()
      expect twin.frame().runs() == player.frame().runs()
      player.state.advance()
    }
  }

  expect player.state.prompt == :over
}

test "the player's own hand stays on the screen while a rival moves" {
  var player = Player.new()
  _ = player.press("1h")
  screen = player.wait(each(0, 1))
  expect player.state.prompt == :rival(:vera)
  for broker in Broker.all {
    for card in player.state.game.hands[Int(broker)] {
      expect screen.contains(card.headline()) == (broker == :you)
    }
  }
}
