// What holds of any keys, however a terminal sends them, and of the terminal's size.
import ../helpers/keystrokes {
  backspace, ctrl_h, down, enter, hold_rounds, left, right, up, ways_to_every_screen,
}
import ../helpers/player { Player, outcome }

// Whole turns are among the choices, so that a run can reach the bell.
const some_keys: List<Text> = [
  "1",
  "2",
  "3",
  "9",
  "0",
  "b",
  "s",
  "p",
  "h",
  "n",
  "?",
  "t",
  "u",
  "q.",
  enter,
  up,
  down,
  right,
  backspace,
  "1b1{enter}{enter}",
  "2s2{enter}{enter}",
  "3p123456789{enter}{enter}",
  hold_rounds(4),
]

test "Backspace steps back on a terminal that sends it as Ctrl-H" {
  var player = Player.new()
  expect player.press("1b{ctrl_h}").contains("Now buy, sell or peek")
}

test "a capital does what its small letter does, on every screen" {
  (way_in, size) = (each(ways_to_every_screen), each((80, 24), (79, 24)))
  letter = "{Char(u8(each(97..=122)))}"
  expect outcome(way_in, size, letter.upper_ascii()) == outcome(way_in, size, letter)
}

test "a key does the same on every screen, however a terminal sends it" {
  way_in = each(ways_to_every_screen)
  (usual, other) =
    each((backspace, ctrl_h), (up, "\x1bOA"), (down, "\x1bOB"), (right, "\x1bOC"), (left, "\x1bOD"))

  expect outcome(way_in, (80, 24), other) == outcome(way_in, (80, 24), usual)
}

test "any keys leave a screen that says what to press next" (choices: List<u8>) {
  set_time_limit(120s)
  var player = Player.new()
  for choice in choices {
    _ = player.press(some_keys[choice % some_keys.size])
    expect not player.wait(choice % 2).lines()[23].is_blank()
  }
}

test "a terminal that's too small pauses the game" {
  var player = Player.new()
  _ = player.press("1h")
  expect player.resize(each((79, 24), (80, 23))).contains("The game is paused")
  expect player.wait(5).contains("The game is paused")
  _ = player.press(enter)
  expect player.state.game.turns.size == 1

  player.session.resize((120, 40))
  expect player.wait(2).contains("THE TAPE RUNS LATE") and player.state.game.turns.size > 1
}
