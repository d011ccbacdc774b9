// What holds of any keys, however a terminal sends them, and of the terminal's size.
import extra/tui
import ../helpers/keystrokes {
  backspace, ctrl_h, down, enter, hold_rounds, left, right, to_the_chart, up, ways_to_every_screen,
}
import ../helpers/player { Player, outcome }

// Whole turns are among the choices, so that a run can reach the bell.
const some_keys: List<Text> = [
  "1",
  "2",
  "3",
  "9",
  "0",
  "b",
  "s",
  "p",
  "h",
  "n",
  "?",
  "t",
  "u",
  "q.",
  enter,
  up,
  down,
  right,
  backspace,
  "1b1{enter}{enter}",
  "2s2{enter}{enter}",
  "3p123456789{enter}{enter}",
  hold_rounds(4),
]

test "Backspace steps back on a terminal that sends it as Ctrl-H" {
  var player = Player.new()
  expect player.press("1b{ctrl_h}").contains("Now buy, sell or peek")
}

test "a capital does what its small letter does, on every screen" {
  (way_in, size) = (each(ways_to_every_screen), each((80, 24), (79, 24)))
  letter = "{Char(u8(each(97..=122)))}"
  expect outcome(way_in, size, letter.upper_ascii()) == outcome(way_in, size, letter)
}

test "a key does the same on every screen, however a terminal sends it" {
  way_in = each(ways_to_every_screen)
  (usual, other) =
    each((backspace, ctrl_h), (up, "\x1bOA"), (down, "\x1bOB"), (right, "\x1bOC"), (left, "\x1bOD"))

  expect outcome(way_in, (80, 24), other) == outcome(way_in, (80, 24), usual)
}

test "any keys leave a screen that says what to press next" (choices: List<u8>) {
  set_time_limit(120s)
  var player = Player.new()
  for choice in choices {
    _ = player.press(some_keys[choice % some_keys.size])
    expect not player.wait(choice % 2).lines()[23].is_blank()
  }
}

test "a terminal that's too small pauses the game" {
  var player = Player.new()
  _ = player.press("1h")
  expect player.resize(each((79, 24), (80, 23))).contains("The game is paused")
  expect player.wait(5).contains("The game is paused")
  _ = player.press(enter)
  expect player.state.game.turns.size == 1

  player.session.resize((120, 40))
  expect player.wait(2).contains("THE TAPE RUNS LATE") and player.state.game.turns.size > 1
}

test "in a terminal that's too small, no key but q does anything to any screen but the question" (
  way: u8,
  key: tui.Key,
) {
  if key is :char('q' | 'Q') { return }
  ways = ways_to_every_screen.filter(way_in => way_in != "1q")
  var player = Player.new()
  before = player.press(ways[way % ways.size])
  _ = player.resize((79, 24))
  player.session.send_event(:key(key, :plain))
  _ = player.screen()
  expect player.resize((80, 24)) == before
}

test "in game 7 at 100 by 40, the floor is centered, and the chart grows to show every card" {
  var small = Player.new(seed: 7), large = Player.new((100, 40), seed: 7)
  moved = small.screen().lines().map(line => "{" ".repeat(10)}{line}".trim_end() + "\n")
  expect large.screen().trim_end() == ("\n".repeat(8) + moved.join("")).trim_end()

  closing = large.press(to_the_chart)
  lines = closing.lines()
  expect lines.find_where(line => not line.is_blank()) == 2
  expect lines.find_last_where(line => not line.is_blank()) == 37
  expect lines.count(line => line.contains("ZEP") and line.contains("●")) == 14
}
