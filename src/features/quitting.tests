// Quitting, and the question that comes first once a game is under way.
import extra/tui
import ../helpers/keystrokes {
  ctrl_c, enter, right, shift_tab, to_the_chart, to_the_final_prices, ways_to_the_floor,
}
import ../helpers/player { Player, holding_until, outcome }
import ../helpers/reading { prices_on }
import ../helpers/wording { game_7_scores }

const leave_question = "Leave this game unfinished?"

const sizes: List<(Int, Int)> = [(80, 24), (132, 43), (79, 24), (80, 23), (30, 5), (1, 1), (0, 0)]

// The keys that lead to each screen between the first card and the chart.
fn ways_into_a_game() -> List<Text> {
  ways_to_the_floor
    .filter(way_in => way_in != "" and way_in != "1u")
    .flat_map(way_in => [way_in, way_in + "t", way_in + "?", way_in + "?{right}"])
}

test "quitting a game that's under way takes a second q" {
  var player = Player.new()
  expect player.press("1q").contains("Leave this game unfinished?")
  expect player.press("h").contains("Now buy, sell or peek") and not player.session.has_quit()
  _ = player.press("qq")
  expect player.session.has_quit()
}

test "from the first card until the chart, it takes two q's in a row to quit, at any size" {
  var player = Player.new()
  _ = player.press(each(ways_into_a_game()))
  _ = player.resize(each(sizes))
  _ = player.press("q.Q")
  expect not player.session.has_quit()
  _ = player.press("q")
  expect player.session.has_quit()
}

test "no single key but Ctrl-C ends a game under way, whatever the screen and its size" (
  way: u8,
  size: (u8, u8),
  key: tui.Key,
  mods: tui.Mods,
) {
  var player = Player.new()
  ways = ways_into_a_game()
  _ = player.press(ways[way % ways.size])
  _ = player.resize((size.0, size.1))
  player.session.send_event(:key(key, mods))
  _ = player.screen()
  expect player.session.has_quit() == ((key, mods) is (:char('c'), :ctrl))
}

test "at any size, one q quits with no card on the tape, and once the chart has been shown" {
  way_in = each("", "1u", to_the_chart, to_the_chart + "n")
  expect outcome(way_in + each("", "t", "?"), each(sizes), "q").1
}

test "q quits at once if the only card was taken back, as it does before planting" {
  expect outcome("1u", (80, 24), "q").1
  expect not outcome("1h{enter}1u", (80, 24), "q").1
}

test "q quits a terminal that's too small, even with Caps Lock on" {
  var player = Player.new((79, 24))
  _ = player.press(each("q", "Q"))
  expect player.session.has_quit()
}

test "Ctrl-C quits at any size, even at the question" {
  expect outcome(each("1", "1q"), each(sizes), ctrl_c).1
}

test "at the question, any key but q or Ctrl-C keeps playing, and does nothing more" (
  key: tui.Key,
  mods: tui.Mods,
) {
  var player = Player.new()
  before = player.press("1")
  _ = player.resize((each(80, 79), 24))
  _ = player.press("q")
  player.session.send_event(:key(key, mods))
  quits = (key, mods) is (:char('q' | 'Q'), :plain) | (:char('c'), :ctrl)
  _ = player.screen()
  expect player.resize((80, 24)) == before
  expect player.session.has_quit() == quits
}

test "Shift-Tab is another key, so the next q asks again" {
  var player = Player.new()
  expect player.press("1q{shift_tab}").contains("Now buy, sell or peek")
  expect player.press("q").contains("Leave this game unfinished?") and not player.session.has_quit()
}

test "q quits from past news as it does on the floor" {
  way_in = each(ways_to_the_floor)
  keys = each("q", "qq", "q.")
  (screen, has_quit) = outcome(way_in + "t", (80, 24), keys)
  expect has_quit == outcome(way_in, (80, 24), keys).1
  if not has_quit { expect screen == outcome(way_in, (80, 24), keys).0 }
}

test "in round 9 of game 7, q asks first at 79 columns, and x keeps the game" {
  var player = holding_until(9, seed: 7)
  before = player.screen()
  paused = player.resize((79, 24))
  expect player.press("q").contains(leave_question) and not player.session.has_quit()
  expect player.press("x") == paused
  expect player.resize((80, 24)) == before and prices_on(before) == "$27▲ $53 $39▲"
}

test "resizing doesn't answer the question, and a second q quits at either width" {
  var player = holding_until(9, seed: 7)
  _ = player.resize((each(79, 80), 24))
  _ = player.press("q")
  expect player.resize((each(79, 80), 24)).contains(leave_question)
  expect not player.session.has_quit()
  _ = player.press("q")
  expect player.session.has_quit()
}

test "a terminal that's too small shows as much of the question as fits" {
  (size, shown) = each(
    ((79, 24), "Leave this game unfinished?\nPress q to quit, or any other key to keep playing."),
    ((30, 5), "Leave this game unfinished?\nPress q to quit, or any other\nkey to keep playing."),
    ((27, 1), "Leave this game unfinished?"),
    ((10, 2), "Leave this\ngame unfin"),
    ((1, 1), "L"),
  )

  expect outcome("1", size, "q").0.trim() == shown
}

test "in game 7, q asks first once the prices are final, and the chart waits for the answer" {
  var player = Player.new(seed: 7)
  expect player.press(to_the_final_prices).contains("The prices are final.")
  asked = player.press(each("q", "tq", "?q"))
  expect asked.contains(leave_question) and not player.session.has_quit()
  expect player.wait(5) == asked

  _ = player.press("x")
  closing = player.wait(1)
  expect game_7_scores.all(score => closing.contains(score))
  _ = player.press("q")
  expect player.session.has_quit()
}
